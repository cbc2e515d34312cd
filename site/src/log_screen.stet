// Every request, to search, filter and sort. What's chosen is kept in the address.
import locale
import extra/data_table { Column, DataTable, FilterOption, Query }
import ../../share/request { Stage, request_name }
import ../../src/molds { MoldCard }
import ../../src/request_log
import ./layout { Shell, StageBadge }

view LogScreen(
  edit search: Text = "",
  edit filter: Text = "",
  edit sort: Text = "",
  edit page: Int = 1,
  edit page_size: Int = 25,
) at "/requests" in Shell {
  live query = Query {
    search: @search,
    filter: @filter,
    sort: @sort,
    page: @page,
    page_size: @page_size,
  }

  live found = await Server.request_log.search(Query {
    search: @search,
    filter: @filter,
    sort: @sort,
    page: @page,
    page_size: @page_size,
  })

  live all_molds = await Server.molds.list()
  live columns = columns_for(@all_molds)
  live table = data_table.table(
    @found.rows,
    request => "{request.id}",
    @columns,
    @query,
    default_sort: "-id",
    server_total: @found.total,
    is_loading: @found.query != @query,
    on.query: (@search, @filter, @sort, @page, @page_size) = value.parts(),
  )

  <title>"Requests"</title>
  <h1>"Requests"</h1>
  <DataTable table={@table} label="Requests" empty="Nobody has requested a setting yet.">
    view cell(request, field) {
      match field {
        "id" => <a class="row-link" href="/requests/{request.id}">{request_name(request.id)}</a>
        "stage" => <StageBadge stage={request.stage}/>
        "asked_at" => "{locale.date_time(request.asked_at)}"
        else => "{@table.cell_text(request, field)}"
      }
    }
  </DataTable>
}

fn columns_for(all_molds: [MoldCard]) -> List<Column> {
  mold_options =
    all_molds.map(mold => FilterOption { value: "{mold.id}", label: mold.details.name })
  stage_options = Stage.all.map(stage => FilterOption { value: stage.name, label: stage.label })
  [
    data_table.column("id", "Request"),
    data_table.column("mold_name", "Mold", options: mold_options),
    data_table.column("setting.temperature", "°C"),
    data_table.column("setting.pressure", "MPa"),
    data_table.column("stage", "Status", options: stage_options),
    data_table.column("note", "What for", sortable: false, cell_class: "wrap"),
    data_table.column("requester", "Asked by"),
    data_table.column("asked_at", "When"),
  ]
}
