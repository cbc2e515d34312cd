// A mold's runs, newest first, a page at a time.
import fields
import locale
import extra/data_table { Query, ServerPage }
import ../../share/request { request_name }
import ../../share/run { run_name }
import ../../share/signature { Signature }
import ../../share/trial { trial_name }
import ../../src/run_log { RunSummary }
import ./run_status { RunResult }

data Row { position: Size, name: Text, setting: Text, good: Text, scrapped: Text, note: Text }

Row is fields.Fields

fn Row.new(position: Size, run: RunSummary) -> Row {
  report = if run.progress is :ended(ended) { some(ended) } else { none }
  Row {
    position,
    name: run_name(run.id),
    setting: run.setting.text(),
    good: report?.parts?.good.with_commas() else "",
    scrapped: report?.parts?.scrapped.with_commas() else "",
    note: report?.signature.note else "",
  }
}

pub view RunsTable(
  found: ServerPage<RunSummary>,
  query: Query,
  may_record: Bool,
  on.query: Query,
  on.record: RunSummary,
) {
  live rows = List.filled_by(found.rows.size, position => Row(position, found.rows[position]))
  live columns = [
    data_table.column("name", "Run", sortable: false),
    data_table.column("setting", "Setting", sortable: false),
    data_table.column("result", "Result", cell_class: "card-top", has_data: false),
    data_table.column("good", "Good", sortable: false, numeric: true),
    data_table.column("scrapped", "Scrapped", sortable: false, numeric: true),
    data_table.column("note", "Note", sortable: false, cell_class: "wrap"),
    data_table.column("started", "Started", has_data: false),
    data_table.column("ended", "Ended", has_data: false),
    data_table.column("trial", "Trial", has_data: false),
  ]

  live table = data_table.table(
    @rows,
    row => row.name,
    @columns,
    query,
    server_total: found.total,
    is_loading: found.query != query,
    on.query: on.query(value),
  )

  <data_table.Table table={@table} label="Runs" class="runs">
    view cell(row, field) {
      run = found.rows.get(row.position) else return
      match field {
        "setting" => <a href="/requests/{run.request_id}" title={request_name(run.request_id)}>
          {row.setting}
        </a>
        "result" => <RunResult progress={run.progress}/>
        "started" => <Signed signature={run.started}/>
        "ended" => {
          if run.progress is :ended(report) { <Signed signature={report.signature}/> }
        }
        "trial" => {
          if run.trial is some(position) {
            {trial_name(position)}
          } else if may_record and run.progress is :ended(report) and report.parts is not none {
            <button
              class="ghost small"
              aria-label="Record as trial: {row.name}"
              on.click={on.record(run)}
            >
              "Record as trial"
            </button>
          }
        }
        else => "{@table.cell_text(row, field)}"
      }
    }
  </data_table.Table>
  <data_table.Footer table={@table} label="Pages of runs"/>
}

view Signed(signature: Signature) {
  <span class="signed">
    {signature.name}<small class="muted">{locale.date_time(signature.at)}</small>
  </span>
}
