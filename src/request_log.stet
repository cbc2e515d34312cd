// Every request that has ever been made, a page at a time.
import text_search
import unicode
import extra/data_table { Query, ServerPage }
import server/backend { User }
import ../share/request { request_name }
import ./requests { Summary }
import ./state { State }

// The newest comes first, unless the query asks for another order.
export query search(_user: User, db: State, query: Query) -> ServerPage<Summary> {
  (mold_ids, stages) = (query.filter_values("mold_name"), query.filter_values("stage"))
  words = query.search_words()
  order = query.order("-id")

  // There's no end to the requests, so only those on the page are kept whole. The rest leave what
  // they're sorted by, and their id, which keeps those that tie in the order that they were made.
  var found = List<(SortKey, Int)>()
  for row_of_mold in db.molds.all() {
    (mold_id, mold) = (row_of_mold.key(), row_of_mold.value())
    if not mold_ids.is_empty() and not mold_ids.has("{mold_id}") { continue }
    for row in db.requests.all_with_key(it => it.mold, mold_id) {
      request = Summary(row.key(), row.value(), mold)
      if not stages.is_empty() and not stages.has(request.stage.name) { continue }
      if mentions_all(request, words) { found.push((sort_key(request, order.field), request.id)) }
    }
  }

  found.sort()
  if order.is_descending { found.reverse() }
  page = query.page_of(found)
  rows = page.rows.map(((_, id)) => {
    request = db.request(id)
    Summary(id, request, db.mold(request.mold_id))
  })

  ServerPage { rows, total: page.total, query: page.query }
}

// `words` are folded already, as `search_words` gives them.
fn mentions_all(request: Summary, words: [Text]) -> Bool {
  if words.is_empty() { return true }
  Summary { id, mold_name, setting, requester, note, .. } = request
  text = text_search.fold("{request_name(id)} {mold_name} {setting.text()} {requester} {note}")
  words.all(word => text.contains(word))
}

// A column is sorted by a number or by a name.
type SortKey = (Int, Text)

fn sort_key(request: Summary, field: Str) -> SortKey {
  match field {
    "mold_name" => (0, unicode.name_key(request.mold_name))
    "setting.temperature" => (request.setting.temperature, "")
    "setting.pressure" => (request.setting.pressure, "")
    "stage" => (Int(request.stage), "")
    "requester" => (0, unicode.name_key(request.requester))
    else => (request.id, "")
  }
}
