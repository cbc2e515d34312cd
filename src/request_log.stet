// Every request that has ever been made, a page at a time.
import text_search
import unicode
import extra/data_table { Query, ServerPage }
import server/backend { User }
import ../share/request { request_name }
import ./requests { Summary }
import ./state { State }

// The newest comes first, unless the query asks for another order.
export query search(_user: User, db: State, query: Query) -> ServerPage<Summary> {
  (mold_ids, stages) = (query.filter_values("mold_name"), query.filter_values("stage"))
  words = query.search_words()
  var found = List<Summary>()
  for (mold_id, mold) in db.molds.all().to_list() {
    if not mold_ids.is_empty() and not mold_ids.has("{mold_id}") { continue }
    for row in db.requests.all_with_key(it => it.mold, mold_id) {
      request = Summary(row.key(), row.value(), mold)
      if not stages.is_empty() and not stages.has(request.stage.name) { continue }
      if words.all(word => mentions(request, word)) { found.push(request) }
    }
  }

  order = query.order("-id")
  sort(edit found, order.field)
  if order.is_descending { found.reverse() }
  query.page_of(found)
}

fn mentions(request: Summary, word: Str) -> Bool {
  Summary { id, mold_name, setting, requester, note, .. } = request
  text_search.contains("{request_name(id)} {mold_name} {setting.text()} {requester} {note}", word)
}

// Requests that tie stay in the order that they were made.
fn sort(edit found: List<Summary>, field: Str) {
  found.sort_by(request => request.id)
  match field {
    "mold_name" => found.sort_by(request => unicode.name_key(request.mold_name))
    "setting.temperature" => found.sort_by(request => request.setting.temperature)
    "setting.pressure" => found.sort_by(request => request.setting.pressure)
    "stage" => found.sort_by(request => Int(request.stage))
    "requester" => found.sort_by(request => unicode.name_key(request.requester))
    else => {}
  }
}
