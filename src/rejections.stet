// The other requests for a request's setting, on its mold, that were declined or revoked.
import ../share/request { Request, Step }
import ./state { State, setting_key }

// `step` is the one that closed it.
pub data Rejection { key id: Int, step: Step }

// Whether `other` is one of them, for request `id`.
pub spec fn is_rejected_twin(db: State, other: Int, id: Int) -> Bool {
  other != id
    and db.requests.row(id) is some(request)
    and db.requests.row(other) is some(twin)
    and (twin.mold_id, twin.setting) == (request.mold_id, request.setting)
    and twin.status() is :declined | :revoked
}

// A closed request stays closed, so this only grows. A screen that has it right has missed none.
pub fn count(db: State, id: Int, request: Request) -> Int {
  proved require db.requests.row(id) == request

  spec counted = db.requests.rows_with(it => it.rejected, setting_key(request))
  claim result == min(counted.size(), 1 << 50) - if counted.has(id) { 1 } else { 0 }
  claim every other: Int {
    other == id or counted.has(other) == is_rejected_twin(db, other, id)
  }

  claim (result == 0) == not any other: Int { is_rejected_twin(db, other, id) }

  total = db.requests.count_by(it => it.rejected, setting_key(request))
  if request.is_rejected() { total - 1 } else { total }
}

const most_shown = 5

// Those with the highest ids, highest first.
pub fn shown(db: State, id: Int, request: Request) -> List<Rejection> {
  // The request itself may be among them.
  rows = db.requests.all_with_key(it => it.rejected, setting_key(request))
  others = rows.reversed().limit(most_shown + 1).to_list().filter(((other, _)) => other != id)
  others[..min(others.size, most_shown)].map(((other, closed)) => Rejection {
    id: other,
    step: closed.history.last() else panic("a step closed it"),
  })
}
