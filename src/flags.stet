// Finding the approvals that a change puts in doubt, and flagging them.
import ../share/request { Request, Step }
import ./state { State }

// The ids of a mold's standing approvals that `is_wanted` picks.
pub fn approvals_where(db: State, mold_id: Int, is_wanted: fn(Request) -> Bool) -> List<Int> {
  claim every id: Int {
    result.has(id)
      == (db.requests.row(id) is some(request)
        and request.mold_id == mold_id
        and request.status() is :approved(_)
        and is_wanted(request))
  }

  claim every i in 0..result.size {
    every j in 0..i { result[i] != result[j] }
  }

  approvals = db.requests.all_with_key(it => it.approved, mold_id).keys()
  approvals.filter(id => db.requests.get(id) is some(request) and is_wanted(request))
}

pub fn add_to_each(edit db: State, ids: [Int], step: Step) {
  proved require every i in 0..ids.size {
    every j in 0..i { ids[i] != ids[j] }
  }

  claim identical(db.molds, old db.molds) and identical(db.names, old db.names)
  claim every id: Int { has_gained(db, old db, id, step, ids.has(id)) }

  spec original = db
  for done, id in ids {
    invariant every other: Int {
      has_gained(db, original, other, step, ids[..done].has(other))
    }

    request = db.requests.get(id) else continue
    db.requests.put(id, request.with_step(step))
  }
}

pub spec fn has_gained(after: State, before: State, id: Int, step: Step, is_meant: Bool) -> Bool {
  if is_meant and before.requests.row(id) is some(request) {
    after.requests.row(id) == request.with_step(step)
  } else {
    after.requests.row(id) == before.requests.row(id)
  }
}
