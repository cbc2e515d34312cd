// Finding the approvals that a change puts in doubt, and flagging them.
import ../share/request { Cause, Request, Step }
import ../share/signature { Signature }
import ./state { State }

// The ids of a mold's standing approvals that `is_wanted` picks.
pub fn approvals_where(db: State, mold_id: Int, is_wanted: fn(Request) -> Bool) -> List<Int> {
  claim every id: Int { result.has(id) == is_picked(db, id, mold_id, is_wanted) }
  claim every i in 0..result.size {
    every j in 0..i { result[i] != result[j] }
  }

  approvals = db.requests.all_with_key(it => it.approved, mold_id).keys()
  approvals.filter(id => db.requests.get(id) is some(request) and is_wanted(request))
}

// Flags each of a mold's standing approvals that `is_doubted` picks, and returns how many there
// were.
pub fn raise(
  edit db: State,
  mold_id: Int,
  cause: Cause,
  signature: Signature,
  is_doubted: fn(Request) -> Bool,
) -> Int {
  claim identical(db.molds, old db.molds) and identical(db.names, old db.names)
  claim every id: Int {
    is_meant = is_picked(old db, id, mold_id, is_doubted)
    has_gained(db, old db, id, Step { status: :flagged(cause), signature }, is_meant)
  }

  // This follows from that, but the rules in flag_rules.stet go by a request's status.
  claim every id: Int {
    if is_picked(old db, id, mold_id, is_doubted) {
      db.requests.row(id)?.status() == :flagged(cause)
    }
  }

  flag = Step { status: :flagged(cause), signature }
  ids = approvals_where(db, mold_id, is_doubted)
  spec original = db
  for done, id in ids {
    invariant every other: Int {
      has_gained(db, original, other, flag, ids[..done].has(other))
    }

    invariant every other in ids[..done] { db.requests.row(other)?.status() == flag.status }

    request = db.requests.get(id) else continue
    db.requests.put(id, request.with_step(flag))
  }

  ids.size
}

spec fn is_picked(db: State, id: Int, mold_id: Int, is_wanted: fn(Request) -> Bool) -> Bool {
  db.requests.row(id) is some(request)
    and request.mold_id == mold_id
    and request.status() is :approved(_)
    and is_wanted(request)
}

pub spec fn has_gained(after: State, before: State, id: Int, step: Step, is_meant: Bool) -> Bool {
  if is_meant and before.requests.row(id) is some(request) {
    after.requests.row(id) == request.with_step(step)
  } else {
    after.requests.row(id) == before.requests.row(id)
  }
}
