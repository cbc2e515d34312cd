// Starting and ending production runs. Anyone who's signed in may do either.
import calls
import server/backend { Tx, User }
import ../share/request { Request, Step, request_name }
import ../share/run { Parts, Report, Run, run_name }
import ../share/signature { Note }
import ./flags { has_gained }
import ./state { State }

// The id of the run that a mold has going.
pub fn going_id(db: State, mold_id: Int) -> Int? {
  claim (result is none) == not any id: Int { is_going(db, id, mold_id) }
  claim if result is some(id) { is_going(db, id, mold_id) }

  // The rule in `State.rules` goes by this index, so a slip in it would leave that true.
  claim every id: Int {
    db.runs.rows_with(it => it.going, mold_id).has(id) == is_going(db, id, mold_id)
  }

  db.runs.all_with_key(it => it.going, mold_id).keys().first()
}

pub spec fn is_going(db: State, id: Int, mold_id: Int) -> Bool {
  db.runs.row(id) is some(run) and run.mold_id == mold_id and run.ended is none
}

// Returns why a run can't start from this request, or none if it can.
pub fn start_refusal(db: State, request_id: Int, request: Request) -> Text? {
  if request.status() is not :approved(_) {
    return "{request_name(request_id)} doesn't stand approved, so it can't be run."
  }

  "{run_name(try going_id(db, request.mold_id))} is still going on this mold. End it first."
}

// Returns the run's id.
export mutation start(_user: User, edit db: State, edit tx: Tx, request_id: Int) -> Int {
  claim succeeds
    == ((old db).requests.row(request_id) is some(approval)
      and approval.status() is :approved(_)
      and not any other: Int { is_going(old db, other, approval.mold_id) })
  claim if succeeds and db.requests.row(request_id) is some(approval) {
    (mold_id, setting) = (approval.mold_id, approval.setting)
    (old db).runs.row(result) is none
      and db.runs.row(result)
        == Run { request_id, mold_id, setting, started: (old db).sign(tx, "") }
      and db.runs.differs_only_at(old db.runs, result)
  }

  claim identical(db.molds, old db.molds) and identical(db.requests, old db.requests)

  request = db.request(request_id)
  if start_refusal(db, request_id, request) is some(reason) { fail calls.invalid(reason) }
  id = db.runs.size() + 1
  db.runs.insert(id, Run {
    request_id,
    mold_id: request.mold_id,
    setting: request.setting,
    started: db.sign(tx, ""),
  })

  id
}

// `parts` is none if no parts were made.
export mutation end(_user: User, edit db: State, edit tx: Tx, id: Int, parts: Parts?, note: Note) {
  claim succeeds
    == ((old db).runs.row(id) is some(before) and before.ended is none and is_acceptable(parts))
  claim if succeeds and (old db).runs.row(id) is some(before) {
    db.runs.row(id) == Run { ..before, ended: Report { parts, signature: (old db).sign(tx, note) } }
  }

  // A defect gives each approval of that setting a flag which names the run. No other request is
  // touched.
  claim if succeeds and parts is some(made) and made.outcome is not :good {
    flag = Step { status: :flagged(:defect(id)), signature: (old db).sign(tx, note) }
    every other: Int {
      has_gained(db, old db, other, flag, approves_run(old db, other, id))
    }
  } else {
    identical(db.requests, old db.requests)
  }

  claim db.runs.differs_only_at(old db.runs, id) and identical(db.molds, old db.molds)

  run = db.run(id)
  if run.ended is some(report) {
    fail calls.invalid("{report.signature.name} has already ended {run_name(id)}.")
  }

  if parts is some(made) { check_counts(made) }
  (mold_id, setting, signature) = (run.mold_id, run.setting, db.sign(tx, note))
  db.runs.put(id, Run { ..run, ended: Report { parts, signature } })
  if parts is some(made) and made.outcome is not :good {
    _ = flags.raise(edit db, mold_id, :defect(id), signature, it => it.setting == setting)
  }
}

// Whether this request is a standing approval of the run's setting, on its mold.
spec fn approves_run(db: State, request_id: Int, run_id: Int) -> Bool {
  db.requests.row(request_id) is some(request)
    and db.runs.row(run_id) is some(run)
    and (request.mold_id, request.setting) == (run.mold_id, run.setting)
    and request.status() is :approved(_)
}

// All that NOTES.md asks of a run's counts.
spec fn is_acceptable(parts: Parts?) -> Bool {
  made = parts else return true
  0 <= made.good <= 9_999_999
    and 0 <= made.scrapped <= 9_999_999
    and if made.outcome is :good { made.good >= 1 } else { made.scrapped >= 1 }
}

fn check_counts(parts: Parts) {
  if parts.outcome is :good and parts.good == 0 {
    fail calls.invalid("Good parts needs at least one good part.", field: "good")
  }

  if parts.outcome is not :good and parts.scrapped == 0 {
    fail calls.invalid("A defect needs at least one scrapped part.", field: "scrapped")
  }
}
