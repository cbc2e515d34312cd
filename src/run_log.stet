// Runs as the screens show them.
import ../share/request { Cause }
import ../share/run { Report, Run }
import ../share/setting { Setting }
import ../share/signature { Signature }
import ./runs { is_going }
import ./state { Mold, State }

// This isn't saved, since until a run ends it follows its approval. People are told to stop a run
// that's `flagged` or `revoked`.
pub type Progress = running | flagged(Cause, Signature) | revoked(Signature) | ended(Report)

pub fn progress_of(db: State, run: Run) -> Progress {
  spec status = db.requests.row(run.request_id)?.status()
  claim (result is :running) == (run.ended is none and status is some(:approved(_)))
  claim (result is :ended(_)) == (run.ended is not none)
  claim if result is :flagged(cause, _) { status == :flagged(cause) }
  claim if result is :revoked(_) { status == :revoked }

  if run.ended is some(report) { return :ended(report) }
  request = db.requests.get(run.request_id) else panic("a request is never removed")
  step = request.history.last() else panic("it was approved")
  match step.status {
    :approved(_) => :running
    :flagged(cause) => :flagged(cause, step.signature)
    :revoked => :revoked(step.signature)
    :waiting | :declined | :canceled => panic("no approval leads there")
  }
}

pub data RunSummary {
  key id: Int,
  request_id: Int,
  mold_id: Int,
  mold_name: Text,
  setting: Setting,
  started: Signature,
  progress: Progress,
}

pub fn RunSummary.new(db: State, id: Int, mold: Mold) -> RunSummary {
  claim result.id == id and is_true_to(result, db)

  run = db.runs.get(id) else panic("the id came from an index")
  RunSummary {
    id,
    request_id: run.request_id,
    mold_id: run.mold_id,
    mold_name: mold.name,
    setting: run.setting,
    started: run.started,
    progress: progress_of(db, run),
  }
}

spec fn is_true_to(shown: RunSummary, db: State) -> Bool {
  run = db.runs.row(shown.id) else return false
  stands = db.requests.row(run.request_id)?.status() is some(:approved(_))
  (shown.setting, shown.started) == (run.setting, run.started)
    and (shown.progress is :running) == (run.ended is none and stands)
    and (shown.progress is :ended(_)) == (run.ended is not none)
}

// Whether this is the run that the mold has going, or none if it has none.
pub spec fn is_what_runs(shown: RunSummary?, db: State, mold_id: Int) -> Bool {
  match shown {
    some(run) => is_going(db, run.id, mold_id) and is_true_to(run, db)
    none => not any id: Int { is_going(db, id, mold_id) }
  }
}

pub fn going(db: State, mold_id: Int, mold: Mold) -> RunSummary? {
  claim is_what_runs(result, db, mold_id)

  RunSummary(db, try runs.going_id(db, mold_id), mold)
}
