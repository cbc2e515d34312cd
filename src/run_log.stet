// Runs as the screens show them.
import extra/data_table { Query, ServerPage }
import server/backend { User }
import ../share/request { Cause, Request }
import ../share/run { Report, Run }
import ../share/setting { Setting }
import ../share/signature { Signature }
import ../share/trial { recorded_from }
import ./defects
import ./runs { is_going }
import ./state { Mold, State, setting_key }

// This isn't saved, since until a run ends it follows its approval. People are told to stop a run
// that's `flagged` or `revoked`.
pub type Progress = running | flagged(Cause, Signature) | revoked(Signature) | ended(Report)

// What a run is told while it's going, or would be told now if it has ended.
pub type Signal = Progress where it is not :ended(_)

pub fn signal_for(db: State, run: Run) -> Signal {
  claim follows_approval(result, db, run)

  request = db.requests.get(run.request_id) else panic("a request is never removed")
  step = request.history.last() else panic("it was approved")
  match step.status {
    :approved(_) => :running
    :flagged(cause) => :flagged(cause, step.signature)
    :revoked => :revoked(step.signature)
    :waiting | :declined | :canceled => panic("no approval leads there")
  }
}

spec fn follows_approval(shown: Progress, db: State, run: Run) -> Bool {
  status = db.requests.row(run.request_id)?.status()
  match shown {
    :running => status is some(:approved(_))
    :flagged(cause, _) => status == :flagged(cause)
    :revoked(_) => status == :revoked
    :ended(_) => false
  }
}

export query signal(_user: User, db: State, id: Int) -> Signal { signal_for(db, db.run(id)) }

pub data RunSummary {
  key id: Int,
  request_id: Int,
  mold_id: Int,
  mold_name: Text,
  setting: Setting,
  started: Signature,
  progress: Progress,
  trial: Size?,
}

pub fn RunSummary.new(db: State, id: Int, mold: Mold) -> RunSummary {
  claim result.id == id and is_true_to(result, db)

  run = db.runs.get(id) else panic("the id came from an index")
  RunSummary {
    id,
    request_id: run.request_id,
    mold_id: run.mold_id,
    mold_name: mold.name,
    setting: run.setting,
    started: run.started,
    progress: if run.ended is some(report) { :ended(report) } else { signal_for(db, run) },
    trial: recorded_from(mold.trials, id),
  }
}

spec fn is_true_to(shown: RunSummary, db: State) -> Bool {
  run = db.runs.row(shown.id) else return false
  (shown.setting, shown.started) == (run.setting, run.started) and match run.ended {
    some(report) => shown.progress == :ended(report)
    none => follows_approval(shown.progress, db, run)
  }
}

// Whether this is the run that the mold has going, or none if it has none.
pub spec fn is_what_runs(shown: RunSummary?, db: State, mold_id: Int) -> Bool {
  match shown {
    some(run) => is_going(db, run.id, mold_id) and is_true_to(run, db)
    none => not any id: Int { is_going(db, id, mold_id) }
  }
}

pub fn going(db: State, mold_id: Int, mold: Mold) -> RunSummary? {
  claim is_what_runs(result, db, mold_id)

  RunSummary(db, try runs.going_id(db, mold_id), mold)
}

// One page of a mold's runs, newest first.
export query of_mold(_user: User, db: State, mold_id: Int, query: Query) -> ServerPage<RunSummary> {
  mold = db.mold(mold_id)
  page = query.page_of(db.runs.all_with_key(it => it.mold, mold_id).reversed().keys())
  rows = page.rows.map(id => RunSummary(db, id, mold))
  ServerPage { rows, total: page.total, query: page.query }
}

// How one setting has run on one mold, from any request.
pub data TrackRecord {
  newest: List<RunSummary>,
  run_count: Int,
  defect_count: Int,
  good: Int,
  scrapped: Int,
}

const most_shown = 5

pub fn TrackRecord.new(db: State, request: Request, mold: Mold) -> TrackRecord {
  key = setting_key(request)
  var good = 0, scrapped = 0
  for row in db.runs.all_with_key(it => it.setting, key) {
    parts = row.value().ended?.parts else continue
    good += parts.good
    scrapped += parts.scrapped
  }

  newest = db.runs.all_with_key(it => it.setting, key).reversed().limit(most_shown).keys()
  TrackRecord {
    newest: newest.map(id => RunSummary(db, id, mold)),
    run_count: db.runs.count_by(it => it.setting, key),
    defect_count: defects.count(db, request),
    good,
    scrapped,
  }
}
