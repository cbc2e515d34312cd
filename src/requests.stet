// Asking for a setting, and reading what has been asked.
import calls
import fields
import server/backend { Tx, User }
import ../share/request { Choice, Request, Stage, Step, request_name }
import ../share/setting { Setting }
import ../share/signature { Note, Signature }
import ../share/trial { Trial }
import ./access
import ./decisions { Situation }
import ./defects { Defect }
import ./molds { Details }
import ./rejections { Rejection }
import ./request_rules { most_waiting }
import ./run_log { RunSummary, TrackRecord, is_what_runs }
import ./runs
import ./state { Mold, State }

// A request as a list or a chart shows it.
pub data Summary {
  key id: Int,
  mold_id: Int,
  mold_name: Text,
  setting: Setting,
  stage: Stage,
  requester: Text,
  note: Text,
  asked_at: Moment,
}

pub Summary is fields.Fields

pub fn Summary.new(id: Int, request: Request, mold: Mold) -> Summary {
  claim (result.id, result.setting, result.stage)
    == (id, request.setting, request.stage(mold.trials))

  Summary {
    id,
    mold_id: request.mold_id,
    mold_name: mold.name,
    setting: request.setting,
    stage: request.stage(mold.trials),
    requester: request.asked.name,
    note: request.asked.note,
    asked_at: request.asked.at,
  }
}

pub data RequestPage {
  mold_id: Int,
  setting: Setting,
  asked: Signature,
  history: List<Step>,
  stage: Stage,
  mold: Details,
  trials: List<Trial>,
  situation: Situation,
  rejections: List<Rejection>,
  latest_defect: Defect?,
  track_record: TrackRecord,
  is_routine: Bool,
  may_cancel: Bool,

  // The run that the mold has going, from any request, and why one can't start from this one.
  run: RunSummary?,
  start_refusal: Text?,

  // What this user may decide, or else why they may not. A technician needs no telling.
  choices: List<Choice>,
  refusal: Text?,
}

export query one(user: User, db: State, id: Int) -> RequestPage {
  // The screen draws the trials and the history, and a decision sends back the situation. So they
  // have to be of one moment.
  claim if succeeds {
    db.requests.row(id) is some(saved)
      and db.molds.row(saved.mold_id)?.trials == result.trials
      and (result.setting, result.history) == (saved.setting, saved.history)
      and result.stage == saved.stage(result.trials)
      and result.situation == Situation(db, id, saved, result.trials)
      and is_what_runs(result.run, db, saved.mold_id)
  }

  request = db.request(id)
  mold = db.mold(request.mold_id)
  situation = Situation(db, id, request, mold.trials)
  refusal = access.decision_refusal(user.id, user.role, request, situation.placement is :inside)
  is_explained = request.is_open() and access.may(user.role, :decide_inside)
  RequestPage {
    mold_id: request.mold_id,
    setting: request.setting,
    asked: request.asked,
    history: request.history,
    stage: request.stage(mold.trials),
    mold: Details.of(mold),
    trials: mold.trials,
    situation,
    rejections: rejections.shown(db, id, request),
    latest_defect: defects.latest(db, request),
    track_record: TrackRecord(db, request, mold),
    is_routine: situation.is_routine(),
    may_cancel: access.cancel_refusal(user.id, request) is none,
    run: run_log.going(db, request.mold_id, mold),
    start_refusal: runs.start_refusal(db, id, request),
    choices: Choice.all.filter(choice => refusal is none and request.allows(choice)),
    refusal: if is_explained { refusal.map(reason => Text(reason)) } else { none },
  }
}

// Whether their own request for this setting, on this mold, is waiting or flagged.
spec fn has_open_request(db: State, user_id: Str, mold_id: Int, setting: Setting) -> Bool {
  any id: Int {
    db.requests.row(id) is some(request)
      and request.asked.user_id == user_id
      and request.mold_id == mold_id
      and request.setting == setting
      and request.status() is :waiting | :flagged(_)
  }
}

fn waiting_count(db: State, user_id: Text) -> Int {
  spec counted = db.requests.rows_with(it => it.waiting, user_id)
  claim result == min(counted.size(), 1 << 50)

  // The claims and the code all go by this index, so a slip in it would leave the others true.
  claim every id: Int {
    counted.has(id)
      == (db.requests.row(id) is some(request)
        and request.asked.user_id == user_id
        and request.status() is :waiting)
  }

  db.requests.count_by(it => it.waiting, user_id)
}

// Returns the request's id. Anyone may ask for any setting, inside the outline or not.
export mutation ask(
  _user: User,
  edit db: State,
  edit tx: Tx,
  mold_id: Int,
  setting: Setting,
  note: Note,
) -> Int {
  claim succeeds
    == ((old db).molds.row(mold_id) is not none
      and not has_open_request(old db, tx.user_id, mold_id, setting)
      and (old db).requests.rows_with(it => it.waiting, tx.user_id).size() < 200)
  claim if succeeds {
    (old db).requests.row(result) is none
      and db.requests.row(result) == Request { mold_id, setting, asked: (old db).sign(tx, note) }
      and db.requests.differs_only_at(old db.requests, result)
  }

  claim identical(db.molds, old db.molds)

  _ = db.mold(mold_id)
  for row in db.requests.all_with_key(it => it.open, mold_id) {
    earlier = row.value()
    if earlier.asked.user_id == tx.user_id and earlier.setting == setting {
      fail calls.invalid("You've already asked for that, in {request_name(row.key())}.")
    }
  }

  waiting = waiting_count(db, tx.user_id)
  if waiting >= most_waiting {
    fail calls.invalid("You have {waiting} requests waiting. Cancel one, or wait for a decision.")
  }

  id = db.requests.size() + 1
  db.requests.insert(id, Request { mold_id, setting, asked: db.sign(tx, note) })
  id
}

export mutation cancel(_user: User, edit db: State, edit tx: Tx, id: Int) {
  claim succeeds
    == ((old db).requests.row(id) is some(earlier)
      and earlier.asked.user_id == tx.user_id
      and earlier.status() is :waiting)
  claim if succeeds { db.requests.row(id)?.status() == :canceled }
  claim db.requests.differs_only_at(old db.requests, id) and identical(db.molds, old db.molds)

  request = db.request(id)
  if access.cancel_refusal(tx.user_id, request) is some(reason) { fail calls.forbidden(reason) }
  db.requests.put(id, request.with_step(Step { status: :canceled, signature: db.sign(tx, "") }))
}

// How many of a mold's newest approvals are on its chart, beside all of its open requests.
const charted_approvals = 10

export query on_chart(_user: User, db: State, mold_id: Int) -> List<Summary> {
  mold = db.mold(mold_id)
  approved =
    db.requests.all_with_key(it => it.approved, mold_id).reversed().limit(charted_approvals)
  open = db.requests.all_with_key(it => it.open, mold_id)
  (approved.to_list() + open.to_list()).map(((id, request)) => Summary(id, request, mold))
}
