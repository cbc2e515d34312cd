// Recording a mold's trials, and flagging the approvals that a bad one casts doubt on.
import calls
import server/backend { Tx, User }
import ../share/request { Step, request_name }
import ../share/run { run_name }
import ../share/setting { Setting }
import ../share/signature { Note }
import ../share/trial { Outcome, Trial, recorded_from, trial_name }
import ./access
import ./flags { has_gained }
import ./roles { Role }
import ./run_log
import ./state { Mold, State }

pub data Recorded { position: Size, flag_count: Int }

export mutation record(
  _user: User,
  edit db: State,
  edit tx: Tx,
  mold_id: Int,
  setting: Setting,
  outcome: Outcome,
  note: Note,
) -> Recorded {
  claim succeeds == (tx.role >= Role.engineer.rank() and (old db).molds.row(mold_id) is not none)
  claim if succeeds {
    trial = Trial { setting, outcome, recorded: (old db).sign(tx, note) }
    was_added(db, old db, mold_id, trial, result.position)
  }

  claim if fails or outcome is :good { identical(db.requests, old db.requests) }
  claim db.molds.differs_only_at(old db.molds, mold_id)

  access.permit(tx.role, :keep_trials)
  trial = Trial { setting, outcome, recorded: db.sign(tx, note) }
  add(edit db, mold_id, trial)
}

export mutation record_run(
  _user: User,
  edit db: State,
  edit tx: Tx,
  run_id: Int,
  note: Note,
) -> Recorded {
  claim succeeds == (tx.role >= Role.engineer.rank() and is_recordable(old db, run_id, note))
  claim if succeeds and db.runs.row(run_id) is some(ran) and ran.ended?.parts is some(made) {
    recorded = (old db).sign(tx, note)
    trial = Trial { setting: ran.setting, outcome: made.outcome, recorded, run: run_id }
    was_added(db, old db, ran.mold_id, trial, result.position)
      and db.molds.differs_only_at(old db.molds, ran.mold_id)
  }

  access.permit(tx.role, :keep_trials)
  run = db.run(run_id)
  parts = run.ended?.parts
    else fail calls.invalid("Only a run that has ended and made parts can be recorded as a trial.")
  if recorded_from(db.mold(run.mold_id).trials, run_id) is some(earlier) {
    fail calls.invalid("{run_name(run_id)} has already been recorded, as {trial_name(earlier)}.")
  }

  if parts.outcome is :good and note.is_blank() and run_log.signal_for(db, run) is not :running {
    approval = request_name(run.request_id)
    fail calls.invalid(
      "{approval} no longer stands approved, so a good trial needs a note.",
      field: "note",
    )
  }

  recorded = db.sign(tx, note)
  trial = Trial { setting: run.setting, outcome: parts.outcome, recorded, run: run_id }
  add(edit db, run.mold_id, trial)
}

spec fn is_recordable(db: State, run_id: Int, note: Note) -> Bool {
  db.runs.row(run_id) is some(run)
    and run.ended?.parts is some(parts)
    and (parts.outcome is not :good
      or not note.is_blank()
      or db.requests.row(run.request_id)?.status() is some(:approved(_)))
    and db.molds.row(run.mold_id) is some(mold)
    and every trial in mold.trials { trial.run != run_id }
}

fn add(edit db: State, mold_id: Int, trial: Trial) -> Recorded {
  var mold = db.mold(mold_id)
  position = mold.trials.size
  mold.trials.push(trial)
  db.molds.put(mold_id, mold)
  if trial.outcome is :good { return Recorded { position, flag_count: 0 } }

  flag_count = flags.raise(edit db, mold_id, :bad_trial(position), trial.recorded, approval => {
    trial.casts_doubt_on(approval.setting, mold.trials)
  })

  Recorded { position, flag_count }
}

// Whether the mold has gained just this trial, each approval that it casts doubt on has gained a
// flag which names it, and no other request was touched.
spec fn was_added(db: State, earlier: State, mold_id: Int, trial: Trial, position: Size) -> Bool {
  flag = Step { status: :flagged(:bad_trial(position)), signature: trial.recorded }
  earlier.molds.row(mold_id) is some(before)
    and db.molds.row(mold_id) is some(after)
    and after.trials == before.trials + [trial]
    and after == Mold { ..before, trials: after.trials }
    and position == before.trials.size
    and every id: Int {
      has_gained(db, earlier, id, flag, is_doubted(earlier, id, mold_id, after.trials))
    }
}

// Whether this is a standing approval on the mold, and the newest of `trials` casts doubt on it.
spec fn is_doubted(db: State, id: Int, mold_id: Int, trials: [Trial]) -> Bool {
  db.requests.row(id) is some(request)
    and request.mold_id == mold_id
    and request.status() is :approved(_)
    and trials.last() is some(newest)
    and newest.casts_doubt_on(request.setting, trials)
}
