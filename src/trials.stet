// Recording a mold's trials, and flagging the approvals that a bad one casts doubt on.
import server/backend { Tx, User }
import ../share/request { Step }
import ../share/setting { Setting }
import ../share/signature { Note }
import ../share/trial { Outcome, Trial }
import ./access
import ./flag_rules
import ./flags { has_gained }
import ./roles { Role }
import ./state { Mold, State }

pub data Recorded { position: Size, flag_count: Int }

export mutation record(
  _user: User,
  edit db: State,
  edit tx: Tx,
  mold_id: Int,
  setting: Setting,
  outcome: Outcome,
  note: Note,
) -> Recorded {
  claim succeeds == (tx.role >= Role.engineer.rank() and (old db).molds.row(mold_id) is not none)
  claim if succeeds {
    (old db).molds.row(mold_id) is some(before)
      and db.molds.row(mold_id) is some(after)
      and after.trials
        == before.trials + [Trial { setting, outcome, recorded: (old db).sign(tx, note) }]
      and after == Mold { ..before, trials: after.trials }
      and result.position == before.trials.size
  }

  // Each approval that it casts doubt on gains a flag which names it, and no other request is
  // touched.
  claim if succeeds {
    flag = Step {
      status: :flagged(:bad_trial(result.position)),
      signature: (old db).sign(tx, note),
    }

    db.molds.row(mold_id) is some(after) and every id: Int {
      has_gained(db, old db, id, flag, is_doubted(old db, id, mold_id, after.trials))
    }
  }

  claim if fails or outcome is :good { identical(db.requests, old db.requests) }
  claim db.molds.differs_only_at(old db.molds, mold_id)

  access.permit(tx.role, :keep_trials)
  var mold = db.mold(mold_id)
  position = mold.trials.size
  signature = db.sign(tx, note)
  trial = Trial { setting, outcome, recorded: signature }
  mold.trials.push(trial)
  db.molds.put(mold_id, mold)
  if outcome is :good { return Recorded { position, flag_count: 0 } }

  flagged = flags.approvals_where(db, mold_id, it => trial.casts_doubt_on(it.setting, mold.trials))
  flag = Step { status: :flagged(:bad_trial(position)), signature }
  flags.add_to_each(edit db, flagged, flag)
  prove every id: Int {
    if flagged.has(id) { db.requests.row(id)?.status() == flag.status }
  }

  prove flag_rules.is_heeded(db, mold_id, trial, mold.trials)
  Recorded { position, flag_count: flagged.size }
}

// Whether this is a standing approval on the mold, and the newest of `trials` casts doubt on it.
spec fn is_doubted(db: State, id: Int, mold_id: Int, trials: [Trial]) -> Bool {
  db.requests.row(id) is some(request)
    and request.mold_id == mold_id
    and request.status() is :approved(_)
    and trials.last() is some(newest)
    and newest.casts_doubt_on(request.setting, trials)
}
