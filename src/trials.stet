// Recording a mold's trials.
import server/backend { Tx, User }
import ../share/setting { Setting }
import ../share/signature { Note }
import ../share/trial { Outcome, Trial }
import ./access
import ./roles { Role }
import ./state { Mold, State }

// Returns the trial's position.
export mutation record(
  _user: User,
  edit db: State,
  edit tx: Tx,
  mold_id: Int,
  setting: Setting,
  outcome: Outcome,
  note: Note,
) -> Int {
  claim succeeds == (tx.role >= Role.engineer.rank() and (old db).molds.row(mold_id) is not none)
  claim if succeeds {
    (old db).molds.row(mold_id) is some(before)
      and db.molds.row(mold_id) is some(after)
      and after.trials
        == before.trials + [Trial { setting, outcome, recorded: (old db).sign(tx, note) }]
      and after == Mold { ..before, trials: after.trials }
      and result == before.trials.size
  }

  claim db.molds.differs_only_at(old db.molds, mold_id) and identical(db.requests, old db.requests)

  access.permit(tx.role, :keep_trials)
  var mold = db.mold(mold_id)
  position = mold.trials.size
  mold.trials.push(Trial { setting, outcome, recorded: db.sign(tx, note) })
  db.molds.put(mold_id, mold)
  position
}
