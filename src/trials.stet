// Recording a mold's trials.
import server/backend { Tx, User }
import ../share/setting { Setting }
import ../share/signature { Note }
import ../share/trial { Outcome, Trial }
import ./access
import ./state { State }

// Returns the trial's position.
export mutation record(
  _user: User,
  edit db: State,
  edit tx: Tx,
  mold_id: Int,
  setting: Setting,
  outcome: Outcome,
  note: Note,
) -> Int {
  access.permit(tx.role, :keep_trials)
  var mold = db.mold(mold_id)
  position = mold.trials.size
  mold.trials.push(Trial { setting, outcome, recorded: db.sign(tx, note) })
  db.molds.put(mold_id, mold)
  position
}
