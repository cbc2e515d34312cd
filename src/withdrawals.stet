// Withdrawing a trial, and flagging the approvals that depended on it.
import calls
import server/backend { Now, Tx, User }
import ../share/request { Step }
import ../share/signature { Note, Signature }
import ../share/trial { trial_name }
import ./access
import ./requests { Summary }
import ./state { Mold, State }

// The trial stays on the record, but leaves the chart. Returns how many approvals that flagged.
export mutation withdraw(
  _user: User,
  edit db: State,
  edit tx: Tx,
  mold_id: Int,
  position: Size,
  reason: Note,
) -> Int {
  access.permit(tx.role, :keep_trials)
  if reason.is_blank() {
    fail calls.invalid("Give a reason, for the record.", field: "reason")
  }

  signature = db.sign(tx, reason)
  mold = without_trial(db.mold(mold_id), position, signature)
  db.molds.put(mold_id, mold)
  unsupported = unsupported_approvals(db, mold_id, mold)
  for id in unsupported {
    var request = db.request(id)
    request.history.push(Step { status: :flagged(position), signature })
    db.requests.put(id, request)
  }

  unsupported.size
}

// The approvals that withdrawing a trial would flag. There are none once it has been withdrawn.
export query dependents(
  user: User,
  db: State,
  now: Now,
  mold_id: Int,
  position: Size,
) -> List<Summary> {
  access.permit(user.role, :keep_trials)
  mold = db.mold(mold_id)
  if mold.trials.get(position)?.withdrawn is not none { return [] }
  after = without_trial(mold, position, Signature { user_id: user.id, name: "", at: now, note: "" })
  unsupported_approvals(db, mold_id, after).map(id => Summary(id, db.request(id), mold))
}

fn without_trial(take mold: Mold, position: Size, signature: Signature) -> Mold {
  trial = mold.trials.get(position) else fail calls.not_found("There's no such trial.")
  if trial.withdrawn is some(earlier) {
    fail calls.invalid("{earlier.name} has already withdrawn {trial_name(position)}.")
  }

  mold.trials[position].withdrawn = signature
  mold
}

fn unsupported_approvals(db: State, mold_id: Int, mold: Mold) -> List<Int> {
  approved = db.requests.all_with_key(it => it.approved, mold_id).keys()
  approved.filter(
    id => db.requests.get(id) is some(request) and request.has_lost_basis(mold.trials)
  )
}
