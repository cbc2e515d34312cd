// Withdrawing a trial, and flagging the approvals that depended on it.
import calls
import server/backend { Now, Tx, User }
import ../share/request { Request, Step }
import ../share/signature { Note, Signature }
import ../share/trial { Trial, is_exposed, trial_name }
import ./access
import ./dependence  // so that its claims are proved
import ./flags { has_gained }
import ./requests { Summary }
import ./roles { Role }
import ./state { Mold, State }

// The trial stays on the record, but leaves the chart. Returns how many approvals that flagged.
export mutation withdraw(
  _user: User,
  edit db: State,
  edit tx: Tx,
  mold_id: Int,
  position: Size,
  reason: Note,
) -> Int {
  claim succeeds
    == (tx.role >= Role.engineer.rank()
      and not reason.is_blank()
      and (old db).molds.row(mold_id) is some(before)
      and position < before.trials.size
      and before.trials[position].withdrawn is none)

  // It withdraws just that trial. Each approval that loses its basis, or is exposed to a bad trial,
  // gains one flag which names the withdrawn trial. No other request is touched.
  claim if succeeds {
    signed = (old db).sign(tx, reason)
    flag = Step { status: :flagged(:withdrawal(position)), signature: signed }
    (old db).molds.row(mold_id) is some(before)
      and db.molds.row(mold_id) is some(after)
      and is_withdrawal(before.trials, after.trials, position, signed)
      and after == Mold { ..before, trials: after.trials }
      and db.molds.differs_only_at(old db.molds, mold_id)
      and every id: Int {
        has_gained(db, old db, id, flag, depended(old db, id, mold_id, before.trials, after.trials))
      }
  }

  access.permit(tx.role, :keep_trials)
  if reason.is_blank() {
    fail calls.invalid("Give a reason, for the record.", field: "reason")
  }

  signature = db.sign(tx, reason)
  earlier = db.mold(mold_id)
  mold = without_trial(earlier, position, signature)
  db.molds.put(mold_id, mold)
  flags.raise(edit db, mold_id, :withdrawal(position), signature, approval => {
    is_dependent(approval, earlier.trials, mold.trials)
  })
}

spec fn is_withdrawal(before: [Trial], after: [Trial], position: Int, signed: Signature) -> Bool {
  after.size == before.size and every i in 0..before.size {
    after[i] == if i == position { Trial { ..before[i], withdrawn: signed } } else { before[i] }
  }
}

spec fn depended(db: State, id: Int, mold_id: Int, before: [Trial], after: [Trial]) -> Bool {
  db.requests.row(id) is some(request)
    and request.mold_id == mold_id
    and request.status() is :approved(basis)
    and (not basis.holds(after, request.setting) or is_exposed(before, after, request.setting))
}

// Whether an approval needed a trial which stands `before` a withdrawal, and not `after` it.
fn is_dependent(approval: Request, before: [Trial], after: [Trial]) -> Bool {
  approval.has_lost_basis(after) or is_exposed(before, after, approval.setting)
}

// The approvals that withdrawing a trial would flag. There are none once it has been withdrawn.
export query dependents(
  user: User,
  db: State,
  now: Now,
  mold_id: Int,
  position: Size,
) -> List<Summary> {
  access.permit(user.role, :keep_trials)
  mold = db.mold(mold_id)
  if mold.trials.get(position)?.withdrawn is not none { return [] }
  after = without_trial(mold, position, Signature { user_id: user.id, name: "", at: now, note: "" })
  ids = flags.approvals_where(db, mold_id, it => is_dependent(it, mold.trials, after.trials))
  ids.map(id => Summary(id, db.request(id), mold))
}

fn without_trial(take mold: Mold, position: Size, signature: Signature) -> Mold {
  trial = mold.trials.get(position) else fail calls.not_found("There's no such trial.")
  if trial.withdrawn is some(earlier) {
    fail calls.invalid("{earlier.name} has already withdrawn {trial_name(position)}.")
  }

  mold.trials[position].withdrawn = signature
  mold
}
