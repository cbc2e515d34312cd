// The part of `State.rules` that says when an approval is flagged. That none outlasts its basis is
// true of all the rows, so it's in `State.invariants`. The rest is about the moment of a change,
// since an approval that's given afterward stands.
import server/saved_state { Tx }
import ../share/request { Cause, Request }
import ../share/trial { is_exposed }
import ./flags { approvals_where }
import ./state { State, begins_with }

pub fn check_causes(before: State, after: State, edit tx: Tx) {
  has_cause = after.requests.all_changes(before.requests, (_, old_request, new_request) => {
    :flagged(cause) = (new_request else return true).status() else return true
    old_request is some(approval) and is_true_cause(cause, approval, before, after)
  })

  kept_cause = tx.keeps_rule("an approval is only flagged for the cause that's named", has_cause)
  proved require kept_cause
}

fn is_true_cause(cause: Cause, approval: Request, before: State, after: State) -> Bool {
  earlier = before.molds.get(approval.mold_id)?.trials else []
  trials = after.molds.get(approval.mold_id)?.trials else []
  match cause {
    :withdrawal(position) => trials.get(position)?.withdrawn is not none
      and (approval.has_lost_basis(trials) or is_exposed(earlier, trials, approval.setting))
    :bad_trial(position) => {
      trial = trials.get(position) else return false
      position >= earlier.size and trial.casts_doubt_on(approval.setting, trials)
    }
    :revocation(id) => {
      other = after.requests.get(id) else return false
      is_revocation(before.requests.get(id), other)
        and (other.mold_id, other.setting) == (approval.mold_id, approval.setting)
    }
    :defect(id) => {
      run = after.runs.get(id) else return false
      run.has_defect()
        and before.runs.get(id)?.ended is none
        and (run.mold_id, run.setting) == (approval.mold_id, approval.setting)
    }
  }
}

fn is_revocation(before: Request?, after: Request) -> Bool {
  after.status() is :revoked and before?.status() != :revoked
}

pub fn check_bad_trials(before: State, after: State, edit tx: Tx) {
  are_heeded = after.molds.all_changes(before.molds, (id, old_mold, new_mold) => {
    trials = new_mold?.trials else return true
    added = trials[min(old_mold?.trials.size else 0, trials.size)..]
    added.all(trial => {
      trial.outcome is :good
        or leaves_none(after, id, it => trial.casts_doubt_on(it.setting, trials))
    })
  })

  kept_heeded = tx.keeps_rule("a bad trial leaves no approval that it casts doubt on", are_heeded)
  proved require kept_heeded
}

pub fn check_withdrawals(before: State, after: State, edit tx: Tx) {
  are_heeded = after.molds.all_changes(before.molds, (id, old_mold, new_mold) => {
    earlier = old_mold?.trials else return true
    trials = new_mold?.trials else return true
    begins_with(trials, earlier)
      or leaves_none(after, id, it => is_exposed(earlier, trials, it.setting))
  })

  kept_heeded = tx.keeps_rule("a withdrawal leaves no approval exposed to a bad trial", are_heeded)
  proved require kept_heeded
}

pub fn check_revocations(before: State, after: State, edit tx: Tx) {
  are_heeded = after.requests.all_changes(before.requests, (_, old_request, new_request) => {
    request = new_request else return true
    not is_revocation(old_request, request)
      or leaves_none(after, request.mold_id, it => it.setting == request.setting)
  })

  kept_heeded = tx.keeps_rule("a revocation leaves no approval of that setting", are_heeded)
  proved require kept_heeded
}

pub fn check_defects(before: State, after: State, edit tx: Tx) {
  are_heeded = after.runs.all_changes(before.runs, (_, _, new_run) => {
    run = new_run else return true
    not run.has_defect() or leaves_none(after, run.mold_id, it => it.setting == run.setting)
  })

  kept_heeded = tx.keeps_rule("a run's defect leaves no approval of that setting", are_heeded)
  proved require kept_heeded
}

// Whether the mold has no standing approval that `is_doubted` picks.
fn leaves_none(db: State, mold_id: Int, is_doubted: fn(Request) -> Bool) -> Bool {
  claim result == every id: Int {
    if db.requests.row(id) is some(request) and request.mold_id == mold_id {
      request.status() is not :approved(_) or not is_doubted(request)
    }
  }

  approvals_where(db, mold_id, is_doubted).is_empty()
}
