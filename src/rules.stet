// What `State.rules` asks of each row that changes.
import server/saved_state { Tx }
import ../share/request { Request }
import ../share/signature { Signature }
import ../share/trial { Trial }

fn is_signed_by_caller(signature: Signature, tx: Tx) -> Bool {
  signature.user_id == tx.user_id and signature.at == tx.now
}

// Whether all of the earlier trials are still there, and any that's new or newly withdrawn is so in
// the caller's name.
pub fn keeps_trials(before: [Trial], after: [Trial], tx: Tx) -> Bool {
  claim result
    == (after.size >= before.size
      and every i in 0..after.size { may_become(before.get(i), after[i], tx) })

  if after.size < before.size { return false }
  for position, trial in after {
    if not may_become(before.get(position), trial, tx) { return false }
  }

  true
}

fn may_become(before: Trial?, after: Trial, tx: Tx) -> Bool {
  match before {
    some(earlier) => after == earlier or is_withdrawal(earlier, after, tx)
    none => is_signed_by_caller(after.recorded, tx) and after.withdrawn is none
  }
}

fn is_withdrawal(before: Trial, after: Trial, tx: Tx) -> Bool {
  signature = after.withdrawn else return false
  is_signed_by_caller(signature, tx) and before == Trial { ..after, withdrawn: none }
}

// Whether this is a new request in the caller's name, or the earlier one with one more step in it.
pub fn keeps_history(before: Request?, after: Request, tx: Tx) -> Bool {
  earlier = before else return after.history.is_empty() and is_signed_by_caller(after.asked, tx)
  step = after.history.last() else return false
  is_signed_by_caller(step.signature, tx)
    and (after.mold_id, after.setting, after.asked)
      == (earlier.mold_id, earlier.setting, earlier.asked)
    and after.history[..after.history.size - 1] == earlier.history
}

// Nothing leads out of declined, revoked or canceled.
pub fn is_in_order(before: Request, after: Request, tx: Tx) -> Bool {
  match after.status() {
    :waiting => false
    :approved(_) => before.is_open()
    :flagged(_) => before.status() is :approved(_)
    :declined => before.status() is :waiting
    :revoked => before.status() is :approved(_) | :flagged(_)
    :canceled => before.status() is :waiting and before.asked.user_id == tx.user_id
  }
}

// Whether the latest step is one that takes a shift lead or an engineer.
pub fn is_decided(request: Request) -> Bool {
  request.status() is :approved(_) | :declined | :revoked
}
