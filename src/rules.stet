// What `State.rules` asks of each row that changes.
import server/saved_state { Tx }
import ../share/signature { Signature }
import ../share/trial { Trial }

fn is_signed_by_caller(signature: Signature, tx: Tx) -> Bool {
  signature.user_id == tx.user_id and signature.at == tx.now
}

// Whether all of the earlier trials are still there, and any new one is in the caller's name.
pub fn keeps_trials(before: [Trial], after: [Trial], tx: Tx) -> Bool {
  if after.size < before.size { return false }
  for position, trial in after {
    is_allowed = match before.get(position) {
      some(earlier) => trial == earlier
      none => is_signed_by_caller(trial.recorded, tx)
    }

    if not is_allowed { return false }
  }

  true
}
