// The part of `State.rules` that's about molds and their trials.
import server/saved_state { Tx }
import ../share/trial { Trial }
import ./roles { Role }
import ./state { Mold, Molds, Requests }

pub fn check(before: Molds, after: Molds, edit tx: Tx) {
  is_engineer = tx.role >= Role.engineer.rank()
  by_engineer = after.all_changes(before, (_, _, _) => is_engineer)
  kept_by_engineer = tx.keeps_rule("only an engineer can change a mold", by_engineer)
  proved require kept_by_engineer

  trials_stay = after.all_changes(before, (_, old_mold, new_mold) => {
    mold = new_mold else return false
    keeps_trials(old_mold?.trials else [], mold.trials, tx)
  })

  kept_trials = tx.keeps_rule("a trial is signed, and is never edited or deleted", trials_stay)
  proved require kept_trials
}

// `requests` is as it stood before the change.
pub fn check_resins(before: Molds, after: Molds, requests: Requests, edit tx: Tx) {
  resins_stay = after.all_changes(before, (id, old_mold, new_mold) => {
    earlier = old_mold else return true
    new_mold?.resin == earlier.resin
      or earlier.resin.is_blank()
      or (earlier.trials.is_empty() and requests.count_by(it => it.mold, id) == 0)
  })

  kept_resins = tx.keeps_rule("a mold with a trial or a request keeps its resin", resins_stay)
  proved require kept_resins
}

pub fn check_copies(before: Molds, after: Molds, edit tx: Tx) {
  are_true = after.all_changes(before, (_, old_mold, new_mold) => {
    mold = new_mold else return true
    added = mold.trials[min(old_mold?.trials.size else 0, mold.trials.size)..]
    origin = added.first_where(trial => trial.origin is not none)?.origin else return true
    original = before.get(origin.mold_id) else return false
    old_mold is none
      and after.get(origin.mold_id) == original
      and mold.resin == original.resin
      and not original.resin.is_blank()
      and added.all(trial => is_copied_from(trial, origin.mold_id, original))
  })

  kept_true = tx.keeps_rule("a copy is true to its original's trials and resin", are_true)
  proved require kept_true
}

fn is_copied_from(trial: Trial, mold_id: Int, original: Mold) -> Bool {
  origin = trial.origin else return false
  source = original.trials.get(origin.position) else return false
  origin.mold_id == mold_id
    and source.withdrawn is none
    and (trial.setting, trial.outcome) == (source.setting, source.outcome)
    and trial.recorded.note == source.recorded.note
}

// Whether all of the earlier trials are still there, and any that's new or newly withdrawn is so in
// the caller's name.
pub fn keeps_trials(before: [Trial], after: [Trial], tx: Tx) -> Bool {
  claim result
    == (after.size >= before.size
      and every i in 0..after.size { may_become(before.get(i), after[i], tx) })

  if after.size < before.size { return false }
  for position, trial in after {
    if not may_become(before.get(position), trial, tx) { return false }
  }

  true
}

fn may_become(before: Trial?, after: Trial, tx: Tx) -> Bool {
  match before {
    some(earlier) => after == earlier or is_withdrawal(earlier, after, tx)
    none => after.recorded.is_by(tx.user_id, tx.now) and after.withdrawn is none
  }
}

fn is_withdrawal(before: Trial, after: Trial, tx: Tx) -> Bool {
  signature = after.withdrawn else return false
  signature.is_by(tx.user_id, tx.now) and before == Trial { ..after, withdrawn: none }
}
