// The part of `State.rules` that's about runs.
import server/saved_state { Tx }
import ../share/run { Parts, Run }
import ../share/trial { Trial, recorded_from }
import ./state { Molds, Requests, Runs }

pub fn check_history(before: Runs, after: Runs, edit tx: Tx) {
  runs_stay = after.all_changes(before, (_, old_run, new_run) => {
    new_run is some(run) and may_become(old_run, run, tx)
  })

  kept_runs = tx.keeps_rule("a run is signed, ends once, and is never edited or deleted", runs_stay)
  proved require kept_runs

  counts_fit = after.all_changes(before, (_, _, new_run) => {
    bears_out_result(new_run?.ended?.parts else return true)
  })

  kept_counts = tx.keeps_rule("a run's counts bear out its result", counts_fit)
  proved require kept_counts
}

// `requests` is as it stands after the change.
pub fn check_starts(before: Runs, after: Runs, requests: Requests, edit tx: Tx) {
  on_approval = after.all_changes(before, (_, old_run, new_run) => {
    (none, some(run)) = (old_run, new_run) else return true
    request = requests.get(run.request_id) else return false
    request.status() is :approved(_)
      and (request.mold_id, request.setting) == (run.mold_id, run.setting)
  })

  kept_on_approval = tx.keeps_rule("a run starts only on an approval that stands", on_approval)
  proved require kept_on_approval

  is_alone = after.all_changes(before, (_, _, new_run) => {
    run = new_run else return true
    run.ended is not none or after.count_by(it => it.going, run.mold_id) <= 1
  })

  kept_alone = tx.keeps_rule("a mold never has two runs going", is_alone)
  proved require kept_alone
}

pub fn check_trials(before: Molds, after: Molds, runs: Runs, edit tx: Tx) {
  are_true = after.all_changes(before, (id, old_mold, new_mold) => {
    trials = new_mold?.trials else return true
    are_true_to_runs(trials, old_mold?.trials.size else 0, id, runs)
  })

  kept_true = tx.keeps_rule("a run is recorded as a trial only once, and as it ran", are_true)
  proved require kept_true
}

fn are_true_to_runs(trials: [Trial], first_new: Size, mold_id: Int, runs: Runs) -> Bool {
  claim result
    == every i in first_new..trials.size { is_true_to_run(trials[i], trials[..i], mold_id, runs) }

  for i in first_new..trials.size {
    if not is_true_to_run(trials[i], trials[..i], mold_id, runs) { return false }
  }

  true
}

fn is_true_to_run(trial: Trial, earlier: [Trial], mold_id: Int, runs: Runs) -> Bool {
  run_id = trial.run else return true
  run = runs.get(run_id) else return false
  (run.mold_id, run.setting) == (mold_id, trial.setting)
    and run.ended?.parts?.outcome == trial.outcome
    and recorded_from(earlier, run_id) is none
}

fn may_become(before: Run?, after: Run, tx: Tx) -> Bool {
  earlier = before else return after.ended is none and after.started.is_by(tx.user_id, tx.now)
  report = after.ended else return false
  report.signature.is_by(tx.user_id, tx.now) and earlier == Run { ..after, ended: none }
}

fn bears_out_result(parts: Parts) -> Bool {
  if parts.outcome is :good { parts.good >= 1 } else { parts.scrapped >= 1 }
}
