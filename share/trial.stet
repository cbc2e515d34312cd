// A mold's trials, and where a setting lies among them. Everyone at the plant may read all of a
// trial. Trials are only ever added at the end of their list, so each is known by its position.
import ./outline
import ./setting { Setting }
import ./signature { Signature }

pub table Outcome | label: Str {
  good            | "Good parts"
  short_shot      | "Short shot"
  flash           | "Flash"
  sink_marks      | "Sink marks"
  burn_marks      | "Burn marks"
  warping         | "Warping"
  other_defect    | "Other defect"
}

// The trial that another was copied from.
pub data Origin { mold_id: Int, position: Size }

pub data Trial {
  setting: Setting,
  outcome: Outcome,
  recorded: Signature,
  withdrawn: Signature? = none,
  run: Int? = none,  // the id of the run that it was recorded from
  origin: Origin? = none,
}

pub fn trial_name(position: Int) -> Text { "T{position + 1}" }

// A trial stands until it's withdrawn. The outline goes around the good ones that do.
pub fn Trial.is_standing_good(self) -> Bool { @outcome is :good and @withdrawn is none }

pub fn Trial.is_standing_bad(self) -> Bool { @outcome is not :good and @withdrawn is none }

// The position of the trial that a run was recorded as, even if it's been withdrawn.
pub fn recorded_from(trials: [Trial], run_id: Int) -> Size? {
  claim (result is none) == every trial in trials { trial.run != run_id }

  trials.find_where(trial => trial.run == run_id)
}

pub fn good_settings(trials: [Trial]) -> List<Setting> {
  claim every setting: Setting {
    result.has(setting)
      == trials.any(it => it.setting == setting and it.outcome is :good and it.withdrawn is none)
  }

  trials.filter(trial => trial.is_standing_good()).map(trial => trial.setting)
}

// A setting that's outside has the position of the nearest good trial, unless there's none yet.
pub type Placement = inside | outside(nearest: Size) | untried

pub fn place(trials: [Trial], setting: Setting) -> Placement {
  claim (result is :inside) == outline.is_inside(good_settings(trials), setting)
  claim if result is :outside(nearest) { nearest_good(trials, setting) == nearest }
  claim if result is :untried { not trials.any(trial => trial.is_standing_good()) }

  if outline.is_inside(good_settings(trials), setting) { return :inside }
  :outside(nearest_good(trials, setting) else return :untried)
}

// Of two that are equally near, this gives the earlier.
pub fn nearest_good(trials: [Trial], setting: Setting) -> Size? {
  claim (result is none) == not trials.any(trial => trial.is_standing_good())
  claim if result is some(nearest) { is_nearest_good(trials, setting, nearest) }

  nearest_where(trials, setting, trial => trial.is_standing_good())
}

fn nearest_where(trials: [Trial], setting: Setting, is_wanted: fn(Trial) -> Bool) -> Size? {
  var nearest: Size? = none, least = 0
  for position, trial in trials {
    invariant match nearest {
      none => every i in 0..position { not is_wanted(trials[i]) }
      some(found) => found < position
        and is_wanted(trials[found])
        and least == gap(trials[found], setting)
        and every i in 0..position {
          if is_wanted(trials[i]) { (least, found) <= (gap(trials[i], setting), i) }
        }
    }

    if not is_wanted(trial) { continue }
    distance = trial.setting.distance_squared(setting)
    if nearest is none or distance < least { (nearest, least) = (position, distance) }
  }

  nearest
}

// ## Bad trials

// Whether this is a standing bad trial that's at least as near to `setting` as each good one of
// `trials`. Another bad trial may be nearer still. Every warning and flag comes from this
// comparison.
pub fn Trial.casts_doubt_on(self, setting: Setting, trials: [Trial]) -> Bool {
  claim result == is_warning(trials, setting, self)

  // However distance is measured, bad parts at the very setting always count against it.
  claim if stands_bad(self) and @setting == setting { result }

  if not @is_standing_bad() { return false }
  distance = @setting.distance_squared(setting)
  not trials.any(it => it.is_standing_good() and it.setting.distance_squared(setting) < distance)
}

// The bad trial that a screen warns of. If the nearest one casts no doubt, no other does.
pub fn bad_neighbor(trials: [Trial], setting: Setting) -> Size? {
  claim (result is none) == every trial in trials { not is_warning(trials, setting, trial) }
  claim if result is some(named) {
    named < trials.size and is_warning(trials, setting, trials[named]) and every other in trials {
      if stands_bad(other) { gap(trials[named], setting) <= gap(other, setting) }
    }
  }

  // However distance is measured, nobody goes unwarned at a setting that has made bad parts.
  claim if trials.any(trial => stands_bad(trial) and trial.setting == setting) {
    result is not none
  }

  bad = try nearest_where(trials, setting, trial => trial.is_standing_bad())
  if trials[bad].casts_doubt_on(setting, trials) { bad } else { none }
}

// Whether some trial casts doubt on `setting` after a change to the trials, and didn't before it.
// That's so when the good trials that outweighed a bad one have been withdrawn.
pub fn is_exposed(before: [Trial], after: [Trial], setting: Setting) -> Bool {
  claim result == any i in 0..min(before.size, after.size) {
    is_warning(after, setting, after[i]) and not is_warning(before, setting, before[i])
  }

  // Only the nearest good trial need be asked, which saves reading the rest for each bad one.
  (good_before, good_after) =
    (only_nearest_good(before, setting), only_nearest_good(after, setting))
  for i in 0..min(before.size, after.size) {
    if after[i].casts_doubt_on(setting, good_after)
        and not before[i].casts_doubt_on(setting, good_before) {
      return true
    }
  }

  false
}

fn only_nearest_good(trials: [Trial], setting: Setting) -> [Trial] {
  nearest = nearest_good(trials, setting) else return []
  trials[nearest..nearest + 1]
}

// ## What the claims mean
// These say it all again without the code above, so that one slip can't change both.

// The square of the straight line's length, with 1 °C counting the same as 1 MPa.
spec fn gap(trial: Trial, setting: Setting) -> Int {
  (trial.setting.temperature - setting.temperature) * (
    trial.setting.temperature - setting.temperature
  ) + (trial.setting.pressure - setting.pressure) * (trial.setting.pressure - setting.pressure)
}

pub spec fn stands_good(trial: Trial) -> Bool { trial.outcome is :good and trial.withdrawn is none }

spec fn stands_bad(trial: Trial) -> Bool { trial.outcome is not :good and trial.withdrawn is none }

// Whether no good trial is nearer than the one at `position`, and no earlier one is as near.
pub spec fn is_nearest_good(trials: [Trial], setting: Setting, position: Int) -> Bool {
  0 <= position < trials.size and stands_good(trials[position]) and every i in 0..trials.size {
    if stands_good(trials[i]) {
      gap(trials[position], setting) < gap(trials[i], setting)
        or (gap(trials[position], setting) == gap(trials[i], setting) and position <= i)
    }
  }
}

// Whether this is a bad trial that's at least as near as any good one, if there are any.
spec fn is_warning(trials: [Trial], setting: Setting, bad: Trial) -> Bool {
  stands_bad(bad) and every other in trials {
    if stands_good(other) { gap(bad, setting) <= gap(other, setting) }
  }
}
