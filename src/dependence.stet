// What NOTES.md says that an approval rests on, and the proof that the code means the same.
// Nothing here runs. The statement of the rule mustn't use `Basis` or any other code that runs, or
// one slip would change both. `then` is a mold's trials when an approval was given, and `now` is
// later.
import server/saved_state { Tx }
import ../share/outline { beyond, corners_stand_for_it, is_cut_off, is_inside }
import ../share/request { Basis, basis_for }
import ../share/setting { Setting }
import ../share/trial {
  Trial, bad_neighbor, good_settings, is_exposed, is_nearest_good, stands_good,
}
import ./mold_rules { keeps_trials }

// Trials may have been added or withdrawn, but none was edited, removed or brought back.
spec fn is_later(then: [Trial], now: [Trial]) -> Bool {
  then.size <= now.size and every i in 0..then.size {
    now[i].setting == then[i].setting
      and now[i].outcome == then[i].outcome
      and (then[i].withdrawn is none or now[i].withdrawn is not none)
  }
}

// Whether the good trials that stood then, and are left now, surround the point. They do if every
// straight line through it has one of them on it or behind it.
spec fn is_surrounded(then: [Trial], now: [Trial], point: Setting) -> Bool {
  require then.size <= now.size

  every across: Int {
    every up: Int { has_one_behind(then, now, point, across, up) }
  }
}

spec fn has_one_behind(then: [Trial], now: [Trial], point: Setting, across: Int, up: Int) -> Bool {
  require then.size <= now.size

  any i in 0..then.size {
    stands_good(then[i])
      and now[i].withdrawn is none
      and beyond(point, then[i].setting, across, up) <= 0
  }
}

// Whether there's a setting that those trials surrounded then, and no longer do.
spec fn has_shrunk(then: [Trial], now: [Trial]) -> Bool {
  require then.size <= now.size

  any other: Setting {
    is_surrounded(then, then, other) and not is_surrounded(then, now, other)
  }
}

// An approval inside the outline is due a flag once those trials no longer surround it. One
// outside is due a flag once the trial that was nearest has been withdrawn, or the outline of its
// time has shrunk.
spec fn is_due_a_flag(then: [Trial], now: [Trial], point: Setting) -> Bool {
  require then.size <= now.size

  if is_surrounded(then, then, point) {
    not is_surrounded(then, now, point)
  } else {
    has_shrunk(then, now) or any i in 0..then.size {
      is_nearest_good(then, point, i) and now[i].withdrawn is not none
    }
  }
}

// `State.rules` has an approval record `basis_for`, and flags it once that no longer holds.
// This shows that it's the rule above, however many trials have come and gone since.
pub proof fn a_basis_is_what_the_notes_say(then: [Trial], now: [Trial], point: Setting) {
  require is_later(then, now)
  claim basis_for(then, point).holds(now, point) == not is_due_a_flag(then, now, point)

  // The code asks whether the point is inside when it's approved,
  surrounded_is_inside(then, then, point)

  // and again of the trials that are left.
  surrounded_is_inside(then, now, point)

  // Outside, it asks only about the corners, where the rule speaks of every setting.
  (good, left) = (good_settings(then), good_settings(now[..then.size]))
  corners_stand_for_it(good, left)
  prove every other: Setting {
    is_surrounded(then, then, other) == is_inside(good, other)
      and is_surrounded(then, now, other) == is_inside(left, other)
  } by {
    surrounded_is_inside(then, then, other)
    surrounded_is_inside(then, now, other)
  }
}

// An outside approval that an earlier release gave loses its basis just once its nearest good trial
// has been withdrawn.
pub proof fn an_earlier_basis_keeps_its_rule(then: [Trial], now: [Trial], point: Setting, i: Size) {
  require is_later(then, now) and is_nearest_good(then, point, i)
  claim Basis.nearest(i).holds(now, point) == (now[i].withdrawn is none)
}

proof fn surrounded_is_inside(then: [Trial], now: [Trial], point: Setting) {
  require is_later(then, now)
  claim is_surrounded(then, now, point) == is_inside(good_settings(now[..then.size]), point)

  left = good_settings(now[..then.size])
  prove every across: Int {
    every up: Int {
      has_one_behind(then, now, point, across, up) == not is_cut_off(left, point, across, up)
    }
  }
}

// Any run of the changes that `State.rules` lets through meets that proof's condition.
pub proof fn every_change_leads_later(then: [Trial], before: [Trial], after: [Trial], tx: Tx) {
  claim is_later(then, then)
  claim if is_later(then, before) and keeps_trials(before, after, tx) { is_later(then, after) }
}

// Whatever the rule says, a basis is never lost with a bad trial or a newer one, and an
// approval never outlives all of the good trials that there were.
pub proof fn only_good_trials_of_its_time_matter(then: [Trial], now: [Trial], point: Setting) {
  require is_later(then, now)

  spec holds = basis_for(then, point).holds(now, point)
  claim if every i in 0..then.size {
    if stands_good(then[i]) { stands_good(now[i]) }
  } {
    holds
  }

  claim if then.any(trial => stands_good(trial)) and holds {
    any i in 0..then.size { stands_good(then[i]) and stands_good(now[i]) }
  }

  a_basis_is_what_the_notes_say(then, now, point)
  if every i in 0..then.size {
    if stands_good(then[i]) { stands_good(now[i]) }
  } {
    prove every other: Setting {
      is_surrounded(then, then, other) == is_surrounded(then, now, other)
    }
  }
}

// Whatever the rule says, if two approvals are given at once, the basis of the one outside the
// outline never outlasts that of the one inside.
pub proof fn the_riskier_goes_first(then: [Trial], now: [Trial], safer: Setting, riskier: Setting) {
  require is_later(then, now)
  require is_inside(good_settings(then), safer) and not is_inside(good_settings(then), riskier)
  claim if basis_for(then, riskier).holds(now, riskier) { basis_for(then, safer).holds(now, safer) }

  corners_stand_for_it(good_settings(then), good_settings(now[..then.size]))
}

// An approval also depends on a good trial that outweighs a bad one. Whatever `is_exposed` says, a
// withdrawal never brings a warning to a setting without exposing it, and one that takes only bad
// trials never exposes any.
pub proof fn no_warning_comes_unannounced(before: [Trial], after: [Trial], point: Setting) {
  require is_later(before, after) and after.size == before.size
  claim if bad_neighbor(before, point) is none {
    is_exposed(before, after, point) == (bad_neighbor(after, point) is not none)
  }

  claim if every i in 0..before.size {
    if stands_good(before[i]) { stands_good(after[i]) }
  } {
    not is_exposed(before, after, point)
  }
}
