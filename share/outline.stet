// The outline around a mold's good settings, which is their convex hull. The server decides with
// this, and the page uses it to say where a setting lies while it's being typed.
part proofs/outline

import ./setting { Setting, advance, turn }

// How far `other` lies beyond `setting`, in the direction that goes `across` and `up`.
pub spec fn beyond(setting: Setting, other: Setting, across: Int, up: Int) -> Int {
  across * (other.temperature - setting.temperature) + up * (other.pressure - setting.pressure)
}

// Whether a straight line through `setting` has all the good ones strictly on one side.
pub spec fn is_cut_off(good: [Setting], setting: Setting, across: Int, up: Int) -> Bool {
  every other in good { beyond(setting, other, across, up) > 0 }
}

// Whether `setting` is within the outline, or exactly on it.
pub fn is_inside(good: [Setting], setting: Setting) -> Bool {
  // This is what a convex hull is: the points that no straight line cuts off.
  claim result == every across: Int {
    every up: Int { not is_cut_off(good, setting, across, up) }
  }

  if good.is_empty() { return false }

  // From outside, the outline fills less than half the view. So someone who faces its right edge
  // has all of it to their left, or straight ahead.
  edge = rightmost(good, setting)
  if good.all(other => is_left_or_ahead(setting, edge, other)) {
    proof line_is_found(good, setting, edge)
    return false
  }

  prove every across: Int {
    every up: Int { not is_cut_off(good, setting, across, up) }
  } by {
    if is_cut_off(good, setting, across, up) { edge_is_found(good, setting, edge, across, up) }
  }

  true
}

// Whatever the rule above says, nothing inside is hotter, colder, higher or lower than has been
// tried, and a setting that has made good parts is never outside.
pub proof fn stays_within_what_was_tried(good: [Setting], setting: Setting) {
  claim if good.has(setting) { is_inside(good, setting) }
  claim if is_inside(good, setting) {
    good.any(other => other.temperature >= setting.temperature)
      and good.any(other => other.temperature <= setting.temperature)
      and good.any(other => other.pressure >= setting.pressure)
      and good.any(other => other.pressure <= setting.pressure)
  }

  if is_inside(good, setting) {
    prove not is_cut_off(good, setting, 1, 0) and not is_cut_off(good, setting, -1, 0)
    prove not is_cut_off(good, setting, 0, 1) and not is_cut_off(good, setting, 0, -1)
  }
}

pub proof fn more_trials_only_widen_it(fewer: [Setting], more: [Setting], setting: Setting) {
  require every good in fewer { more.has(good) }
  claim if is_inside(fewer, setting) { is_inside(more, setting) }
}

fn is_left_or_ahead(from: Setting, toward: Setting, other: Setting) -> Bool {
  side = turn(from, toward, other)
  side > 0 or (side == 0 and advance(from, toward, other) > 0)
}

// The setting that's farthest to the right as seen `from` outside the outline.
fn rightmost(good: [Setting], from: Setting) -> Setting {
  require good.size > 0
  claim good.has(result)
  claim every across: Int {
    every up: Int {
      if is_cut_off(good, from, across, up) {
        every other in good { turn(from, result, other) >= 0 }
      }
    }
  }

  var edge = good[0]
  for done, other in good {
    invariant good.has(edge)
    invariant every across: Int {
      every up: Int {
        if is_cut_off(good, from, across, up) {
          every i in 0..done { turn(from, edge, good[i]) >= 0 }
        }
      }
    }

    if turn(from, edge, other) < 0 {
      prove every across: Int {
        every up: Int {
          every i in 0..done {
            if is_cut_off(good, from, across, up) { turn(from, other, good[i]) >= 0 }
          }
        }
      } by {
        turns_add_up(from, other, edge, good[i], across, up)
      }

      edge = other
    }
  }

  edge
}

// The outline's corners, counterclockwise from the coldest. There are two if the good settings are
// all in line, and one if they're all the same. This is only for drawing.
pub fn corners(good: [Setting]) -> List<Setting> {
  sorted = good.sorted_by(it => (it.temperature, it.pressure))
  first = sorted.first() else return []
  if sorted.last() == first { return [first] }
  left_turns(sorted) + left_turns(sorted.reversed())
}

// Half of the outline, without its last corner, which is the first of the other half.
fn left_turns(sorted: [Setting]) -> List<Setting> {
  var chain = List<Setting>()
  for next in sorted {
    while chain.size >= 2 and turn(chain[chain.size - 2], chain[chain.size - 1], next) <= 0 {
      _ = chain.pop()
    }

    chain.push(next)
  }

  _ = chain.pop()
  chain
}
