// The outline around a mold's good settings, which is their convex hull. The server decides with
// this, and the page uses it to say where a setting lies while it's being typed.
part proofs/corners
part proofs/outline

import ./setting { Setting, advance, turn }

// How far `other` lies beyond `setting`, in the direction that goes `across` and `up`.
pub spec fn beyond(setting: Setting, other: Setting, across: Int, up: Int) -> Int {
  across * (other.temperature - setting.temperature) + up * (other.pressure - setting.pressure)
}

// Whether a straight line through `setting` has all the good ones strictly on one side.
pub spec fn is_cut_off(good: [Setting], setting: Setting, across: Int, up: Int) -> Bool {
  every other in good { beyond(setting, other, across, up) > 0 }
}

// Whether `setting` is within the outline, or exactly on it.
pub fn is_inside(good: [Setting], setting: Setting) -> Bool {
  // This is what a convex hull is: the points that no straight line cuts off.
  claim result == every across: Int {
    every up: Int { not is_cut_off(good, setting, across, up) }
  }

  if good.is_empty() { return false }

  // From outside, the outline fills less than half the view. So someone who faces its right edge
  // has all of it to their left, or straight ahead.
  edge = rightmost(good, setting)
  if good.all(other => is_left_or_ahead(setting, edge, other)) {
    proof line_is_found(good, setting, edge)
    return false
  }

  prove every across: Int {
    every up: Int { not is_cut_off(good, setting, across, up) }
  } by {
    if is_cut_off(good, setting, across, up) { edge_is_found(good, setting, edge, across, up) }
  }

  true
}

// Whatever the rule above says, nothing inside is hotter, colder, higher or lower than has been
// tried, and a setting that has made good parts is never outside.
pub proof fn stays_within_what_was_tried(good: [Setting], setting: Setting) {
  claim if good.has(setting) { is_inside(good, setting) }
  claim if is_inside(good, setting) {
    good.any(other => other.temperature >= setting.temperature)
      and good.any(other => other.temperature <= setting.temperature)
      and good.any(other => other.pressure >= setting.pressure)
      and good.any(other => other.pressure <= setting.pressure)
  }

  if is_inside(good, setting) {
    prove not is_cut_off(good, setting, 1, 0) and not is_cut_off(good, setting, -1, 0)
    prove not is_cut_off(good, setting, 0, 1) and not is_cut_off(good, setting, 0, -1)
  }
}

pub proof fn more_trials_only_widen_it(fewer: [Setting], more: [Setting], setting: Setting) {
  require every good in fewer { more.has(good) }
  claim if is_inside(fewer, setting) { is_inside(more, setting) }
}

fn is_left_or_ahead(from: Setting, toward: Setting, other: Setting) -> Bool {
  side = turn(from, toward, other)
  side > 0 or (side == 0 and advance(from, toward, other) > 0)
}

// The setting that's farthest to the right as seen `from` outside the outline.
fn rightmost(good: [Setting], from: Setting) -> Setting {
  require good.size > 0
  claim good.has(result)
  claim every across: Int {
    every up: Int {
      if is_cut_off(good, from, across, up) {
        every other in good { turn(from, result, other) >= 0 }
      }
    }
  }

  var edge = good[0]
  for done, other in good {
    invariant good.has(edge)
    invariant every across: Int {
      every up: Int {
        if is_cut_off(good, from, across, up) {
          every i in 0..done { turn(from, edge, good[i]) >= 0 }
        }
      }
    }

    if turn(from, edge, other) < 0 {
      prove every across: Int {
        every up: Int {
          every i in 0..done {
            if is_cut_off(good, from, across, up) { turn(from, other, good[i]) >= 0 }
          }
        }
      } by {
        turns_add_up(from, other, edge, good[i], across, up)
      }

      edge = other
    }
  }

  edge
}

// Settings are sorted by temperature, and then by pressure.
spec fn rank(setting: Setting) -> Int { 1000 * setting.temperature + setting.pressure }

// Whether `setting` is on or to the left of each line of a path that goes on to `end`.
spec fn is_left_of_path(path: [Setting], end: Setting, setting: Setting) -> Bool {
  every i in 0..path.size {
    turn(path[i], if i + 1 < path.size { path[i + 1] } else { end }, setting) >= 0
  }
}

// Whether `setting` is in the shape that has these corners, counterclockwise. That it's between two
// of them only matters if the shape is a point or a line.
spec fn is_in_shape(drawn: [Setting], setting: Setting) -> Bool {
  drawn.any(corner => rank(corner) <= rank(setting))
    and drawn.any(corner => rank(corner) >= rank(setting))
    and is_left_of_path(drawn, drawn[0], setting)
}

// The outline's corners, counterclockwise from the coldest. There are two if the good settings are
// all in line, and one if they're all the same.
pub fn corners(good: [Setting]) -> List<Setting> {
  claim every corner in result { good.has(corner) }
  claim every setting: Setting { is_in_shape(result, setting) == is_inside(good, setting) }

  sorted = good.sorted_by(it => (it.temperature, it.pressure))
  first = sorted.first() else return []
  if sorted.last() == first {
    proof shape_is_outline(good, [first])
    return [first]
  }

  (lower, upper) = (left_turns(sorted), left_turns(sorted.reversed()))
  proof halves_make_outline(good, lower, upper)
  lower + upper
}

// To surround an outline's corners is to surround all of it.
pub proof fn corners_stand_for_it(good: [Setting], others: [Setting]) {
  spec drawn = corners(good)
  claim drawn.all(corner => is_inside(others, corner)) == every setting: Setting {
    if is_inside(good, setting) { is_inside(others, setting) }
  }

  prove every corner in drawn { is_inside(good, corner) } by {
    stays_within_what_was_tried(good, corner)
  }

  if drawn.all(corner => is_inside(others, corner)) {
    prove every setting: Setting {
      if is_inside(good, setting) { is_inside(others, setting) }
    } by {
      if is_inside(good, setting) {
        shape_is_inside(drawn, drawn, setting)
        inside_carries_over(drawn, others, setting)
      }
    }
  }
}

// Half of the outline, without its last corner, which is the first of the other half.
fn left_turns(sorted: [Setting]) -> List<Setting> {
  proved require sorted.size >= 2
  spec is_back = rank(sorted[0]) > rank(sorted[sorted.size - 1])
  proved require is_in_order(sorted, is_back)
  claim result.size > 0 and result[0] == sorted[0]
  claim every corner in result { sorted.has(corner) }
  claim every other in sorted { is_left_of_path(result, sorted[sorted.size - 1], other) }

  var chain = List<Setting>()
  for done, next in sorted {
    invariant chain.size >= min(done, 2) and is_chain(chain, sorted[..done], is_back)
    invariant if done > 0 { chain[chain.size - 1] == sorted[done - 1] }

    while chain.size >= 2 and turn(chain[chain.size - 2], chain[chain.size - 1], next) <= 0 {
      invariant if done > 0 {
        covers_the_rest(chain[chain.size - 1], next, sorted[..done], is_back)
      }

      proof corner_can_go(chain, next, sorted[..done], is_back)
      _ = chain.pop()
    }

    proof chain_can_grow(chain, next, sorted[..done], is_back)
    chain.push(next)
  }

  _ = chain.pop()
  chain
}
