// The lemmas which show that the outline that's drawn is the one that decides.
part of outline

// How much later `to` comes than `from`. The outline's upper half is found by going back.
spec fn lead(from: Setting, to: Setting, is_back: Bool) -> Int {
  if is_back { rank(from) - rank(to) } else { rank(to) - rank(from) }
}

spec fn is_in_order(settings: [Setting], is_back: Bool) -> Bool {
  every j in 0..settings.size {
    every i in 0..j { lead(settings[i], settings[j], is_back) >= 0 }
  }
}

// A path through some of the settings that have been `seen`, from the first, with none to its
// right.
spec fn is_chain(chain: [Setting], seen: [Setting], is_back: Bool) -> Bool {
  (seen.size == 0 or (chain.size > 0 and chain[0] == seen[0]))
    and is_in_order(chain, is_back)
    and every corner in chain { seen.has(corner) }
    and every i in 1..chain.size {
      every other in seen { turn(chain[i - 1], chain[i], other) >= 0 }
    }
}

// Whether a line from `last` to `next` would have nothing to its right that comes after `last`.
spec fn covers_the_rest(last: Setting, next: Setting, seen: [Setting], is_back: Bool) -> Bool {
  every other in seen {
    if lead(last, other, is_back) >= 0 { turn(last, next, other) >= 0 }
  }
}

// This is positive if the step from `c` to `d` heads to the left of the step from `a` to `b`.
spec fn veer(a: Setting, b: Setting, c: Setting, d: Setting) -> Int {
  (b.temperature - a.temperature) * (d.pressure - c.pressure)
    - (b.pressure - a.pressure) * (d.temperature - c.temperature)
}

// Among three steps forward, veering left twice is veering left.
proof fn veers_add_up(
  a: Setting,
  b: Setting,
  c: Setting,
  d: Setting,
  e: Setting,
  f: Setting,
  is_back: Bool,
) {
  require lead(a, b, is_back) >= 0 and lead(c, d, is_back) > 0 and lead(e, f, is_back) >= 0
  require veer(a, b, c, d) >= 0 and veer(c, d, e, f) >= 0
  claim veer(a, b, e, f) >= 0

  prove veer(a, b, e, f) * lead(c, d, is_back)
    == veer(a, b, c, d) * lead(e, f, is_back) + veer(c, d, e, f) * lead(a, b, is_back)
}

// A corner that doesn't turn left toward `next` isn't needed.
proof fn corner_can_go(chain: [Setting], next: Setting, seen: [Setting], is_back: Bool) {
  require chain.size >= 2 and is_chain(chain, seen, is_back)
  require every other in seen { lead(other, next, is_back) >= 0 }

  spec (a, b) = (chain[chain.size - 2], chain[chain.size - 1])

  require turn(a, b, next) <= 0 and covers_the_rest(b, next, seen, is_back)

  claim covers_the_rest(a, next, seen, is_back)

  // From `a`, `b` is to the left of `next`, and each of the others is to the left of `b`.
  prove every other in seen {
    if lead(a, other, is_back) >= 0 { turn(a, next, other) >= 0 }
  } by {
    if a != b { veers_add_up(a, next, a, b, a, other, is_back) }
  }
}

// Once the last corner turns left toward `next`, the line to `next` has everything to its left, and
// the earlier lines have `next` to theirs.
proof fn chain_can_grow(chain: [Setting], next: Setting, seen: [Setting], is_back: Bool) {
  require is_chain(chain, seen, is_back) and is_in_order(seen, is_back)
  require every other in seen { lead(other, next, is_back) >= 0 }
  require chain.size < 2 or turn(chain[chain.size - 2], chain[chain.size - 1], next) > 0
  require chain.size == 0 or covers_the_rest(chain[chain.size - 1], next, seen, is_back)
  claim is_chain(chain + [next], seen + [next], is_back)

  if chain.size > 0 {
    last = chain[chain.size - 1]
    prove every other in seen { turn(last, next, other) >= 0 } by {
      if lead(last, other, is_back) < 0 {
        veers_add_up(other, last, chain[chain.size - 2], last, last, next, is_back)
      }
    }

    prove every i in 1..chain.size { turn(chain[i - 1], chain[i], next) >= 0 } by {
      if chain[i - 1] != last {
        veers_add_up(chain[i - 1], chain[i], chain[i - 1], last, last, next, is_back)
      }
    }
  }
}

proof fn halves_make_outline(good: [Setting], lower: [Setting], upper: [Setting]) {
  require lower.size > 0 and upper.size > 0
  require every corner in lower { good.has(corner) }
  require every corner in upper { good.has(corner) }
  require every other in good { rank(lower[0]) <= rank(other) <= rank(upper[0]) }
  require every other in good { is_left_of_path(lower, upper[0], other) }
  require every other in good { is_left_of_path(upper, lower[0], other) }
  claim every setting: Setting {
    is_in_shape(lower + upper, setting) == is_inside(good, setting)
  }

  shape_is_outline(good, lower + upper)
}

// A shape is the outline if its corners are good settings, and it has all the good settings in it.
proof fn shape_is_outline(good: [Setting], drawn: [Setting]) {
  require every corner in drawn { good.has(corner) }
  require every other in good { is_in_shape(drawn, other) }
  claim every setting: Setting { is_in_shape(drawn, setting) == is_inside(good, setting) } by {
    if is_inside(good, setting) { inside_is_in_shape(good, drawn, setting) }
    if is_in_shape(drawn, setting) { shape_is_inside(good, drawn, setting) }
  }
}

// Anything to the right of one of the shape's lines would be cut off by that line.
proof fn inside_is_in_shape(good: [Setting], drawn: [Setting], setting: Setting) {
  require every other in good { is_in_shape(drawn, other) }
  require is_inside(good, setting)
  claim is_in_shape(drawn, setting)

  prove not is_cut_off(good, setting, 1000, 1) and not is_cut_off(good, setting, -1000, -1)
  prove every i in 0..drawn.size {
    turn(drawn[i], if i + 1 < drawn.size { drawn[i + 1] } else { drawn[0] }, setting) >= 0
  } by {
    side_is_kept(good, drawn[i], if i + 1 < drawn.size { drawn[i + 1] } else { drawn[0] }, setting)
  }
}

proof fn side_is_kept(good: [Setting], a: Setting, b: Setting, setting: Setting) {
  require is_inside(good, setting) and every other in good { turn(a, b, other) >= 0 }
  claim turn(a, b, setting) >= 0

  // This direction points straight to the left of the line from `a` to `b`.
  (across, up) = (a.pressure - b.pressure, b.temperature - a.temperature)
  prove not is_cut_off(good, setting, across, up)
}

proof fn shape_is_inside(good: [Setting], drawn: [Setting], setting: Setting) {
  require every corner in drawn { good.has(corner) }
  require is_in_shape(drawn, setting)
  claim is_inside(good, setting)

  prove every across: Int {
    every up: Int { not is_cut_off(good, setting, across, up) }
  } by {
    if is_cut_off(good, setting, across, up) { corners_are_one_way(drawn, setting, across, up) }
  }
}

// Seen from a point that's cut off, a path can only keep moving left and get back to its start if
// all of its corners are in one direction. The point then isn't between any two of them.
proof fn corners_are_one_way(drawn: [Setting], from: Setting, across: Int, up: Int) {
  require drawn.size > 0 and is_cut_off(drawn, from, across, up)
  require is_left_of_path(drawn, drawn[0], from)
  claim every corner in drawn {
    rank(corner) != rank(from) and (rank(corner) > rank(from)) == (rank(drawn[0]) > rank(from))
  }

  last = drawn.size - 1
  prove every i in 0..drawn.size {
    rank(drawn[i]) != rank(from) and (rank(drawn[i]) > rank(from)) == (rank(drawn[0]) > rank(from))
  } by {
    path_moves_left(drawn, from, 0, i, across, up)
    path_moves_left(drawn, from, i, last, across, up)
    turns_add_up(from, drawn[i], drawn[last], drawn[0], across, up)
    in_line_is_one_way(from, drawn[0], drawn[i], across, up)
  }
}

proof fn path_moves_left(drawn: [Setting], from: Setting, i: Int, j: Int, across: Int, up: Int) {
  require 0 <= i <= j < drawn.size and is_cut_off(drawn, from, across, up)
  require is_left_of_path(drawn, drawn[0], from)
  decreases j
  claim turn(from, drawn[i], drawn[j]) >= 0

  if i < j {
    path_moves_left(drawn, from, i, j - 1, across, up)
    turns_add_up(from, drawn[i], drawn[j - 1], drawn[j], across, up)
  }
}

proof fn in_line_is_one_way(from: Setting, a: Setting, b: Setting, across: Int, up: Int) {
  require beyond(from, a, across, up) > 0 and beyond(from, b, across, up) > 0
  require turn(from, a, b) == 0
  claim rank(b) != rank(from) and (rank(b) > rank(from)) == (rank(a) > rank(from))

  prove a != from and b != from
  prove (rank(b) - rank(from)) * beyond(from, a, across, up)
    == (rank(a) - rank(from)) * beyond(from, b, across, up)
      + turn(from, a, b) * (across - 1000 * up)
}
