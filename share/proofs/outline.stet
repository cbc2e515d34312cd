// The lemmas that outline.stet's claims rest on.
part of outline

// Within half of the view, what's to the left of something on your left is on your left too.
proof fn turns_add_up(from: Setting, a: Setting, b: Setting, c: Setting, across: Int, up: Int) {
  require beyond(from, a, across, up) > 0
  require beyond(from, b, across, up) > 0
  require beyond(from, c, across, up) > 0
  require turn(from, a, b) >= 0 and turn(from, b, c) >= 0
  claim turn(from, a, c) >= 0

  prove turn(from, a, c) * beyond(from, b, across, up)
    == turn(from, a, b) * beyond(from, c, across, up)
      + turn(from, b, c) * beyond(from, a, across, up)
}

// Within half of the view, two points that are in line with you are in the same direction.
proof fn in_line_is_ahead(from: Setting, a: Setting, b: Setting, across: Int, up: Int) {
  require beyond(from, a, across, up) > 0 and beyond(from, b, across, up) > 0
  require turn(from, a, b) == 0
  claim advance(from, a, b) > 0

  prove advance(from, a, b) * beyond(from, a, across, up)
    == advance(from, a, a) * beyond(from, b, across, up)
      + turn(from, a, b) * beyond(from, a, -up, across)
  prove a.temperature != from.temperature or a.pressure != from.pressure
  prove advance(from, a, a) > 0
  prove advance(from, a, a) * beyond(from, b, across, up) > 0
}

// If a line cuts `from` off, the rightmost setting has all the others to its left or ahead.
proof fn edge_is_found(good: [Setting], from: Setting, edge: Setting, across: Int, up: Int) {
  require is_cut_off(good, from, across, up) and good.has(edge)
  require every other in good { turn(from, edge, other) >= 0 }
  claim every other in good { is_left_or_ahead(from, edge, other) } by {
    if turn(from, edge, other) == 0 { in_line_is_ahead(from, edge, other, across, up) }
  }
}

// If they're all to the left or ahead, the line to `edge` cuts `from` off once it's tipped a
// little.
proof fn line_is_found(good: [Setting], from: Setting, edge: Setting) {
  require every other in good { is_left_or_ahead(from, edge, other) }
  claim any across: Int {
    any up: Int { is_cut_off(good, from, across, up) }
  }

  (right, rise) = (edge.temperature - from.temperature, edge.pressure - from.pressure)
  (across, up) = (right - 1_000_000 * rise, rise + 1_000_000 * right)

  // A turn is a whole number, so a million times one outweighs any advance within the limits.
  prove every other in good { beyond(from, other, across, up) > 0 } by {
    prove beyond(from, other, across, up)
      == 1_000_000 * turn(from, edge, other) + advance(from, edge, other)
  }
}

// A line that cut `setting` off from `outer` would cut it off from all that `outer` surrounds.
proof fn inside_carries_over(inner: [Setting], outer: [Setting], setting: Setting) {
  require is_inside(inner, setting) and every corner in inner { is_inside(outer, corner) }
  claim is_inside(outer, setting)

  prove every across: Int {
    every up: Int { not is_cut_off(outer, setting, across, up) }
  } by {
    if is_cut_off(outer, setting, across, up) {
      prove every corner in inner { beyond(setting, corner, across, up) > 0 } by {
        prove not is_cut_off(outer, corner, across, up)
      }

      prove is_cut_off(inner, setting, across, up)
    }
  }
}
