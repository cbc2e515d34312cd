import ./setting { Celsius, Megapascals }

const triangle = [Setting(200, 60), Setting(240, 60), Setting(220, 100)]

test "a corner and a point on an edge are inside, and one step past them isn't" {
  expect is_inside(triangle, each(Setting(220, 100), Setting(221, 60), Setting(201, 62)))
  expect not is_inside(triangle, each(Setting(220, 101), Setting(221, 59), Setting(201, 63)))
}

test "a point within both ranges can still be outside" {
  expect not is_inside(triangle, Setting(200, 100))
}

test "with few trials, the outline is nothing, a point or a line" {
  (a, b, c) = (Setting(200, 60), Setting(204, 62), Setting(208, 64))
  expect corners([]).is_empty() and not is_inside([], a)
  expect corners([a, a]) == [a] and is_inside([a, a], a) and not is_inside([a, a], b)
  expect corners([b, c, a]) == [a, c] and is_inside([a, c], b)
  expect not is_inside([a, b], c) and not is_inside([a, c], Setting(203, 62))
}

test "the outline has no dents, and no corners along its edges" {
  good = [Setting(220, 70), triangle[2], Setting(220, 60), triangle[0], triangle[1], triangle[1]]
  expect corners(good) == triangle
}

test "the limits are no harder than the middle" {
  good = [Setting(1, 1), Setting(600, 599), Setting(1, 600)]
  expect is_inside(good, Setting(599, 599)) and not is_inside(good, Setting(599, 598))
}

// On so small a grid, trials often repeat or fall in line.
type Near = Int where 1 <= it <= 7

// This reads a drawing as a person would, edge by edge.
fn is_within_drawing(drawn: [Setting], setting: Setting) -> Bool {
  match drawn {
    [] => false
    [only] => only == setting
    [a, b] => turn(a, b, setting) == 0 and advance(setting, a, b) <= 0
    else => {
      for i, corner in drawn {
        if turn(corner, drawn[(i + 1) % drawn.size], setting) < 0 { return false }
      }

      true
    }
  }
}

test "what's drawn is what the server decides by" (points: List<(Near, Near)>) {
  good = points.map(((temperature, pressure)) => Setting(temperature, pressure))
  drawn = corners(good)
  expect drawn.all(corner => good.has(corner))
  for temperature in 1..=8 {
    for pressure in 1..=8 {
      setting = Setting(temperature, pressure)
      expect is_within_drawing(drawn, setting) == is_inside(good, setting)
    }
  }
}

// The whole settings that are nearest to a line are the ones that rounding would get wrong.
test "what's drawn is what the server decides by, all along each edge at any size" (
  good: List<Setting>,
) {
  drawn = corners(good)
  for i, from in drawn {
    to = drawn[(i + 1) % drawn.size]
    for part in 0..=20 {
      temperature = from.temperature + (to.temperature - from.temperature) * part / 20
      pressure = from.pressure + (to.pressure - from.pressure) * part / 20
      for (across, up) in [(0, 0), (1, 0), (-1, 0), (0, 1), (0, -1)] {
        probe = Setting(
          Celsius.of(temperature + across) else continue,
          Megapascals.of(pressure + up) else continue,
        )
        expect is_within_drawing(drawn, probe) == is_inside(good, probe)
      }
    }
  }
}
