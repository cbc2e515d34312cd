// This works out each label's edges by itself, from the sizes in chart.css.
data Edges { west: F64, east: F64, north: F64, south: F64 }

fn edges_of(frame: Frame, label: Label, zoom: F64) -> Edges {
  em = 13.0 * zoom
  x = frame.x(label.setting.temperature) + label.dx * em
  y = frame.y(label.setting.pressure) + label.dy * em
  size = if label.kind is :run { 1.1 * em } else { em }
  (across, up) = (0.34 * size * F64(label.text.size), 0.6 * size)
  Edges { west: x - across, east: x + across, north: y - up, south: y + up }
}

fn are_apart(a: Edges, b: Edges) -> Bool {
  a.east <= b.west or b.east <= a.west or a.south <= b.north or b.south <= a.north
}

// A small grid, so that points often touch or repeat.
fn on_grid(spot: (u8, u8)) -> Setting { Setting(200 + spot.0 % 30, 60 + spot.1 % 30) }

test "no label covers another at any size, and those that always stay are there" (
  running: (u8, u8),
  named: [(u8, u8); 2],
  others: List<(u8, u8)>,
) {
  word = each("Running", "Not confirmed")
  var wanted = List<Label>()
  for i, spot in others {
    kind: Kind = if i % 4 == 0 { :corner } else { :request }
    wanted.push(Label { setting: on_grid(spot), text: "R{i * 7}", kind })
  }

  for i, spot in named {
    wanted.push(Label { setting: on_grid(spot), text: "T{i + 100}", kind: :named_trial })
  }

  wanted.push(Label { setting: on_grid(running), text: word, kind: :run })
  settings = wanted.map(label => label.setting)
  frame = Frame.around(settings)
  placed = arrange(frame, wanted, Marks { trials: [], pins: settings, large: [on_grid(running)] })
  for size, zoom in [1.0, 1.3, 1.75, 2.3, 2.7] {
    shown = placed.filter(label => size < label.room)
    expect [word, "T100", "T101"].all(text => shown.any(label => label.text == text))
    edges = shown.map(label => edges_of(frame, label, zoom))
    for i, own in edges {
      expect edges[..i].all(other => are_apart(own, other))
      expect own.west >= left and own.south <= bottom
    }
  }
}

test "requests for one setting each get a side of it, until there's none left" {
  setting = Setting(220, 80)
  wanted = List.filled_by(9, i => Label { setting, text: "R{i + 1}", kind: :request })
  marks = Marks { trials: [], pins: [setting], large: [] }
  placed = arrange(Frame.around([setting]), wanted, marks)
  expect placed[0].dx > 0.0 and placed[0].dy == 0.0
  expect 4 <= placed.size < 9 and placed[3].text == "R4"
}
