// Finds each label on a chart a side of its point where it covers the least.
import ../../share/setting { Setting }
import ./frame { Frame }

// `dx` and `dy` lead from its point to its middle. They're in ems, so they grow with its words.
pub data Label { setting: Setting, text: Text, dx: F64 = 0.0, dy: F64 = 0.0 }

// Earlier labels get the better places. All keep clear of the large marks at `marked`.
pub fn arrange(frame: Frame, labels: [Label], marked: [Setting]) -> List<Label> {
  var taken = labels.map(label => Area.around(label.setting, 0.55))
    + marked.map(setting => Area.around(setting, 1.6))
  var placed = List<Label>()
  for label in labels {
    best = places_for(frame, label).min_by(place => clutter(frame, Area.of(place), taken))
      else panic("there are always places to try")
    taken.push(Area.of(best))
    placed.push(best)
  }

  placed
}

// The first is close, and away from the middle, where the outline is least likely to be.
fn places_for(frame: Frame, label: Label) -> List<Label> {
  out = if F64(label.setting.temperature) < frame.temperature { -1.0 } else { 1.0 }
  down = if F64(label.setting.pressure) < frame.pressure { 1.0 } else { -1.0 }
  sides = [
    (0.0, down), (out, 0.0), (-out, 0.0), (0.0, -down),
    (out, down), (-out, down), (out, -down), (-out, -down),
  ]

  size = Area.of(label)
  [0.7, 1.7, 2.7].flat_map(gap => sides.map(((x, y)) => Label {
    ..label,
    dx: x * (gap + size.half_width),
    dy: y * (gap + size.half_height),
  }))
}

// A rectangle near a setting, in ems.
data Area { setting: Setting, dx: F64, dy: F64, half_width: F64, half_height: F64 }

fn Area.of(label: Label) -> Area {
  half_width = 0.33 * F64(label.text.size)
  Area { setting: label.setting, dx: label.dx, dy: label.dy, half_width, half_height: 0.6 }
}

fn Area.around(setting: Setting, radius: F64) -> Area {
  Area { setting, dx: 0.0, dy: 0.0, half_width: radius, half_height: radius }
}

// How long an em is on a large chart and on a phone's, as chart.css has it.
const ems = [13.0, 30.0]

fn clutter(frame: Frame, area: Area, taken: [Area]) -> Int {
  ems.sum(em => taken.count(other => area.overlaps(other, frame, em)))
}

fn Area.overlaps(self, other: Area, frame: Frame, em: F64) -> Bool {
  across = (frame.x(@setting.temperature) - frame.x(other.setting.temperature)) / em
  down = (frame.y(@setting.pressure) - frame.y(other.setting.pressure)) / em
  (across + @dx - other.dx).abs() < @half_width + other.half_width
    and (down + @dy - other.dy).abs() < @half_height + other.half_height
}
