// Finds each label on a chart a side of its point where it covers no other, or else leaves it out.
import ../../share/setting { Setting }
import ./frame { Frame, bottom, left, width }

// Earlier kinds get the better places. `scale` is the size of the words, as chart.css has it.
pub table Kind | always_stays: Bool | scale: F64 {
  run          | true               | 1.1
  named_trial  | true               | 1.0
  request      | false              | 1.0
  corner       | false              | 1.0
}

// How long an em is at each size of chart, from the largest to a small phone's, as chart.css has
// it.
const ems = [13.0, 16.9, 22.75, 29.9, 35.1]

// `dx` and `dy` lead from its point to its middle. They're in ems, so they grow with its words.
// It's shown at the first `room` sizes of chart.
pub data Label {
  setting: Setting,
  text: Text,
  kind: Kind,
  dx: F64 = 0.0,
  dy: F64 = 0.0,
  room: Int = ems.size,
}

// Where a chart has marks. Only a label that always stays may cover a pin or a large mark.
pub data Marks { trials: List<Setting>, pins: List<Setting>, large: List<Setting> }

pub fn arrange(frame: Frame, labels: [Label], marks: Marks) -> List<Label> {
  ranked = labels.sorted_by(it => Int(it.kind))
  (placed, is_clear) = place_in_order(frame, ranked, marks)
  if is_clear { return placed }

  // A run's label is the widest, and may have boxed in a trial's, so let those choose first.
  place_in_order(frame, ranked.sorted_by(it => it.kind is not :named_trial), marks).0
}

// Also says whether each label that always stays found room.
fn place_in_order(frame: Frame, labels: [Label], marks: Marks) -> (List<Label>, Bool) {
  pins = marks.pins.map(it => Area.around(frame, it, 0.65))
    + marks.large.map(it => Area.around(frame, it, 1.6))
  trials = marks.trials.map(it => Area.around(frame, it, 0.55))
  var placed = List<Label>(), taken = List<Area>(), is_clear = true
  for label in labels {
    gaps = gaps_for(label, marks)
    (area, widest_gap) = (Area.of(frame, label), gaps[gaps.size - 1])
    near_pins = area.within_reach(widest_gap, pins)
    var in_the_way = area.within_reach(widest_gap, taken)
    if not label.kind.always_stays { in_the_way.extend(near_pins) }
    var places = List<Label>()
    for i, gap in gaps {
      if i >= usual_gaps and places.any(place => place.room == ems.size) { break }
      for place in places_for(frame, label, gap) {
        places.push(Label { ..place, room: Area.of(frame, place).room_among(in_the_way) })
      }
    }

    if not label.kind.always_stays and places.all(place => place.room == 0) { continue }

    nearby = near_pins + area.within_reach(widest_gap, trials)
    var best = places.min_by(place => (-place.room, Area.of(frame, place).clutter(nearby)))
      else panic("there are always places to try")
    if label.kind.always_stays and best.room < ems.size {
      (best.room, is_clear) = (ems.size, false)
    }

    taken.push(Area.of(frame, best))
    placed.push(best)
  }

  (placed, is_clear)
}

// A gap after this many is tried only if the label would otherwise cover another, or an axis.
const usual_gaps = 3

// A label that's far from its mark may be taken for another's, so most are left out instead.
fn gaps_for(label: Label, marks: Marks) -> List<F64> {
  if label.kind.always_stays { return [0.7, 1.7, 2.7, 3.7, 4.7, 5.7, 6.7] }
  if marks.large.has(label.setting) { [1.7] } else { [0.7] }
}

// A trial's first place is away from the middle, where the outline is least likely to be. A run's
// is toward the middle, and a request's to the right.
fn places_for(frame: Frame, label: Label, gap: F64) -> List<Label> {
  away = if F64(label.setting.temperature) < frame.temperature { -1.0 } else { 1.0 }
  below = if F64(label.setting.pressure) < frame.pressure { 1.0 } else { -1.0 }
  out = if label.kind is :request { 1.0 } else { away }
  down = if label.kind is :run { -below } else { below }
  var sides = [
    (0.0, down), (out, 0.0), (-out, 0.0), (0.0, -down),
    (out, down), (-out, down), (out, -down), (-out, -down),
  ]

  if label.kind is :request { sides.swap(0, 1) }
  size = Area.of(frame, label)
  sides.map(((x, y)) => Label {
    ..label,
    dx: x * (gap + size.half_width),
    dy: y * (gap + size.half_height),
  })
}

// A rectangle near the point (x, y), which is there at the first `room` sizes. The rest is in ems.
data Area {
  x: F64,
  y: F64,
  dx: F64 = 0.0,
  dy: F64 = 0.0,
  half_width: F64,
  half_height: F64,
  room: Int = ems.size,
}

fn Area.around(frame: Frame, setting: Setting, radius: F64) -> Area {
  (x, y) = (frame.x(setting.temperature), frame.y(setting.pressure))
  Area { x, y, half_width: radius, half_height: radius }
}

fn Area.of(frame: Frame, label: Label) -> Area {
  Area {
    ..Area.around(frame, label.setting, 0.62 * label.kind.scale),
    dx: label.dx,
    dy: label.dy,
    half_width: 0.35 * label.kind.scale * F64(label.text.size),
    room: label.room,
  }
}

// Those of `others` that it might touch from some side of its point, at up to this gap. That's
// furthest on the smallest chart.
fn Area.within_reach(self, gap: F64, others: [Area]) -> List<Area> {
  (across, up, em) = (gap + 2.0 * @half_width, gap + 2.0 * @half_height, ems[ems.size - 1])
  others.filter(other => {
    (@x - other.x).abs() < (across + other.dx.abs() + other.half_width) * em
      and (@y - other.y).abs() < (up + other.dy.abs() + other.half_height) * em
  })
}

// At how many sizes, from the largest chart down, it's in the plot and clear of `others`.
fn Area.room_among(self, others: [Area]) -> Int {
  for size, em in ems {
    if not @is_in_plot(em) or others.any(other => size < other.room and @overlaps(other, em)) {
      return size
    }
  }

  ems.size
}

fn Area.clutter(self, marks: [Area]) -> Int {
  ems[..@room].sum(em => marks.count(mark => @overlaps(mark, em)))
}

// The axes' numbers are to the left and below, and the other two margins are free.
fn Area.is_in_plot(self, em: F64) -> Bool {
  left <= @x + (@dx - @half_width) * em
    and @x + (@dx + @half_width) * em <= width
    and 0.0 <= @y + (@dy - @half_height) * em
    and @y + (@dy + @half_height) * em <= bottom
}

fn Area.overlaps(self, other: Area, em: F64) -> Bool {
  (@x - other.x + (@dx - other.dx) * em).abs() < (@half_width + other.half_width) * em
    and (@y - other.y + (@dy - other.dy) * em).abs() < (@half_height + other.half_height) * em
}
