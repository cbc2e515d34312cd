// A mold's chart: its trials, and the outline around the good ones.
import ../../share/outline
import ../../share/setting { Setting }
import ../../share/trial { Trial, good_settings, trial_name }
import ./frame { Frame, bottom, height, left, right, top, width }
import ./labels { Label, Marks }

pub fn charted_settings(trials: [Trial]) -> List<Setting> {
  trials.filter(trial => trial.withdrawn is none).map(trial => trial.setting)
}

// `overlay` is drawn over the trials, with pins at `pinned` and large marks at `marked`. It's given
// those of `overlay_labels` that have found a place, by their text. The trials that the screen has
// `named` go over that, and are drawn even if withdrawn. A click in the plot sends `on.pick`.
pub view Chart(
  frame: Frame,
  trials: List<Trial>,
  named: List<Size>,
  marked: List<Setting>,
  pinned: List<Setting> = [],
  overlay_labels: List<Label> = [],
  overlay: view(Map<Text, Label>),
  on.pick: Setting,
) {
  live corners = outline.corners(good_settings(trials))
  live labeled = labeled_positions(trials, named, @corners)
  live drawn = charted_settings(trials) + named.map(position => trials[position].setting)
  live placed = labels.arrange(frame, overlay_labels + names_of(trials, @labeled, named), Marks {
    trials: @drawn,
    pins: pinned,
    large: marked,
  })

  // allow(a11y): A click only fills in two fields, which the keyboard can reach.
  <svg
    class="chart"
    viewBox="0 0 {width} {height}"
    role="group"
    aria-label="Trials by temperature and pressure"
    on.click={
      zoom = width / event.width
      if frame.setting_at(event.x * zoom, event.y * zoom) is some(setting) { on.pick(setting) }
    }
  >
    <Axes frame={frame}/>
    <Outline frame={frame} corners={@corners}/>
    for position, trial in trials key position {
      if trial.withdrawn is none and not named.has(Size(position)) {
        <TrialMark frame={frame} position={position} trial={trial}/>
      }
    }
    overlay(Map.of(@placed, label => (label.text, label)))
    // A cross shows over a dot, but not under one.
    for position in @labeled.sorted_by(it => not trials[it].is_standing_bad())
        if named.has(position) {
      <TrialMark frame={frame} position={position} trial={trials[position]}/>
    }
    for name in @placed if name.kind is :named_trial | :corner key name.text {
      there = @labeled.map(it => copy trials[it]).filter(trial => trial.setting == name.setting)
      <At
        frame={frame}
        setting={name.setting}
        class="trial-name"
        class.good={there.all(it => it.is_standing_good())}
        class.bad={there.all(it => it.is_standing_bad())}
      >
        <LabelText label={name}/>
      </At>
    }
  </svg>
}

// This goes in an `At` for the label's setting.
pub view LabelText(label: Label) {
  <text
    class="label"
    data-room={label.room}
    dx="{(label.dx / label.kind.scale).to_fixed(2)}em"
    dy="{(label.dy / label.kind.scale).to_fixed(2)}em"
  >
    {label.text}
  </text>
}

// The trials that are named, and the first good one at each corner.
fn labeled_positions(trials: [Trial], named: [Size], corners: [Setting]) -> List<Size> {
  var found = List<Size>()
  firsts = corners.filter_map(
    corner => trials.find_where(it => it.is_standing_good() and it.setting == corner)
  )
  for position in named + firsts.map(first => Size(first)) {
    if not found.has(position) { found.push(position) }
  }

  found
}

// Trials of one setting share a label.
fn names_of(trials: [Trial], positions: [Size], named: [Size]) -> List<Label> {
  var groups = Map<Setting, List<Size>>()
  for position in positions {
    groups.get_or_insert(trials[position].setting, []).push(position)
  }

  groups.map((setting, group) => Label {
    setting,
    text: group.sorted().map(it => trial_name(it)).join(", "),
    kind: if group.any(it => named.has(it)) { :named_trial } else { :corner },
  })
}

view Axes(frame: Frame) {
  <g class="axes" aria-hidden="true">
    <rect x={left} y={top} width={right - left} height={bottom - top}/>
    for tick in frame.temperature_ticks() {
      <line x1={frame.x(tick)} x2={frame.x(tick)} y1={top} y2={bottom}/>
      <text
        class="across"
        class.minor={frame.is_minor(tick)}
        x={frame.x(tick)}
        y={bottom}
        dy="1.4em"
      >
        "{tick}"
      </text>
    }
    for tick in frame.pressure_ticks() {
      <line x1={left} x2={right} y1={frame.y(tick)} y2={frame.y(tick)}/>
      <text class="up" x={left - 6.0} y={frame.y(tick)}>"{tick}"</text>
    }
    <text class="name" x={(left + right) / 2.0} y={bottom} dy="3em">"Temperature (°C)"</text>
    <text class="name" transform="rotate(-90)" x={-(top + bottom) / 2.0} y={left} dy="-2.7em">
      "Pressure (MPa)"
    </text>
  </g>
}

pub view Outline(frame: Frame, corners: List<Setting>) {
  if corners.size > 1 { <polygon class="outline" points={frame.points(corners)}/> }
}

// Moves what's in it to a setting's place.
pub view At(frame: Frame, setting: Setting, children: view(), ...g) {
  <g
    transform="translate({frame.x(setting.temperature).to_fixed(1)} {frame.y(setting.pressure).to_fixed(1)})"
    ...
  >
    children()
  </g>
}

view TrialMark(frame: Frame, position: Int, trial: Trial) {
  live result = if trial.withdrawn is none { trial.outcome.label } else { "Withdrawn" }
  live about = "{trial_name(position)}: {trial.setting.text()}. {@result}"

  <At
    frame={frame}
    setting={trial.setting}
    class="trial"
    role="img"
    aria-label={@about}
    data-tip={@about}
  >
    if trial.is_standing_good() {
      <Dot/>
    } else if trial.is_standing_bad() {
      <Cross/>
    } else {
      <Ghost/>
    }
  </At>
}

view Dot() { <circle class="dot" r="5.5"/> }

view Cross() {
  <path class="casing" d="M-5 -5L5 5M-5 5L5 -5"/>
  <path class="cross" d="M-5 -5L5 5M-5 5L5 -5"/>
}

// A withdrawn trial.
pub view Ghost() { <circle class="was-trial" r="8"/> }

// `children` are further entries.
pub view Legend(children: view()) {
  <ul class="legend">
    <Key label="Proven region"><rect class="outline" x="-8" y="-6" width="16" height="12"/></Key>
    <Key label="Good trial"><Dot/></Key>
    <Key label="Bad trial"><Cross/></Key>
    children()
  </ul>
}

pub view Key(label: Str, children: view()) {
  <li><svg viewBox="-10 -10 20 20" aria-hidden="true">children()</svg>{label}</li>
}

// The outline alone, for a card. `children` are drawn over it.
pub view Thumbnail(frame: Frame, corners: List<Setting>, children: view()) {
  <svg class="thumbnail" viewBox="{left} {top} {right - left} {bottom - top}" aria-hidden="true">
    <Outline frame={frame} corners={corners}/>
    for i, corner in corners key i { <At frame={frame} setting={corner}><Dot/></At> }
    children()
  </svg>
}

pub view NoOutline() {
  <text class="no-outline" x={(left + right) / 2.0} y={(top + bottom) / 2.0}>
    "No good trial yet"
  </text>
}
