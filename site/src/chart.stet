// A mold's chart: its trials, and the outline around the good ones.
import ../../share/outline
import ../../share/setting { Setting }
import ../../share/trial { Trial, good_settings, trial_name }
import ./frame { Frame, bottom, height, left, right, top, width }

pub fn charted_settings(trials: [Trial]) -> List<Setting> {
  trials.filter(trial => trial.withdrawn is none).map(trial => trial.setting)
}

// `children` are drawn over the trials. A click in the plot sends `on.pick`.
pub view Chart(frame: Frame, trials: List<Trial>, children: view(), on.pick: Setting) {
  live corners = outline.corners(good_settings(trials))

  // allow(a11y): A click only fills in two fields, which the keyboard can reach.
  <svg
    class="chart"
    viewBox="0 0 {width} {height}"
    role="group"
    aria-label="Trials by temperature and pressure"
    on.click={
      zoom = width / event.width
      if frame.setting_at(event.x * zoom, event.y * zoom) is some(setting) { on.pick(setting) }
    }
  >
    <Axes frame={frame}/>
    <Outline frame={frame} corners={@corners}/>
    for position, trial in trials key position {
      if trial.withdrawn is none {
        <TrialMark
          frame={frame}
          position={position}
          trial={trial}
          is_named={
            trial.counts() and @corners.has(trial.setting) and is_first_there(trials, position)
          }
        />
      }
    }
    children()
  </svg>
}

// A setting that was tried twice gets only one name, since a second would be drawn over it.
fn is_first_there(trials: [Trial], position: Int) -> Bool {
  not trials[..position].any(it => it.counts() and it.setting == trials[position].setting)
}

view Axes(frame: Frame) {
  <g class="axes" aria-hidden="true">
    <rect x={left} y={top} width={right - left} height={bottom - top}/>
    for tick in frame.temperature_ticks() {
      <line x1={frame.x(tick)} x2={frame.x(tick)} y1={top} y2={bottom}/>
      <text
        class="across"
        class.minor={frame.is_minor(tick)}
        x={frame.x(tick)}
        y={bottom}
        dy="1.4em"
      >
        "{tick}"
      </text>
    }
    for tick in frame.pressure_ticks() {
      <line x1={left} x2={right} y1={frame.y(tick)} y2={frame.y(tick)}/>
      <text class="up" x={left - 6.0} y={frame.y(tick)}>"{tick}"</text>
    }
    <text class="name" x={(left + right) / 2.0} y={bottom} dy="3em">"Temperature (°C)"</text>
    <text class="name" transform="rotate(-90)" x={-(top + bottom) / 2.0} y={left} dy="-2.7em">
      "Pressure (MPa)"
    </text>
  </g>
}

pub view Outline(frame: Frame, corners: List<Setting>) {
  if corners.size > 1 { <polygon class="outline" points={frame.points(corners)}/> }
}

// Moves what's in it to a setting's place.
pub view At(frame: Frame, setting: Setting, children: view(), ...g) {
  <g
    transform="translate({frame.x(setting.temperature).to_fixed(1)} {frame.y(setting.pressure).to_fixed(1)})"
    ...
  >
    children()
  </g>
}

view TrialMark(frame: Frame, position: Int, trial: Trial, is_named: Bool) {
  live about = "{trial_name(position)}: {trial.setting.text()}. {trial.outcome.label}"

  <At
    frame={frame}
    setting={trial.setting}
    class="trial"
    role="img"
    aria-label={@about}
    data-tip={@about}
  >
    if trial.outcome is :good { <Dot/> } else { <Cross/> }
    if is_named {
      <TrialName frame={frame} position={position} setting={trial.setting}/>
    }
  </At>
}

// A name goes on the side that's away from the middle, where the outline is least likely to be.
pub view TrialName(frame: Frame, position: Int, setting: Setting) {
  live is_cold = F64(setting.temperature) < frame.temperature
  live is_low = F64(setting.pressure) < frame.pressure

  <text class="trial-name" x={if @is_cold { -8 } else { 8 }} y={if @is_low { 24 } else { -14 }}>
    {trial_name(position)}
  </text>
}

view Dot() { <circle class="dot" r="5.5"/> }

view Cross() { <path class="cross" d="M-5 -5L5 5M-5 5L5 -5"/> }

// `children` are further entries.
pub view Legend(children: view()) {
  <ul class="legend">
    <Key label="Proven region"><rect class="outline" x="-8" y="-6" width="16" height="12"/></Key>
    <Key label="Good trial"><Dot/></Key>
    <Key label="Bad trial"><Cross/></Key>
    children()
  </ul>
}

pub view Key(label: Str, children: view()) {
  <li><svg viewBox="-10 -10 20 20" aria-hidden="true">children()</svg>{label}</li>
}

// The outline alone, for a card. `children` are drawn over it.
pub view Thumbnail(frame: Frame, corners: List<Setting>, children: view()) {
  <svg class="thumbnail" viewBox="{left} {top} {right - left} {bottom - top}" aria-hidden="true">
    <Outline frame={frame} corners={corners}/>
    for i, corner in corners key i { <At frame={frame} setting={corner}><Dot/></At> }
    children()
  </svg>
}

pub view NoOutline() {
  <text class="no-outline" x={(left + right) / 2.0} y={(top + bottom) / 2.0}>
    "No good trial yet"
  </text>
}
