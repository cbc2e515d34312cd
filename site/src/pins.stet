// What's drawn over a chart: requests, a run, and the setting that's being looked at.
import ../../share/request { Stage, request_name }
import ../../share/setting { Setting }
import ../../share/trial { Trial, place }
import ../../src/requests { Summary }
import ../../src/run_log { RunSummary }
import ./chart { At, LabelText }
import ./frame { Frame }
import ./labels { Label }
import ./run_look { look_of }

pub view Pin(stage: Stage) {
  match stage {
    :for_shift_lead | :for_engineer => <path class="pin {stage.tone}" d="M0 -8L8 0L0 8L-8 0Z"/>
    :flagged => <path class="pin danger" d="M0 -9L9 7L-9 7Z"/>
    :approved => {
      <rect class="pin success" x="-8" y="-8" width="16" height="16" rx="3"/>
      <path class="tick" d="M-4 0L-1 3L4 -3"/>
    }
    else => <rect class="pin {stage.tone}" x="-4" y="-4" width="8" height="8"/>
  }
}

// An approval has no label.
pub fn request_label(request: Summary) -> Label? {
  if request.stage is :approved { return none }
  Label { setting: request.setting, text: request_name(request.id), kind: :request }
}

pub view RequestPin(frame: Frame, request: Summary, label: Label?) {
  live about = "{request_name(request.id)}: {request.setting.text()}. {request.stage.label}"

  // Without the <g>, this would be an HTML link, which an <svg> doesn't draw.
  <g>
    // The chart would take this click for a pick.
    <a
      href="/requests/{request.id}"
      aria-label={@about}
      data-tip={@about}
      on.click={event.stop_propagation()}
    >
      <At frame={frame} setting={request.setting} class="request">
        <Pin stage={request.stage}/>
        if label is some(placed) { <LabelText label={placed}/> }
      </At>
    </a>
  </g>
}

pub fn run_label(run: RunSummary) -> Label {
  Label { setting: run.setting, text: look_of(run.progress).word(), kind: :run }
}

// A ring around the setting that's on the machine.
pub view RunMark(frame: Frame, run: RunSummary, label: Label?) {
  :going(light) = look_of(run.progress) else return

  <At frame={frame} setting={run.setting} class="run-mark {light.name}">
    <circle r="17"/>
    <Pin stage={light.pin}/>
    if label is some(placed) { <LabelText label={placed}/> }
  </At>
}

// Marks one setting. If it's outside the outline, a line leads to the nearest good trial.
pub view Focus(frame: Frame, trials: List<Trial>, setting: Setting, stage: Stage) {
  if frame.shows(setting) {
    if place(trials, setting) is :outside(position) {
      nearest = trials[position].setting
      <polyline class="to-nearest" points={frame.points([setting, nearest])}/>
      <At frame={frame} setting={nearest} class="nearest">
        <circle r="10"/>
      </At>
    }
    // Next to a trial it's large and hollow, so that neither hides the other.
    is_hollow = trials.any(trial => frame.distance(trial.setting, setting) < 24.0)
    <At frame={frame} setting={setting} class="focus" class.hollow={is_hollow}>
      <circle class="halo {stage.tone}" r={if is_hollow { 2 } else { 16 }}/>
      <Pin stage={stage}/>
    </At>
  }
}
