// The chart on a mold's screen, which has its requests too, and where a setting is picked.
import ../../share/request { Stage, request_name, waiting_stage }
import ../../share/setting { Setting }
import ../../share/trial { place }
import ../../src/molds { MoldPage }
import ../../src/requests { Summary }
import ./chart { Chart, Key, Legend, charted_settings }
import ./frame { Frame }
import ./labels { Label }
import ./pins { Focus, Pin, RequestPin, RunMark, request_label, run_label }
import ./setting_forms { Entry }
import ./verdict

// The frame leaves out the entry, so that the chart holds still under a click or a keystroke.
pub view MoldChart(mold: MoldPage, charted: List<Summary>, edit entry: Entry) {
  var shows_requests = true

  // Approvals have no labels, so they're drawn last, over the requests that do.
  live shown = charted.filter(_ => @shows_requests).sorted_by(request => request.stage is :approved)
  live on_machine: List<Setting> = if mold.run is some(run) { [run.setting] } else { [] }
  live run_labels: List<Label> = if mold.run is some(run) { [run_label(run)] } else { [] }
  live picked: List<Setting> = if @entry.setting() is some(setting) { [setting] } else { [] }
  live named = @picked.flat_map(setting => verdict.named_trials(mold.trials, setting))
  live frame = Frame.around(
    charted_settings(mold.trials) + @shown.map(request => request.setting) + @on_machine
  )

  <figure class="card pickable">
    <figcaption class="row">
      <span class="muted">
        if @entry.setting() is some(setting) and not @frame.shows(setting) {
          "{setting.text()} is off this chart."
        } else {
          "Click the chart to pick a setting."
        }
      </span>
      <label class="end">
        <input type="checkbox" role="switch" checked={edit @shows_requests}/>"Show requests"
      </label>
    </figcaption>
    <Chart
      frame={@frame}
      trials={mold.trials}
      named={@named}
      marked={@picked + @on_machine}
      pinned={@shown.map(request => request.setting)}
      overlay_labels={@run_labels + @shown.filter_map(request_label)}
      on.pick={@entry = Entry.of(value)}
    >
      view overlay(placed) {
        for request in @shown {
          <RequestPin
            frame={@frame}
            request={request}
            label={placed.get(request_name(request.id))}
          />
        }
        if mold.run is some(run) {
          <RunMark frame={@frame} run={run} label={placed.get(run_label(run).text)}/>
        }
        if @entry.setting() is some(setting) {
          stage = waiting_stage(place(mold.trials, setting))
          <Focus frame={@frame} trials={mold.trials} setting={setting} stage={stage}/>
        }
      }
    </Chart>
    <Legend>
      for stage in Stage.all if @shown.any(request => request.stage == stage) {
        <Key label={stage.label}><Pin stage={stage}/></Key>
      }
    </Legend>
  </figure>
}
