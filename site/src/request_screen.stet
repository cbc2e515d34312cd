// One request, on its mold's chart.
import icons { Icon }
import widgets/dialog
import ../../share/request { Cause, request_name }
import ../../share/run { run_name }
import ../../share/trial { trial_name }
import ../../src/requests
import ../../src/run_log { RunSummary }
import ../../src/runs
import ./chart { Chart, Ghost, Key, Legend, charted_settings }
import ./decision_form { DecisionForm }
import ./end_run_dialog { EndRunDialog }
import ./frame { Frame }
import ./history { History, LatestDefect, Rejections }
import ./layout { Shell, StageBadge }
import ./pins { Focus, Pin }
import ./run_status { RunStatus }
import ./setting_runs { SettingRuns }
import ./verdict { Verdict }
import ./words

view RequestScreen(id: Int) at "/requests/{id}" in Shell {
  live page = await Server.requests.one(id)
  live setting = @page.setting
  live named = verdict.named_trials(@page.trials, @setting) + history.named_trials(@page.history)
  live in_view = @named.map(position => @page.trials[position].setting) + [@setting]
  live frame = Frame.around(charted_settings(@page.trials) + @in_view)
  var ending: RunSummary? = none

  <title>"{request_name(id)} for {@page.mold.name}"</title>
  <header>
    <hgroup>
      <h1>{@setting.text()}</h1>
      <p>
        "{request_name(id)} for "
        <a href="/molds/{@page.mold_id}">{words.mold(@page.mold)}</a>
      </p>
    </hgroup>
    <StageBadge stage={@page.stage} class.large={true}/>
  </header>
  if @page.history.last()?.status is some(:flagged(cause)) {
    <p class="alert danger">"Don't run this setting. {explain(cause)}"</p>
  }
  if @page.run is some(run) and run.request_id == id {
    <RunStatus going={run}><button on.click={@ending = run}>"End run"</button></RunStatus>
  } else if @page.stage is :approved {
    <StartRun id={id} mold_id={@page.mold_id} refusal={@page.start_refusal}/>
  }
  <div class="workbench">
    <div class="stack">
      <figure class="card">
        <Chart frame={@frame} trials={@page.trials} named={@named} marked={[@setting]}>
          view overlay(_placed) {
            <Focus frame={@frame} trials={@page.trials} setting={@setting} stage={@page.stage}/>
          }
        </Chart>
        <Legend>
          if @named.any(position => @page.trials[position].withdrawn is not none) {
            <Key label="Withdrawn trial"><Ghost/></Key>
          }
          <Key label="This request"><Pin stage={@page.stage}/></Key>
        </Legend>
      </figure>
      <SettingRuns record={@page.track_record}/>
    </div>
    <div class="stack">
      <div class="card stack">
        <Verdict trials={@page.trials} setting={@setting}/>
        if @page.latest_defect is some(defect) { <LatestDefect defect={defect}/> }
        if not @page.rejections.is_empty() {
          <Rejections listed={@page.rejections} total={@page.situation.rejection_count}/>
        }
        if not @page.choices.is_empty() {
          <DecisionForm
            situation={@page.situation}
            choices={@page.choices}
            is_routine={@page.is_routine}
          />
        }
        if @page.refusal is some(reason) { <p class="muted">{reason}</p> }
        if @page.may_cancel { <CancelButton id={id}/> }
      </div>
      <div class="card stack">
        <h2>"History"</h2><History asked={@page.asked} steps={@page.history}/>
      </div>
    </div>
  </div>
  if @ending is some(run) { <EndRunDialog run={run} on.close={@ending = none}/> }
}

view StartRun(id: Int, mold_id: Int, refusal: Text?) {
  if refusal is some(reason) {
    <div class="run-status"><p>{reason}</p><a href="/molds/{mold_id}">"Go to the mold"</a></div>
  } else {
    <RunStatus going={none}>
      <button class="primary" on.click={_ = await Server.runs.start(id)}>
        <Icon name={icons.play}/>"Start a run"
      </button>
    </RunStatus>
  }
}

fn explain(cause: Cause) -> Text {
  match cause {
    :withdrawal(trial) => "Its approval depended on {trial_name(trial)}, which has been withdrawn."
    :bad_trial(trial) =>
      "After it was approved, {trial_name(trial)} made bad parts, and no good trial was nearer."
    :revocation(id) => "{request_name(id)}, an approval of the same setting, has been revoked."
    :defect(id) => "{run_name(id)}, at this setting, ended with a defect."
  }
}

view CancelButton(id: Int) {
  <button
    on.click={
      if await dialog.confirm(
        "Cancel {request_name(id)}?",
        accept: "Yes, cancel it",
        decline: "Keep it",
      ) {
        await Server.requests.cancel(id)
      }
    }
  >
    "Cancel this request"
  </button>
}
