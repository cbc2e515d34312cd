// One mold: its chart, the forms that add to it, and its trials.
import icons { Icon }
import widgets/tabs
import ../../share/request { Stage, waiting_stage }
import ../../share/trial { place }
import ../../src/account
import ../../src/molds { MoldPage }
import ../../src/requests { Summary }
import ./chart { Chart, Key, Legend, charted_settings }
import ./frame { Frame }
import ./layout { Shell }
import ./mold_forms { EditMold }
import ./pins { Focus, Pin, RequestPin }
import ./setting_forms { Entry, RequestForm, TrialForm }
import ./trials_table { TrialsTable }
import ./withdraw_dialog { WithdrawDialog }
import ./words

view MoldScreen(id: Int) at "/molds/{id}" in Shell {
  live me = await Server.account.me()
  live mold = await Server.molds.one(id)
  live charted = await Server.requests.on_chart(id)
  var entry = Entry {}
  var is_editing = false
  var withdrawing: Size? = none

  <title>{@mold.details.name}</title>
  <header>
    <hgroup><h1>{@mold.details.name}</h1><p>{words.part_and_resin(@mold.details)}</p></hgroup>
    if @me.allowed.has(:edit_molds) {
      <button on.click={@is_editing = true}><Icon name={icons.pencil}/>"Edit"</button>
    }
  </header>
  <div class="workbench">
    <MoldChart mold={@mold} charted={@charted} entry={edit @entry}/>
    <div class="card stack">
      if @me.allowed.has(:keep_trials) {
        <EngineerForms mold={@mold} entry={edit @entry}/>
      } else {
        <h2>"Request a setting"</h2>
        <RequestForm mold={@mold} entry={edit @entry}/>
      }
    </div>
  </div>
  <TrialsTable
    trials={@mold.trials}
    may_withdraw={@me.allowed.has(:keep_trials)}
    on.withdraw={@withdrawing = value}
  />
  if @withdrawing is some(position) {
    <WithdrawDialog mold={@mold} position={position} on.close={@withdrawing = none}/>
  }
  if @is_editing {
    <EditMold id={id} details={@mold.details} on.close={@is_editing = false}/>
  }
}

// The frame leaves out the entry, so that the chart holds still under a click or a keystroke.
view MoldChart(mold: MoldPage, charted: List<Summary>, edit entry: Entry) {
  var shows_requests = true
  live shown = charted.filter(_ => @shows_requests)
  live frame = Frame.around(charted_settings(mold.trials) + @shown.map(request => request.setting))

  <figure class="card pickable">
    <figcaption class="row">
      <span class="muted">
        if @entry.setting() is some(setting) and not @frame.shows(setting) {
          "{setting.text()} is off this chart."
        } else {
          "Click the chart to pick a setting."
        }
      </span>
      <label class="end">
        <input type="checkbox" role="switch" checked={edit @shows_requests}/>"Show requests"
      </label>
    </figcaption>
    <Chart frame={@frame} trials={mold.trials} on.pick={@entry = Entry.of(value)}>
      for request in @shown { <RequestPin frame={@frame} request={request}/> }
      if @entry.setting() is some(setting) {
        stage = waiting_stage(place(mold.trials, setting))
        <Focus frame={@frame} trials={mold.trials} setting={setting} stage={stage}/>
      }
    </Chart>
    <Legend>
      for stage in Stage.all if @shown.any(request => request.stage == stage) {
        <Key label={stage.label}><Pin stage={stage}/></Key>
      }
    </Legend>
  </figure>
}

table Form | label: Str {
  trial    | "New trial"
  request  | "New request"
}

view EngineerForms(mold: MoldPage, edit entry: Entry) {
  var chosen = Form.trial

  <tabs.Tabs
    id="forms"
    aria-label="What to add"
    items={Form.all}
    selected={@chosen}
    on.select={@chosen = value}
  >
    view label(tab) { {tab.label} }
  </tabs.Tabs>
  <tabs.Panel id="forms">
    match @chosen {
      :trial => <TrialForm mold_id={mold.id} entry={edit @entry}/>
      :request => <RequestForm mold={mold} entry={edit @entry}/>
    }
  </tabs.Panel>
}
