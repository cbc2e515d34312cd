// One mold: its chart, the forms that add to it, its requests and its trials.
import icons { Icon }
import extra/data_table { Query }
import widgets/tabs
import ../../src/account
import ../../src/molds { MoldPage }
import ../../src/requests { Summary }
import ../../src/run_log { RunSummary }
import ./end_run_dialog { EndRunDialog }
import ./layout { Shell }
import ./mold_chart { MoldChart }
import ./mold_forms { CopyMold, EditMold }
import ./record_run_dialog { RecordRunDialog }
import ./request_list { RequestList }
import ./run_status { RunStatus }
import ./runs_table { RunsTable }
import ./setting_forms { Entry, RequestForm, TrialForm }
import ./trials_table { TrialsTable }
import ./withdraw_dialog { WithdrawDialog }
import ./words

// `page` and `page_size` are those of its runs.
view MoldScreen(id: Int, edit page: Int = 1, edit page_size: Int = 25) at "/molds/{id}" in Shell {
  live me = await Server.account.me()
  live mold = await Server.molds.one(id)
  live charted = await Server.requests.on_chart(id)
  live runs = await Server.run_log.of_mold(id, Query { page: @page, page_size: @page_size })
  var entry = Entry {}
  var is_editing = false
  var is_copying = false
  var withdrawing: Size? = none
  var ending: RunSummary? = none
  var recording: RunSummary? = none

  <title>{@mold.details.name}</title>
  <header>
    <hgroup><h1>{@mold.details.name}</h1><p>{words.part_and_resin(@mold.details)}</p></hgroup>
    if @me.allowed.has(:edit_molds) {
      <div class="row">
        <button on.click={@is_copying = true}><Icon name={icons.copy_plus}/>"Copy"</button>
        <button on.click={@is_editing = true}><Icon name={icons.pencil}/>"Edit"</button>
      </div>
    }
  </header>
  <RunStatus going={@mold.run}>
    if @mold.run is some(run) {
      <button on.click={@ending = run}>"End run"</button>
    } else {
      <small class="muted">"To start a run, open an approved request."</small>
    }
  </RunStatus>
  <div class="workbench">
    <MoldChart mold={@mold} charted={@charted} entry={edit @entry}/>
    <div class="card stack">
      if @me.allowed.has(:keep_trials) {
        <EngineerForms mold={@mold} entry={edit @entry}/>
      } else {
        <h2>"Request a setting"</h2>
        <RequestForm mold={@mold} entry={edit @entry}/>
      }
    </div>
  </div>
  <section>
    <header>
      <h2>"Requests"</h2>
      <a href="/requests?filter=mold_name:{id}">"All for this mold"</a>
    </header>
    <div class="columns request-columns">
      <Requests
        title="Open"
        requests={@charted.filter(it => it.stage is not :approved)}
        empty="Nothing is waiting or flagged."
      />
      <Requests
        title="Newest approved"
        requests={@charted.filter(it => it.stage is :approved)}
        empty="No setting is approved."
      />
    </div>
  </section>
  <section>
    <h2>"Runs"</h2>
    if @runs.total == 0 {
      <p class="muted">"This mold hasn't been run."</p>
    } else {
      <RunsTable
        found={@runs}
        query={Query { page: @page, page_size: @page_size }}
        may_record={@me.allowed.has(:keep_trials)}
        on.record={@recording = value}
        on.query={(@page, @page_size) = (value.page, value.page_size)}
      />
    }
  </section>
  <section>
    <h2>"Trials"</h2>
    <TrialsTable
      trials={@mold.trials}
      original_name={@mold.original_name}
      may_withdraw={@me.allowed.has(:keep_trials)}
      on.withdraw={@withdrawing = value}
    />
  </section>
  if @withdrawing is some(position) {
    <WithdrawDialog mold={@mold} position={position} on.close={@withdrawing = none}/>
  }
  if @ending is some(run) { <EndRunDialog run={run} on.close={@ending = none}/> }
  if @recording is some(run) {
    <RecordRunDialog run={run} on.close={@recording = none}/>
  }
  if @is_editing {
    <EditMold id={id} details={@mold.details} on.close={@is_editing = false}/>
  }
  if @is_copying {
    <CopyMold id={id} details={@mold.details} on.close={@is_copying = false}/>
  }
}

view Requests(title: Str, requests: List<Summary>, empty: Str) {
  <div role="group" aria-label={title}>
    <h3>{title}</h3>
    if requests.is_empty() {
      <p class="muted">{empty}</p>
    } else {
      <RequestList requests={requests}/>
    }
  </div>
}

table Form | label: Str {
  trial    | "New trial"
  request  | "New request"
}

view EngineerForms(mold: MoldPage, edit entry: Entry) {
  var chosen = Form.trial

  <tabs.Tabs
    id="forms"
    aria-label="What to add"
    items={Form.all}
    selected={@chosen}
    on.select={@chosen = value}
  >
    view label(tab) { {tab.label} }
  </tabs.Tabs>
  <tabs.Panel id="forms">
    // Both are always drawn, since a form that's removed loses what was typed in it.
    <div hidden={@chosen is not :trial}><TrialForm mold_id={mold.id} entry={edit @entry}/></div>
    <div hidden={@chosen is not :request}><RequestForm mold={mold} entry={edit @entry}/></div>
  </tabs.Panel>
}
