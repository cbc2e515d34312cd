// One mold, with its chart and its trials.
import icons { Icon }
import ../../src/account
import ../../src/molds
import ./chart { Chart, Legend }
import ./frame { Frame }
import ./layout { Shell }
import ./mold_forms { EditMold }
import ./setting_forms { Entry, TrialForm }
import ./trials_table { TrialsTable }
import ./words

view MoldScreen(id: Int) at "/molds/{id}" in Shell {
  live me = await Server.account.me()
  live mold = await Server.molds.one(id)
  live frame = Frame.around(@mold.trials.filter(it => it.withdrawn is none).map(it => it.setting))
  var entry = Entry {}
  var is_editing = false

  <title>{@mold.details.name}</title>
  <header>
    <hgroup><h1>{@mold.details.name}</h1><p>{words.part_and_resin(@mold.details)}</p></hgroup>
    if @me.allowed.has(:edit_molds) {
      <button on.click={@is_editing = true}><Icon name={icons.pencil}/>"Edit"</button>
    }
  </header>
  <div class="workbench">
    <figure class="card">
      <Chart
        frame={@frame}
        trials={@mold.trials}
        class="pickable"
        on.pick={@entry = Entry.of(value)}
      />
      <Legend/>
    </figure>
    if @me.allowed.has(:keep_trials) {
      <div class="card stack"><TrialForm mold_id={id} entry={edit @entry}/></div>
    }
  </div>
  <TrialsTable trials={@mold.trials}/>
  if @is_editing {
    <EditMold id={id} details={@mold.details} on.close={@is_editing = false}/>
  }
}
