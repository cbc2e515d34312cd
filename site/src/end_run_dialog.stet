// Asks how a run went.
import widgets/dialog
import widgets/toasts
import ../../share/run { Count, Parts, most_parts, run_name }
import ../../share/signature { Note }
import ../../share/trial { Outcome }
import ../../src/run_log { RunSummary }
import ../../src/runs
import ./layout { Field }
import ./words

// `run` is as it was when this opened. Someone else may end it and start another meanwhile, and the
// report mustn't go to that one.
pub view EndRunDialog(run: RunSummary, on.close) {
  var chosen = ""
  var good: Count? = none
  var scrapped: Count? = none
  live name = run_name(run.id)

  fn send(note: Note) {
    parts: Parts? = if @chosen == no_parts {
      none
    } else {
      outcome = Outcome.from_name(@chosen) else return
      Parts { outcome, good: @good else return, scrapped: @scrapped else return }
    }

    await Server.runs.end(run.id, parts, note)
    toasts.show("Ended {@name}.")
    await on.close()
  }

  <dialog.Dialog aria-label="End {@name}" on.close={on.close()}>
    <form key={run.id} on.submit={await send(form)}>
      <hgroup>
        <h2>"End {@name}"</h2>
        <p>"{run.setting.text()}. This report can't be changed afterward."</p>
      </hgroup>
      <label>
        "How did it run?"
        <select value={edit @chosen} required autofocus>
          <option value="">"Choose…"</option>
          for outcome in Outcome.all {
            <option value={outcome.name}>{outcome.label}</option>
          }
          <option value={no_parts}>{words.no_parts}</option>
        </select>
      </label>
      if @chosen != no_parts {
        <div class="pair">
          <CountField label="Good" name="good" count={edit @good}/>
          <CountField label="Scrapped" name="scrapped" count={edit @scrapped}/>
        </div>
      }
      <div><label>"Note" <textarea name="note" rows="2"></textarea></label></div>
      if Outcome.from_name(@chosen) is some(outcome) and outcome is not :good {
        <p class="consequences">"A defect flags every approval of this setting on this mold."</p>
      }
      <footer>
        <button type="button" on.click={on.close()}>"Cancel"</button>
        <button class="primary">"Save and end run"</button>
      </footer>
    </form>
  </dialog.Dialog>
}

const no_parts = "no_parts"

view CountField(label: Str, name: Literal, edit count: Count?) {
  <Field
    label={label}
    name={name}
    type="number"
    min="0"
    max={most_parts}
    value={edit @count}
    required
  />
}
