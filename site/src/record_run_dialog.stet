// Asks an engineer before recording a run as a trial.
import widgets/dialog
import ../../share/run { run_name }
import ../../src/run_log { RunSummary }
import ../../src/trials
import ./run_look { look_of }
import ./run_status { why_stop }
import ./setting_forms { announce }

pub view RecordRunDialog(run: RunSummary, on.close) {
  live question = "Record {run_name(run.id)} as a trial?"
  live signal = Server.run_log.signal(run.id)

  <dialog.Dialog aria-label={@question} on.close={on.close()}>
    <form
      key={run.id}
      on.submit={
        announce(await Server.trials.record_run(run.id, form), run.setting)
        await on.close()
      }
    >
      <hgroup>
        <h2>{@question}</h2>
        <p>"{run.setting.text()}. {look_of(run.progress).word()}."</p>
      </hgroup>
      if @signal is some(signal) and why_stop(run.request_id, signal) is some(cause) {
        <div class="consequences">
          <strong>"This run's approval no longer stands"</strong>
          <p>{cause}</p>
          if run.progress is :ended(report) and report.parts?.outcome == :good {
            <p>"To record it as a good trial, add a note that says why."</p>
          }
        </div>
      }
      <p>
        "Like any trial, a good one can widen the outline, and a bad one can flag approvals. A run can be recorded only once."
      </p>
      <div><label>"Note" <textarea name="note" rows="2" autofocus></textarea></label></div>
      <footer>
        <button type="button" on.click={on.close()}>"Cancel"</button>
        <button class="primary">"Record it"</button>
      </footer>
    </form>
  </dialog.Dialog>
}
