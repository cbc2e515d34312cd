// Asks why a trial is being withdrawn, and shows what that will do.
import widgets/dialog
import widgets/toasts
import ../../share/outline
import ../../share/request { request_name }
import ../../share/run { run_name }
import ../../share/trial { good_settings, trial_name }
import ../../src/copies { StandingCopy }
import ../../src/molds { MoldPage }
import ../../src/requests { Summary }
import ../../src/withdrawals
import ./chart { At, Thumbnail }
import ./frame { Frame }
import ./pins { Pin }
import ./words

pub view WithdrawDialog(mold: MoldPage, position: Size, on.close) {
  live trial = mold.trials[position]
  live name = trial_name(position)
  live dependents = Server.withdrawals.dependents(mold.id, position)
  live standing_copies = Server.copies.of_trial(mold.id, position)

  <dialog.Dialog aria-label="Withdraw {@name}" on.close={on.close()}>
    // allow(unchecked-edit): The reason starts blank, and replaces nothing.
    <form
      on.submit={
        count = await Server.withdrawals.withdraw(mold.id, position, form)
        toasts.show("Withdrew {@name}, which flagged {words.approvals(count)}.")
        await on.close()
      }
    >
      <hgroup>
        <h2>"Withdraw {@name}?"</h2>
        <p>"{@trial.setting.text()}. {@trial.outcome.label}. This can't be undone."</p>
      </hgroup>
      if @trial.is_standing_good() {
        <Preview mold={mold} position={position} flagged={@dependents else []}/>
      }
      if @dependents is some(dependents) {
        if mold.run is some(run) and dependents.any(request => request.id == run.request_id) {
          <div class="consequences">
            <strong>"This will stop {run_name(run.id)}, at {run.setting.text()}"</strong>
          </div>
        }
        <Consequences flagged={dependents}/>
      }
      if @standing_copies is some(standing) and not standing.is_empty() {
        <Copies standing={standing}/>
      }
      <div>
        <label>"Reason" <textarea name="reason" rows="2" required autofocus></textarea></label>
      </div>
      <footer>
        <button type="button" on.click={on.close()}>"Keep it"</button>
        <button class="danger">"Withdraw trial"</button>
      </footer>
    </form>
  </dialog.Dialog>
}

view Preview(mold: MoldPage, position: Size, flagged: List<Summary>) {
  live before = outline.corners(good_settings(mold.trials))
  live after = outline.corners(good_settings(mold.trials[..position] + mold.trials[position + 1..]))
  live frame = Frame.around(@before + flagged.map(request => request.setting))

  <figure>
    <Thumbnail frame={@frame} corners={@after}>
      <polygon class="old-outline" points={@frame.points(@before)}/>
      for request in flagged {
        <At frame={@frame} setting={request.setting}><Pin stage={:flagged}/></At>
      }
    </Thumbnail>
    <figcaption class="muted">
      if @before == @after {
        "The outline stays as it is."
      } else {
        "The outline shrinks from the dashed line."
      }
    </figcaption>
  </figure>
}

view Consequences(flagged: List<Summary>) {
  if flagged.is_empty() {
    <p>"No approval depends on this trial."</p>
  } else {
    <div class="consequences">
      <strong>"This will flag {words.approvals(flagged.size)}"</strong>
      <ul>
        for request in flagged {
          <li>"{request_name(request.id)}: {request.setting.text()}, for {request.requester}"</li>
        }
      </ul>
    </div>
  }
}

view Copies(standing: List<StandingCopy>) {
  <div class="copies">
    <strong>"This won't withdraw its copies, so look there too"</strong>
    <ul>
      for found in standing {
        <li>
          <a href="/molds/{found.mold_id}">{found.mold_name}</a>", as {trial_name(found.position)}"
        </li>
      }
    </ul>
  </div>
}
