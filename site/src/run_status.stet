// Says whether a mold is running, or has to stop.
import icons { Icon }
import locale
import ../../share/request { request_name }
import ../../share/run { run_name }
import ../../src/run_log { Progress, RunSummary }
import ./run_look { look_of }
import ./words

// `going` is the run that the mold has going. `children` are links and buttons.
pub view RunStatus(going: RunSummary?, children: view()) {
  if going is some(run) and look_of(run.progress) is :going(light) {
    <div class="run-status {light.name}">
      <div>
        <p class="headline">
          <strong><Icon name={light.icon}/>{light.word}</strong>
          <span class="unbroken">{run.setting.text()}</span>
        </p>
        if why_stop(run.request_id, run.progress) is some(cause) { <p class="cause">{cause}</p> }
        <small>
          "{run_name(run.id)}, started by {run.started.name} on {locale.date_time(run.started.at)}"
        </small>
      </div>
      children()
    </div>
  } else {
    <div class="run-status">
      <p class="headline"><strong><Icon name={icons.circle_pause}/>"Not running"</strong></p>
      children()
    </div>
  }
}

pub fn why_stop(request_id: Int, progress: Progress) -> Text? {
  approval = request_name(request_id)
  (what, note) = match progress {
    :flagged(cause, flag) => ("{approval} is flagged, since {words.cause(cause)}", flag.note)
    :revoked(revocation) => ("{revocation.name} revoked {approval}", revocation.note)
    :running | :ended(_) => return none
  }

  if note.is_blank() { "{what}." } else { "{what}: {note}" }
}

// How a run is going or how it ended, for a row of a list.
pub view RunResult(progress: Progress) {
  live look = look_of(progress)

  <span class="status {@look.tone()}">{@look.word()}</span>
}
