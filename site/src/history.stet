// What has happened to a request, and to others for its setting.
import locale
import ../../share/request { Status, Step, request_name }
import ../../share/run { run_name }
import ../../share/signature { Signature }
import ../../share/trial { trial_name }
import ../../src/defects { Defect }
import ../../src/rejections { Rejection }
import ./words

// The oldest comes first.
pub view History(asked: Signature, steps: List<Step>) {
  <ol class="history">
    <Entry what="asked for it" signature={asked}/>
    for i, step in steps key i {
      <Entry what={describe(step.status)} signature={step.signature}/>
    }
  </ol>
}

// `total` counts those that aren't listed too.
pub view Rejections(listed: List<Rejection>, total: Int) {
  live others =
    total.with_noun("other request for this setting was", "other requests for this setting were")

  <div class="rejections stack tight">
    <h2>"{@others} declined or revoked"</h2>
    if total > listed.size {
      <small>"These are the {listed.size} with the highest numbers."</small>
    }
    <ol class="history">
      for rejection in listed {
        <Entry
          what={describe(rejection.step.status)}
          signature={rejection.step.signature}
          request_id={rejection.id}
        />
      }
    </ol>
  </div>
}

pub view LatestDefect(defect: Defect) {
  <div class="defect stack tight">
    <h2>"This setting has run with a defect"</h2>
    <ol class="history">
      <Entry
        what="ended {run_name(defect.run_id)}. {words.result_and_counts(defect.parts)}"
        signature={defect.reported}
      />
    </ol>
  </div>
}

// `request_id` is given if the step is another request's.
view Entry(what: Str, signature: Signature, request_id: Int? = none) {
  <li>
    <p>
      if request_id is some(id) { <a href="/requests/{id}">{request_name(id)}</a>": " }
      <strong>{signature.name}</strong>" {what}"
    </p>
    if not signature.note.is_blank() { <blockquote>{signature.note}</blockquote> }
    <small class="muted">{locale.date_time(signature.at)}</small>
  </li>
}

// The trials that `describe` names.
pub fn named_trials(steps: [Step]) -> List<Size> {
  steps.filter_map(step => match step.status {
    :approved(:outside(trial, _, _) | :nearest(trial)) => some(trial)
    :flagged(:withdrawal(trial) | :bad_trial(trial)) => some(trial)
    else => none
  })
}

fn describe(status: Status) -> Text {
  match status {
    :waiting => "asked for it"
    :approved(:outline(_)) => "approved it, inside the outline"
    :approved(:outside(trial, _, _) | :nearest(trial)) =>
      "approved it outside the outline, near {trial_name(trial)}"
    :approved(:judgment) => "approved it with no good trial to go by"
    :flagged(:withdrawal(trial)) => "withdrew {trial_name(trial)}, which flagged the approval"
    :flagged(:bad_trial(trial)) =>
      "recorded bad parts in {trial_name(trial)}, which flagged the approval"
    :flagged(:revocation(id)) => "revoked {request_name(id)}, which flagged this approval"
    :flagged(:defect(id)) => "ended {run_name(id)} with a defect, which flagged the approval"
    :declined => "declined it"
    :revoked => "revoked its approval"
    :canceled => "canceled it"
  }
}
