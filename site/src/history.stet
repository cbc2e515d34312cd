// What has happened to a request, oldest first.
import locale
import ../../share/request { Status, Step, request_name }
import ../../share/signature { Signature }
import ../../share/trial { trial_name }

pub view History(asked: Signature, steps: List<Step>) {
  <ol class="history">
    <Entry what="asked for it" signature={asked}/>
    for i, step in steps key i {
      <Entry what={describe(step.status)} signature={step.signature}/>
    }
  </ol>
}

view Entry(what: Str, signature: Signature) {
  <li>
    <p><strong>{signature.name}</strong>" {what}"</p>
    if not signature.note.is_blank() { <blockquote>{signature.note}</blockquote> }
    <small class="muted">{locale.date_time(signature.at)}</small>
  </li>
}

fn describe(status: Status) -> Text {
  match status {
    :waiting => "asked for it"
    :approved(:outline(_)) => "approved it, inside the outline"
    :approved(:nearest(trial)) => "approved it outside the outline, near {trial_name(trial)}"
    :approved(:judgment) => "approved it with no good trial to go by"
    :flagged(:withdrawal(trial)) => "withdrew {trial_name(trial)}, which flagged the approval"
    :flagged(:bad_trial(trial)) =>
      "recorded bad parts in {trial_name(trial)}, which flagged the approval"
    :flagged(:revocation(id)) => "revoked {request_name(id)}, which flagged this approval"
    :declined => "declined it"
    :revoked => "revoked its approval"
    :canceled => "canceled it"
  }
}
