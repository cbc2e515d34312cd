// Approving, declining and revoking requests.
import calls { Seen }
import server/backend { Tx, User }
import ../share/request { Choice, Request, Status, Step, basis_for }
import ../share/signature { Note }
import ../share/trial { Placement, Trial, bad_neighbor, place }
import ./access
import ./state { State }

// All that a decision depends on. A screen may be out of date, so it sends this back in place of an
// id, and the decision is refused if any of it has changed.
pub data Situation { key id: Int, step_count: Int, placement: Placement, bad_neighbor: Size? }

pub fn Situation.new(id: Int, request: Request, trials: [Trial]) -> Situation {
  Situation {
    id,
    step_count: request.history.size,
    placement: place(trials, request.setting),
    bad_neighbor: bad_neighbor(trials, request.setting),
  }
}

// `seen` comes from the browser, so it's only compared. The saved trials say who may decide.
export mutation decide(
  _user: User,
  edit db: State,
  edit tx: Tx,
  seen: Seen<Situation>,
  choice: Choice,
  note: Note,
) {
  id = seen.value.id
  request = db.request(id)
  trials = db.mold(request.mold_id).trials
  situation = Situation(id, request, trials)
  is_inside = situation.placement is :inside
  refusal = access.decision_refusal(tx.user_id, tx.role, request, is_inside)
  if refusal is some(reason) { fail calls.forbidden(reason) }
  if not request.allows(choice) { fail calls.invalid(too_late(request)) }
  seen.check_unchanged(situation, message: has_changed)
  if note.is_blank() and (choice is not :approve or not is_inside) {
    fail calls.invalid("Give a reason, for the record.", field: "note")
  }

  status: Status = match choice {
    :approve => :approved(basis_for(trials, request.setting))
    :decline => :declined
    :revoke => :revoked
  }

  db.requests.put(id, request.with_step(Step { status, signature: db.sign(tx, note) }))
}

const has_changed = "This request or its mold's trials have changed. Look again before you decide."

fn too_late(request: Request) -> Text {
  step = request.history.last() else return "This request hasn't been approved."
  name = step.signature.name
  match step.status {
    :waiting => "This request hasn't been approved."
    :approved(_) => "{name} has already approved this request."
    :flagged(_) => "This approval has been flagged. Approve it again, or revoke it."
    :declined => "{name} has already declined this request."
    :revoked => "{name} has already revoked this approval."
    :canceled => "{name} has canceled this request."
  }
}
