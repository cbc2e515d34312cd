// Approving, declining and revoking requests.
import calls { Seen }
import server/backend { Tx, User }
import ../share/outline
import ../share/request { Choice, Request, Status, Step, basis_for }
import ../share/signature { Note }
import ../share/trial { Placement, Trial, bad_neighbor, good_settings, place }
import ./access
import ./defects { is_defect_of }
import ./flags { has_gained }
import ./rejections { is_rejected_twin }
import ./roles { Role }
import ./state { State }

// All that a decision depends on. A screen may be out of date, so it sends this back in place of an
// id, and the decision is refused if any of it has changed.
pub data Situation {
  key id: Int,
  step_count: Int,
  placement: Placement,
  bad_neighbor: Size?,
  rejection_count: Int,
  defect_count: Int = 0,  // A screen from before there were runs sends none.
}

pub fn Situation.new(db: State, id: Int, request: Request, trials: [Trial]) -> Situation {
  proved require db.requests.row(id) == request
  claim result.id == id and is_current(result, db, request, trials)

  Situation {
    id,
    step_count: request.history.size,
    placement: place(trials, request.setting),
    bad_neighbor: bad_neighbor(trials, request.setting),
    rejection_count: rejections.count(db, id, request),
    defect_count: defects.count(db, request),
  }
}

// Whether there's nothing against an approval, so that it needs no reason.
pub fn Situation.is_routine(self) -> Bool {
  @placement is :inside and @bad_neighbor is none and @rejection_count == 0 and @defect_count == 0
}

// Whether a screen that showed this is still right about the request's history, where it lies, the
// warning about a bad trial, and how often its setting has been declined or revoked, or has run
// with a defect.
spec fn is_current(shown: Situation, db: State, request: Request, trials: [Trial]) -> Bool {
  require db.requests.row(shown.id) == request

  shown.step_count == request.history.size
    and shown.placement == place(trials, request.setting)
    and shown.bad_neighbor == bad_neighbor(trials, request.setting)
    and shown.rejection_count == rejections.count(db, shown.id, request)
    and shown.defect_count == defects.count(db, request)
}

// All that NOTES.md asks of a decision.
spec fn is_acceptable(db: State, tx: Tx, shown: Situation, choice: Choice, note: Note) -> Bool {
  request = db.requests.row(shown.id) else return false
  mold = db.molds.row(request.mold_id) else return false
  is_inside = outline.is_inside(good_settings(mold.trials), request.setting)
  least: Role = if is_inside { :shift_lead } else { :engineer }
  is_in_order = match request.status() {
    :waiting => choice is :approve | :decline
    :approved(_) => choice is :revoke
    :flagged(_) => choice is :approve | :revoke
    :declined | :revoked | :canceled => false
  }

  is_routine = choice is :approve
    and is_inside
    and bad_neighbor(mold.trials, request.setting) is none
    and not any other: Int { is_rejected_twin(db, other, shown.id) }
    and not any run: Int { is_defect_of(db, run, request) }

  tx.role >= least.rank()
    and tx.user_id != request.asked.user_id
    and is_in_order
    and is_current(shown, db, request, mold.trials)
    and (not note.is_blank() or is_routine)
}

// Whether this is what someone meant who pressed that button on that screen. Above all, an approval
// outside the outline rests on the very trial that they were shown.
spec fn is_as_meant(status: Status, shown: Situation, choice: Choice) -> Bool {
  match status {
    :approved(:outline(_)) => choice is :approve and shown.placement is :inside
    :approved(:outside(trial, _, _)) => choice is :approve and shown.placement == :outside(trial)
    :approved(:judgment) => choice is :approve and shown.placement is :untried
    :declined => choice is :decline
    :revoked => choice is :revoke
    :waiting | :approved(:nearest(_)) | :flagged(_) | :canceled => false
  }
}

// `seen` comes from the browser, so it's only compared. The saved trials say who may decide.
export mutation decide(
  _user: User,
  edit db: State,
  edit tx: Tx,
  seen: Seen<Situation>,
  choice: Choice,
  note: Note,
) {
  claim succeeds == is_acceptable(old db, tx, seen.value, choice, note)
  claim if succeeds {
    db.requests.row(seen.value.id) is some(decided)
      and decided.history.last() is some(step)
      and is_as_meant(step.status, seen.value, choice)
      and step.signature == (old db).sign(tx, note)
  }

  // A revocation gives each other approval of that setting a flag which names it. No other request
  // is touched.
  claim if succeeds and choice is :revoke {
    flag = Step { status: :flagged(:revocation(seen.value.id)), signature: (old db).sign(tx, note) }
    every other: Int {
      other == seen.value.id
        or has_gained(db, old db, other, flag, is_approved_twin(old db, other, seen.value.id))
    }
  } else {
    db.requests.differs_only_at(old db.requests, seen.value.id)
  }

  claim identical(db.molds, old db.molds)

  id = seen.value.id
  request = db.request(id)
  trials = db.mold(request.mold_id).trials
  situation = Situation(db, id, request, trials)
  is_inside = situation.placement is :inside
  refusal = access.decision_refusal(tx.user_id, tx.role, request, is_inside)
  if refusal is some(reason) { fail calls.forbidden(reason) }
  if not request.allows(choice) { fail calls.invalid(too_late(request)) }
  seen.check_unchanged(situation, message: has_changed)
  if note.is_blank() and (choice is not :approve or not situation.is_routine()) {
    fail calls.invalid("Give a reason, for the record.", field: "note")
  }

  status: Status = match choice {
    :approve => :approved(basis_for(trials, request.setting))
    :decline => :declined
    :revoke => :revoked
  }

  signature = db.sign(tx, note)
  db.requests.put(id, request.with_step(Step { status, signature }))
  if choice is :revoke {
    (mold_id, setting) = (request.mold_id, request.setting)
    _ = flags.raise(edit db, mold_id, :revocation(id), signature, it => it.setting == setting)
  }
}

// Whether `other` is a standing approval of the same setting as request `id`, on the same mold.
spec fn is_approved_twin(db: State, other: Int, id: Int) -> Bool {
  db.requests.row(id) is some(request)
    and db.requests.row(other) is some(twin)
    and (twin.mold_id, twin.setting) == (request.mold_id, request.setting)
    and twin.status() is :approved(_)
}

const has_changed = "This request, its mold's trials, or its setting's decisions or runs have changed. Look again before you decide."

fn too_late(request: Request) -> Text {
  step = request.history.last() else return "This request hasn't been approved."
  name = step.signature.name
  match step.status {
    :waiting => "This request hasn't been approved."
    :approved(_) => "{name} has already approved this request."
    :flagged(_) => "This approval has been flagged. Approve it again, or revoke it."
    :declined => "{name} has already declined this request."
    :revoked => "{name} has already revoked this approval."
    :canceled => "{name} has canceled this request."
  }
}
