// A request to run a mold at a setting, and what has become of it. Everyone at the plant may read
// all of this.
import bytes { Bytes }
import ./outline
import ./setting { Setting }
import ./signature { Signature }
import ./trial { Placement, Trial, good_settings, nearest_good, place }

// What an approval rests on.
pub type Basis =
  // The good ones among the mold's first `trial_count` trials.
  | outline(trial_count: Size)
  // The nearest good trial, and that those same trials still surround their outline's `corners`.
  | outside(nearest: Size, trial_count: Size, corners: List<Setting>)
  // The nearest good trial alone. Only earlier releases gave this, outside the outline.
  | nearest(trial: Size)
  // The engineer's word, since there was no good trial.
  | judgment

pub fn basis_for(trials: [Trial], setting: Setting) -> Basis {
  claim (result is :outline(_)) == outline.is_inside(good_settings(trials), setting)
  claim if result is :outline(count) { count == trials.size }
  claim if result is :outside(nearest, count, corners) {
    nearest_good(trials, setting) == nearest
      and count == trials.size
      and corners == outline.corners(good_settings(trials))
  }

  claim result is not :nearest(_) and result.holds(trials, setting)
  claim if result is :judgment { not trials.any(trial => trial.is_standing_good()) }

  match place(trials, setting) {
    :inside => :outline(trials.size)
    :outside(nearest) => :outside(nearest, trials.size, outline.corners(good_settings(trials)))
    :untried => :judgment
  }
}

// Whether what an approval rested on is still there. Trials that came later don't count, so one
// that has lost its own is looked at again, even if it's inside the outline today.
pub fn Basis.holds(self, trials: [Trial], setting: Setting) -> Bool {
  match self {
    :outline(count) =>
      count <= trials.size and outline.is_inside(good_settings(trials[..count]), setting)
    :outside(nearest, count, corners) => {
      if count > trials.size or nearest >= count or not trials[nearest].is_standing_good() {
        return false
      }

      left = good_settings(trials[..count])
      corners.all(corner => outline.is_inside(left, corner))
    }
    :nearest(trial) => trial < trials.size and trials[trial].is_standing_good()
    :judgment => true
  }
}

// What raised a flag.
pub type Cause =
  | withdrawal(trial: Size)
  | bad_trial(trial: Size)
  | revocation(request: Int)
  | defect(run: Int)

pub type Status = waiting | approved(Basis) | flagged(Cause) | declined | revoked | canceled

pub data Step { status: Status, signature: Signature }

pub Step is Bytes {
  version = 2

  fn upgrade(take old: StepV1) -> Step {
    status: Status = match old.status {
      :waiting => :waiting
      :approved(basis) => :approved(basis)
      :flagged(trial) => :flagged(:withdrawal(trial))
      :declined => :declined
      :revoked => :revoked
      :canceled => :canceled
    }

    Step { status, signature: old.signature }
  }
}

// A step as it was saved when only a withdrawal could raise a flag.
data StepV1 { status: StatusV1, signature: Signature }
type StatusV1 = waiting | approved(Basis) | flagged(trial: Size) | declined | revoked | canceled

pub StepV1 is Bytes

// `history` has what has happened since it was `asked`, oldest first.
pub data Request { mold_id: Int, setting: Setting, asked: Signature, history: List<Step> = [] }

pub fn request_name(id: Int) -> Text { "R{id}" }

pub fn Request.status(self) -> Status {
  // Every rule about a request reads it through this.
  claim if @history.is_empty() {
    result is :waiting
  } else {
    result == @history[@history.size - 1].status
  }

  @history.last()?.status else :waiting
}

pub fn Request.with_step(self, step: Step) -> Request {
  Request { ..self, history: @history + [step] }
}

// Whether someone still has to decide it.
pub fn Request.is_open(self) -> Bool { @status() is :waiting | :flagged(_) }

pub fn Request.is_rejected(self) -> Bool { @status() is :declined | :revoked }

// Whether it's approved, on a basis that these trials no longer give.
pub fn Request.has_lost_basis(self, trials: [Trial]) -> Bool {
  @status() is :approved(basis) and not basis.holds(trials, @setting)
}

pub type Choice = approve | decline | revoke

pub fn Request.allows(self, choice: Choice) -> Bool {
  match choice {
    :approve => @is_open()
    :decline => @status() is :waiting
    :revoke => @status() is :approved(_) | :flagged(_)
  }
}

// A status as people see it. Whom a request waits for isn't saved, since it follows the outline.
pub table Stage  | label: Str                 | tone: Literal {
  flagged        | "Flagged"                  | "danger"
  for_shift_lead | "Waiting for a shift lead" | "primary"
  for_engineer   | "Waiting for an engineer"  | "warning"
  approved       | "Approved"                 | "success"
  declined       | "Declined"                 | "closed"
  revoked        | "Revoked"                  | "closed"
  canceled       | "Canceled"                 | "closed"
}

pub fn Request.stage(self, trials: [Trial]) -> Stage {
  // People run a setting because it's shown as approved, and stop because it's shown as flagged.
  claim (result is :approved) == (@status() is :approved(_))
  claim (result is :flagged) == (@status() is :flagged(_))

  spec is_inside = outline.is_inside(good_settings(trials), @setting)
  claim (result is :for_shift_lead) == (@status() is :waiting and is_inside)
  claim (result is :for_engineer) == (@status() is :waiting and not is_inside)

  match @status() {
    :waiting => waiting_stage(place(trials, @setting))
    :approved(_) => :approved
    :flagged(_) => :flagged
    :declined => :declined
    :revoked => :revoked
    :canceled => :canceled
  }
}

pub fn waiting_stage(placement: Placement) -> Stage {
  if placement is :inside { :for_shift_lead } else { :for_engineer }
}

// However a basis is worked out, an approval that's left standing never rests on a withdrawn trial.
pub proof fn standing_approvals_are_proven(basis: Basis, trials: [Trial], setting: Setting) {
  require basis.holds(trials, setting)
  claim if basis is :outline(_) { outline.is_inside(good_settings(trials), setting) }
  claim if basis is :outside(trial, _, _) | :nearest(trial) { trials[trial].withdrawn is none }

  if basis is :outline(count) {
    outline.more_trials_only_widen_it(
      good_settings(trials[..count]),
      good_settings(trials),
      setting,
    )
  }
}
