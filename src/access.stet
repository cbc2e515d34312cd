// Who may do what. Everyone who has been invited sees every mold, trial, request and run, so this
// is only about changes. Queries ask here too, so the page offers just what the server would allow.
import calls
import ../share/request { Request }
import ./roles { Role }

pub table Action | least: Role | refusal: Str {
  decide_inside  | :shift_lead | "Only a shift lead or an engineer can decide a request."
  decide_outside | :engineer   | "This setting is outside the current outline, so only an engineer can decide it."
  edit_molds     | :engineer   | "Only an engineer can add or edit a mold."
  keep_trials    | :engineer   | "Only an engineer can record or withdraw a trial."
  manage_people  | :admin      | "Only an admin can manage people."
}

pub fn may(rank: Int, action: Action) -> Bool { rank >= action.least.rank() }

pub fn permit(rank: Int, action: Action) {
  if not may(rank, action) { fail calls.forbidden(action.refusal) }
}

// Returns why someone may not decide this request, or none if they may.
pub fn decision_refusal(user_id: Str, rank: Int, request: Request, is_inside: Bool) -> Str? {
  // The rules would hold if everyone were refused, so this says exactly who isn't.
  claim (result is none)
    == (request.asked.user_id != user_id
      and (rank >= Role.engineer.rank() or (rank >= Role.shift_lead.rank() and is_inside)))

  if request.asked.user_id == user_id { return "You can't decide your own request." }
  action: Action = if is_inside { :decide_inside } else { :decide_outside }
  if may(rank, action) { none } else { action.refusal }
}

// Returns why someone may not cancel this request, or none if they may.
pub fn cancel_refusal(user_id: Str, request: Request) -> Str? {
  if request.asked.user_id != user_id { return "Only the person who asked can cancel a request." }
  if request.status() is not :waiting { return "This request is no longer waiting." }
  none
}
