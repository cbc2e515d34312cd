// The part of `State.rules` that's about requests. `molds` is as it stands after the change.
import server/saved_state { Tx }
import ../share/outline
import ../share/request { Request, basis_for }
import ../share/trial { good_settings }
import ./roles { Role }
import ./state { Molds, Requests }

pub fn check_history(before: Requests, after: Requests, edit tx: Tx) {
  history_grows = after.all_changes(before, (_, old_request, new_request) => {
    new_request is some(request) and keeps_history(old_request, request, tx)
  })

  kept_history = tx.keeps_rule("a request only gains steps that are signed", history_grows)
  proved require kept_history

  in_order = after.all_changes(before, (_, old_request, new_request) => {
    is_in_order(old_request else return true, new_request else return true, tx)
  })

  kept_order = tx.keeps_rule("a request takes its steps in order", in_order)
  proved require kept_order
}

// Every screen reads all of the open requests, so one person mustn't be able to add them without
// end.
pub const most_waiting = 200

// Only a new request is waiting, since no step leads back to that.
pub fn check_backlog(before: Requests, after: Requests, edit tx: Tx) {
  has_room = after.all_changes(before, (_, old_request, _) => {
    old_request is not none or after.count_by(it => it.waiting, tx.user_id) <= most_waiting
  })

  kept_room = tx.keeps_rule("nobody adds a request beyond their share of the board", has_room)
  proved require kept_room
}

pub fn check_deciders(before: Requests, after: Requests, molds: Molds, edit tx: Tx) {
  by_another = after.all_changes(before, (_, _, new_request) => {
    request = new_request else return true
    not is_decided(request)
      or (tx.role >= Role.shift_lead.rank() and request.asked.user_id != tx.user_id)
  })

  kept_by_another =
    tx.keeps_rule("nobody decides their own request, and a technician decides none", by_another)
  proved require kept_by_another

  within_outline = after.all_changes(before, (_, _, new_request) => {
    request = new_request else return true
    if tx.role >= Role.engineer.rank() or not is_decided(request) { return true }
    mold = molds.get(request.mold_id) else return false
    outline.is_inside(good_settings(mold.trials), request.setting)
  })

  kept_within_outline =
    tx.keeps_rule("only an engineer decides outside the current outline", within_outline)
  proved require kept_within_outline
}

pub fn check_bases(before: Requests, after: Requests, molds: Molds, edit tx: Tx) {
  true_basis = after.all_changes(before, (_, _, new_request) => {
    request = new_request else return true
    :approved(basis) = request.status() else return true
    molds.get(request.mold_id) is some(mold) and basis == basis_for(mold.trials, request.setting)
  })

  kept_true_basis = tx.keeps_rule("an approval records what it rests on", true_basis)
  proved require kept_true_basis
}

// Whether this is a new request in the caller's name, or the earlier one with one more step in it.
fn keeps_history(before: Request?, after: Request, tx: Tx) -> Bool {
  earlier = before else return after.history.is_empty() and after.asked.is_by(tx.user_id, tx.now)
  step = after.history.last() else return false
  step.signature.is_by(tx.user_id, tx.now)
    and (after.mold_id, after.setting, after.asked)
      == (earlier.mold_id, earlier.setting, earlier.asked)
    and after.history[..after.history.size - 1] == earlier.history
}

// Nothing leads out of declined, revoked or canceled.
fn is_in_order(before: Request, after: Request, tx: Tx) -> Bool {
  match after.status() {
    :waiting => false
    :approved(_) => before.is_open()
    :flagged(_) => before.status() is :approved(_)
    :declined => before.status() is :waiting
    :revoked => before.status() is :approved(_) | :flagged(_)
    :canceled => before.status() is :waiting and before.asked.user_id == tx.user_id
  }
}

// Whether the latest step is one that takes a shift lead or an engineer.
fn is_decided(request: Request) -> Bool { request.status() is :approved(_) | :declined | :revoked }
