// What the server saves, and the rules that it follows. Rows are held in memory, and each change is
// synced to a log on disk before the reply is sent.
import calls
import unicode
import server/members
import server/saved_state
import server/store
import ../share/outline
import ../share/request { Request, basis_for }
import ../share/signature { Note, Signature }
import ../share/trial { Trial, good_settings }
import ./roles { Role }
import ./rules

// A form shows the message that follows each `where`.
pub type UserName = Text
  where not it.is_blank() and it.char_count() <= 100, "Enter a name of up to 100 characters."

pub type MoldName = Text
  where not it.is_blank() and it.char_count() <= 40, "Enter a name of up to 40 characters."

pub type Label = Text where it.char_count() <= 80, "Keep this to 80 characters."

pub data Mold { name: MoldName, part: Label, resin: Label, trials: List<Trial> = [] }

pub data MoldIndexes { name: store.Index<Text> }

pub MoldIndexes is store.Indexes<Int, Mold> {
  fn add_keys(edit self, _id: Int, mold: Mold) { @name.add_unique(unicode.name_key(mold.name)) }
}

// `mold`, `open` and `approved` are by the mold's id.
pub data RequestIndexes {
  mold: store.Index<Int>,
  open: store.Index<Int>,
  approved: store.Index<Int>,
  requester: store.Index<Text>,
}

pub RequestIndexes is store.Indexes<Int, Request> {
  fn add_keys(edit self, _id: Int, request: Request) {
    @mold.add(request.mold_id)
    @requester.add(request.asked.user_id)
    if request.is_open() { @open.add(request.mold_id) }
    if request.status() is :approved(_) { @approved.add(request.mold_id) }
  }
}

pub type State {
  // By user id. Show these to others, and not email addresses.
  pub names: store.Table<Text, UserName> = store.Table(),

  // Molds and requests are numbered from 1, and never removed.
  pub molds: store.Table<Int, Mold, store.InMemory, MoldIndexes> = store.Table(),
  pub requests: store.Table<Int, Request, store.InMemory, RequestIndexes> = store.Table(),
}

pub State is store.Tables

pub fn State.mold(self, id: Int) -> Mold {
  @molds.get(id) else fail calls.not_found("There's no such mold.")
}

pub fn State.request(self, id: Int) -> Request {
  @requests.get(id) else fail calls.not_found("There's no such request.")
}

// Signs something in the caller's name.
pub fn State.sign(self, tx: saved_state.Tx, note: Note) -> Signature {
  Signature { user_id: tx.user_id, name: @names.get(tx.user_id) else "", at: tx.now, note }
}

pub const database = saved_state.Database<State>.new()

// Users sign in with an email address that they've shown is theirs. Their session is in a cookie.
pub const store_options: saved_state.Options = saved_state.Options {
  members: members.Options {
    token_transport: :cookie,
    names: :confirmed_emails,
    top_role: Role.admin.rank(),  // so that an admin who leaves can be removed by another
  },
}

pub State is saved_state.Stored {
  keeps_members = true
  keeps_jobs = true
  staff_role = Role.admin.rank()  // An export that takes `Staff` is only for admins.

  // This runs after every change, whichever mutation, job or sign-up made it. If a rule is broken,
  // nothing is saved. state.tests breaks each one on purpose.
  fn rules(before: State, after: State, edit tx: saved_state.Tx) {
    State { names, molds, requests } = after

    only_own_name = names.all_changes(before.names, (member_id, _, _) => member_id == tx.user_id)
    tx.guard_rule(
      "only an admin can set someone else's name",
      only_own_name or tx.role >= Role.admin.rank(),
    )

    is_engineer = tx.role >= Role.engineer.rank()
    by_engineer = molds.all_changes(before.molds, (_, _, _) => is_engineer)
    kept_by_engineer = tx.keeps_rule("only an engineer can change a mold", by_engineer)
    proved require kept_by_engineer

    trials_stay = molds.all_changes(before.molds, (_, old_mold, new_mold) => {
      mold = new_mold else return false
      rules.keeps_trials(old_mold?.trials else [], mold.trials, tx)
    })

    kept_trials = tx.keeps_rule("a trial is signed, and is never edited or deleted", trials_stay)
    proved require kept_trials

    history_grows = requests.all_changes(before.requests, (_, old_request, new_request) => {
      new_request is some(request) and rules.keeps_history(old_request, request, tx)
    })

    kept_history = tx.keeps_rule("a request only gains steps that are signed", history_grows)
    proved require kept_history

    in_order = requests.all_changes(before.requests, (_, old_request, new_request) => {
      rules.is_in_order(old_request else return true, new_request else return true, tx)
    })

    kept_order = tx.keeps_rule("a request takes its steps in order", in_order)
    proved require kept_order

    by_another = requests.all_changes(before.requests, (_, _, new_request) => {
      request = new_request else return true
      not rules.is_decided(request)
        or (tx.role >= Role.shift_lead.rank() and request.asked.user_id != tx.user_id)
    })

    kept_by_another =
      tx.keeps_rule("nobody decides their own request, and a technician decides none", by_another)
    proved require kept_by_another

    within_outline = requests.all_changes(before.requests, (_, _, new_request) => {
      request = new_request else return true
      if is_engineer or not rules.is_decided(request) { return true }
      mold = molds.get(request.mold_id) else return false
      outline.is_inside(good_settings(mold.trials), request.setting)
    })

    kept_within_outline =
      tx.keeps_rule("only an engineer decides outside the current outline", within_outline)
    proved require kept_within_outline

    true_basis = requests.all_changes(before.requests, (_, _, new_request) => {
      request = new_request else return true
      :approved(basis) = request.status() else return true
      molds.get(request.mold_id) is some(mold) and basis == basis_for(mold.trials, request.setting)
    })

    kept_true_basis = tx.keeps_rule("an approval records what it rests on", true_basis)
    proved require kept_true_basis

    flagged_for_cause = requests.all_changes(before.requests, (_, old_request, new_request) => {
      request = new_request else return true
      if request.status() is not :flagged(_) { return true }
      molds.get(request.mold_id) is some(mold)
        and old_request is some(approved)
        and approved.has_lost_basis(mold.trials)
    })

    kept_flags =
      tx.keeps_rule("only an approval that has lost its basis is flagged", flagged_for_cause)
    proved require kept_flags

    // The invariant below tests the rows that changed. This says the same of all the rows.
    if not tx.skips_proof {
      proved require if before.approvals_hold() { after.approvals_hold() }
    }
  }

  // A release also tests this on the rows that it starts with.
  fn invariants(before: State, after: State, edit checks: saved_state.Checks) {
    State { molds, requests, .. } = after

    // An approval can part from its basis by a change to the request, or by one to the mold.
    requests_hold = requests.all_new_values(
      before.requests,
      request => request,
      request => after.is_supported(request),
    )
    molds_hold = molds.all_changes(before.molds, (id, _, _) => keeps_support(before, after, id))

    kept_approvals = checks.keeps_rule(
      "every approval that has lost its basis is flagged",
      requests_hold and molds_hold,
    )
    proved require kept_approvals
  }
}

pub fn State.is_supported(self, request: Request) -> Bool {
  :approved(basis) = request.status() else return true
  @molds.get(request.mold_id) is some(mold) and basis.holds(mold.trials, request.setting)
}

// Whether each of this mold's approvals that was supported `before` still is.
pub fn keeps_support(before: State, after: State, mold_id: Int) -> Bool {
  claim result == every id: Int {
    if after.requests.row(id) is some(request) and request.mold_id == mold_id {
      after.is_supported(request) or not before.is_supported(request)
    }
  }

  approvals = after.requests.all_with_key(it => it.approved, mold_id).keys()
  approvals.all(id => {
    request = after.requests.get(id) else return true
    after.is_supported(request) or not before.is_supported(request)
  })
}

spec fn State.approvals_hold(self) -> Bool {
  every id: Int {
    if @requests.row(id) is some(request) { @is_supported(request) }
  }
}

pub proof fn new_state_is_valid() { claim State {}.approvals_hold() }
