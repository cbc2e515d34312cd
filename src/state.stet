// What the server saves, and the rules that it follows. Rows are held in memory, and each change is
// synced to a log on disk before the reply is sent.
import calls
import unicode
import server/members
import server/saved_state
import server/store
import ../share/request { Request }
import ../share/run { Run }
import ../share/signature { Note, Signature }
import ../share/trial { Trial }
import ./flag_rules
import ./mold_rules
import ./request_rules
import ./roles { Role }
import ./run_rules

// A form shows the message that follows each `where`.
pub type UserName = Text
  where not it.is_blank() and it.char_count() <= 100, "Enter a name of up to 100 characters."

pub type MoldName = Text
  where not it.is_blank() and it.char_count() <= 40, "Enter a name of up to 40 characters."

pub type Label = Text where it.char_count() <= 80, "Keep this to 80 characters."

pub data Mold { name: MoldName, part: Label, resin: Label, trials: List<Trial> = [] }

pub data MoldIndexes { name: store.Index<Text> }

pub MoldIndexes is store.Indexes<Int, Mold> {
  fn add_keys(edit self, _id: Int, mold: Mold) { @name.add_unique(unicode.name_key(mold.name)) }
}

// `mold`, `open` and `approved` are by the mold's id, `requester` and `waiting` by who asked, and
// `rejected` by `setting_key`.
pub data RequestIndexes {
  mold: store.Index<Int>,
  open: store.Index<Int>,
  approved: store.Index<Int>,
  requester: store.Index<Text>,
  waiting: store.Index<Text>,
  rejected: store.Index<(Int, Int, Int)>,
}

pub fn setting_key(request: Request) -> (Int, Int, Int) {
  (request.mold_id, request.setting.temperature, request.setting.pressure)
}

pub RequestIndexes is store.Indexes<Int, Request> {
  fn add_keys(edit self, _id: Int, request: Request) {
    @mold.add(request.mold_id)
    @requester.add(request.asked.user_id)
    if request.status() is :waiting { @waiting.add(request.asked.user_id) }
    if request.is_open() { @open.add(request.mold_id) }
    if request.status() is :approved(_) { @approved.add(request.mold_id) }
    if request.is_rejected() { @rejected.add(setting_key(request)) }
  }
}

// `mold` and `going` are by the mold's id, and the others by its request's `setting_key`.
pub data RunIndexes {
  mold: store.Index<Int>,
  going: store.Index<Int>,
  setting: store.Index<(Int, Int, Int)>,
  defective: store.Index<(Int, Int, Int)>,
}

pub RunIndexes is store.Indexes<Int, Run> {
  fn add_keys(edit self, _id: Int, run: Run) {
    at_setting = (run.mold_id, run.setting.temperature, run.setting.pressure)
    @mold.add(run.mold_id)
    @setting.add(at_setting)
    if run.ended is none { @going.add(run.mold_id) }
    if run.has_defect() { @defective.add(at_setting) }
  }
}

pub type Molds = store.Table<Int, Mold, store.InMemory, MoldIndexes>
pub type Requests = store.Table<Int, Request, store.InMemory, RequestIndexes>
pub type Runs = store.Table<Int, Run, store.InMemory, RunIndexes>

pub type State {
  // By user id. Show these to others, and not email addresses.
  pub names: store.Table<Text, UserName> = store.Table(),

  // Molds, requests and runs are numbered from 1, and never removed.
  pub molds: Molds = store.Table(),
  pub requests: Requests = store.Table(),
  pub runs: Runs = store.Table(),
}

pub State is store.Tables

pub fn State.mold(self, id: Int) -> Mold {
  @molds.get(id) else fail calls.not_found("There's no such mold.")
}

pub fn State.request(self, id: Int) -> Request {
  @requests.get(id) else fail calls.not_found("There's no such request.")
}

pub fn State.run(self, id: Int) -> Run {
  @runs.get(id) else fail calls.not_found("There's no such run.")
}

// Signs something in the caller's name.
pub fn State.sign(self, tx: saved_state.Tx, note: Note) -> Signature {
  claim result.user_id == tx.user_id and result.at == tx.now and result.note == note
  claim if @names.row(tx.user_id) is some(name) { result.name == name }

  Signature { user_id: tx.user_id, name: @names.get(tx.user_id) else "", at: tx.now, note }
}

pub const database = saved_state.Database<State>.new()

// Users sign in with an email address that they've shown is theirs. Their session is in a cookie.
pub const store_options: saved_state.Options = saved_state.Options {
  members: members.Options {
    token_transport: :cookie,
    names: :confirmed_emails,
    top_role: Role.admin.rank(),  // so that an admin who leaves can be removed by another
  },
}

pub State is saved_state.Stored {
  keeps_members = true
  keeps_jobs = true
  staff_role = Role.admin.rank()  // An export that takes `Staff` is only for admins.

  // This runs after every change, whichever mutation, job or sign-up made it. If a rule is broken,
  // nothing is saved. state.tests breaks each one on purpose.
  fn rules(before: State, after: State, edit tx: saved_state.Tx) {
    State { names, molds, requests, runs } = after

    only_own_name = names.all_changes(before.names, (member_id, _, _) => member_id == tx.user_id)
    kept_own_name = tx.keeps_rule(
      "only an admin can set someone else's name",
      only_own_name or tx.role >= Role.admin.rank(),
    )
    proved require kept_own_name

    mold_rules.check(before.molds, molds, edit tx)
    mold_rules.check_resins(before.molds, molds, before.requests, edit tx)
    mold_rules.check_copies(before.molds, molds, edit tx)
    request_rules.check_history(before.requests, requests, edit tx)
    request_rules.check_backlog(before.requests, requests, edit tx)
    request_rules.check_deciders(before.requests, requests, molds, edit tx)
    request_rules.check_bases(before.requests, requests, molds, edit tx)
    run_rules.check_history(before.runs, runs, edit tx)
    run_rules.check_starts(before.runs, runs, requests, edit tx)
    run_rules.check_trials(before.molds, molds, runs, edit tx)
    flag_rules.check_causes(before, after, edit tx)
    flag_rules.check_bad_trials(before, after, edit tx)
    flag_rules.check_withdrawals(before, after, edit tx)
    flag_rules.check_revocations(before, after, edit tx)
    flag_rules.check_defects(before, after, edit tx)

    // The invariant below tests the rows that changed. This says the same of all the rows.
    if not tx.skips_proof {
      proved require if before.approvals_hold() { after.approvals_hold() }
    }
  }

  // A release also tests this on the rows that it starts with.
  fn invariants(before: State, after: State, edit checks: saved_state.Checks) {
    State { molds, requests, .. } = after

    // An approval can part from its basis by a change to the request, or by one to the mold.
    requests_hold = requests.all_new_values(
      before.requests,
      request => request,
      request => after.is_supported(request),
    )
    molds_hold = molds.all_changes(before.molds, (id, _, _) => keeps_support(before, after, id))

    kept_approvals = checks.keeps_rule(
      "every approval that has lost its basis is flagged",
      requests_hold and molds_hold,
    )
    proved require kept_approvals
  }
}

pub fn State.is_supported(self, request: Request) -> Bool {
  :approved(basis) = request.status() else return true
  @molds.get(request.mold_id) is some(mold) and basis.holds(mold.trials, request.setting)
}

// Whether each of this mold's approvals that was supported `before` still is.
pub fn keeps_support(before: State, after: State, mold_id: Int) -> Bool {
  claim result == every id: Int {
    if after.requests.row(id) is some(request) and request.mold_id == mold_id {
      after.is_supported(request) or not before.is_supported(request)
    }
  }

  // A new trial takes nothing away, so only a withdrawal has to look at each approval.
  earlier = before.molds.get(mold_id) else return true
  if after.molds.get(mold_id) is some(mold) and begins_with(mold.trials, earlier.trials) {
    return true
  }

  approvals = after.requests.all_with_key(it => it.approved, mold_id).keys()
  approvals.all(id => {
    request = after.requests.get(id) else return true
    after.is_supported(request) or not before.is_supported(request)
  })
}

pub fn begins_with(trials: [Trial], earlier: [Trial]) -> Bool {
  earlier.size <= trials.size and trials[..earlier.size] == earlier
}

spec fn State.approvals_hold(self) -> Bool {
  every id: Int {
    if @requests.row(id) is some(request) { @is_supported(request) }
  }
}

pub proof fn new_state_is_valid() { claim State {}.approvals_hold() }
