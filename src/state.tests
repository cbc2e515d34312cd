// These tests break each rule in `State.rules` on purpose. The mutations never do, so nothing else
// would notice if a rule were weakened or removed.

import ../share/request { Cause, Status, Step }
import ../share/run { Parts, Report }
import ../share/setting { Setting }
import ../share/trial { Origin, signed, tried, withdrawn }

fn mold_with(trials: List<Trial>) -> Mold { Mold { name: "M-1", part: "", resin: "", trials } }

fn line() -> List<Trial> { [tried(Setting(200, 60)), tried(Setting(240, 60))] }

fn ends() -> List<Setting> { line().map(trial => trial.setting) }

fn asked_by(user_id: Str, setting: Setting) -> Request {
  Request { mold_id: 1, setting, asked: signed(user_id) }
}

fn with_step(request: Request, status: Status, user_id: Str) -> Request {
  Request { ..request, history: request.history + [Step { status, signature: signed(user_id) }] }
}

// The ids of Tom's requests.
const inside = 1
const outside = 2
const declined = 3
const approved = 4
const approved_outside = 5
const flagged_before = 6
const revoked = 7
const canceled = 8

fn plant() -> State {
  var db = State {}
  db.molds.insert(1, mold_with(line()))
  db.requests.insert(inside, asked_by("tom", Setting(220, 60)))
  db.requests.insert(outside, asked_by("tom", Setting(200, 61)))
  db.requests.insert(declined, with_step(asked_by("tom", Setting(220, 60)), :declined, "lee"))
  db.requests.insert(
    approved,
    with_step(asked_by("tom", Setting(220, 60)), :approved(:outline(2)), "lee"),
  )

  toms = asked_by("tom", Setting(220, 60))
  given = with_step(toms, :approved(:outline(2)), "lee")
  db.requests.insert(
    approved_outside,
    with_step(asked_by("tom", Setting(250, 60)), :approved(:nearest(1)), "eva"),
  )
  db.requests.insert(flagged_before, with_step(given, :flagged(:withdrawal(0)), "eva"))
  db.requests.insert(revoked, with_step(given, :revoked, "lee"))
  db.requests.insert(canceled, with_step(toms, :canceled, "tom"))
  db
}

// Returns the name of the rule that stops `user_id` from making this edit to `before`, or "".
fn broken_rule(
  user_id: Str,
  role: Role,
  make_edit: fn(edit State),
  before: State = plant(),
) -> Text {
  var after = copy before, tx = saved_state.fake_tx(user_id, Moment.epoch(), role.rank())
  make_edit(edit after)
  saved_state.run_rules(before, after, edit tx)
  tx.broken_rule.map(rule => "{rule.text()}") else ""
}

// The same, for Eva's edit to a plant that a test has set up.
fn rule_against_eva(before: State, make_edit: fn(edit State)) -> Text {
  broken_rule("eva", :engineer, make_edit, before: before)
}

fn add_step(edit db: State, id: Int, status: Status, user_id: Str = "eva") {
  db.requests.put(
    id,
    with_step(db.requests.get(id) else panic("the plant has it"), status, user_id),
  )
}

const wrong_cause = "an approval is only flagged for the cause that's named"

test "only an admin can set someone else's name" {
  expect broken_rule("ann", :technician, db => db.names.put("ann", "Ann")) == ""
  expect broken_rule("bo", :admin, db => db.names.put("ann", "Ann")) == ""
  expect broken_rule("bo", :engineer, db => db.names.put("ann", "Ann")).contains("only an admin")
}

test "only an engineer can change a mold" {
  (id, mold) = (each(1, 2), Mold { ..mold_with(line()), name: "M-2" })
  expect broken_rule("eva", :engineer, db => db.molds.put(id, mold)) == ""
  expect broken_rule("lee", :shift_lead, db => db.molds.put(id, mold)).contains("only an engineer")
}

fn rule_against_trials(trials: List<Trial>) -> Text {
  broken_rule("eva", :engineer, db => db.molds.put(1, mold_with(trials)))
}

test "a trial is signed, and is never edited or deleted" {
  (first, new) = (copy line()[0], tried(Setting(220, 90)))
  expect rule_against_trials(line() + [new]) == ""

  forged = Trial { ..new, recorded: signed("ed") }
  expect rule_against_trials(line() + [forged]).contains("a trial is signed")
  expect rule_against_trials([first, new]).contains("never edited")
  expect rule_against_trials([first]).contains("never edited")
  expect broken_rule("eva", :engineer, db => db.molds.remove(1)).contains("never edited")
}

test "a mold with a trial or a request keeps its resin" {
  (has_trial, has_request, resin) = (each(false, true), each(false, true), each("PP", " "))
  var before = plant()
  mold = Mold { name: "M-2", part: "", resin, trials: if has_trial { line() } else { [] } }
  before.molds.insert(2, mold)
  if has_request {
    before.requests.insert(9, Request { ..before.request(canceled), mold_id: 2 })
  }

  changed = Mold { ..mold, resin: each("PC", "") }
  is_refused = rule_against_eva(before, db => db.molds.put(2, changed)).contains("keeps its resin")
  expect is_refused == (resin == "PP" and (has_trial or has_request))
}

// M-2, with a copy of M-1's T2.
fn copied() -> Mold {
  trial = Trial { ..line()[1], origin: Origin { mold_id: 1, position: 1 } }
  Mold { name: "M-2", part: "", resin: "PP", trials: [trial] }
}

// Eva makes this edit to a plant whose only mold is M-1, which has T3 withdrawn.
fn rule_against_copy(make_edit: fn(edit State), resin: Label = "PP") -> Text {
  var before = State {}
  before.molds.insert(1, Mold { ..mold_with(line() + [withdrawn(line()[1])]), resin })
  rule_against_eva(before, make_edit)
}

test "a copy is true to its original's trials and resin" {
  expect rule_against_copy(db => db.molds.put(2, copied())) == ""

  (trial, rule) = (copy copied().trials[0], "a copy is true to its original's trials and resin")
  for forged in [
    Trial { ..trial, setting: Setting(241, 60) },
    Trial { ..trial, outcome: :flash },
    Trial { ..trial, recorded: Signature { ..signed("eva"), note: "Fine" } },
    Trial { ..trial, origin: Origin { mold_id: 1, position: 2 } },
    Trial { ..trial, origin: Origin { mold_id: 1, position: 3 } },
    Trial { ..trial, origin: Origin { mold_id: 3, position: 1 } },
    Trial { ..trial, origin: none },
  ] {
    mold = Mold { ..copied(), trials: [trial, forged] }
    expect rule_against_copy(db => db.molds.put(2, mold)) == rule
  }

  for resin in ["PC", ""] {
    expect rule_against_copy(db => db.molds.put(2, Mold { ..copied(), resin })) == rule
  }
}

test "a mold whose resin is blank hands its trials to no other" {
  (blank, resin) = (each("", " "), each("PP", "", " "))
  expect rule_against_copy(db => db.molds.put(2, Mold { ..copied(), resin }), resin: blank)
    .contains("a copy is true")
}

test "copied trials go only to a new mold, and leave the original alone" {
  is_renamed = each(false, true)
  broken = rule_against_copy(db => {
    var original = db.molds.get(1) else panic("the plant has it")
    if is_renamed {
      original.name = "M-1A"
      db.molds.put(2, copied())
    } else {
      original.trials.append(copied().trials)
    }

    db.molds.put(1, original)
  })

  expect broken.contains("a copy is true")
}

test "an approval can't be copied or moved to another mold" {
  moved = Request { ..plant().request(approved), mold_id: 2 }
  broken = broken_rule("eva", :engineer, db => {
    db.molds.put(2, Mold { ..mold_with(line()), name: "M-2" })
    db.requests.put(each(approved, 9), moved)
  })

  expect broken == "a request only gains steps that are signed"
}

fn rule_against_step(user_id: Str, role: Role, id: Int, status: Status) -> Text {
  broken_rule(user_id, role, db => add_step(edit db, id, status, user_id))
}

test "a request only gains steps that are signed" {
  toms = asked_by("tom", Setting(220, 60))
  expect broken_rule("tom", :technician, db => db.requests.put(9, toms)) == ""
  expect broken_rule("lee", :shift_lead, db => db.requests.put(9, toms)).contains("signed")
  expect broken_rule("tom", :technician, db => db.requests.remove(inside)).contains("signed")

  (id, forged) = each(
    (9, with_step(toms, :approved(:outline(2)), "tom")),
    (inside, with_step(toms, :declined, "lee")),
    (inside, with_step(asked_by("tom", Setting(221, 60)), :canceled, "tom")),
    (declined, with_step(toms, :canceled, "tom")),
  )

  expect broken_rule("tom", :technician, db => db.requests.put(id, forged)).contains("signed")
}

test "a request takes its steps in order" {
  expect rule_against_step("tom", :technician, outside, :canceled) == ""
  expect rule_against_step("eva", :engineer, outside, :canceled).contains("in order")
  expect rule_against_step("eva", :engineer, inside, :revoked).contains("in order")

  status: Status = each(:waiting, :approved(:outline(2)), :declined, :revoked)
  expect rule_against_step("eva", :engineer, declined, status).contains("in order")
}

fn rule_against_asking(user_id: Str, count: Int) -> Text {
  broken_rule(user_id, :admin, db => {
    for id in 100..100 + count { db.requests.insert(id, asked_by(user_id, Setting(220, 60))) }
  })
}

test "nobody adds a request beyond their share of the board" {
  // Two of Tom's are waiting already.
  (user_id, room) = each(("tom", 198), ("pat", 200))
  expect rule_against_asking(user_id, room) == ""
  expect rule_against_asking(user_id, room + 1).contains("their share")
}

test "nobody decides their own request, and a technician decides none" {
  status: Status = each(:approved(:outline(2)), :declined)
  expect rule_against_step("lee", :shift_lead, inside, status) == ""
  expect rule_against_step("pat", :technician, inside, status).contains("a technician")
  expect rule_against_step("tom", :admin, inside, status).contains("their own request")
}

test "only an engineer decides outside the current outline" {
  status: Status = each(:approved(:outside(0, 2, ends())), :declined)
  expect rule_against_step("eva", :engineer, outside, status) == ""
  expect rule_against_step("lee", :shift_lead, outside, status).contains("only an engineer")
}

test "revoking is a decision too" {
  expect rule_against_step("lee", :shift_lead, approved, :revoked) == ""
  expect rule_against_step("pat", :technician, approved, :revoked).contains("a technician")
  expect rule_against_step("tom", :admin, approved, :revoked).contains("their own request")
  expect rule_against_step("eva", :engineer, approved_outside, :revoked) == ""
  expect rule_against_step("lee", :shift_lead, approved_outside, :revoked)
    .contains("only an engineer")
}

test "a closed request stays closed, and a flag is only ever approved or revoked" {
  status: Status =
    each(:waiting, :approved(:outline(2)), :flagged(:withdrawal(0)), :declined, :revoked, :canceled)
  (user_id, role) = if status is :canceled {
    ("tom", Role.technician)
  } else {
    ("eva", Role.engineer)
  }

  for closed in [declined, revoked, canceled] {
    expect rule_against_step(user_id, role, closed, status).contains("in order")
  }

  // To revoke it, the approval of the same setting would have to be flagged too.
  broken = rule_against_step(user_id, role, flagged_before, status)
  match status {
    :approved(_) => expect broken == ""
    :revoked => expect broken == "a revocation leaves no approval of that setting"
    else => expect broken.contains("in order")
  }
}

test "a step can't be backdated, slipped in with another, or written over an earlier one" {
  (toms, earlier) = (asked_by("tom", Setting(220, 60)), Moment.epoch() - 1h)
  backdated = Step { status: :declined, signature: Signature { ..signed("eva"), at: earlier } }
  twice = with_step(with_step(toms, :approved(:outline(2)), "eva"), :revoked, "eva")
  (id, forged) = each(
    (inside, Request { ..toms, history: [backdated] }),
    (inside, copy twice),
    (approved, copy twice),
    (inside, with_step(Request { ..toms, mold_id: 2 }, :declined, "eva")),
    (inside, with_step(asked_by("pat", Setting(220, 60)), :declined, "eva")),
  )

  expect broken_rule("eva", :engineer, db => db.requests.put(id, forged)).contains("signed")
}

test "an approval records what it rests on" {
  wrong: Status = each(
    :approved(:judgment),
    :approved(:nearest(0)),
    :approved(:nearest(1)),
    :approved(:outside(1, 2, ends())),
    :approved(:outside(0, 2, [])),
  )

  expect rule_against_step("eva", :engineer, each(inside, outside), wrong).contains("rests on")
}

test "a trial that has been withdrawn stays withdrawn" {
  tx = saved_state.fake_tx("eva", Moment.epoch(), Role.engineer.rank())
  trial = tried(Setting(200, 60))
  expect mold_rules.keeps_trials([trial], [withdrawn(trial)], tx)
  expect not mold_rules.keeps_trials([withdrawn(trial)], [trial], tx)
  expect not mold_rules.keeps_trials([trial], [withdrawn(tried(Setting(201, 60)))], tx)
  expect not mold_rules.keeps_trials([trial], [Trial { ..trial, withdrawn: signed("ed") }], tx)
}

test "an approval is flagged just when it has lost its basis" {
  shorter = mold_with([withdrawn(line()[0]), line()[1]])
  expect rule_against_trials(shorter.trials).contains("every approval that has lost")
  expect rule_against_step("eva", :engineer, approved, :flagged(:withdrawal(0)))
    .contains("only flagged for")

  broken = broken_rule("eva", :engineer, db => {
    db.molds.put(1, shorter)
    add_step(edit db, approved, :flagged(:withdrawal(0)))
  })

  expect broken == ""
}

// Eva adds a trial, and flags the approval at (220, 60) if she's given a cause.
fn rule_against_trial(trial: Trial, cause: Cause?) -> Text {
  broken_rule("eva", :engineer, db => {
    db.molds.put(1, mold_with(line() + [trial]))
    if cause is some(named) { add_step(edit db, approved, :flagged(named)) }
  })
}

test "a bad trial flags just the approvals that it's as near to as any good one" {
  (tied, farther) = (tried(Setting(220, 80), :flash), tried(Setting(220, 81), :flash))
  expect rule_against_trial(tied, :bad_trial(2)) == "" and rule_against_trial(farther, none) == ""
  expect rule_against_trial(tied, none).contains("a bad trial leaves no approval")
  expect rule_against_trial(each(farther, tried(Setting(220, 60))), :bad_trial(2))
    .contains("only flagged for")
  expect rule_against_trial(tied, each(:bad_trial(1), :bad_trial(3), :withdrawal(2)))
    .contains("only flagged for")
}

test "a bad trial from before an approval can't flag it" {
  var before = plant()
  before.molds.put(1, mold_with(line() + [tried(Setting(220, 60), :flash)]))
  expect rule_against_eva(before, db => add_step(edit db, approved, :flagged(:bad_trial(2))))
    == wrong_cause
}

// The mold also has a good T3 at (220, 60) and a bad T4 above it. Eva withdraws T3, and may flag
// the approval that's there.
fn rule_against_exposure(bad: Setting, is_flagged: Bool) -> Text {
  var before = plant()
  (good, flash) = (tried(Setting(220, 60)), tried(bad, :flash))
  before.molds.put(1, mold_with(line() + [good, flash]))
  rule_against_eva(before, db => {
    db.molds.put(1, mold_with(line() + [withdrawn(good), flash]))
    if is_flagged { add_step(edit db, approved, :flagged(:withdrawal(2))) }
  })
}

test "a withdrawal flags just the approvals that it exposes to a bad trial" {
  tied = Setting(220, 80)
  expect rule_against_exposure(tied, true) == ""
  expect rule_against_exposure(tied, false).contains("leaves no approval exposed")

  // One is still outweighed, and the other never was.
  for bad in [Setting(220, 81), Setting(220, 60)] {
    expect rule_against_exposure(bad, false) == ""
    expect rule_against_exposure(bad, true) == wrong_cause
  }
}

// Eva takes a step in each of these requests, in one change.
fn rule_against_steps(steps: [(Int, Status)]) -> Text {
  broken_rule("eva", :engineer, db => {
    for (id, status) in steps { add_step(edit db, id, status) }
  })
}

test "a revocation flags just the approvals of its own setting, and names itself" {
  flag: Status = :flagged(:revocation(flagged_before))
  expect rule_against_steps([(flagged_before, :revoked), (approved, flag)]) == ""
  expect rule_against_steps([(flagged_before, :revoked)]).contains("leaves no approval")
  expect rule_against_steps([
    (flagged_before, :revoked),
    (approved, flag),
    (approved_outside, flag),
  ]).contains("only flagged for")

  // Neither an earlier revocation nor a declined request is a cause.
  expect rule_against_steps([(approved, :flagged(:revocation(revoked)))])
    .contains("only flagged for")
  expect rule_against_steps([(inside, :declined), (approved, :flagged(:revocation(inside)))])
    .contains("only flagged for")
}

// ## Runs

fn run_by(user_id: Str, request_id: Int = approved) -> Run {
  Run { request_id, mold_id: 1, setting: Setting(220, 60), started: signed(user_id) }
}

// Tom's run, once it has been ended.
fn ended_by(user_id: Str, parts: Parts?) -> Run {
  Run { ..run_by("tom"), ended: Report { parts, signature: signed(user_id) } }
}

// Eva makes this edit to a plant that has one run.
fn rule_after_run(first: Run, make_edit: fn(edit State)) -> Text {
  var before = plant()
  before.runs.insert(1, first)
  rule_against_eva(before, make_edit)
}

fn rule_against_run(first: Run, id: Int, run: Run) -> Text {
  rule_after_run(first, db => db.runs.put(id, run))
}

test "a run is signed, ends once, and is never edited or deleted" {
  (going, ended) = (run_by("tom"), ended_by("tom", none))
  expect rule_against_run(going, 1, ended_by("eva", none)) == ""
  expect rule_after_run(ended, db => db.runs.remove(1)).contains("never edited or deleted")

  for (first, id, forged) in [
    (going, 1, ended),
    (going, 1, Run { ..ended_by("eva", none), setting: Setting(221, 60) }),
    (ended, 1, ended_by("eva", none)),
    (ended, 1, going),
    (ended, 2, going),
  ] {
    expect rule_against_run(first, id, forged).contains("a run is signed")
  }
}

test "a run's counts bear out its result" {
  parts = each(
    Parts { outcome: :good, good: 0, scrapped: 1 },
    Parts { outcome: :flash, good: 1, scrapped: 0 },
  )

  expect rule_against_run(run_by("tom"), 1, ended_by("eva", parts)).contains("bear out")
}

test "a run starts only on an approval that stands, and only on a mold that has none going" {
  ended = ended_by("tom", none)
  expect rule_against_run(ended, 2, run_by("eva")) == ""
  expect rule_against_run(run_by("tom"), 2, run_by("eva")).contains("two runs going")
  for id in [inside, flagged_before, revoked, approved_outside, 9] {
    expect rule_against_run(ended, 2, run_by("eva", id)).contains("an approval that stands")
  }
}

test "a defect flags just the approvals of its own setting, and names its run" {
  (flash, flag) = (Parts { outcome: :flash, good: 1, scrapped: 1 }, Status.flagged(:defect(1)))
  cases: [(Parts, List<Int>, Str)] = [
    (flash, [approved], ""),
    (flash, [], "a run's defect leaves no approval of that setting"),
    (flash, [approved, approved_outside], wrong_cause),
    (Parts { ..flash, outcome: :good }, [approved], wrong_cause),
  ]

  for (parts, ids, expected) in cases {
    broken = rule_after_run(run_by("tom"), db => {
      db.runs.put(1, ended_by("eva", parts))
      for id in ids { add_step(edit db, id, flag) }
    })

    expect broken == expected
  }

  // An earlier defect isn't a cause.
  expect rule_after_run(ended_by("tom", flash), db => add_step(edit db, approved, flag))
    == wrong_cause
}

test "a run is recorded as a trial only once, and as it ran" {
  good_run = ended_by("tom", Parts { outcome: :good, good: 1, scrapped: 0 })
  trial = Trial { ..tried(Setting(220, 60)), run: 1 }
  expect rule_after_run(good_run, db => db.molds.put(1, mold_with(line() + [trial]))) == ""

  cases: [(Run, List<Trial>)] = [
    (good_run, [trial, trial]),
    (good_run, [Trial { ..trial, setting: Setting(220, 90) }]),
    (good_run, [Trial { ..trial, run: 2 }]),
    (Run { ..good_run, mold_id: 2 }, [trial]),
    (ended_by("tom", Parts { outcome: :flash, good: 1, scrapped: 1 }), [trial]),
    (ended_by("tom", none), [trial]),
    (run_by("tom"), [trial]),
  ]

  for (run, added) in cases {
    expect rule_after_run(run, db => db.molds.put(1, mold_with(line() + added)))
      .contains("as it ran")
  }
}
