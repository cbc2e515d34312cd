// Hundreds of made-up steps at a time, each taken by both the server and model.tests.
import calls { Seen }
import server/backend
import server/saved_state
import server/scenarios { power_loss, start }
import ../share/request { Request }
import ./copies
import ./decisions
import ./main { play }
import ./model { Act, Asked, Model, Person }
import ./model_days { Day }
import ./molds { Details }
import ./requests
import ./runs
import ./staffed { Staffed }
import ./state { Mold, State }
import ./trials
import ./withdrawals

// Calls a mutation with no server around it, which is fast enough for thousands of steps. As the
// store would, this runs the rules, and drops the edits of one that's refused.
fn is_saved(edit db: State, person: Person, act: Act) -> Bool {
  (user, before) = (backend.fake_user(person.name), copy db)
  var tx = saved_state.fake_tx(person.name, Moment.epoch(), person.role.rank())
  {
    match act {
      :copy_mold(mold, name, resin) =>
        _ = copies.add(user, edit db, edit tx, mold, Details { name, part: "", resin })
      :record(mold, setting, is_good) => _ = trials.record(
        user,
        edit db,
        edit tx,
        mold,
        setting,
        if is_good { :good } else { :flash },
        "",
      )
      :withdraw(mold, position, reason) =>
        _ = withdrawals.withdraw(user, edit db, edit tx, mold, position, reason)
      :ask(mold, setting) => _ = requests.ask(user, edit db, edit tx, mold, setting, "")
      :cancel(id) => requests.cancel(user, edit db, edit tx, id)
      :decide(shown, choice, reason) =>
        decisions.decide(user, edit db, edit tx, Seen.of(shown), choice, reason)
      :start(id) => _ = runs.start(user, edit db, edit tx, id)
      :end(id, parts) => runs.end(user, edit db, edit tx, id, parts, "")
      :record_run(id, note) => _ = trials.record_run(user, edit db, edit tx, id, note)
    }
  } catch _ {
    db = before
    return false
  }

  saved_state.run_rules(before, db, edit tx)
  expect tx.broken_rule is none
  true
}

fn agrees(request: Request, asked: Asked) -> Bool {
  request.history.size == asked.steps and match (request.status(), asked.standing) {
    (:flagged(cause), :flagged(expected)) => cause == expected
    (:approved(:outside(trial, _, _)), :approved(:near(nearest, _))) => trial == nearest
    (:approved(:outline(_)), :approved(:around(_))) | (:approved(:judgment), :approved(:nothing)) =>
      true
    (:waiting, :waiting) | (:declined, :declined) | (:revoked, :revoked) | (:canceled, :canceled) =>
      true
    else => false
  }
}

fn compare_a_day(seed: u64, steps: Int) {
  var db = State {}, model = Model {}, day = Day(seed)
  for i, tool in model.molds {
    db.molds.insert(i + 1, Mold { name: tool.name, part: "", resin: tool.resin })
  }

  for _ in 0..steps {
    (person, act) = day.next(model)
    expect is_saved(edit db, person, act) == model.accepts(person, act)
    expect db.requests.size() == model.requests.size
    for i, asked in model.requests { expect agrees(db.request(i + 1), asked) }
  }
}

test "the mutations agree with the model at every step of a long day" (seed: u64) {
  compare_a_day(seed, 500)
}

// ## Through the server

// The approvals that a step has just flagged.
fn newly_flagged(before: Model, after: Model) -> List<Int> {
  ids = List.filled_by(before.requests.size, i => i + 1)
  ids.filter(id => before.stage(id) is :approved and after.stage(id) is :flagged)
}

test "what the server shows agrees with the model, through power cuts" (seed: u64) with scenarios {
  set_time_limit(2m)
  play(() => {
    plant = Staffed.open()
    var model = Model {}, day = Day(seed)
    for step in 1..=200 {
      (person, act) = day.next(model)
      before = copy model
      is_accepted = model.accepts(person, act)
      if is_accepted and act is :withdraw(mold, position, _) {
        preview = plant.client(person).send(Server.withdrawals.dependents(mold, position))
        expect preview.map(request => request.id) == newly_flagged(before, model)
        standing = plant.client(person).send(Server.copies.of_trial(mold, position))
        expect standing.map(it => (it.mold_id, it.position)) == before.copies(mold, position)
      }

      expect plant.accepts(person, act) == is_accepted
      if step % 50 == 0 {
        power_loss()
        start([])
        expect plant.records().trials == model.trials
      }

      if step % 10 == 0 { plant.expect_lists(model, person) }
      if act is :decide(shown, _, _) { plant.expect_page(model, person, shown.id) }
    }
  })
}
