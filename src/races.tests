// Several people at once. A scene is so long that `simulate` alone tries only ten orders of it, so
// these tests take generated head starts, and each of their 200 inputs gets an order of its own.
import tasks
import server/scenarios { wait }
import ../share/request { Stage }
import ../share/setting { Setting }
import ./copies
import ./decisions
import ./main { play }
import ./model { Act, Model, Person }
import ./model_days { Day }
import ./molds { Details }
import ./requests
import ./runs
import ./scenes/plant { approved, look_at, open_plant, stage_of }
import ./staffed { Staffed, records_of }
import ./trials
import ./withdrawals

// Makes the calls together, each after its own pause of up to 3 ms.
fn race<T: Owned>(pauses: [u8], call: concurrent fn(Int) -> T) -> List<T> {
  simulate(only: [], () => tasks.map_index(pauses.size, i => {
    wait(1ms * (pauses[i] % 4))
    call(i)
  }))
}

test "of several people who act on a request at once, just one succeeds" (pauses: [u8; 3])
    with scenarios {
  play(() => {
    plant = open_plant()
    id = plant.ask(Setting(220, 80))
    seen = look_at(plant.lee, id)
    replies = race(pauses, i => match i {
      0 => plant.lee.post_call(Server.decisions.decide(seen, :approve, ""))
      1 => plant.eva.post_call(Server.decisions.decide(seen, :decline, "Too hot"))
      else => plant.tom.post_call(Server.requests.cancel(id))
    })

    expect replies.count(reply => reply.status() == 200) == 1
    expect replies.all(reply => reply.status() < 500)
    winner = replies.find_where(reply => reply.status() == 200) else panic("one succeeded")
    page = plant.tom.send(Server.requests.one(id))
    expect page.history.size == 1 and page.stage == [Stage.approved, :declined, :canceled][winner]
  })
}

test "an approval that races a withdrawal is refused or flagged" (pauses: [u8; 2]) with scenarios {
  play(() => {
    plant = open_plant()
    id = plant.ask(Setting(220, 90))
    approval = Server.decisions.decide(look_at(plant.lee, id), :approve, "")
    replies = race(pauses, i => match i {
      0 => plant.lee.post_call(approval)
      else => plant.eva.post_call(Server.withdrawals.withdraw(plant.mold_id, 2, "Wet resin"))
    })

    expect replies[0].status() is 200 | 403 and replies[1].status() == 200
    expected: Stage = if replies[0].status() == 200 { :flagged } else { :for_engineer }
    expect stage_of(plant.tom, id) == expected
  })
}

test "an approval that races a bad trial is refused or flagged" (pauses: [u8; 2]) with scenarios {
  play(() => {
    plant = open_plant()
    id = plant.ask(Setting(220, 80))
    approval = Server.decisions.decide(look_at(plant.lee, id), :approve, "Fine")
    replies = race(pauses, i => match i {
      0 => plant.lee.post_call(approval)
      else => plant.eva.post_call(Server.trials.record(plant.mold_id, Setting(220, 80), :flash, ""))
    })

    expect replies[0].status() == 200 or replies[0].contains("Look again before you decide.")
    expect replies[1].status() == 200
    expected: Stage = if replies[0].status() == 200 { :flagged } else { :for_shift_lead }
    expect stage_of(plant.tom, id) == expected
  })
}

test "an approval that races a revocation of its setting is refused or flagged" (pauses: [u8; 2])
    with scenarios {
  play(() => {
    plant = open_plant()
    (first, id) = (approved(plant, Setting(220, 70)), plant.ask(Setting(220, 70)))
    approval = Server.decisions.decide(look_at(plant.lee, id), :approve, "Fine")
    revocation = Server.decisions.decide(look_at(plant.eva, first), :revoke, "Parts crack")
    replies = race(pauses, i => match i {
      0 => plant.lee.post_call(approval)
      else => plant.eva.post_call(revocation)
    })

    expect replies[0].status() == 200 or replies[0].contains("Look again before you decide.")
    expect replies[1].status() == 200
    expected: Stage = if replies[0].status() == 200 { :flagged } else { :for_shift_lead }
    expect stage_of(plant.tom, id) == expected
  })
}

test "a setting that's asked for from three screens at once gets one request" (pauses: [u8; 3])
    with scenarios {
  play(() => {
    plant = open_plant()
    asking = Server.requests.ask(plant.mold_id, Setting(220, 80), "")
    replies = race(pauses, _ => plant.tom.post_call(asking))
    expect replies.count(reply => reply.status() == 200) == 1
    expect replies.count(reply => reply.contains("You've already asked for that, in R1.")) == 2
  })
}

test "of two runs that are started on a mold at once, just one starts" (pauses: [u8; 2])
    with scenarios {
  play(() => {
    plant = open_plant()
    ids = [approved(plant, Setting(202, 61)), approved(plant, Setting(238, 61))]
    people = [copy plant.tom, copy plant.lee]
    replies = race(pauses, i => people[i].post_call(Server.runs.start(ids[i])))
    expect replies.count(reply => reply.status() == 200) == 1
    expect replies.count(reply => reply.contains("Run 1 is still going")) == 1
  })
}

test "of two copies with one name that race a withdrawal, one is saved, and whole" (pauses: [u8; 3])
    with scenarios {
  play(() => {
    plant = open_plant()
    copying = Server.copies.add(1, Details { name: "M-1B", part: "Cap", resin: "PP" })
    replies = race(pauses, i => match i {
      0 => plant.eva.post_call(Server.withdrawals.withdraw(1, 1, "Wet resin"))
      else => plant.eva.post_call(copying)
    })

    expect replies[0].status() == 200 and replies.count(reply => reply.status() == 200) == 2
    expect replies.count(reply => reply.contains("Another mold has that name.")) == 1
    expect plant.tom.send(Server.molds.list()).size == 2
    saved = plant.tom.send(Server.molds.one(2)).trials
    expect saved.filter_map(trial => trial.origin?.position) is [0, 1, 2] | [0, 2]
    expect saved.all(trial => trial.withdrawn is none)
  })
}

// ## Races that nobody thought of

data Played { person: Person, act: Act, was_accepted: Bool }

// What the model can become, by each order of these steps that gives the replies that they got.
fn outcomes(model: Model, steps: [Played]) -> List<Model> {
  if steps.is_empty() { return [model] }
  var found = List<Model>()
  for i, step in steps {
    var next = copy model
    if next.accepts(step.person, step.act) == step.was_accepted {
      found.append(outcomes(next, steps[..i] + steps[i + 1..]))
    }
  }

  found
}

test "whatever three people do at once, it's as if they had taken turns" (
  seed: u64,
  pauses: [u8; 3],
) with scenarios {
  set_time_limit(2m)
  play(() => {
    plant = Staffed.open()
    var day = Day(seed), possible: List<Model> = [Model {}]
    for _ in 0..32 {
      planned = [day.next(possible[0]), day.next(possible[0]), day.next(possible[0])]
      played = race(pauses, i => {
        (person, act) = planned[i]
        Played { person, act, was_accepted: plant.accepts(person, act) }
      })

      shown = plant.records()
      var fitting = List<Model>()
      for model in possible.flat_map(model => outcomes(model, played)) {
        if records_of(model) == shown and not fitting.has(model) { fitting.push(model) }
      }

      expect not fitting.is_empty()
      possible = fitting
    }
  })
}
