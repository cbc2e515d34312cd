import tasks
import server/scenarios { kill, start }
import ../share/request { Stage }
import ../share/setting { Setting }
import ./decisions { choose, look_at, stage_of }
import ./main { play }
import ./requests { Plant, open_plant }
import ./trials { add_trial, add_triangle }

// Eva withdraws the trial that has this number in its name. Returns how many approvals that
// flagged.
pub fn withdraw_trial(plant: Plant, number: Int) -> Int {
  plant.eva.send(Server.withdrawals.withdraw(plant.mold_id, number - 1, "The gauge was off"))
}

// Tom asks for a setting, and Eva approves it.
pub fn approved(plant: Plant, setting: Setting) -> Int {
  id = plant.ask(setting)
  choose(plant.eva, id, :approve)
  id
}

fn stages_of(plant: Plant, ids: [Int]) -> List<Stage> { ids.map(id => stage_of(plant.tom, id)) }

test "withdrawing a trial flags the approvals that needed it, and no others" with scenarios {
  play(() => {
    plant = open_plant()
    (high, on_base) = (approved(plant, Setting(220, 90)), approved(plant, Setting(230, 60)))
    (low, waiting) = (approved(plant, Setting(230, 61)), plant.ask(Setting(220, 80)))
    revoked = approved(plant, Setting(220, 85))
    choose(plant.lee, revoked, :revoke)
    other_mold = add_triangle(plant.eva, "M-2")
    elsewhere = approved(Plant { ..plant, mold_id: other_mold }, Setting(220, 90))

    warned_of = plant.eva.send(Server.withdrawals.dependents(plant.mold_id, 2))
    expect warned_of.map(request => request.id) == [high, low]
    expect withdraw_trial(plant, 3) == 2
    kill()
    start([])
    expect stages_of(plant, [high, on_base, low, waiting, revoked, elsewhere])
      == [:flagged, :approved, :flagged, :for_engineer, :revoked, :approved]
  })
}

test "an approval doesn't depend on a bad trial, an inner one, or one of two twins" with scenarios {
  play(() => {
    plant = open_plant()
    add_trial(plant.eva, plant.mold_id, Setting(220, 90), :flash)
    add_trial(plant.eva, plant.mold_id, Setting(220, 90))
    add_trial(plant.eva, plant.mold_id, Setting(220, 100))
    id = approved(plant, Setting(220, 90))
    expect [4, 5, 3].map(number => withdraw_trial(plant, number)) == [0, 0, 0]
    expect withdraw_trial(plant, 6) == 1 and stage_of(plant.tom, id) is :flagged
  })
}

test "newer trials don't hide a flag, but let a shift lead approve it again" with scenarios {
  play(() => {
    plant = open_plant()
    id = approved(plant, Setting(220, 90))
    add_trial(plant.eva, plant.mold_id, Setting(220, 110))
    expect withdraw_trial(plant, 3) == 1
    choose(plant.lee, id, :approve)
    expect stage_of(plant.tom, id) is :approved

    // It now rests on the newer trial.
    expect withdraw_trial(plant, 4) == 1
    expect choose(plant.lee, id, each(:approve, :revoke)) fails e and e.kind is :forbidden
    choose(plant.eva, id, :revoke)
  })
}

test "an approval outside the outline depends on its nearest good trial" with scenarios {
  play(() => {
    plant = open_plant()
    id = approved(plant, Setting(250, 60))
    expect withdraw_trial(plant, 1) == 0 and withdraw_trial(plant, 2) == 1
    expect withdraw_trial(plant, 3) == 0

    // With no good trial left, it's the engineer's own judgment.
    choose(plant.eva, id, :approve)
    history = plant.tom.send(Server.requests.one(id)).history
    expect history.map(step => step.status)
      == [:approved(:nearest(1)), :flagged(1), :approved(:judgment)]
  })
}

test "an old screen can't approve what the outline no longer covers" with scenarios {
  play(() => {
    plant = open_plant()
    id = plant.ask(Setting(220, 90))
    approval = Server.decisions.decide(look_at(plant.lee, id), :approve, "Fine")
    _ = withdraw_trial(plant, 3)
    expect plant.lee.send(approval) fails e and e.message.contains("outside the current outline")

    // An engineer may, but not while they still think that it's inside.
    expect plant.eva.send(approval) fails e and e.message.contains("Look again")
    expect stage_of(plant.tom, id) is :for_engineer
  })
}

test "an approval that races a withdrawal is refused or flagged" with scenarios {
  play(() => {
    simulate(only: [], () => {
      plant = open_plant()
      id = plant.ask(Setting(220, 90))
      approval = Server.decisions.decide(look_at(plant.lee, id), :approve, "")
      replies = tasks.map_index(2, i => match i {
        0 => plant.lee.post_call(approval)
        else => plant.eva.post_call(Server.withdrawals.withdraw(plant.mold_id, 2, "Wet resin"))
      })

      expected: Stage = if replies[0].status() == 200 { :flagged } else { :for_engineer }
      expect stage_of(plant.tom, id) == expected
    })
  })
}

test "a withdrawal takes an engineer, a reason and a trial that stands" with scenarios {
  play(() => {
    plant = open_plant()
    expect plant.lee.send(Server.withdrawals.withdraw(1, 0, "No")) fails e and e.kind is :forbidden
    expect plant.eva.send(Server.withdrawals.withdraw(1, 0, " ")) fails e
      and e.message == "Give a reason, for the record."
    expect withdraw_trial(plant, 4) fails e and e.kind is :not_found
    _ = withdraw_trial(plant, 1)
    expect withdraw_trial(plant, 1) fails e and e.message == "eva has already withdrawn T1."
  })
}
