// What someone who decides a request is told of the others for that setting that were turned down.
import test_tabs
import server/scenarios
import ../share/setting { Setting }
import ./decisions { choose, look_at, stage_of }
import ./main { play }
import ./people { invited }
import ./requests { Plant, open_plant }
import ./withdrawals { approved, stages_of }

test "a fresh request for a revoked setting shows why, and needs a reason"
    with scenarios, test_tabs {
  play(() => {
    (plant, setting) = (open_plant(), Setting(220, 70))
    pats = Plant { ..plant, tom: invited("pat").0 }
    (first, second) = (approved(plant, setting), approved(pats, setting))
    choose(plant.eva, first, :revoke, "Parts crack")
    fresh = plant.ask(setting)
    expect stage_of(plant.tom, fresh) == :for_shift_lead

    tab = plant.lee.open_tab("/requests/{fresh}")
    expect tab.is_visible("Parts crack")
    tab.click("Approve")
    expect tab.is_visible("Give a reason, for the record.")
    tab.type("Reason", "The cooling line is mended")
    tab.click("Approve")
    expect stages_of(plant, [first, second, fresh]) == [:revoked, :flagged, :approved]
  })
}

test "a decision is refused once if the setting has been declined since" with scenarios {
  play(() => {
    (plant, setting) = (open_plant(), Setting(220, 70))
    (first, second) = (plant.ask(setting), Plant { ..plant, tom: invited("pat").0 }.ask(setting))
    third = approved(Plant { ..plant, tom: invited("sam").0 }, setting)
    seen = look_at(plant.lee, second)
    choose(plant.eva, first, :decline)
    expect plant.lee.send(Server.decisions.decide(seen, :approve, "Fine")) fails e
      and e.message.contains("Look again")
    expect stages_of(plant, [second, third]) == [:for_shift_lead, :approved]
    choose(plant.lee, second, :approve, "Fine")
    expect stages_of(plant, [second, third]) == [:approved, :approved]
  })
}
