// What a bad trial does to the approvals around it.
import server/scenarios
import ../share/setting { Setting }
import ./decisions { choose, stage_of }
import ./main { play }
import ./requests { open_plant }
import ./trials { add_trial }

test "a setting that has made bad parts is no longer approved" with scenarios {
  play(() => {
    plant = open_plant()
    id = plant.ask(Setting(220, 80))
    choose(plant.lee, id, :approve, "")
    add_trial(plant.eva, plant.mold_id, Setting(220, 80), :burn_marks)
    expect stage_of(plant.tom, id) == :flagged
  })
}

test "approving a request that has the warning needs a reason" with scenarios {
  play(() => {
    plant = open_plant()
    add_trial(plant.eva, plant.mold_id, Setting(220, 80), :burn_marks)
    id = plant.ask(Setting(220, 80))
    expect choose(each(copy plant.lee, copy plant.eva), id, :approve, " ") fails e
      and e.message == "Give a reason, for the record."
    choose(plant.lee, id, :approve, "The vent was blocked")
    expect stage_of(plant.tom, id) == :approved
  })
}
