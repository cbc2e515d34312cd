import server/scenarios { TestClient }
import ./main { play }
import ./people { invited }
import ./trials { add_trial, add_triangle }

// Eva is an engineer, Lee a shift lead and Tom a technician. The mold is `add_triangle`'s.
pub data Plant { eva: TestClient, lee: TestClient, tom: TestClient, mold_id: Int }

pub fn open_plant() -> Plant {
  (eva, _) = invited("eva", :engineer)
  mold_id = add_triangle(eva)
  Plant { eva, lee: invited("lee", :shift_lead).0, tom: invited("tom").0, mold_id }
}

// Tom asks for a setting.
pub fn Plant.ask(self, setting: Setting) -> Int {
  @tom.send(Server.requests.ask(@mold_id, setting, "Short shots"))
}

fn Plant.stages(self) -> List<Stage> {
  @tom.send(Server.requests.on_chart(@mold_id)).map(request => request.stage)
}

test "whom a request waits for follows the outline" with scenarios {
  play(() => {
    plant = open_plant()
    _ = (plant.ask(Setting(210, 80)), plant.ask(Setting(209, 80)))
    expect plant.stages() == [:for_shift_lead, :for_engineer]
    add_trial(plant.eva, plant.mold_id, Setting(200, 100), :flash)
    expect plant.stages() == [:for_shift_lead, :for_engineer]
    add_trial(plant.eva, plant.mold_id, Setting(200, 100))
    expect plant.stages() == [:for_shift_lead, :for_shift_lead]
  })
}

test "nobody asks twice for a setting, or for a mold that isn't there" with scenarios {
  play(() => {
    (plant, setting) = (open_plant(), Setting(220, 80))
    id = plant.ask(setting)
    expect plant.ask(setting) fails e and e.message == "You've already asked for that, in R1."
    expect plant.tom.send(Server.requests.ask(7, setting, "")) fails e and e.kind is :not_found

    _ = plant.lee.send(Server.requests.ask(plant.mold_id, setting, ""))
    plant.tom.send(Server.requests.cancel(id))
    expect plant.ask(setting) == 3
  })
}

test "only the person who asked can cancel a request, and only once" with scenarios {
  play(() => {
    plant = open_plant()
    cancel = Server.requests.cancel(plant.ask(Setting(220, 80)))
    expect plant.eva.send(cancel) fails e and e.message.contains("Only the person who asked")
    plant.tom.send(cancel)
    expect plant.stages().is_empty()
    expect plant.tom.send(cancel) fails e and e.message == "This request is no longer waiting."
  })
}
