import server/scenarios { TestClient, kill, start }
import ../share/setting { Setting }
import ./decisions { stage_of }
import ./main { play }
import ./molds { add_mold }
import ./people { invited }
import ./requests { Plant, open_plant }
import ./runs { end_run, start_run }
import ./state { Label, MoldName }
import ./trials { add_trial }
import ./withdrawals { approved, withdraw_trial }

fn copy_as(person: TestClient, original_id: Int, name: MoldName, resin: Label = "PP") -> Int {
  person.send(Server.copies.add(original_id, Details { name, part: "Cap", resin }))
}

// The same people, at a copy that Eva makes of their mold.
pub fn copied(plant: Plant, name: MoldName = "M-1B") -> Plant {
  Plant { ..plant, mold_id: copy_as(plant.eva, plant.mold_id, name) }
}

fn trials_of(plant: Plant) -> List<Trial> { plant.tom.send(Server.molds.one(plant.mold_id)).trials }

fn mold_names(plant: Plant) -> List<Text> {
  plant.tom.send(Server.molds.list()).map(card => card.details.name)
}

// M-1 also has T4, which is withdrawn, and T5, which is bad.
fn plant_with_burn_marks() -> Plant {
  plant = open_plant()
  add_trial(plant.eva, 1, Setting(260, 80))
  _ = withdraw_trial(plant, 4)
  _ = plant.eva.send(Server.trials.record(1, Setting(220, 80), :burn_marks, "Vent blocked"))
  plant
}

test "a copy has the trials that stand, in its maker's name, and outlasts a restart"
    with scenarios {
  play(() => {
    plant = plant_with_burn_marks()
    (before, (ed, ed_id)) = (plant.tom.send(Server.molds.one(1)), invited("ed", :engineer))
    second = Plant { ..plant, mold_id: copy_as(ed, 1, "M-1B") }
    ids = [Setting(220, 60), Setting(245, 70), Setting(220, 79)].map(it => second.ask(it))
    kill()
    start([])

    mold = plant.tom.send(Server.molds.one(2))
    expect mold.details == Details { name: "M-1B", part: "Cap", resin: "PP" }
    expect mold.trials.map(it => (it.setting, it.outcome, it.recorded.note)) == [
      (Setting(200, 60), :good, ""),
      (Setting(240, 60), :good, ""),
      (Setting(220, 100), :good, ""),
      (Setting(220, 80), :burn_marks, "Vent blocked"),
    ]

    expect mold.trials.all(it => it.recorded.name == "ed" and it.recorded.user_id == ed_id)
    expect mold.trials.filter_map(it => it.origin)
      == [0, 1, 2, 4].map(position => Origin { mold_id: 1, position }).list()

    pages = ids.map(id => plant.tom.send(Server.requests.one(id)))
    expect pages[0].stage is :for_shift_lead
    expect pages[1].stage is :for_engineer and pages[1].situation.placement == :outside(1)
    expect pages[2].situation.bad_neighbor == 3
    expect plant.tom.send(Server.molds.one(1)) == before
  })
}

test "only an engineer copies a mold, and a copy that's refused adds nothing" with scenarios {
  play(() => {
    plant = open_plant()
    for person in [copy plant.tom, copy plant.lee] {
      expect copy_as(person, 1, "M-1B") fails e and e.kind is :forbidden
    }

    for name in ["m-1", " M-1\u{200b}"] {
      expect copy_as(plant.eva, 1, name) fails e and e.message == "Another mold has that name."
    }

    expect copy_as(plant.eva, 2, "M-1B") fails e and e.kind is :not_found
    expect mold_names(plant) == ["M-1"] and trials_of(plant).size == 3
  })
}

test "a mold with no trials can be copied, and its copy has none" with scenarios {
  play(() => {
    plant = open_plant()
    empty = Plant { ..plant, mold_id: add_mold(plant.eva, "M-2") }
    expect trials_of(copied(empty, "M-2B")) == [] and mold_names(plant) == ["M-1", "M-2", "M-2B"]
  })
}

test "a copy doesn't hand trials to another resin, even by way of a blank one" with scenarios {
  play(() => {
    plant = open_plant()
    for resin in ["PC", "pp", ""] {
      expect copy_as(plant.eva, 1, "M-1B", resin) fails e and e.message.contains("trials are of PP")
    }

    expect mold_names(plant) == ["M-1"]
    saved = plant.eva.send(Server.molds.one(copied(plant).mold_id)).details
    change = calls.Edit.of(saved, Details { ..saved, resin: "PC" })
    expect plant.eva.send(Server.molds.update(2, change)) fails e
      and e.message.contains("its resin can't change")
  })
}

test "a copy may have any resin if it gets no trials, or if the original's is blank"
    with scenarios {
  play(() => {
    plant = open_plant()
    for number in 1..=3 { _ = withdraw_trial(plant, number) }
    blank = copy_as(plant.eva, 1, "M-2", "")
    add_trial(plant.eva, blank, Setting(200, 60))
    named = plant.eva.send(Server.molds.one(copy_as(plant.eva, blank, "M-2B", "PC")))
    expect named.details.resin == "PC" and named.trials.size == 1
  })
}

test "a trial that came from a run is copied, and its run stays behind" with scenarios {
  play(() => {
    plant = open_plant()
    end_run(plant.tom, start_run(plant.tom, approved(plant, Setting(250, 70))), :good, 500, 0)
    _ = plant.eva.send(Server.trials.record_run(1, "Checked"))
    second = copied(plant)
    trial = trials_of(second)[3]
    expect trial.run is none and trial.recorded.note == "Checked" and trials_of(plant)[3].run == 1
    expect stage_of(plant.tom, second.ask(Setting(250, 70))) is :for_shift_lead
  })
}
