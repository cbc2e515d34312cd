// What a run that ends with a defect does to the approvals of its setting.
import test_tabs { css }
import server/scenarios { becomes_true }
import ../share/setting { Setting }
import ./decisions
import ./main { play }
import ./molds
import ./requests
import ./runs
import ./scenes/accounts { invited }
import ./scenes/plant {
  approved, choose, end_run, look_at, open_plant, plant_with_flash, stage_of, stages_of, start_run,
  statuses,
}

test "a defect flags every approval of just that setting on that mold" with scenarios {
  play(() => {
    plant = plant_with_flash()
    expect stages_of(plant, [1, 2, 3, 4]) == [:flagged, :flagged, :approved, :approved]
    for id in [1, 2] {
      flag = plant.tom.send(Server.requests.one(id)).history[1]
      expect flag.status == :flagged(:defect(2)) and flag.signature.name == "tom"
    }

    expect plant.tom.send(Server.molds.one(1)).trials.size == 3
  })
}

test "after a defect, approving that setting on that mold needs a reason" with scenarios {
  play(() => {
    plant = plant_with_flash()
    pat = invited("pat").0
    for id in [2, plant.ask(Setting(220, 70), asker: pat)] {
      expect choose(plant.lee, id, :approve, "") fails e and e.message.contains("Give a reason")
      choose(plant.lee, id, :approve, "The clamp was loose")

      // A good run since then doesn't lift that.
      end_run(plant.tom, start_run(plant.tom, id), :good, 1, 0)
    }

    expect stages_of(plant, [1, 2, 5]) == [:flagged, :approved, :approved]
    choose(plant.lee, plant.ask(Setting(221, 70), asker: pat), :approve, "")
    choose(plant.lee, plant.at(2).ask(Setting(220, 70), asker: pat), :approve, "")
  })
}

test "a decision from a screen that missed the latest defect is refused once" with scenarios {
  play(() => {
    plant = open_plant()
    (running, waiting) = (approved(plant, Setting(220, 70)), plant.ask(Setting(220, 70)))
    for _ in 0..2 {
      run_id = start_run(plant.tom, running)
      approval = Server.decisions.decide(look_at(plant.lee, waiting), :approve, "Fine")
      end_run(plant.tom, run_id, :short_shot, 0, 40)
      expect plant.lee.send(approval) fails e and e.message.contains("Look again")
      choose(plant.lee, running, :approve)
    }

    choose(plant.lee, waiting, :approve)
    expect stage_of(plant.tom, waiting) == :approved
  })
}

test "a run with another result holds up no decision, and flags nothing" with scenarios {
  play(() => {
    plant = open_plant()
    (running, waiting) = (approved(plant, Setting(220, 70)), plant.ask(Setting(220, 70)))
    approval = Server.decisions.decide(look_at(plant.lee, waiting), :approve, "")
    parts: Parts? = each(some(Parts { outcome: :good, good: 1, scrapped: 40 }), none)
    plant.tom.send(Server.runs.end(start_run(plant.tom, running), parts, ""))
    plant.lee.send(approval)
    expect stages_of(plant, [running, waiting]) == [:approved, :approved]
  })
}

test "a defect adds no second flag to an approval that has one" with scenarios {
  play(() => {
    plant = plant_with_flash()
    choose(plant.lee, 2, :approve)
    end_run(plant.tom, start_run(plant.tom, 2), :warping, 0, 1)
    expect statuses(plant.tom, 1).last() == :flagged(:defect(2))
    expect statuses(plant.tom, 2).last() == :flagged(:defect(3))
  })
}

test "a request's screen names the run that flagged it, and warns of the latest defect"
    with scenarios, test_tabs {
  play(() => {
    plant = plant_with_flash()
    tab = plant.lee.open_tab("/requests/1")
    expect tab.texts(css(".alert"))
      == ["Don't run this setting. Run 2, at this setting, ended with a defect."]
    expect tab.is_visible("tom ended Run 2 with a defect, which flagged the approval")
    expect tab.texts(css(".defect p")) == ["tom ended Run 2. Flash: 300 good, 90 scrapped"]

    choose(plant.eva, 2, :approve)
    end_run(plant.eva, start_run(plant.tom, 2), :warping, 0, 1)
    expect becomes_true(15s, () => tab.has_text(css(".defect"), "eva ended Run 3. Warping"))
    tab.type("Reason", "The clamp was loose")
    tab.click("Approve")
    expect tab.has_text(css("form [role=alert]"), "changed") and stage_of(plant.tom, 1) == :flagged
    tab.click("Approve")
    expect stage_of(plant.tom, 1) == :approved
  })
}
