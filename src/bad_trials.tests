// What a bad trial does to the approvals around it.
import test_tabs { css }
import server/scenarios { becomes_true }
import ../share/setting { Setting }
import ../share/trial { Outcome }
import ./main { play }
import ./scenes/plant {
  Plant, add_mold, add_trial, approved, choose, open_plant, stage_of, stages_of, statuses,
  withdraw_trial,
}
import ./scenes/screen { type_setting }
import ./trials

// Eva records a trial. Returns how many approvals she's told that it flagged.
fn flags_from(plant: Plant, setting: Setting, outcome: Outcome) -> Int {
  plant.eva.send(Server.trials.record(plant.mold_id, setting, outcome, "")).flag_count
}

test "a setting that has made bad parts is no longer approved" with scenarios {
  play(() => {
    plant = open_plant()
    id = plant.ask(Setting(220, 80))
    choose(plant.lee, id, :approve, "")
    add_trial(plant.eva, plant.mold_id, Setting(220, 80), :burn_marks)
    expect stage_of(plant.tom, id) == :flagged
  })
}

test "approving a request that has the warning needs a reason" with scenarios {
  play(() => {
    plant = open_plant()
    add_trial(plant.eva, plant.mold_id, Setting(220, 80), :burn_marks)
    id = plant.ask(Setting(220, 80))
    expect choose(each(copy plant.lee, copy plant.eva), id, :approve, " ") fails e
      and e.message == "Give a reason, for the record."
    choose(plant.lee, id, :approve, "The vent was blocked")
    expect stage_of(plant.tom, id) == :approved
  })
}

test "a bad trial flags the approvals that no good one is nearer to, and only once" with scenarios {
  play(() => {
    plant = open_plant()
    settings = [Setting(220, 80), Setting(220, 90), Setting(220, 91), Setting(202, 61)]
    ids = settings.map(setting => plant.ask(setting))
    for id in ids { choose(plant.lee, id, :approve, "") }

    // (220, 90) is 10 from both T4 and T3.
    expect flags_from(plant, Setting(220, 80), :burn_marks) == 2
    expect stages_of(plant, ids) == [:flagged, :flagged, :approved, :approved]
    expect ids[..2].all(id => statuses(plant.tom, id).last() == :flagged(:bad_trial(3)))

    expect choose(plant.lee, ids[0], :approve, "") fails e and e.message.contains("Give a reason")
    choose(plant.lee, ids[0], :approve, "The vent was blocked")
    expect flags_from(plant, Setting(240, 100), :flash) == 0
    expect stages_of(plant, ids) == [:approved, :flagged, :approved, :approved]

    // T6 flags it again, though T4 is nearer.
    expect flags_from(plant, Setting(221, 80), :flash) == 1
    expect (withdraw_trial(plant, 4), withdraw_trial(plant, 6)) == (0, 0)
    expect stages_of(plant, ids) == [:flagged, :flagged, :approved, :approved]
    expect statuses(plant.tom, ids[0]).last() == :flagged(:bad_trial(5))
  })
}

test "with no good trial, a bad one flags every approval on its own mold" with scenarios {
  play(() => {
    plant = open_plant()
    untried = plant.at(add_mold(plant.eva, "M-2"))
    ids = [
      approved(untried, Setting(1, 1)),
      approved(untried, Setting(220, 80)),
      approved(plant, Setting(600, 600)),
    ]

    expect flags_from(untried, Setting(600, 600), :warping) == 2
    expect stages_of(plant, ids) == [:flagged, :flagged, :approved]
  })
}

test "a bad trial that's left nearest flags in the name of the withdrawal" with scenarios {
  play(() => {
    plant = open_plant()
    id = approved(plant, Setting(220, 80))
    expect flags_from(plant, Setting(220, 80), :good) == 0
    expect flags_from(plant, Setting(221, 80), :flash) == 0
    expect withdraw_trial(plant, 4) == 1
    expect statuses(plant.tom, id).last() == :flagged(:withdrawal(3))
  })
}

// ## Through the page

test "an engineer is told what a bad trial flagged, and a shift lead is told why"
    with scenarios, test_tabs {
  play(() => {
    plant = open_plant()
    (id, _) = (plant.ask(Setting(220, 80)), approved(plant, Setting(220, 90)))
    lees = plant.lee.open_tab("/requests/{id}")
    expect lees.is_visible("This approval needs no reason.")
    lees.click("Approve")

    evas = plant.eva.open_tab("/molds/1")
    type_setting(evas, "220", "80")
    evas.type(css("form select"), "burn_marks")
    evas.type("Note", "At the gate")
    evas.click("Record trial")
    expect evas.is_visible("Recorded T4 at 220 °C, 80 MPa, which flagged 2 approvals.")

    expect becomes_true(15s, () => lees.is_visible("Flagged"))
    expect lees.texts(css(".alert")) == [
      "Don't run this setting. After it was approved, T4 made bad parts, and no good trial was nearer.",
    ]
    expect lees.texts(css(".history p")).last()
      == "eva recorded bad parts in T4, which flagged the approval"
    expect lees.texts(css(".history blockquote")).last() == "At the gate"

    // His first press is stopped, since the screen has changed under his eyes.
    expect lees.is_visible("This approval needs a reason.")
    lees.click("Approve")
    expect lees.has_text(css("form [role=alert]"), "changed")
    lees.click("Approve")
    expect lees.is_visible("Give a reason, for the record.")
    lees.type("Reason", "The vent was blocked")
    lees.click("Approve")
    expect lees.is_visible("Approved") and lees.count(css(".alert")) == 0
  })
}
