// Recording a run as a trial.
import test_tabs { css }
import server/scenarios { TestClient, becomes_true }
import ../share/setting { Setting }
import ./main { play }
import ./molds
import ./requests
import ./runs
import ./scenes/plant {
  add_trial, approved, choose, end_run, open_plant, stage_of, stages_of, start_run, withdraw_trial,
}
import ./scenes/screen { column, shown_status }
import ./trials { Recorded }

fn record_as_trial(person: TestClient, run_id: Int) -> Recorded {
  person.send(Server.trials.record_run(run_id, "Checked the parts"))
}

test "a good run widens the outline only when an engineer records it, and only once"
    with scenarios {
  play(() => {
    plant = open_plant()
    end_run(plant.tom, start_run(plant.tom, approved(plant, Setting(250, 70))), :good, 1000, 0)
    id = plant.ask(Setting(243, 68))
    for person in [copy plant.tom, copy plant.lee] {
      expect record_as_trial(person, 1) fails e and e.kind is :forbidden
    }

    expect stage_of(plant.tom, id) == :for_engineer
    expect record_as_trial(plant.eva, 1) == Recorded { position: 3, flag_count: 0 }
    trial = plant.tom.send(Server.molds.one(1)).trials[3]
    expect trial.setting == Setting(250, 70) and trial.outcome is :good and trial.run == 1
    expect trial.recorded.name == "eva" and trial.recorded.note == "Checked the parts"
    expect stage_of(plant.tom, id) == :for_shift_lead

    refusal = "Run 1 has already been recorded, as T4."
    expect record_as_trial(plant.eva, 1) fails e and e.message == refusal
    expect withdraw_trial(plant, 4) == 0 and stage_of(plant.tom, id) == :for_engineer
    expect record_as_trial(plant.eva, 1) fails e and e.message == refusal
  })
}

test "a run that's going, or that made no parts, can't be recorded" with scenarios, test_tabs {
  play(() => {
    plant = open_plant()
    id = approved(plant, Setting(220, 70))
    plant.tom.send(Server.runs.end(start_run(plant.tom, id), none, ""))
    for run_id in [1, start_run(plant.tom, id)] {
      expect record_as_trial(plant.eva, run_id) fails e
        and e.message.contains("ended and made parts")
    }

    expect record_as_trial(plant.eva, 3) fails e and e.kind is :not_found
    expect column(plant.eva.open_tab("/molds/1"), 9, table: ".runs") == ["", ""]
  })
}

test "a run with a defect that's recorded flags its neighbors, and can stop another run"
    with scenarios, test_tabs {
  play(() => {
    plant = open_plant()
    ids = [80, 90, 91].map(pressure => approved(plant, Setting(220, pressure)))
    end_run(plant.tom, start_run(plant.tom, ids[0]), :burn_marks, 10, 50)
    expect stages_of(plant, ids) == [:flagged, :approved, :approved]
    _ = start_run(plant.tom, ids[1])
    expect column(plant.lee.open_tab("/molds/1"), 9, table: ".runs") == ["", ""]

    tab = plant.eva.open_tab("/molds/1")
    tab.click("Record as trial: Run 1")
    expect tab.texts(css("dialog hgroup p")) == ["220 °C, 80 MPa. Burn marks."]
    tab.type(css("dialog textarea"), "At the gate")
    tab.click("Record it")
    expect tab.is_visible("Recorded T4 at 220 °C, 80 MPa, which flagged 1 approval.")
    expect stages_of(plant, ids) == [:flagged, :flagged, :approved]
    expect shown_status(tab)
      == ["Stop", "220 °C, 90 MPa", "R2 is flagged, since T4 made bad parts: At the gate"]
    expect column(tab, 9, table: ".runs") == ["", "T4"]
      and tab.is_visible("From Run 1 · At the gate")
  })
}

// ## A run whose approval no longer stands

test "a run that was told to stop shows why, and needs a note to be a good trial"
    with scenarios, test_tabs {
  play(() => {
    plant = open_plant()
    (id, nearby) = (approved(plant, Setting(260, 70)), plant.ask(Setting(255, 70)))
    run_id = start_run(plant.tom, id)
    choose(plant.eva, id, :revoke, "Parts crack")
    end_run(plant.tom, run_id, :good, 500, 0)

    tab = plant.eva.open_tab("/molds/1")
    tab.click("Record as trial: Run 1")
    expect tab.texts(css("dialog .consequences p"))
      == ["eva revoked R1: Parts crack", "To record it as a good trial, add a note that says why."]
    tab.click("Record it")
    expect tab.is_visible("R1 no longer stands approved, so a good trial needs a note.")
    expect stage_of(plant.tom, nearby) is :for_engineer

    tab.type(css("dialog textarea"), "The cracks were from wet resin")
    tab.click("Record it")
    expect column(tab, 9, table: ".runs") == ["T4"]
      and stage_of(plant.tom, nearby) is :for_shift_lead
  })
}

test "the note is needed while the run's own approval is flagged, even from an old form"
    with scenarios, test_tabs {
  play(() => {
    plant = open_plant()
    id = approved(plant, Setting(220, 80))
    end_run(plant.tom, start_run(plant.tom, id), :good, 500, 0)
    tab = plant.eva.open_tab("/molds/1")
    tab.click("Record as trial: Run 1")
    expect tab.count(css("dialog .consequences")) == 0

    add_trial(plant.eva, 1, Setting(220, 81), :flash)
    expect becomes_true(10s, () => tab.is_visible("R1 is flagged, since T4 made bad parts."))

    // Another approval of that setting doesn't help.
    choose(plant.eva, plant.lee.send(Server.requests.ask(1, Setting(220, 80), "")), :approve)
    expect plant.eva.send(Server.trials.record_run(1, each("", " \n"))) fails e
      and e.message.contains("needs a note")
    choose(plant.eva, id, :approve)
    expect plant.eva.send(Server.trials.record_run(1, "")).position == 4
  })
}

test "a good run whose approval stands needs no note, and nor does one with a defect"
    with scenarios, test_tabs {
  play(() => {
    plant = open_plant()
    id = approved(plant, Setting(220, 70))
    end_run(plant.tom, start_run(plant.tom, id), :good, 500, 0)
    tab = plant.eva.open_tab("/molds/1")
    tab.click("Record as trial: Run 1")
    tab.click("Record it")

    end_run(plant.tom, start_run(plant.tom, id), :flash, 400, 100)
    tab.reload()
    tab.click("Record as trial: Run 2")
    expect tab.texts(css("dialog .consequences p"))
      == ["R1 is flagged, since Run 2 ended with a defect."]
    tab.click("Record it")
    expect column(tab, 9, table: ".runs") == ["T5", "T4"]
  })
}
