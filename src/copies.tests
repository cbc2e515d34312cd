import test_tabs { BrowserTab, css }
import server/scenarios { TestClient, becomes_true, kill, start, wait }
import ../share/setting { Setting }
import ./main { play }
import ./molds
import ./requests
import ./scenes/accounts { invited }
import ./scenes/plant {
  Plant, add_mold, add_trial, approved, edit_mold, end_run, open_plant, stage_of, stages_of,
  start_run, withdraw_trial,
}
import ./scenes/screen { column, shown_status }
import ./state { Label, MoldName }
import ./trials

fn copy_as(person: TestClient, original_id: Int, name: MoldName, resin: Label = "PP") -> Int {
  person.send(Server.copies.add(original_id, Details { name, part: "Cap", resin }))
}

// The same people, at a copy that Eva makes of their mold.
fn copied(plant: Plant, name: MoldName = "M-1B") -> Plant {
  plant.at(copy_as(plant.eva, plant.mold_id, name))
}

fn trials_of(plant: Plant) -> List<Trial> { plant.tom.send(Server.molds.one(plant.mold_id)).trials }

fn mold_names(plant: Plant) -> List<Text> {
  plant.tom.send(Server.molds.list()).map(card => card.details.name)
}

// M-1 also has T4, which is withdrawn, and T5, which is bad.
fn plant_with_burn_marks() -> Plant {
  plant = open_plant()
  add_trial(plant.eva, 1, Setting(260, 80))
  _ = withdraw_trial(plant, 4)
  _ = plant.eva.send(Server.trials.record(1, Setting(220, 80), :burn_marks, "Vent blocked"))
  plant
}

test "a copy has the trials that stand, in its maker's name, and outlasts a restart"
    with scenarios {
  play(() => {
    plant = plant_with_burn_marks()
    (before, (ed, ed_id)) = (plant.tom.send(Server.molds.one(1)), invited("ed", :engineer))
    second = plant.at(copy_as(ed, 1, "M-1B"))
    ids = [Setting(220, 60), Setting(245, 70), Setting(220, 79)].map(it => second.ask(it))
    kill()
    start([])

    mold = plant.tom.send(Server.molds.one(2))
    expect mold.details == Details { name: "M-1B", part: "Cap", resin: "PP" }
    expect mold.trials.map(it => (it.setting, it.outcome, it.recorded.note)) == [
      (Setting(200, 60), :good, ""),
      (Setting(240, 60), :good, ""),
      (Setting(220, 100), :good, ""),
      (Setting(220, 80), :burn_marks, "Vent blocked"),
    ]

    expect mold.trials.all(it => it.recorded.name == "ed" and it.recorded.user_id == ed_id)
    expect mold.trials.filter_map(it => it.origin)
      == [0, 1, 2, 4].map(position => Origin { mold_id: 1, position }).list()

    pages = ids.map(id => plant.tom.send(Server.requests.one(id)))
    expect pages[0].stage is :for_shift_lead
    expect pages[1].stage is :for_engineer and pages[1].situation.placement == :outside(1)
    expect pages[2].situation.bad_neighbor == 3
    expect plant.tom.send(Server.molds.one(1)) == before
  })
}

test "only an engineer copies a mold, and a copy that's refused adds nothing" with scenarios {
  play(() => {
    plant = open_plant()
    for person in [copy plant.tom, copy plant.lee] {
      expect copy_as(person, 1, "M-1B") fails e and e.kind is :forbidden
    }

    for name in ["m-1", " M-1\u{200b}"] {
      expect copy_as(plant.eva, 1, name) fails e and e.message == "Another mold has that name."
    }

    expect copy_as(plant.eva, 2, "M-1B") fails e and e.kind is :not_found
    expect mold_names(plant) == ["M-1"] and trials_of(plant).size == 3
  })
}

test "a mold with no trials can be copied, and its copy has none" with scenarios {
  play(() => {
    plant = open_plant()
    empty = plant.at(add_mold(plant.eva, "M-2"))
    expect trials_of(copied(empty, "M-2B")) == [] and mold_names(plant) == ["M-1", "M-2", "M-2B"]
  })
}

test "a copy doesn't hand trials to another resin, even by way of a blank one" with scenarios {
  play(() => {
    plant = open_plant()
    for resin in ["PC", "pp", ""] {
      expect copy_as(plant.eva, 1, "M-1B", resin) fails e and e.message.contains("trials are of PP")
    }

    expect mold_names(plant) == ["M-1"]
    expect edit_mold(plant.eva, copied(plant).mold_id, resin: "PC") fails e
      and e.message.contains("its resin can't change")
  })
}

test "a copy may have any resin if it gets no trials" with scenarios {
  play(() => {
    (plant, resin) = (open_plant(), each("PC", ""))
    for number in 1..=3 { _ = withdraw_trial(plant, number) }
    _ = withdraw_trial(add_without_resin(plant), 1)
    untried = plant.eva.send(Server.molds.add(Details { name: "M-3", part: "", resin: "" }))
    for id in [1, 2, untried] {
      made = plant.eva.send(Server.molds.one(copy_as(plant.eva, id, "M-{id}B", resin)))
      expect made.details.resin == resin and made.trials.is_empty()
    }
  })
}

// Adds M-2, which has one good trial.
fn add_without_resin(plant: Plant, resin: Label = "") -> Plant {
  mold_id = plant.eva.send(Server.molds.add(Details { name: "M-2", part: "Cap", resin }))
  add_trial(plant.eva, mold_id, Setting(200, 60))
  plant.at(mold_id)
}

test "trials aren't copied until their mold's resin has been filled in" with scenarios {
  play(() => {
    plant = add_without_resin(open_plant(), each("", " "))
    for resin in ["PP", "PC", "", " "] {
      expect copy_as(plant.eva, 2, "M-2B", resin) fails e
        and e.message.contains("Fill in M-2's resin first")
    }

    expect mold_names(plant) == ["M-1", "M-2"]
    edit_mold(plant.eva, 2, resin: "PP")
    expect copy_as(plant.eva, 2, "M-2B", "PP") == 3
    expect copy_as(plant.eva, 2, "M-2C", "PC") fails e and e.message.contains("trials are of PP")
  })
}

test "a trial that came from a run is copied, and its run stays behind" with scenarios {
  play(() => {
    plant = open_plant()
    end_run(plant.tom, start_run(plant.tom, approved(plant, Setting(250, 70))), :good, 500, 0)
    _ = plant.eva.send(Server.trials.record_run(1, "Checked"))
    second = copied(plant)
    trial = trials_of(second)[3]
    expect trial.run is none and trial.recorded.note == "Checked" and trials_of(plant)[3].run == 1
    expect stage_of(plant.tom, second.ask(Setting(250, 70))) is :for_shift_lead
  })
}

// ## On the page

fn open_copy(engineer: TestClient, name: Str = "M-1B") -> BrowserTab {
  tab = engineer.open_tab("/molds/1")
  tab.click("Copy")
  tab.type("Name or number", name)
  tab
}

test "Copy is filled in from the original, and each trial says where it came from"
    with scenarios, test_tabs {
  play(() => {
    plant = plant_with_burn_marks()
    tab = invited("ed", :engineer).0.open_tab("/molds/1")
    tab.click("Copy")
    expect ["Name or number", "Part", "Resin"].map(it => tab.value(it)) == ["M-1", "Cap", "PP"]
    tab.type("Name or number", "M-1B")
    tab.click("Add mold")
    expect tab.address() == "/molds/2" and tab.count(css("dialog[open]")) == 0
    expect tab.texts(css("h1")) == ["M-1B"] and tab.is_visible("Cap · PP")
    expect column(tab, 1) == ["T4", "T3", "T2", "T1"] and column(tab, 6) == ["ed", "ed", "ed", "ed"]
    expect column(tab, 4)[0] == "Burn marks"
    expect column(tab, 5)
      == ["From M-1's T5 · Vent blocked", "From M-1's T3", "From M-1's T2", "From M-1's T1"]

    // It's found by the name that it has now, and the copy's own trials come from nowhere.
    edit_mold(plant.eva, 1, name: "M-1A")
    add_trial(plant.eva, 2, Setting(230, 90))
    tab.reload()
    expect column(tab, 5)[..2] == ["", "From M-1A's T5 · Vent blocked"]
  })
}

test "a copy of a copy names the trials that it came from, by their numbers there"
    with scenarios, test_tabs {
  play(() => {
    second = copied(open_plant())
    _ = withdraw_trial(second, 1)
    tab = second.eva.open_tab("/molds/{copied(second, "M-1C").mold_id}")
    expect column(tab, 1) == ["T2", "T1"]
    expect column(tab, 2) == ["220", "240"] and column(tab, 3) == ["100", "60"]
    expect column(tab, 5) == ["From M-1B's T3", "From M-1B's T2"]
  })
}

test "requests, approvals and runs stay with the original" with scenarios, test_tabs {
  play(() => {
    plant = open_plant()
    _ = (start_run(plant.tom, approved(plant, Setting(220, 70))), plant.ask(Setting(225, 70)))
    before = plant.tom.open_tab("/molds/1").screen()
    tab = open_copy(plant.eva)
    tab.type("Part", "Cap, second tool")
    tab.click("Add mold")
    expect tab.is_visible("Cap, second tool · PP") and column(tab, 1) == ["T3", "T2", "T1"]
    expect shown_status(tab) == ["Not running"] and tab.is_visible("This mold hasn't been run.")
    expect tab.is_visible("Nothing is waiting or flagged.")
      and tab.is_visible("No setting is approved.")

    id = plant.at(2).ask(Setting(220, 70))
    tab.visit("/requests/{id}")
    expect tab.texts(css(".badge.large")) == ["Waiting for a shift lead"]
    expect tab.is_visible("It hasn't been run on this mold.")

    original = plant.tom.open_tab("/molds/1")
    expect original.screen() == before and shown_status(original) == ["Running", "220 °C, 70 MPa"]
  })
}

test "Copy is offered only to engineers, and says why it's refused" with scenarios, test_tabs {
  play(() => {
    plant = open_plant()
    expect [copy plant.tom, copy plant.lee, copy plant.eva].map(
      person => person.open_tab("/molds/1").is_visible("Copy")
    ) == [false, false, true]

    tab = open_copy(plant.eva, "m-1")
    tab.click("Add mold")
    expect tab.is_visible("Another mold has that name.")
    tab.type("Name or number", "M-1B")
    tab.type("Resin", "PC")
    tab.click("Add mold")
    expect tab.has_text(css("dialog"), "These trials are of PP, so a copy has to keep that resin.")
    expect mold_names(plant) == ["M-1"]
  })
}

test "Copy says to fill in a blank resin first, and goes through once that's done"
    with scenarios, test_tabs {
  play(() => {
    plant = add_without_resin(open_plant())
    tab = plant.eva.open_tab("/molds/2")
    tab.click("Copy")
    tab.type("Name or number", "M-2B")
    tab.type("Resin", "PP")
    tab.click("Add mold")
    expect tab.has_text(css("dialog"), "Fill in M-2's resin first, with Edit.")
    edit_mold(plant.eva, 2, resin: "PP")
    wait(1s)
    tab.click("Add mold")
    expect tab.address() == "/molds/3" and tab.is_visible("Cap · PP")
  })
}

test "a copy has the trials as they stand when it's saved" with scenarios, test_tabs {
  play(() => {
    plant = open_plant()
    tab = open_copy(invited("ed", :engineer).0)
    _ = withdraw_trial(plant, 3)
    add_trial(plant.eva, 1, Setting(220, 90))
    edit_mold(plant.eva, 1, name: "M-1A")
    expect becomes_true(10s, () => tab.is_visible("New mold, copied from M-1A"))
    tab.click("Add mold")

    second = plant.at(2)
    expect mold_names(plant) == ["M-1A", "M-1B"]
    expect trials_of(second).map(it => it.setting)
      == [Setting(200, 60), Setting(240, 60), Setting(220, 90)]
    tab.visit("/requests/{second.ask(Setting(220, 95))}")
    expect tab.texts(css(".badge.large")) == ["Waiting for an engineer"]
    expect tab.has_text(css(".verdict"), "The nearest good trial is T3, at 220 °C, 90 MPa.")
  })
}

test "a copy whose reply is lost is saved once" with scenarios, test_tabs {
  play(() => {
    plant = open_plant()
    tab = open_copy(plant.eva)
    tab.set_network(:lost_reply(1))
    tab.click("Add mold")
    expect becomes_true(1m, () => tab.address() == "/molds/2")
    expect mold_names(plant) == ["M-1", "M-1B"]
  })
}

// ## Withdrawing a trial that was copied

fn previewed_copies(plant: Plant, number: Int) -> List<Text> {
  tab = plant.eva.open_tab("/molds/{plant.mold_id}")
  tab.click("Withdraw T{number}")
  tab.texts(css("dialog .copies li"))
}

test "each mold's trials are its own, and a withdrawal's preview names the copies that stand"
    with scenarios, test_tabs {
  play(() => {
    first = open_plant()
    second = copied(first)
    ids = [approved(first, Setting(230, 70)), approved(second, Setting(230, 70))]
    expect previewed_copies(first, 2) == ["M-1B, as T2"] and previewed_copies(second, 2) == []
    expect withdraw_trial(first, 2) == 1 and stages_of(first, ids) == [:flagged, :approved]
    expect trials_of(second)[1].withdrawn is none
    expect withdraw_trial(second, 2) == 1 and stages_of(first, ids) == [:flagged, :flagged]

    expect previewed_copies(first, 1) == ["M-1B, as T1"]
    _ = withdraw_trial(second, 1)
    expect previewed_copies(first, 1) == [] and trials_of(first)[0].withdrawn is none

    add_trial(first.eva, 1, Setting(210, 90))
    add_trial(first.eva, 2, Setting(230, 90))
    expect trials_of(first)[3..].map(it => it.setting) == [Setting(210, 90)]
    expect trials_of(second)[3..].map(it => it.setting) == [Setting(230, 90)]
    expect previewed_copies(first, 4) == []
  })
}

test "a preview follows a trial through new numbers, and through a copy that's withdrawn"
    with scenarios, test_tabs {
  play(() => {
    first = plant_with_burn_marks()
    second = copied(first)
    _ = withdraw_trial(second, 1)
    _ = (copied(second, "M-1C"), copied(first, "M-1D"))
    expect previewed_copies(first, 5) == ["M-1B, as T4", "M-1C, as T3", "M-1D, as T4"]
    expect previewed_copies(second, 4) == ["M-1C, as T3"]
    _ = withdraw_trial(second, 4)
    expect previewed_copies(first, 5) == ["M-1C, as T3", "M-1D, as T4"]

    tab = first.eva.open_tab("/molds/1")
    tab.click("Withdraw T5")
    tab.click("M-1C")
    expect tab.texts(css("h1")) == ["M-1C"] and tab.count(css("dialog[open]")) == 0
  })
}
