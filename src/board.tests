import test_tabs { BrowserTab, css }
import server/scenarios { becomes_true }
import ./main { play }
import ./scenes/plant {
  add_mold, add_trial, approved, busy_plant, choose, open_plant, plant_with_flash, withdraw_trial,
}
import ./scenes/screen { place_of }

// What's in one part of each card in a lane.
fn lane(tab: BrowserTab, name: Str, part: Str = "h3") -> List<Text> {
  tab.texts(css(".lane-{name} .ticket {part}"))
}

test "the board has each open request in its lane, oldest first" with scenarios, test_tabs {
  play(() => {
    tab = busy_plant().tom.open_tab("/")
    expect lane(tab, "flagged") == ["220 °C, 90 MPa"]
    expect lane(tab, "for_engineer") == ["245 °C, 62 MPa", "180 °C, 50 MPa"]
    expect lane(tab, "for_shift_lead") == ["230 °C, 70 MPa", "210 °C, 65 MPa"]
    expect tab.texts(css(".lane .count")) == ["1", "2", "2"]
    expect lane(tab, "for_engineer", "h3 + p") == ["R2 for M-1", "R7 for M-2"]
    expect lane(tab, "for_engineer", ".where")
      == ["5 °C hotter and 2 MPa higher than the nearest good trial", "The mold has no good trial"]
    expect lane(tab, "for_shift_lead", ".where") == ["Inside the outline", "Inside the outline"]

    // The flagged sketch fits 60 to 90 MPa, at 10⅔ to each.
    expect place_of(tab, css(".lane-flagged .ticket g:last-child")) == "translate(380.0 64.0)"
    expect tab.attribute(css(".lane-flagged .to-nearest"), "points") == "380.0,64.0 380.0,170.7"
  })
}

test "the board tells each person what they can decide" with scenarios, test_tabs {
  play(() => {
    plant = busy_plant()
    (toms, lees, evas) = (plant.tom.open_tab("/"), plant.lee.open_tab("/"), plant.eva.open_tab("/"))
    expect toms.is_visible("5 requests are open.") and toms.count(css("nav .badge")) == 0
    expect lees.is_visible("5 requests are open. You can decide 1.")
    expect lees.texts(css(".ticket:has(.badge) h3")) == ["230 °C, 70 MPa"]
    expect evas.texts(css("nav .badge")) == ["5"] and not evas.is_visible("People")

    choose(plant.lee, 3, :approve)
    expect becomes_true(15s, () => evas.texts(css("nav .badge")) == ["4"])
  })
}

test "a technician sees their own five newest requests" with scenarios, test_tabs {
  play(() => {
    tab = busy_plant().tom.open_tab("/")
    expect tab.texts(css(".request-list small")).map(line => line.first_bytes(2))
      == ["R7", "R6", "R5", "R3", "R2"]
    expect tab.texts(css(".request-list .badge")) == [
      "Waiting for an engineer",
      "Approved",
      "Declined",
      "Waiting for a shift lead",
      "Waiting for an engineer",
    ]
  })
}

test "an empty board says so" with scenarios, test_tabs {
  play(() => {
    tab = open_plant().lee.open_tab("/")
    expect tab.is_visible("No requests are open.") and tab.count(css(".lane .empty")) == 3
  })
}

test "the board shows the four molds that were asked about last, or added last"
    with scenarios, test_tabs {
  play(() => {
    plant = busy_plant()
    for name in ["M-3", "M-4", "M-5"] { _ = add_mold(plant.eva, name) }
    _ = plant.ask(Setting(220, 65))
    expect plant.lee.open_tab("/").texts(css(".mold-card h3")) == ["M-1", "M-2", "M-5", "M-4"]
  })
}

// A card's flag, and then its warnings.
fn cautions(tab: BrowserTab, id: Int) -> List<Text> {
  tab.texts(css(".ticket[href='/requests/{id}'] :is(.flag, .caveat)"))
}

test "a card gives its flag's cause, and doesn't repeat it as a warning" with scenarios, test_tabs {
  play(() => {
    plant = plant_with_flash()
    choose(plant.eva, approved(plant, Setting(221, 70)), :revoke)
    _ = withdraw_trial(plant.at(2), 3)
    _ = approved(plant, Setting(220, 90))
    add_trial(plant.eva, plant.mold_id, Setting(220, 95), :flash)
    tab = plant.tom.open_tab("/")
    for id in [1, 2] {
      expect cautions(tab, id) == ["Flagged: Run 2 ended with a defect"]
    }

    expect cautions(tab, 3) == ["Flagged: R5 was revoked"]
    expect cautions(tab, 4) == ["Flagged: T3 was withdrawn"]
    expect cautions(tab, 6) == ["Flagged: T4 made bad parts"]
  })
}

test "a card warns of a bad trial, a declined request and a defect" with scenarios, test_tabs {
  play(() => {
    plant = plant_with_flash()
    choose(plant.eva, plant.ask(Setting(220, 70), asker: plant.lee), :decline)
    add_trial(plant.eva, plant.mold_id, Setting(219, 70), :flash)
    (warned, plain) =
      (plant.ask(Setting(220, 70), asker: plant.lee), plant.ask(Setting(220, 99), asker: plant.lee))
    tab = plant.tom.open_tab("/")
    others: List<Text> = [
      "The closest trial, T4, made bad parts",
      "1 other request was declined or revoked",
    ]
    expect cautions(tab, warned) == others + ["Run 2 ended with a defect"]
    expect cautions(tab, 1)[1..] == others and cautions(tab, plain) == []
  })
}
