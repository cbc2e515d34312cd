import test_tabs { BrowserTab, css }
import server/scenarios { wait }
import ./board
import ./main { play }
import ./scenes/plant {
  Plant, add_mold, add_trial, approved, busy_plant, choose, open_plant, withdraw_trial,
}
import ./scenes/screen { place_of, type_setting }

fn Plant.stages(self) -> List<Stage> {
  @tom.send(Server.requests.on_chart(@mold_id)).map(request => request.stage)
}

test "whom a request waits for follows the outline" with scenarios {
  play(() => {
    plant = open_plant()
    _ = (plant.ask(Setting(210, 80)), plant.ask(Setting(209, 80)))
    expect plant.stages() == [:for_shift_lead, :for_engineer]
    add_trial(plant.eva, plant.mold_id, Setting(200, 100), :flash)
    expect plant.stages() == [:for_shift_lead, :for_engineer]
    add_trial(plant.eva, plant.mold_id, Setting(200, 100))
    expect plant.stages() == [:for_shift_lead, :for_shift_lead]
  })
}

test "nobody asks twice for a setting, or for a mold that isn't there" with scenarios {
  play(() => {
    (plant, setting) = (open_plant(), Setting(220, 80))
    id = plant.ask(setting)
    expect plant.ask(setting) fails e and e.message == "You've already asked for that, in R1."
    expect plant.tom.send(Server.requests.ask(7, setting, "")) fails e and e.kind is :not_found

    _ = plant.lee.send(Server.requests.ask(plant.mold_id, setting, ""))
    plant.tom.send(Server.requests.cancel(id))
    expect plant.ask(setting) == 3
  })
}

test "a flagged request is open, so its setting can't be asked for until it's decided"
    with scenarios {
  play(() => {
    (plant, setting) = (open_plant(), Setting(220, 90))
    id = approved(plant, setting)
    expect withdraw_trial(plant, 3) == 1
    expect plant.ask(setting) fails e and e.message == "You've already asked for that, in R1."
    choose(plant.eva, id, each(:approve, :revoke))
    expect plant.ask(setting) == 2
  })
}

test "a setting that's open on one mold can be asked for on another" with scenarios {
  play(() => {
    (plant, setting) = (open_plant(), Setting(220, 80))
    other = plant.at(add_mold(plant.eva, "M-2"))
    expect (plant.ask(setting), other.ask(setting)) == (1, 2)
    expect other.ask(setting) fails e and e.message == "You've already asked for that, in R2."
  })
}

test "one person can have 200 requests waiting, and can't bury the board in more" with scenarios {
  play(() => {
    plant = open_plant()
    other = plant.at(add_mold(plant.eva, "M-2"))

    // A flag isn't Tom's doing, so it doesn't count against him.
    _ = approved(plant, Setting(220, 90))
    expect withdraw_trial(plant, 3) == 1
    for pressure in 1..=100 {
      _ = (plant.ask(Setting(300, pressure)), other.ask(Setting(300, pressure)))
    }

    expect plant.ask(Setting(301, 1)) fails e
      and e.message == "You have 200 requests waiting. Cancel one, or wait for a decision."
    expect plant.lee.send(Server.board.tickets()).size == 201

    // Others can still ask, and so can he once there's room.
    _ = plant.lee.send(Server.requests.ask(plant.mold_id, Setting(301, 1), ""))
    plant.tom.send(Server.requests.cancel(2))
    choose(plant.eva, 3, :approve)
    _ = (plant.ask(Setting(301, 1)), plant.ask(Setting(301, 2)))
    expect plant.ask(Setting(301, 3)) fails e and e.kind is :invalid
  })
}

test "only the person who asked can cancel a request, and only once" with scenarios {
  play(() => {
    plant = open_plant()
    cancel = Server.requests.cancel(plant.ask(Setting(220, 80)))
    expect plant.eva.send(cancel) fails e and e.message.contains("Only the person who asked")
    plant.tom.send(cancel)
    expect plant.stages().is_empty()
    expect plant.tom.send(cancel) fails e and e.message == "This request is no longer waiting."
  })
}

// ## Through the page

test "a technician sees where a setting lies while typing it" with scenarios, test_tabs {
  play(() => {
    tab = open_plant().tom.open_tab("/molds/1")
    type_setting(tab, "210", "80")
    expect tab.texts(css(".verdict strong")) == ["Inside the outline"]
    expect tab.is_visible("Send to a shift lead") and tab.count(css(".to-nearest")) == 0
    expect place_of(tab, css(".focus")) == "translate(300.0 224.0)"

    type_setting(tab, "245", "58")
    expect tab.texts(css(".verdict p")) == [
      "The nearest good trial is T2, at 240 °C, 60 MPa.",
      "This is 5 °C hotter and 2 MPa lower.",
    ]
    expect tab.attribute(css(".to-nearest"), "points") == "580.0,400.0 540.0,384.0"
    expect tab.is_visible("Send to an engineer")

    type_setting(tab, "400", "58")
    expect tab.is_visible("400 °C, 58 MPa is off this chart.")
    tab.click("Use T2's setting")
    expect tab.value("Temperature (°C)") == "240" and tab.is_visible("Inside the outline")
  })
}

test "a click on the chart picks the nearest whole setting" with scenarios, test_tabs {
  set_time_limit(2m)
  play(() => {
    tab = open_plant().tom.open_tab("/molds/1")
    tab.point_at(css(".chart"), 462.0, 142.0)
    tab.pointer_down()
    tab.pointer_up()
    expect entered(tab) == ("230", "90")
  })
}

fn entered(tab: BrowserTab) -> (Text, Text) {
  (tab.value("Temperature (°C)"), tab.value("Pressure (MPa)"))
}

test "opening a request in a new tab leaves the setting that was typed" with scenarios, test_tabs {
  set_time_limit(2m)
  play(() => {
    plant = open_plant()
    _ = plant.ask(Setting(220, 80))
    tab = plant.tom.open_tab("/molds/1")
    type_setting(tab, "210", "70")
    tab.key_down("ctrl")
    tab.click("R1: 220 °C, 80 MPa. Waiting for a shift lead")
    expect tab.address() == "/molds/1" and entered(tab) == ("210", "70")
  })
}

test "a click on a chart follows a link or picks a setting, and never both"
    with scenarios, test_tabs {
  set_time_limit(2m)
  play(() => {
    tab = busy_plant().tom.open_tab("/molds/1")
    type_setting(tab, "215", "62")

    // The links are to a flag, to requests that wait inside and outside, and to an approval.
    expect tab.count(css(".chart a")) == 5
    tab.key_down("ctrl")
    for id in [1, 2, 3, 4, 6] {
      tab.click(css(".chart a[href='/requests/{id}'] .pin"))
      expect entered(tab) == ("215", "62")
    }

    tab.key_up("ctrl")
    tab.click(css(".chart [aria-label^='T2:'] .dot"))
    expect tab.address() == "/molds/1" and entered(tab) == ("240", "60")
  })
}

test "a request is sent once whatever the network does, and can be canceled"
    with scenarios, test_tabs {
  set_time_limit(2m)
  play(() => {
    plant = open_plant()
    tab = plant.tom.open_tab("/molds/1")
    type_setting(tab, "200", "95")
    tab.type("What's it for?", "Sink marks")
    tab.set_network(each(:ok, :lost_request(1), :lost_reply(1)))
    tab.click("Send to an engineer")
    wait(45s)
    expect tab.address() == "/requests/1" and plant.stages() == [:for_engineer]
    expect tab.is_visible("200 °C, 95 MPa") and tab.is_visible("Waiting for an engineer")
    expect place_of(tab, css(".nearest")) == place_of(tab, css(".trial-name", text: "T3"))
    expect tab.is_visible("Sink marks")
    expect not plant.lee.open_tab("/requests/1").is_visible("Cancel this request")

    tab.click("Cancel this request")
    tab.click("Yes, cancel it")
    expect tab.texts(css(".history p")) == ["tom asked for it", "tom canceled it"]
  })
}

test "a request is a point on its own mold's chart" with scenarios, test_tabs {
  set_time_limit(2m)
  play(() => {
    plant = open_plant()
    _ = (plant.ask(Setting(220, 80)), plant.ask(Setting(240, 90)))
    _ = plant.tom.send(Server.requests.ask(add_mold(plant.eva, "M-2"), Setting(230, 70), ""))
    tab = plant.lee.open_tab("/molds/1")
    expect tab.texts(css(".chart .request")) == ["R1", "R2"]
    expect place_of(tab, css(".request", text: "R1")) == "translate(380.0 224.0)"
    expect place_of(tab, css(".request", text: "R2")) == "translate(540.0 144.0)"
    tab.click("Show requests")
    expect tab.count(css(".chart .request")) == 0
    tab.click("Show requests")
    tab.click("R2: 240 °C, 90 MPa. Waiting for an engineer")
    expect tab.address() == "/requests/2"

    tab.visit("/requests/3")
    expect tab.is_visible("No outline") and tab.is_visible("Waiting for an engineer")
  })
}

test "a bad trial inside the outline is pointed out" with scenarios, test_tabs {
  play(() => {
    plant = open_plant()
    add_trial(plant.eva, plant.mold_id, Setting(220, 75), :warping)
    tab = plant.lee.open_tab("/requests/{plant.ask(Setting(221, 76))}")
    expect tab.is_visible("Inside the outline")
      and tab.is_visible("T4, at 220 °C, 75 MPa: Warping.")
  })
}

test "a mold with only bad trials warns of them" with scenarios, test_tabs {
  play(() => {
    plant = open_plant()
    untried = plant.at(add_mold(plant.eva, "M-2"))
    add_trial(plant.eva, untried.mold_id, Setting(250, 110), :flash)
    tab = plant.eva.open_tab("/requests/{untried.ask(Setting(220, 80))}")
    expect tab.texts(css(".verdict strong")) == ["No outline", "The closest trial made bad parts"]
    expect tab.is_visible("T1, at 250 °C, 110 MPa: Flash.")
  })
}

test "the chart stretches to show a request that's far outside" with scenarios, test_tabs {
  play(() => {
    plant = open_plant()
    tab = plant.tom.open_tab("/requests/{plant.ask(Setting(220, 140))}")

    // It fits 60 to 140 MPa, at 4 to each.
    expect tab.attribute(css(".to-nearest"), "points") == "380.0,64.0 380.0,224.0"
  })
}
