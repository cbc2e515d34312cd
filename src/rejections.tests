// What someone who decides a request is told of the others for that setting that were turned down.
import test_tabs { css }
import server/scenarios { wait }
import ../share/setting { Setting }
import ./decisions
import ./main { play }
import ./requests
import ./scenes/accounts { invited }
import ./scenes/plant { add_mold, approved, choose, look_at, open_plant, stage_of, stages_of }

test "a fresh request for a revoked setting shows why, and needs a reason"
    with scenarios, test_tabs {
  play(() => {
    (plant, setting) = (open_plant(), Setting(220, 70))
    pat = invited("pat").0
    (first, second) = (approved(plant, setting), approved(plant, setting, asker: pat))
    choose(plant.eva, first, :revoke, "Parts crack")
    fresh = plant.ask(setting)
    expect stage_of(plant.tom, fresh) == :for_shift_lead

    tab = plant.lee.open_tab("/requests/{fresh}")
    expect tab.texts(css(".rejections h2, .rejections p, .rejections blockquote")) == [
      "1 other request for this setting was declined or revoked",
      "R1: eva revoked its approval",
      "Parts crack",
    ]

    expect tab.is_visible("This approval needs a reason.")
    tab.click("Approve")
    expect tab.is_visible("Give a reason, for the record.")
    tab.type("Reason", "The cooling line is mended")
    tab.click("Approve")
    expect stages_of(plant, [first, second, fresh]) == [:revoked, :flagged, :approved]
  })
}

test "a decision is refused once if the setting has been declined since" with scenarios {
  play(() => {
    (plant, setting) = (open_plant(), Setting(220, 70))
    (first, second) = (plant.ask(setting), plant.ask(setting, asker: invited("pat").0))
    third = approved(plant, setting, asker: invited("sam").0)
    seen = look_at(plant.lee, second)
    choose(plant.eva, first, :decline)
    expect plant.lee.send(Server.decisions.decide(seen, :approve, "Fine")) fails e
      and e.message.contains("Look again")
    expect stages_of(plant, [second, third]) == [:for_shift_lead, :approved]
    choose(plant.lee, second, :approve, "Fine")
    expect stages_of(plant, [second, third]) == [:approved, :approved]
  })
}

test "a screen lists the five highest-numbered others, and counts them all"
    with scenarios, test_tabs {
  play(() => {
    (plant, setting) = (open_plant(), Setting(220, 70))
    slow = plant.ask(setting, asker: invited("pat").0)
    for number in 2..=7 {
      wait(1h)
      choose(plant.lee, plant.ask(setting), :decline, "No, {number}")
    }

    // These are canceled, at other settings, and on another mold.
    plant.tom.send(Server.requests.cancel(plant.ask(setting)))
    for other in [Setting(221, 70), Setting(220, 71)] {
      choose(plant.lee, plant.ask(other), :decline)
    }

    choose(plant.eva, plant.at(add_mold(plant.eva, "M-2")).ask(setting), :decline)

    // The latest to be declined is too low a number to be listed, but still stops an old screen.
    id = plant.ask(setting)
    seen = look_at(plant.lee, id)
    choose(plant.eva, slow, :decline)
    expect plant.lee.send(Server.decisions.decide(seen, each(:approve, :decline), "Fine")) fails e
      and e.message.contains("Look again")

    tab = plant.tom.open_tab("/requests/{id}")
    expect tab.is_visible("7 other requests for this setting were declined or revoked")
    expect tab.is_visible("These are the 5 with the highest numbers.")
    expect tab.texts(css(".rejections a")) == ["R7", "R6", "R5", "R4", "R3"]
    expect tab.texts(css(".rejections li:first-child > *"))
      == ["R7: lee declined it", "No, 7", "Mar 1, 2027, 3:00 PM"]

    // A request isn't one of its own others.
    tab.click("R6")
    expect tab.is_visible("6 other requests for this setting were declined or revoked")
    expect tab.texts(css(".rejections a")) == ["R7", "R5", "R4", "R3", "R2"]
    tab.visit("/requests/9")
    expect tab.count(css(".rejections")) == 0
  })
}
