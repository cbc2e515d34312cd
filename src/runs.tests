import test_tabs { BrowserTab, css }
import server/scenarios { becomes_true, kill, wait }
import ../share/setting { Setting }
import ./main { play }
import ./molds
import ./scenes/plant {
  add_trial, add_triangle, approved, choose, end_run, open_plant, stages_of, start_run,
}
import ./scenes/screen { shown_status }

test "a mold runs one approved setting at a time, and a run ends once" with scenarios {
  play(() => {
    plant = open_plant()
    other = plant.at(add_triangle(plant.eva, "M-2"))
    (first, second) = (approved(plant, Setting(220, 70)), approved(plant, Setting(225, 70)))
    expect start_run(plant.lee, plant.ask(Setting(230, 70))) fails e
      and e.message == "R3 doesn't stand approved, so it can't be run."

    expect start_run(plant.lee, first) == 1
    expect start_run(plant.tom, each(first, second)) fails e
      and e.message == "Run 1 is still going on this mold. End it first."
    expect start_run(plant.tom, approved(other, Setting(225, 70))) == 2

    end_run(plant.tom, 1, :good, 4800, 12)
    expect stages_of(plant, [first, second]) == [:approved, :approved]
    expect plant.tom.send(Server.molds.one(1)).trials.size == 3
    expect start_run(plant.lee, second) == 3

    kill()
    scenarios.start([])
    expect end_run(plant.lee, 1, :good, 1, 0) fails e
      and e.message == "tom has already ended Run 1."
    expect start_run(plant.tom, first) fails e and e.message.contains("Run 3 is still going")
  })
}

test "a run can't start on an approval that's been flagged or revoked, or on none" with scenarios {
  play(() => {
    plant = open_plant()
    (flagged, revoked) = (approved(plant, Setting(220, 80)), approved(plant, Setting(202, 61)))
    add_trial(plant.eva, plant.mold_id, Setting(220, 80), :burn_marks)
    choose(plant.eva, revoked, :revoke)
    for id in [flagged, revoked] {
      expect start_run(plant.tom, id) fails e and e.message.contains("doesn't stand approved")
    }

    expect start_run(plant.tom, 3) fails e and e.kind is :not_found
    expect end_run(plant.tom, 1, :good, 1, 0) fails e and e.kind is :not_found
  })
}

test "a run's counts are whole numbers up to 9,999,999 that bear out its result" with scenarios {
  play(() => {
    plant = open_plant()
    id = start_run(plant.tom, approved(plant, Setting(220, 70)))
    for number in ["-1", "2.5", "10000000"] {
      for (good, scrapped) in [(number, "5"), ("5", number)] {
        parts = "\{\"outcome\":\"good\",\"good\":{good},\"scrapped\":{scrapped}}"
        body = "\{\"id\":1,\"parts\":{parts},\"note\":\"\"}"
        reply = plant.tom.post("/_calls/runs/end", body)
        expect reply.status() == 400
          and reply.contains(if good == "5" { "scrapped" } else { "good" })
      }
    }

    expect end_run(plant.tom, id, :good, 0, 5) fails e and e.message.contains("one good part")
    expect end_run(plant.tom, id, :flash, 5, 0) fails e and e.message.contains("one scrapped part")
    end_run(plant.tom, id, :good, 9_999_999, each(0, 9_999_999))
  })
}

// ## Through the page

fn send_report(tab: BrowserTab, result: Str, good: Str, scrapped: Str) {
  tab.type(css("dialog select"), result)
  tab.type("Good", good)
  tab.type("Scrapped", scrapped)
  tab.click("Save and end run")
}

test "a run is started and ended once from its request's screen, whatever the network does"
    with scenarios, test_tabs {
  set_time_limit(2m)
  play(() => {
    (plant, loses_replies) = (open_plant(), each(false, true))
    _ = (approved(plant, Setting(220, 70)), approved(plant, Setting(225, 70)))
    tab = plant.lee.open_tab("/requests/{plant.ask(Setting(230, 70))}")
    expect not tab.is_visible("Start a run")

    tab.visit("/requests/1")
    if loses_replies { tab.set_network(:lost_reply(1)) }
    tab.click("Start a run")
    wait(45s)
    expect shown_status(tab) == ["Running", "220 °C, 70 MPa"]

    tab.visit("/requests/2")
    expect tab.is_visible("Run 1 is still going on this mold. End it first.")
    expect shown_status(tab) == [] and not tab.is_visible("Start a run")

    tab.visit("/requests/1")
    tab.click("End run")
    tab.type("Note", "At the parting line")
    if loses_replies { tab.set_network(:lost_reply(1)) }
    send_report(tab, "flash", "4800", "12")
    wait(45s)
    expect tab.count(css("dialog")) == 0 and shown_status(tab) == []
    expect tab.texts(css(".defect :is(p, blockquote)"))
      == ["lee ended Run 1. Flash: 4,800 good, 12 scrapped", "At the parting line"]
  })
}

test "a start that arrives after its approval is flagged is refused" with scenarios, test_tabs {
  play(() => {
    plant = open_plant()
    tab = plant.tom.open_tab("/requests/{approved(plant, Setting(220, 80))}")
    tab.set_network(:late_request(2s))
    tab.click("Start a run")
    add_trial(plant.eva, plant.mold_id, Setting(220, 80), :burn_marks)
    expect becomes_true(15s, () => tab.screen().contains("R1 doesn't stand approved"))
    expect plant.tom.send(Server.molds.one(1)).run is none
  })
}

test "a report from an old screen doesn't end the run that came next" with scenarios, test_tabs {
  play(() => {
    plant = open_plant()
    first = start_run(plant.lee, approved(plant, Setting(220, 70)))
    tab = plant.lee.open_tab("/molds/1")
    tab.click("End run")
    end_run(plant.tom, first, :good, 4800, 12)
    _ = start_run(plant.tom, approved(plant, Setting(225, 70)))
    wait(15s)
    tab.type(css("dialog textarea"), "Fine")
    send_report(tab, "good", "10", "0")
    expect tab.is_visible("tom has already ended Run 1.")
    tab.click("Cancel")
    expect shown_status(tab) == ["Running", "225 °C, 70 MPa"]

    // Nor does what was typed turn up in that one's report.
    tab.click("End run")
    expect tab.value("Good") == "" and tab.value(css("dialog textarea")) == ""
  })
}

test "a report's form refuses bad counts, and needs none if no parts were made"
    with scenarios, test_tabs {
  set_time_limit(2m)
  play(() => {
    plant = open_plant()
    _ = start_run(plant.tom, approved(plant, Setting(220, 70)))
    tab = plant.tom.open_tab("/molds/1")
    tab.click("End run")
    send_report(tab, "good", "0", "5")
    expect tab.is_visible("Good parts needs at least one good part.")
    send_report(tab, "flash", "5", "0")
    expect tab.is_visible("A defect needs at least one scrapped part.")
    for count in ["-1", "2.5", "10000000", ""] {
      send_report(tab, "good", "5", count)
      expect plant.tom.send(Server.molds.one(1)).run?.progress == :running
    }

    tab.type(css("dialog select"), "no_parts")
    tab.click("Save and end run")
    expect shown_status(tab) == ["Not running"] and stages_of(plant, [1]) == [:approved]
  })
}
