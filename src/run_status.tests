// Running, Stop and Not running, wherever they're shown.
import test_tabs { BrowserTab, css }
import server/scenarios { becomes_true, kill, start, wait }
import ../share/setting { Setting }
import ./main { play }
import ./runs
import ./scenes/plant {
  add_mold, approved, choose, end_run, open_plant, plant_with_flash, start_run, statuses,
  withdraw_trial,
}
import ./scenes/screen { shown_status }

// The plant's one mold says this on its screen and on both of its cards. A Stop heads the board.
fn expect_status(tab: BrowserTab, expected: List<Text>) {
  for (address, within) in [("/molds/1", "main"), ("/molds", ".mold-card"), ("/", ".mold-card")] {
    tab.visit(address)
    expect shown_status(tab, within) == expected
  }

  expect shown_status(tab, "header + .stops") == if expected[0] == "Stop" { expected } else { [] }
}

test "a mold says what it's running, who started it and when" with scenarios, test_tabs {
  set_time_limit(2m)
  play(() => {
    plant = open_plant()
    (id, tab) = (approved(plant, Setting(220, 70)), plant.tom.open_tab("/"))
    expect_status(tab, ["Not running"])
    _ = start_run(plant.lee, id)
    kill()
    start([])
    expect_status(tab, ["Running", "220 °C, 70 MPa"])
    expect tab.has_text(css(".run-status"), "Run 1, started by lee on Mar 1, 2027")
  })
}

test "a run says Stop for as long as its approval is flagged or revoked" with scenarios, test_tabs {
  set_time_limit(2m)
  play(() => {
    plant = open_plant()
    (id, other) = (approved(plant, Setting(230, 70)), approved(plant, Setting(200, 60)))
    (run_id, tab) = (start_run(plant.tom, id), plant.tom.open_tab("/"))
    _ = withdraw_trial(plant, 2)
    expect becomes_true(15s, () => tab.count(css(".stop")) == 2)
    expect_status(tab, [
      "Stop",
      "230 °C, 70 MPa",
      "R1 is flagged, since T2 was withdrawn: The gauge was off",
    ])

    expect choose(plant.lee, id, :approve) fails e and e.kind is :forbidden
    choose(plant.eva, id, :approve)
    expect_status(tab, ["Running", "230 °C, 70 MPa"])
    expect tab.has_text(css(".run-status"), "Run 1,")

    // A new approval of the setting isn't the one that it runs on.
    choose(plant.eva, id, :revoke, "Parts crack")
    _ = approved(plant, Setting(230, 70))
    expect_status(tab, ["Stop", "230 °C, 70 MPa", "eva revoked R1: Parts crack"])
    expect start_run(plant.tom, other) fails e and e.message.contains("Run 1 is still going")

    end_run(plant.lee, run_id, :good, 500, 0)
    expect_status(tab, ["Not running"])
  })
}

test "every run that has to stop heads the board, oldest first" with scenarios, test_tabs {
  play(() => {
    plant = open_plant()
    for number in 2..=7 {
      _ = approved(plant.at(add_mold(plant.eva, "M-{number}")), Setting(220, 70))
    }

    for id in reverse 1..=6 {
      _ = start_run(plant.tom, id)
      if id != 3 { choose(plant.eva, id, :revoke) }
    }

    expect plant.tom.open_tab("/").texts(css(".stops a")) == ["M-7", "M-6", "M-5", "M-3", "M-2"]
  })
}

test "a withdrawal's preview says if it would stop a run" with scenarios, test_tabs {
  play(() => {
    plant = open_plant()
    _ = (start_run(plant.tom, approved(plant, Setting(230, 60))), approved(plant, Setting(220, 90)))
    tab = plant.eva.open_tab("/molds/1")
    tab.click("Withdraw T3")
    expect tab.texts(css(".consequences strong")) == ["This will flag 1 approval"]
    tab.click("Keep it")
    tab.click("Withdraw T2")
    expect tab.texts(css(".consequences strong"))
      == ["This will stop Run 1, at 230 °C, 60 MPa", "This will flag 2 approvals"]
  })
}

test "a withdrawal doesn't stop a run again, or change why it has to stop"
    with scenarios, test_tabs {
  play(() => {
    plant = open_plant()
    (first, second) = (approved(plant, Setting(220, 70)), approved(plant, Setting(220, 70)))
    _ = start_run(plant.tom, second)
    choose(plant.eva, first, :revoke, "Parts crack")
    (history, tab) = (statuses(plant.tom, second), plant.eva.open_tab("/molds/1"))
    stop: List<Text> = [
      "Stop",
      "220 °C, 70 MPa",
      "R2 is flagged, since R1 was revoked: Parts crack",
    ]
    expect shown_status(tab) == stop

    tab.click("Withdraw T3")
    expect tab.is_visible("No approval depends on this trial.")
    expect tab.count(css("dialog .consequences")) == 0
    tab.type("Reason", "Wet resin")
    tab.click("Withdraw trial")
    expect tab.is_visible("Withdrew T3, which flagged no approvals.")
    expect statuses(plant.tom, second) == history and shown_status(tab) == stop
  })
}

// The classes that color each run's result, newest first, and then the chart's ring and its pin.
fn colors(tab: BrowserTab) -> List<Text> {
  results =
    List.filled_by(tab.count(css(".runs .status")), i => ".runs tr:nth-child({i + 1}) .status")
  marks: List<Text> = [".run-mark", ".run-mark .pin"]
  (results + marks).map(selector => tab.attribute(css(selector), "class") else "")
}

test "a run's color goes with its word, in its row and on the chart" with scenarios, test_tabs {
  set_time_limit(2m)
  play(() => {
    plant = plant_with_flash()
    plant.tom.send(Server.runs.end(start_run(plant.tom, 3), none, ""))
    _ = start_run(plant.tom, 3)
    tab = plant.tom.open_tab("/molds/1")
    ended: List<Text> = ["status closed", "status danger", "status success"]
    expect colors(tab) == ["status primary"] + ended + ["run-mark running", "pin success"]

    tab.set_network(:offline)
    wait(1m)
    expect colors(tab) == ["status warning"] + ended + ["run-mark unconfirmed", "pin success"]

    choose(plant.eva, 3, :revoke)
    tab.set_network(:ok)
    wait(1m)
    expect colors(tab) == ["status danger"] + ended + ["run-mark stop", "pin danger"]
  })
}
