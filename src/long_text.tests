import test_tabs { css }
import server/scenarios
import ../share/run { Parts }
import ../share/setting { Setting }
import ./copies
import ./main { play }
import ./molds { Details }
import ./requests
import ./runs
import ./scenes/accounts { invited }
import ./scenes/plant { choose, start_run }
import ./trials
import ./withdrawals

// The widest letter, with nowhere to break.
fn word(size: Int) -> Text { "W".repeat(size) }

test "the longest text that's accepted fits on every screen" with scenarios, test_tabs {
  set_time_limit(3m)
  play(() => {
    (ada, _) = invited("ada", :admin, shown_as: word(100))
    (tom, _) = invited("tom", shown_as: word(100))
    id = ada.send(Server.molds.add(Details { name: word(40), part: word(80), resin: word(80) }))
    for setting in [Setting(200, 60), Setting(240, 60), Setting(220, 100)] {
      _ = ada.send(Server.trials.record(id, setting, :good, word(500)))
      choose(ada, tom.send(Server.requests.ask(id, setting, word(500))), :approve, word(500))
    }

    choose(ada, tom.send(Server.requests.ask(id, Setting(200, 60), "")), :decline, word(500))
    most = Parts { outcome: :other_defect, good: 9_999_999, scrapped: 9_999_999 }
    tom.send(Server.runs.end(start_run(tom, 1), most, word(500)))
    choose(ada, 1, :approve, word(500))
    _ = start_run(tom, 1)
    _ = ada.send(Server.withdrawals.withdraw(id, 0, word(500)))
    _ = ada.send(Server.requests.ask(id, Setting(220, 80), word(500)))
    _ = ada.send(Server.copies.add(id, Details { name: "M".repeat(40), part: "", resin: word(80) }))
    tab = ada.open_tab("/")
    var spilled = List<Text>()
    for width in [390, 1280] {
      tab.resize(width, 800)
      for address in [
        "/", "/molds", "/molds/1", "/molds/2", "/requests", "/requests/1", "/people",
      ] {
        tab.visit(address)
        if tab.overflows_horizontally(css("html, .card")) { spilled.push("{address} at {width}") }
      }

      tab.visit("/molds/1")
      tab.click("Withdraw T2")
      if tab.overflows_horizontally(css("dialog")) { spilled.push("the dialog at {width}") }
      tab.click("Keep it")
      tab.click("Record as trial: Run 1")
      if tab.overflows_horizontally(css("dialog")) { spilled.push("a run's cause at {width}") }
      tab.click("Cancel")
      tab.click("Copy")
      tab.type("Resin", "PC")
      tab.click("Add mold")
      if tab.overflows_horizontally(css("dialog")) { spilled.push("Copy at {width}") }
      tab.click("Cancel")
    }

    expect spilled == []
  })
}
