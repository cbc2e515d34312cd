import test_tabs { BrowserTab, css }
import server/scenarios { wait }
import ../share/setting { Setting }
import ./main { play }
import ./scenes/plant { add_mold, busy_plant, open_plant }
import ./scenes/screen { column }

fn listed(tab: BrowserTab) -> Text {
  wait(1s)
  column(tab, 1).join(" ")
}

test "the log has every request, newest first" with scenarios, test_tabs {
  play(() => {
    tab = busy_plant().tom.open_tab("/requests")
    expect listed(tab) == "R7 R6 R5 R4 R3 R2 R1"
    expect tab.texts(css("tbody tr:last-child td"))[..7]
      == ["R1", "M-1", "220", "90", "Flagged", "Short shots", "tom"]
    tab.click("R5")
    expect tab.is_visible("221 °C, 61 MPa") and tab.is_visible("Declined")
  })
}

test "the log is searched, filtered and sorted" with scenarios, test_tabs {
  play(() => {
    tab = busy_plant().tom.open_tab("/requests")
    tab.type("Search", "LEE")
    expect listed(tab) == "R4"
    tab.type("Search", "SHÓRT 245 °c")
    expect listed(tab) == "R2"
    tab.visit("/requests?filter=stage:for_engineer,stage:flagged")
    expect listed(tab) == "R7 R2 R1"
    tab.visit("/requests?filter=mold_name:1,stage:for_engineer")
    expect listed(tab) == "R2"
    tab.visit("/requests?sort=setting.temperature")
    expect listed(tab) == "R7 R4 R1 R5 R6 R3 R2"
    tab.visit("/requests?sort=stage")
    expect listed(tab) == "R1 R3 R4 R2 R7 R6 R5"
    tab.visit("/requests?sort=requester")
    expect listed(tab) == "R4 R1 R2 R3 R5 R6 R7"
    tab.visit("/requests?sort=-setting.pressure")
    expect listed(tab) == "R1 R3 R4 R6 R2 R5 R7"
  })
}

test "the log is sorted by a mold's name, whatever its capitals" with scenarios {
  play(() => {
    plant = open_plant()
    other = plant.at(add_mold(plant.eva, "a-1"))
    _ = (plant.ask(Setting(220, 80)), other.ask(Setting(220, 80)), plant.ask(Setting(220, 81)))
    page = plant.tom.send(Server.request_log.search(Query { sort: "mold_name" }))
    expect page.rows.map(request => request.id) == [2, 1, 3]
  })
}

test "the second page starts where the first one ends" with scenarios, test_tabs {
  play(() => {
    plant = open_plant()
    for pressure in 1..=27 { _ = plant.ask(Setting(220, pressure)) }
    tab = plant.tom.open_tab("/requests")
    expect listed(tab).ends_with("R4 R3")
    tab.click("Next page")
    expect listed(tab) == "R2 R1"
  })
}

test "a search for 20,000 different words is refused unread" with scenarios {
  play(() => {
    words = List.filled_by(20_000, i => "w{i}").join(" ")
    searching = Server.request_log.search(Query { search: words })
    expect open_plant().tom.post_call(searching).status() == 413
  })
}
