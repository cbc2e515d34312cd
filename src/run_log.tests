import test_tabs { BrowserTab, css }
import server/scenarios { wait }
import ./main { play }
import ./runs
import ./scenes/plant { approved, choose, end_run, open_plant, plant_with_flash, start_run }
import ./scenes/screen { column }

test "a mold's screen lists its own runs, newest first" with scenarios, test_tabs {
  play(() => {
    plant = plant_with_flash()
    _ = (start_run(plant.tom, 4), start_run(plant.lee, 3))
    wait(2h)
    plant.eva.send(Server.runs.end(4, none, "No resin"))
    _ = start_run(plant.tom, 3)
    tab = plant.tom.open_tab("/molds/1")
    expect column(tab, 1, table: ".runs") == ["Run 5", "Run 4", "Run 2", "Run 1"]
    expect column(tab, 2, table: ".runs")[1..3] == ["221 °C, 70 MPa", "220 °C, 70 MPa"]
    expect column(tab, 3, table: ".runs") == ["Running", "No parts made", "Flash", "Good parts"]
    expect column(tab, 4, table: ".runs") == ["", "", "300", "1,000"]
    expect column(tab, 5, table: ".runs") == ["", "", "90", "10"]
    expect [6, 7, 8].map(number => column(tab, number, table: ".runs")[1])
      == ["No resin", "lee Mar 1, 2027, 9:00 AM", "eva Mar 1, 2027, 11:00 AM"]
  })
}

test "every run of a mold can be reached" with scenarios, test_tabs {
  play(() => {
    plant = open_plant()
    id = approved(plant, Setting(220, 70))
    expect plant.tom.open_tab("/molds/1").is_visible("This mold hasn't been run.")
    for _ in 0..27 { end_run(plant.tom, start_run(plant.tom, id), :good, 1, 0) }
    tab = plant.tom.open_tab("/molds/1")
    expect column(tab, 1, table: ".runs") == List.filled_by(25, i => "Run {27 - i}")
    tab.click(css("[aria-label='Pages of runs'] [aria-label^='Next']"))
    expect column(tab, 1, table: ".runs") == ["Run 2", "Run 1"]
  })
}

fn shown_totals(tab: BrowserTab) -> List<Text> { tab.texts(css(".setting-runs > p")) }

test "a request's screen adds up the runs of its setting on its mold, from any request"
    with scenarios, test_tabs {
  play(() => {
    plant = plant_with_flash()
    plant.tom.send(Server.runs.end(start_run(plant.tom, 3), none, ""))
    tab = plant.tom.open_tab("/requests/2")
    expect shown_totals(tab) == ["2 runs, 1 with a defect. In all, 1,300 good, 100 scrapped."]
    expect tab.texts(css(".setting-runs .status")) == ["Flash", "Good parts"]
    expect tab.has_text(css(".setting-runs"), "Run 1: 1,000 good, 10 scrapped")
    tab.visit("/requests/3")
    expect shown_totals(tab) == ["1 run, none with a defect. In all, 0 good, 0 scrapped."]
    tab.visit("/requests/4")
    expect shown_totals(tab) == ["It hasn't been run on this mold."]
  })
}

test "a request's screen lists five runs, but counts them all and shows an older defect"
    with scenarios, test_tabs {
  play(() => {
    plant = plant_with_flash()
    choose(plant.lee, 2, :approve)
    for _ in 0..4 {
      end_run(plant.tom, start_run(plant.tom, 2), :good, 9_999_999, 1)
    }

    _ = start_run(plant.tom, 2)
    tab = plant.tom.open_tab("/requests/1")
    expect tab.texts(css(".setting-runs li")).map(line => line.first_bytes(5))
      == ["Run 7", "Run 6", "Run 5", "Run 4", "Run 3"]
    expect shown_totals(tab) == ["7 runs, 1 with a defect. In all, 40,001,296 good, 104 scrapped."]
    expect tab.has_text(css(".defect"), "Run 2")
  })
}
