// How the charts look, measured in a real browser.
import test_tabs { BoundingBox, BrowserTab, css }
import server/scenarios
import ../share/setting { Setting }
import ./main { play }
import ./scenes/plant {
  Plant, add_mold, add_trial, approved, choose, end_run, open_plant, start_run, withdraw_trial,
}
import ./scenes/screen { are_apart, place_of, type_setting, words_fit_their_card }

test "a chart's words can be read on any screen" with scenarios, test_tabs {
  set_time_limit(2m)
  play(() => {
    plant = open_plant()

    // The second has its ticks nearly as close as they get.
    tab = plant.tom.open_tab("/requests/{plant.ask(Setting(220, each(80, 125)))}")
    for width in [320, 360, 375, 390, 480, 600, 667, 844, 970, 1280] {
      tab.resize(width, 800)

      // A line of 12-pixel type is about this tall.
      expect tab.bounding_boxes(css(".chart text")).all(box => box.height >= 13.0)
      expect are_apart(tab.bounding_boxes(css(".axes text"))) and words_fit_their_card(tab)
    }
  })
}

fn labels(tab: BrowserTab) -> List<Text> { tab.texts(css(".trial-name")).sorted() }

test "a bad trial that a request's screen names is labeled, and drawn over the request's mark"
    with scenarios, test_tabs {
  set_time_limit(2m)
  play(() => {
    plant = open_plant()
    id = approved(plant, Setting(220, 80))

    // T4 flags it, T5 is its warning, and nothing names T6.
    for setting in [Setting(221, 80), Setting(220, 80), Setting(240, 100)] {
      add_trial(plant.eva, plant.mold_id, setting, :flash)
    }

    tab = plant.tom.open_tab("/requests/{id}")
    expect labels(tab) == ["T1", "T2", "T3", "T4", "T5"]
    expect tab.count(css(".focus.hollow ~ .trial .cross")) == 2
    for width in [390, 1280] {
      tab.resize(width, 800)
      expect are_apart(tab.bounding_boxes(css(".trial-name text, .focus .pin")))
    }
  })
}

test "a withdrawn trial that a request's screen names is on its chart, however far off"
    with scenarios, test_tabs {
  set_time_limit(2m)
  play(() => {
    plant = open_plant()
    add_trial(plant.eva, plant.mold_id, Setting(400, 80))
    id = approved(plant, Setting(250, 70))
    _ = withdraw_trial(plant, 4)
    tab = plant.tom.open_tab("/requests/{id}")
    expect labels(tab) == ["T1", "T2", "T3", "T4"] and words_fit_their_card(tab)
    expect tab.count(css(".chart .was-trial")) == 1 and tab.is_visible("Withdrawn trial")

    // Its history still names T4, which shares a label with the new trial there.
    add_trial(plant.eva, plant.mold_id, Setting(400, 80))
    choose(plant.eva, id, :approve)
    tab.reload()
    expect labels(tab) == ["T1", "T2", "T3", "T4, T5"]
    tab.visit("/molds/1")
    expect labels(tab) == ["T1", "T2", "T3", "T5"]
  })
}

test "an approval's mark is larger than a trial's, and is drawn over its neighbors"
    with scenarios, test_tabs {
  play(() => {
    plant = open_plant()
    _ = (approved(plant, Setting(220, 91)), plant.ask(Setting(220, 90)))
    tab = plant.tom.open_tab("/molds/1")
    expect tab.count(css(".chart g:has(> a[href='/requests/2']) ~ g > a[href='/requests/1']")) == 1
    expect tab.bounding_box(css(".chart .pin.success")).width
      > 1.3 * tab.bounding_boxes(css(".chart .dot"))[0].width
  })
}

test "a mold's chart marks its run until it ends, even once its request has left the chart"
    with scenarios, test_tabs {
  play(() => {
    plant = open_plant()
    id = approved(plant, Setting(220, 140))
    (run_id, tab) = (start_run(plant.tom, id), plant.tom.open_tab("/molds/1"))
    tab.click("Show requests")
    expect place_of(tab, css(".run-mark", text: "Running")) == "translate(380.0 64.0)"
    choose(plant.eva, id, :revoke)
    tab.reload()
    expect place_of(tab, css(".run-mark", text: "Stop")) == "translate(380.0 64.0)"
    end_run(plant.tom, run_id, :good, 1, 0)
    tab.reload()
    expect tab.count(css(".run-mark")) == 0
  })
}

// ## Labels that crowd one another

// M-2 has R1 running, and R2 and R3 waiting near it.
fn crowded_plant() -> Plant {
  first = open_plant()
  plant = first.at(add_mold(first.eva, "M-2"))
  for setting in [Setting(210, 70), Setting(232, 66), Setting(245, 82), Setting(215, 95)] {
    add_trial(plant.eva, plant.mold_id, setting)
  }

  for setting in [Setting(200, 58), Setting(250, 108)] {
    add_trial(plant.eva, plant.mold_id, setting, :flash)
  }

  _ = start_run(plant.tom, approved(plant, Setting(220, 88)))
  _ = (plant.ask(Setting(237, 79)), plant.ask(Setting(218, 75)))
  plant
}

// One that's left out has no box.
fn shown_boxes(tab: BrowserTab, selector: Str) -> List<BoundingBox> {
  tab.bounding_boxes(css(selector)).filter(box => box.width > 0.0)
}

test "on a phone, labels move apart, and Running can be read" with scenarios, test_tabs {
  set_time_limit(2m)
  play(() => {
    tab = crowded_plant().tom.open_tab("/molds/2")
    for width in [390, 1280] {
      tab.resize(width, 800)
      expect tab.texts(css(".chart .label")).sorted()
        == ["R2", "R3", "Running", "T1", "T2", "T3", "T4"]
      expect shown_boxes(tab, ".chart .label").size == 7
      expect are_apart(shown_boxes(tab, ".chart text"))
      running = tab.bounding_box(css(".run-mark text"))
      expect not shown_boxes(tab, ".chart :is(.pin, .dot, .cross)").any(it => it.overlaps(running))
    }
  })
}

test "a label that has no room is left out at that size, but never Running"
    with scenarios, test_tabs {
  set_time_limit(3m)
  play(() => {
    plant = crowded_plant()
    for i in 0..40 { _ = plant.ask(Setting(200 + i * 37 % 51, 58 + i * 23 % 47)) }
    tab = plant.tom.open_tab("/molds/2")

    // This names T6 and T3.
    type_setting(tab, "250", "100")
    var counts = List<Int>()
    for width in [320, 360, 375, 390, 480, 600, 667, 844, 970, 1280] {
      tab.resize(width, 800)
      expect are_apart(shown_boxes(tab, ".chart text")) and words_fit_their_card(tab)
      expect ["Running", "T6", "T3"].all(text => tab.is_visible(css(".chart .label", text: text)))
      expect shown_boxes(tab, ".request .pin").size == 43
      counts.push(shown_boxes(tab, ".request text").size)
    }

    expect 0 < counts[0] < counts[counts.size - 1] and counts[counts.size - 1] >= 35
  })
}
