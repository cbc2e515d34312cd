// What a screen says once it has lost touch with the server.
import test_tabs { BrowserTab, css }
import server/scenarios { becomes_true, wait }
import ../share/setting { Setting }
import ./main { play }
import ./requests { Plant, open_plant }
import ./run_status { shown_status }
import ./runs { start_run }
import ./withdrawals { approved, withdraw_trial }

// R1 is running at (220, 95), which depends on T3.
fn running_plant() -> Plant {
  plant = open_plant()
  _ = start_run(plant.tom, approved(plant, Setting(220, 95)))
  plant
}

fn has_warning(tab: BrowserTab) -> Bool { tab.is_visible(css(".out-of-touch")) }

// How often the screen has these words, wherever they are.
fn times_said(tab: BrowserTab, words: Str) -> Int { tab.screen().split_text(words).list().size - 1 }

test "a screen that's offline stops saying Running, until it has caught up"
    with scenarios, test_tabs {
  set_time_limit(2m)
  play(() => {
    (address, places) = each(("/molds/1", 3), ("/requests/1", 2), ("/molds", 1))
    (plant, is_withdrawn) = (running_plant(), each(true, false))
    tab = plant.tom.open_tab(address)
    wait(10m)
    expect times_said(tab, "Running") == places and not has_warning(tab)

    tab.set_network(:offline)
    if is_withdrawn { _ = withdraw_trial(plant, 3) }
    wait(1m)
    expect times_said(tab, "Running") == 0
    expect times_said(tab, "Not confirmed") == places and has_warning(tab)

    tab.click("Dismiss")
    wait(10m)
    expect times_said(tab, "Running") == 0 and tab.count(css(".out-of-touch button")) == 0
    expect times_said(tab, "Not confirmed") == places and has_warning(tab)

    tab.set_network(:ok)
    expect becomes_true(30s, () => not has_warning(tab))
    expect shown_status(tab)[0] == if is_withdrawn { "Stop" } else { "Running" }
    expect times_said(tab, "Not confirmed") == 0
  })
}
