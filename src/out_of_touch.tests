// What a screen says once it has lost touch with the server.
import test_server
import test_tabs { BrowserTab, css }
import server/scenarios { becomes_true, kill, start, wait }
import ../share/setting { Setting }
import ./main { play }
import ./scenes/plant {
  Plant, add_trial, approved, choose, end_run, open_plant, start_run, withdraw_trial,
}
import ./scenes/screen { are_apart, column, shown_status, words_fit_their_card }

// R1 is running at (220, 95), which depends on T3.
fn running_plant() -> Plant {
  plant = open_plant()
  _ = start_run(plant.tom, approved(plant, Setting(220, 95)))
  plant
}

fn has_warning(tab: BrowserTab) -> Bool { tab.is_visible(css(".out-of-touch")) }

// How often the screen has these words, wherever they are.
fn times_said(tab: BrowserTab, words: Str) -> Int {
  tab.texts(css("body")).join("").split_text(words).list().size - 1
}

fn expect_unconfirmed(tab: BrowserTab, places: Int) {
  expect times_said(tab, "Running") == 0 and times_said(tab, "Not confirmed") == places
  expect has_warning(tab) and tab.count(css(".out-of-touch button")) == 0
  expect tab.count(css(".run-status.running")) == 0
}

test "a screen that's offline stops saying Running, until it has caught up"
    with scenarios, test_tabs {
  set_time_limit(8m)
  play(() => {
    (address, places) = each(("/molds/1", 3), ("/requests/1", 2), ("/molds", 1))
    plant = running_plant()
    tab = plant.tom.open_tab(address)
    wait(10m)
    expect times_said(tab, "Running") == places and not has_warning(tab)

    tab.set_network(:offline)
    wait(1m)
    expect_unconfirmed(tab, places)
    tab.set_network(:ok)
    expect becomes_true(30s, () => not has_warning(tab))
    expect times_said(tab, "Running") == places and times_said(tab, "Not confirmed") == 0

    tab.set_network(:offline)
    _ = withdraw_trial(plant, 3)
    wait(1m)
    expect_unconfirmed(tab, places)
    tab.click("Dismiss")
    wait(10m)
    expect_unconfirmed(tab, places)
    tab.set_network(:ok)
    expect becomes_true(30s, () => not has_warning(tab))
    expect times_said(tab, "Stop") == places and times_said(tab, "Running") == 0
  })
}

test "Stop stays Stop, under the warning" with scenarios, test_tabs {
  play(() => {
    plant = running_plant()
    _ = withdraw_trial(plant, 3)
    tab = plant.tom.open_tab("/")
    tab.set_network(:offline)
    wait(1m)
    expect has_warning(tab) and times_said(tab, "Stop") == 2
    expect times_said(tab, "Not confirmed") == 0
  })
}

test "a screen with no run going warns too, and an ended run keeps its result"
    with scenarios, test_tabs {
  play(() => {
    plant = open_plant()
    end_run(plant.tom, start_run(plant.tom, approved(plant, Setting(220, 70))), :good, 500, 0)
    (mold, log) = (plant.tom.open_tab("/molds/1"), plant.tom.open_tab("/requests"))
    expect not has_warning(mold) and not has_warning(log)
    mold.set_network(:offline)
    log.set_network(:offline)
    wait(1m)
    expect has_warning(mold) and has_warning(log)
    expect shown_status(mold) == ["Not running"]
      and column(mold, 3, table: ".runs") == ["Good parts"]
  })
}

test "the warning stays in sight, and Not confirmed fits on a phone's chart"
    with scenarios, test_tabs {
  set_time_limit(2m)
  play(() => {
    tab = running_plant().tom.open_tab("/molds/1")
    tab.resize(320, 700)
    tab.set_network(:offline)
    wait(1m)
    expect are_apart(tab.bounding_boxes(css(".chart text"))) and words_fit_their_card(tab)
    tab.scroll_by(css("h1"), 0.0, 900.0)
    wait(1s)
    (bar, warning) =
      (tab.bounding_box(css(".shell > header")), tab.bounding_box(css(".out-of-touch")))
    expect tab.bounding_box(css("h1")).y < 0.0 and bar.y + bar.height <= warning.y < 100.0
  })
}

// ## Whatever happens to a screen

// `go_silent` loses every reply, with no sign that the network is down. `turn` flags the run's
// approval, or approves it again.
type Mishap =
  | go_offline
  | go_silent
  | stop_server
  | reconnect
  | hide
  | show
  | open_board
  | open_molds
  | go_back
  | turn

// `depth` is how often Back can be pressed, and the last three are in seconds.
data Shift {
  is_cut: Bool = false,
  is_server_down: Bool = false,
  is_hidden: Bool = false,
  is_stopped: Bool = false,
  depth: Int = 0,
  cut_for: Int = 0,
  connected_for: Int = 60,
  stopped_for: Int = 0,
}

fn Shift.suffer(edit self, mishap: Mishap, plant: Plant, tab: BrowserTab) {
  match mishap {
    :go_offline => {
      tab.set_network(:offline)
      @is_cut = true
    }
    :go_silent => {
      tab.set_network(:lost_reply(test_server.every_time), only: "/_calls/", optional: true)
      @is_cut = true
    }
    :stop_server => {
      if not @is_server_down { kill() }
      (@is_server_down, @is_cut) = (true, true)
    }
    :reconnect => {
      if @is_server_down { start([]) }
      tab.set_network(:ok)
      (@is_server_down, @is_cut) = (false, false)
    }
    :hide | :show => {
      @is_hidden = mishap is :hide
      if @is_hidden { tab.hide() } else { tab.show() }
    }
    :open_board | :open_molds if not @is_hidden => {
      from = tab.address()
      tab.click(css(if mishap is :open_board { "nav [href='/']" } else { "nav [href='/molds']" }))
      if tab.address() != from { @depth += 1 }
    }
    :go_back if not @is_hidden and @depth > 0 => {
      tab.back()
      @depth -= 1
    }
    :turn if not @is_server_down => {
      if @is_stopped {
        choose(plant.eva, 1, :approve)
      } else {
        add_trial(plant.eva, plant.mold_id, Setting(220, 95), :flash)
      }

      @is_stopped = not @is_stopped
    }
    else => {}
  }
}

fn Shift.pass(edit self, seconds: Int) {
  wait(1s * seconds)
  @cut_for = if @is_cut { @cut_for + seconds } else { 0 }
  @connected_for = if @is_cut { 0 } else { @connected_for + seconds }
  @stopped_for = if @is_stopped { @stopped_for + seconds } else { 0 }
}

test "Running is never a minute old, and only a screen that was cut off warns" (
  steps: [(Mishap, u8); 10],
) with scenarios, test_tabs {
  set_time_limit(8m)
  play(() => {
    plant = running_plant()
    tab = plant.tom.open_tab("/molds")
    var shift = Shift {}
    for (mishap, pause) in steps {
      shift.suffer(mishap, plant, tab)
      for seconds in [0, 1, 4, 15, 20, 20, 20][..2 + Int(pause) % 6] {
        shift.pass(seconds)
        if shift.cut_for >= 60 or shift.stopped_for >= 60 { expect times_said(tab, "Running") == 0 }

        if shift.cut_for >= 60 { expect has_warning(tab) }
        if shift.connected_for >= 60 {
          expect not has_warning(tab) and times_said(tab, "Not confirmed") == 0
        }
      }
    }
  })
}
