// earlier_data/ is a store that the server wrote when saved/0002 was its newest layout. It has
// `open_plant`'s people, and M-1 and M-2 have `add_triangle`'s trials. Tom asked for everything.
// - M-1: R1 was approved at (220, 80), and T4 then made burn marks there. Eva approved R2 at
//   (219, 59).
// - M-2: withdrawing T3 flagged R3. R4 and R5 were approved at (220, 60), and Eva revoked R5. R6
//   was declined, R7 was canceled, and R8 waits.
// - M-3 has no trials, and Eva approved R9.
import test_tabs { css }
import server/scenarios { kill, start }
import ../share/request { Stage }
import ../share/setting { Setting }
import ./requests
import ./scenes/old_store { play_on }
import ./scenes/plant { Plant, add_trial, choose, stage_of, withdraw_trial }

const store = embed "earlier_data/"

fn stages(plant: Plant) -> List<Stage> { List.filled_by(9, i => stage_of(plant.tom, i + 1)) }

test "earlier data opens with every status as it was" with scenarios, test_tabs {
  play_on(store, plant => {
    expect stages(plant) == [
      :approved, :approved, :flagged, :approved, :revoked, :declined, :canceled, :for_shift_lead,
      :approved,
    ]

    tab = plant.tom.open_tab("/requests/3")
    expect tab.has_text(css(".alert"), "Its approval depended on T3, which has been withdrawn.")
    expect tab.texts(css(".history p")) == [
      "tom asked for it",
      "lee approved it, inside the outline",
      "eva withdrew T3, which flagged the approval",
    ]
    expect tab.texts(css(".history blockquote")) == ["Short shots", "Wet resin"]

    tab.visit("/requests/2")
    expect tab.texts(css(".history p")).last() == "eva approved it outside the outline, near T1"
  })
}

test "an earlier approval outside the outline depends only on its nearest good trial"
    with scenarios {
  play_on(store, plant => {
    expect withdraw_trial(plant, 2) == 1 and stages(plant)[..2] == [:flagged, :approved]
    kill()
    start([])
    expect withdraw_trial(plant, 1) == 1 and stages(plant)[..2] == [:flagged, :flagged]
  })
}

test "once an earlier approval has been given again, it depends on the outline too" with scenarios {
  play_on(store, plant => {
    add_trial(plant.eva, plant.mold_id, Setting(219, 59), :flash)
    choose(plant.eva, 2, :approve)
    expect withdraw_trial(plant, 2) == 2 and stages(plant)[..2] == [:flagged, :flagged]
  })
}

test "earlier declines and revocations are shown on other requests" with scenarios {
  play_on(store, plant => {
    fresh = plant.at(2).ask(Setting(221, 60))
    expect [4, fresh].map(id => plant.lee.send(Server.requests.one(id)).rejections.map(it => it.id))
      == [[5], [6]]
  })
}
