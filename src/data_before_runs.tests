// data_before_runs/ is a store that the server wrote when saved/0005 was its newest layout. It has
// `open_plant`'s people, and M-1 and M-2 have `add_triangle`'s trials. Tom asked for everything.
// - M-1: R1 stands approved at (202, 61). T4's burn marks flagged R2, revoking R4 flagged R3, and
//   R6 waits.
// - M-2: withdrawing T3 flagged R5.
import test_tabs
import server/scenarios
import ./scenes/old_store { play_on }
import ./scenes/plant { stages_of, start_run, statuses }
import ./scenes/screen { shown_status }

const store = embed "data_before_runs/"

test "data from before runs opens with the same statuses and causes" with scenarios {
  play_on(store, plant => {
    expect stages_of(plant, [1, 2, 3, 4, 5, 6])
      == [:approved, :flagged, :flagged, :revoked, :flagged, :for_shift_lead]
    expect statuses(plant.tom, 2).last() == :flagged(:bad_trial(3))
    expect statuses(plant.tom, 3).last() == :flagged(:revocation(4))
    expect statuses(plant.tom, 5).last() == :flagged(:withdrawal(2))
  })
}

test "data from before runs has none, and its approval can be started" with scenarios, test_tabs {
  play_on(store, plant => {
    expect shown_status(plant.tom.open_tab("/molds")) == ["Not running", "Not running"]
    expect start_run(plant.tom, 1) == 1
    expect shown_status(plant.tom.open_tab("/molds"))
      == ["Running", "202 °C, 61 MPa", "Not running"]
  })
}
