// data_before_runs/ is a store that the server wrote when saved/0005 was its newest layout. It has
// `open_plant`'s people, and M-1 and M-2 have `add_triangle`'s trials. Tom asked for everything.
// - M-1: R1 stands approved at (202, 61). T4's burn marks flagged R2, revoking R4 flagged R3, and
//   R6 waits.
// - M-2: withdrawing T3 flagged R5.
import test_tabs
import server/scenarios
import ./earlier_data { back }
import ./main { play_with_files }
import ./scenes/plant { Plant, stages_of, start_run, statuses }
import ./scenes/screen { shown_status }

const first_file: [u8] = embed "data_before_runs/state.0"
const journal: [u8] = embed "data_before_runs/state.1"
const end_mark: [u8] = embed "data_before_runs/state.end"

fn play_on_data_before_runs(scene: fn(Plant)) {
  files: [(Str, [u8])] = [
    ("data/state.0", first_file),
    ("data/state.1", journal),
    ("data/state.end", end_mark),
  ]
  play_with_files(files, () => {
    scene(Plant { eva: back("eva"), lee: back("lee"), tom: back("tom"), mold_id: 1 })
  })
}

test "data from before runs opens with the same statuses and causes" with scenarios {
  play_on_data_before_runs(plant => {
    expect stages_of(plant, [1, 2, 3, 4, 5, 6])
      == [:approved, :flagged, :flagged, :revoked, :flagged, :for_shift_lead]
    expect statuses(plant.tom, 2).last() == :flagged(:bad_trial(3))
    expect statuses(plant.tom, 3).last() == :flagged(:revocation(4))
    expect statuses(plant.tom, 5).last() == :flagged(:withdrawal(2))
  })
}

test "data from before runs has none, and its approval can be started" with scenarios, test_tabs {
  play_on_data_before_runs(plant => {
    expect shown_status(plant.tom.open_tab("/molds")) == ["Not running", "Not running"]
    expect start_run(plant.tom, 1) == 1
    expect shown_status(plant.tom.open_tab("/molds"))
      == ["Running", "202 °C, 61 MPa", "Not running"]
  })
}
