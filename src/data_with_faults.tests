// data_with_faults/ is a store that the server wrote when it allowed what it now flags or refuses.
// It has `open_plant`'s people, and M-1 has `add_triangle`'s trials.
// - M-1: R1 is running at (220, 80). T5 made burn marks at (221, 80), and the good T4 at (220, 80)
//   was then withdrawn.
// - M-2 has a blank resin and one trial. It was copied as M-2B in PP, and as M-2C in PC.
// - Molds 5 and 6 have names that look like M-1's, and mold 7's can't be seen.
import server/scenarios
import ../share/setting { Setting }
import ./molds
import ./scenes/old_store { play_on }
import ./scenes/plant { add_trial, edit_mold, stage_of, withdraw_trial }

const store = embed "data_with_faults/"

test "a withdrawal that's already saved flags nothing more, even at the next one" with scenarios {
  play_on(store, plant => {
    expect stage_of(plant.tom, 1) is :approved
    add_trial(plant.eva, 1, Setting(230, 70))
    expect withdraw_trial(plant, 6) == 0 and stage_of(plant.tom, 1) is :approved
  })
}

test "copies and names that are already saved stay as they are" with scenarios {
  play_on(store, plant => {
    cards = plant.tom.send(Server.molds.list())
    expect cards.map(it => (it.details.name, it.details.resin, it.good_trials)) == [
      ("M-1", "PP", 3),
      ("M-2", "", 1),
      ("M-2B", "PP", 1),
      ("M-2C", "PC", 1),
      ("M-1\u{2800}", "", 0),
      ("M\u{2011}1", "", 0),
      ("\u{2800}", "", 0),
    ]
  })
}

test "a mold whose name would now be refused can be edited, and renamed" with scenarios {
  play_on(store, plant => {
    expect edit_mold(plant.eva, 6, name: "m\u{2011}1") fails e
      and e.message == "Another mold has that name."
    for id in 5..=7 {
      edit_mold(plant.eva, id, resin: "PC")
      edit_mold(plant.eva, id, name: "M-{id}")
    }

    cards = plant.tom.send(Server.molds.list())[4..]
    expect cards.map(it => (it.details.name, it.details.resin))
      == [("M-5", "PC"), ("M-6", "PC"), ("M-7", "PC")]
  })
}
