// What a revocation does to the other approvals of that setting.
import test_tabs { css }
import server/scenarios
import ../share/setting { Setting }
import ./main { play }
import ./scenes/accounts { invited }
import ./scenes/plant {
  add_trial, add_triangle, approved, choose, open_plant, stage_of, stages_of, statuses,
}

test "a setting that's revoked for one person isn't left approved for another" with scenarios {
  play(() => {
    plant = open_plant()
    pat = invited("pat").0
    (first, second) =
      (approved(plant, Setting(220, 70)), approved(plant, Setting(220, 70), asker: pat))
    choose(plant.eva, first, :revoke, "Parts crack")
    expect stage_of(plant.tom, second) == :flagged
  })
}

test "a revocation flags no other setting or mold, and its flag names it"
    with scenarios, test_tabs {
  play(() => {
    (plant, setting) = (open_plant(), Setting(220, 70))
    pat = invited("pat").0
    elsewhere = plant.at(add_triangle(plant.eva, "M-2"))
    ids = [
      approved(plant, setting),
      approved(plant, setting, asker: pat),
      approved(plant, Setting(221, 70), asker: pat),
      approved(elsewhere, setting),
    ]

    choose(plant.eva, ids[0], :revoke, "Parts crack")
    expect stages_of(plant, ids) == [:revoked, :flagged, :approved, :approved]

    tab = pat.open_tab("/requests/2")
    expect tab.texts(css(".alert"))
      == ["Don't run this setting. R1, an approval of the same setting, has been revoked."]
    expect tab.texts(css(".history p")).has("eva revoked R1, which flagged this approval")
  })
}

test "a shift lead who revokes a flagged approval flags the others, even their own" with scenarios {
  play(() => {
    (plant, setting) = (open_plant(), Setting(220, 70))
    first = approved(plant, setting)
    add_trial(plant.eva, plant.mold_id, setting, :flash)
    own = approved(plant, setting, asker: plant.lee)
    choose(plant.lee, first, :revoke)
    expect statuses(plant.tom, own).last() == :flagged(:revocation(first))
  })
}
