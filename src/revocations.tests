// What a revocation or a declined request means for the other requests for that setting.
import server/scenarios
import ../share/setting { Setting }
import ./decisions { choose, stage_of }
import ./main { play }
import ./people { invited }
import ./requests { Plant, open_plant }
import ./withdrawals { approved }

test "a setting that's revoked for one person isn't left approved for another" with scenarios {
  play(() => {
    plant = open_plant()
    pats = Plant { ..plant, tom: invited("pat").0 }
    (first, second) = (approved(plant, Setting(220, 70)), approved(pats, Setting(220, 70)))
    choose(plant.eva, first, :revoke, "Parts crack")
    expect stage_of(plant.tom, second) == :flagged
  })
}
