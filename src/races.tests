// Several people at once. A scene is so long that `simulate` alone tries only ten orders of it, so
// these tests take generated head starts, and each of their 200 inputs gets an order of its own.
import tasks
import server/scenarios { wait }
import ../share/request { Stage }
import ../share/setting { Setting }
import ./decisions { look_at, stage_of }
import ./main { play }
import ./requests { open_plant }
import ./withdrawals

// Makes the calls together, each after its own pause of up to 3 ms.
fn race<T: Owned>(pauses: [u8], call: concurrent fn(Int) -> T) -> List<T> {
  simulate(only: [], () => tasks.map_index(pauses.size, i => {
    wait(1ms * (pauses[i] % 4))
    call(i)
  }))
}

test "of several people who act on a request at once, just one succeeds" (pauses: [u8; 3])
    with scenarios {
  play(() => {
    plant = open_plant()
    id = plant.ask(Setting(220, 80))
    seen = look_at(plant.lee, id)
    replies = race(pauses, i => match i {
      0 => plant.lee.post_call(Server.decisions.decide(seen, :approve, ""))
      1 => plant.eva.post_call(Server.decisions.decide(seen, :decline, "Too hot"))
      else => plant.tom.post_call(Server.requests.cancel(id))
    })

    expect replies.count(reply => reply.status() == 200) == 1
    expect replies.all(reply => reply.status() < 500)
    winner = replies.find_where(reply => reply.status() == 200) else panic("one succeeded")
    page = plant.tom.send(Server.requests.one(id))
    expect page.history.size == 1 and page.stage == [Stage.approved, :declined, :canceled][winner]
  })
}

test "an approval that races a withdrawal is refused or flagged" (pauses: [u8; 2]) with scenarios {
  play(() => {
    plant = open_plant()
    id = plant.ask(Setting(220, 90))
    approval = Server.decisions.decide(look_at(plant.lee, id), :approve, "")
    replies = race(pauses, i => match i {
      0 => plant.lee.post_call(approval)
      else => plant.eva.post_call(Server.withdrawals.withdraw(plant.mold_id, 2, "Wet resin"))
    })

    expect replies[0].status() is 200 | 403 and replies[1].status() == 200
    expected: Stage = if replies[0].status() == 200 { :flagged } else { :for_engineer }
    expect stage_of(plant.tom, id) == expected
  })
}

test "a setting that's asked for from three screens at once gets one request" (pauses: [u8; 3])
    with scenarios {
  play(() => {
    plant = open_plant()
    asking = Server.requests.ask(plant.mold_id, Setting(220, 80), "")
    replies = race(pauses, _ => plant.tom.post_call(asking))
    expect replies.count(reply => reply.status() == 200) == 1
    expect replies.count(reply => reply.contains("You've already asked for that, in R1.")) == 2
  })
}
