import server/scenarios { TestClient, kill }
import ../share/run { Count }
import ../share/setting { Setting }
import ../share/trial { Outcome }
import ./decisions { choose }
import ./main { play }
import ./requests { Plant, open_plant }
import ./trials { add_trial, add_triangle }
import ./withdrawals { approved, stages_of }
import ./molds

pub fn start_run(person: TestClient, request_id: Int) -> Int {
  person.send(Server.runs.start(request_id))
}

pub fn end_run(person: TestClient, id: Int, outcome: Outcome, good: Count, scrapped: Count) {
  person.send(Server.runs.end(id, Parts { outcome, good, scrapped }, ""))
}

test "a mold runs one approved setting at a time, and a run ends once" with scenarios {
  play(() => {
    plant = open_plant()
    other = Plant { ..plant, mold_id: add_triangle(plant.eva, "M-2") }
    (first, second) = (approved(plant, Setting(220, 70)), approved(plant, Setting(225, 70)))
    expect start_run(plant.lee, plant.ask(Setting(230, 70))) fails e
      and e.message == "R3 doesn't stand approved, so it can't be run."

    expect start_run(plant.lee, first) == 1
    expect start_run(plant.tom, each(first, second)) fails e
      and e.message == "Run 1 is still going on this mold. End it first."
    expect start_run(plant.tom, approved(other, Setting(225, 70))) == 2

    end_run(plant.tom, 1, :good, 4800, 12)
    expect stages_of(plant, [first, second]) == [:approved, :approved]
    expect plant.tom.send(Server.molds.one(1)).trials.size == 3
    expect start_run(plant.lee, second) == 3

    kill()
    scenarios.start([])
    expect end_run(plant.lee, 1, :good, 1, 0) fails e
      and e.message == "tom has already ended Run 1."
    expect start_run(plant.tom, first) fails e and e.message.contains("Run 3 is still going")
  })
}

test "a run can't start on an approval that's been flagged or revoked, or on none" with scenarios {
  play(() => {
    plant = open_plant()
    (flagged, revoked) = (approved(plant, Setting(220, 80)), approved(plant, Setting(202, 61)))
    add_trial(plant.eva, plant.mold_id, Setting(220, 80), :burn_marks)
    choose(plant.eva, revoked, :revoke)
    for id in [flagged, revoked] {
      expect start_run(plant.tom, id) fails e and e.message.contains("doesn't stand approved")
    }

    expect start_run(plant.tom, 3) fails e and e.kind is :not_found
    expect end_run(plant.tom, 1, :good, 1, 0) fails e and e.kind is :not_found
  })
}

test "a run's counts are whole numbers up to 9,999,999 that bear out its result" with scenarios {
  play(() => {
    plant = open_plant()
    id = start_run(plant.tom, approved(plant, Setting(220, 70)))
    for number in ["-1", "2.5", "10000000"] {
      for (good, scrapped) in [(number, "5"), ("5", number)] {
        parts = "\{\"outcome\":\"good\",\"good\":{good},\"scrapped\":{scrapped}}"
        body = "\{\"id\":1,\"parts\":{parts},\"note\":\"\"}"
        reply = plant.tom.post("/_calls/runs/end", body)
        expect reply.status() == 400
          and reply.contains(if good == "5" { "scrapped" } else { "good" })
      }
    }

    expect end_run(plant.tom, id, :good, 0, 5) fails e and e.message.contains("one good part")
    expect end_run(plant.tom, id, :flash, 5, 0) fails e and e.message.contains("one scrapped part")
    end_run(plant.tom, id, :good, 9_999_999, each(0, 9_999_999))
  })
}
