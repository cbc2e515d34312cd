// Requests and runs are never removed, so a screen mustn't need more memory as the years go by.
import tasks
import extra/data_table { Query }
import server/backend
import ../share/request { Request, Status, Step }
import ../share/run { Parts, Report, Run }
import ../share/setting { Setting }
import ../share/signature { Signature }
import ../share/trial { signed }
import ./board
import ./molds
import ./request_log
import ./requests
import ./run_log
import ./state { Mold, State }

const request_count = 3000

// None of its requests is open, and their notes come to 6 MB.
fn old_plant() -> State {
  var db = State {}
  db.molds.insert(1, Mold { name: "M-1", part: "", resin: "" })
  asked = Signature { ..signed("tom"), note: "😀".repeat(500) }
  statuses: [Status] = [:approved(:judgment), :declined, :canceled]
  for id in 1..=request_count {
    step = Step { status: statuses[id % 3], signature: signed("eva") }
    db.requests.insert(id, Request {
      mold_id: 1,
      setting: Setting(220, 80),
      asked,
      history: [step],
    })
  }

  db
}

// Fails the test if `count` needs more than a third of that.
fn in_little_memory(count: concurrent fn() -> Int) -> Int {
  tasks.isolated(limits: tasks.Limits { memory: 2 << 20 }, count)
}

test "a page of the log doesn't hold every request's note" {
  (db, tom) = (old_plant(), backend.fake_user("tom"))
  expect in_little_memory(() => request_log.search(tom, db, Query {}).total) == request_count
}

test "no search of the log holds every note, in any order" {
  (db, tom) = (old_plant(), backend.fake_user("tom"))
  for sort in [
    "id", "-mold_name", "setting.temperature", "setting.pressure", "stage", "requester",
  ] {
    query = Query { search: "😀", filter: "mold_name:1", sort, page: 7 }
    expect in_little_memory(() => request_log.search(tom, db, query).rows.size) == 25
  }
}

test "a request's screen doesn't hold every request that was declined for its setting" {
  (db, tom) = (old_plant(), backend.fake_user("tom"))
  expect in_little_memory(() => requests.one(tom, db, 3).situation.rejection_count) == 1000
}

test "the board, the molds and a chart don't hold the requests that are over" {
  (db, tom) = (old_plant(), backend.fake_user("tom"))
  expect in_little_memory(() => board.tickets(tom, db).size) == 0
  expect in_little_memory(() => board.count_to_decide(tom, db)) == 0
  expect in_little_memory(() => board.my_requests(tom, db).size) == 5
  expect in_little_memory(() => board.molds_in_use(tom, db).size) == 1
  expect in_little_memory(() => molds.list(tom, db).size) == 1
  expect in_little_memory(() => requests.on_chart(tom, db, 1).size) == 10
}

test "no screen holds every run of a mold or of a setting" {
  var db = old_plant()
  (tom, started) = (backend.fake_user("tom"), signed("tom"))
  ended = Report {
    parts: Parts { outcome: :flash, good: 9_999_999, scrapped: 1 },
    signature: Signature { ..started, note: "😀".repeat(500) },
  }

  for id in 1..=3000 {
    db.runs.insert(id, Run { request_id: 3, mold_id: 1, setting: Setting(220, 80), started, ended })
  }

  plant = take db
  expect in_little_memory(() => requests.one(tom, plant, 3).track_record.good) == 29_999_997_000
  expect in_little_memory(() => run_log.of_mold(tom, plant, 1, Query { page: 120 }).rows[24].id)
    == 1
  expect in_little_memory(() => board.runs_to_stop(tom, plant).size) == 0
}
