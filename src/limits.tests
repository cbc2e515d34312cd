// The limits on what people enter. The page's types can't break them, so these tests write the
// JSON by hand, as a hostile caller would.
import json
import extra/data_table { Query }
import server/scenarios { Reply }
import ../share/setting { Setting }
import ./main { play }
import ./request_log
import ./requests
import ./scenes/accounts { signed_in }
import ./scenes/plant { Plant, approved, open_plant, start_run }

// Each has two bytes, so a limit that counted bytes would refuse too soon.
fn letters(count: Int) -> Text { "é".repeat(count) }

type Noted = trial | request | decision | report | run_trial | withdrawal

fn post_note(plant: Plant, noted: Noted, note: Str) -> Reply {
  setting = json.fill_raw(`{"temperature": 220, "pressure": 70}`)
  seen = json.fill_raw(
    `{"id": 1, "step_count": 0, "placement": "inside", "bad_neighbor": null, "rejection_count": 0}`
  )
  match noted {
    :trial => plant.eva.post(
      "/_calls/trials/record",
      json.fill(`{"mold_id": 1, "setting": ?, "outcome": "good", "note": ?}`, setting, note),
    )
    :request => plant.tom.post(
      "/_calls/requests/ask",
      json.fill(`{"mold_id": 1, "setting": ?, "note": ?}`, setting, note),
    )
    :decision => plant.lee.post(
      "/_calls/decisions/decide",
      json.fill(`{"seen": ?, "choice": "decline", "note": ?}`, seen, note),
    )
    :report => plant.tom.post(
      "/_calls/runs/end",
      json.fill(
        `{"id": 1, "parts": {"outcome": "good", "good": 1, "scrapped": 0}, "note": ?}`,
        note,
      ),
    )
    :run_trial =>
      plant.eva.post("/_calls/trials/record_run", json.fill(`{"run_id": 1, "note": ?}`, note))
    :withdrawal => plant.eva.post(
      "/_calls/withdrawals/withdraw",
      json.fill(`{"mold_id": 1, "position": 0, "reason": ?}`, note),
    )
  }
}

test "a note or a reason may have 500 characters, and no more" with scenarios {
  play(() => {
    plant = open_plant()
    _ = plant.ask(Setting(220, 80))
    _ = start_run(plant.tom, approved(plant, Setting(220, 90)))
    for noted in Noted.all {
      refused = post_note(plant, noted, letters(501))
      expect refused.status() == 400 and refused.contains("Keep this to 500 characters.")
      expect post_note(plant, noted, letters(500)).status() == 200
    }

    page = plant.tom.send(Server.requests.one(1))
    expect page.trials[3].recorded.note == letters(500)
    expect plant.tom.send(Server.requests.one(3)).asked.note == letters(500)
    expect page.history.map(step => step.signature.note) == [letters(500)]
    expect page.trials[0].withdrawn?.note == letters(500)
  })
}

test "a request's temperature and pressure are whole numbers from 1 to 600" with scenarios {
  play(() => {
    tom = open_plant().tom
    for (number, status) in [("0", 400), ("1", 200), ("80.5", 400), ("600", 200), ("601", 400)] {
      for (temperature, pressure) in [(number, "80"), ("220", number)] {
        setting = "\{\"temperature\":{temperature},\"pressure\":{pressure}}"
        body = "\{\"mold_id\":1,\"setting\":{setting},\"note\":\"\"}"
        expect tom.post("/_calls/requests/ask", body).status() == status
      }
    }
  })
}

test "a mold's name has 1 to 40 characters, and its part and resin up to 80" with scenarios {
  play(() => {
    (name, part, resin, status) = each(
      (letters(40), letters(80), letters(80), 200),
      (letters(1), letters(0), letters(0), 200),
      (letters(41), letters(0), letters(0), 400),
      (Text(" "), letters(0), letters(0), 400),
      (letters(1), letters(81), letters(0), 400),
      (letters(1), letters(0), letters(81), 400),
    )

    body = json.fill(`{"details": {"name": ?, "part": ?, "resin": ?}}`, name, part, resin)
    expect signed_in("admin").post("/_calls/molds/add", body).status() == status
  })
}

test "a person's name has 1 to 100 characters" with scenarios {
  play(() => {
    (name, status) = each((letters(100), 200), (letters(101), 400), (Text(" "), 400))
    body = json.fill(`{"name": ?, "email": "ann@example.com", "role": "technician"}`, name)
    expect signed_in("admin").post("/_calls/people/invite", body).status() == status
  })
}

// Whatever an export does with its arguments, they can't be large enough to make that slow.
test "no export reads a call of over 64 KiB" with scenarios {
  play(() => {
    (admin, padding) = (signed_in("admin"), " ".repeat(64 << 10))
    for name in [
      "account/sign_in", "board/tickets", "molds/add", "people/invite", "request_log/search",
    ] {
      expect admin.post("/_calls/{name}", "\{}{padding}").status() == 413
    }
  })
}

// The largest call that the page makes.
test "the log can be searched for a whole note, among 2,000 molds" with scenarios {
  play(() => {
    (tom, note) = (open_plant().tom, "😀".repeat(500))
    _ = tom.send(Server.requests.ask(1, Setting(220, 80), note))
    filter = List.filled_by(2000, i => "mold_name:{i + 1}").join(",")
    expect tom.send(Server.request_log.search(Query { search: note, filter })).total == 1
  })
}
