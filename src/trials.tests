import test_tabs { BrowserTab, css, role }
import server/scenarios { TestClient, becomes_true, kill, start }
import ./main { play }
import ./molds
import ./scenes/accounts { invited, signed_in }
import ./scenes/plant { add_mold, add_trial, add_triangle }
import ./scenes/screen { column, drawn_outline, place_of, type_setting }

test "an engineer records a trial, and it's listed first" with scenarios, test_tabs {
  play(() => {
    (eva, _) = invited("eva", :engineer)
    tab = eva.open_tab("/molds/{add_triangle(eva)}")
    type_setting(tab, "250", "110")
    tab.type(css("form select"), "flash")
    tab.type("Note", "Along the parting line")
    tab.click("Record trial")
    expect column(tab, 1) == ["T4", "T3", "T2", "T1"]
    expect column(tab, 2) == ["250", "220", "240", "200"]
    expect column(tab, 3) == ["110", "100", "60", "60"]
    expect column(tab, 4) == ["Flash", "Good parts", "Good parts", "Good parts"]
    expect tab.texts(css("td .danger")) == ["Flash"]
    expect column(tab, 5)[0] == "Along the parting line" and tab.value("Pressure (MPa)") == ""
  })
}

// The screen of a triangle that has sixty more good trials, at (221, 77).
fn open_many_trials() -> BrowserTab {
  (eva, _) = invited("eva", :engineer)
  id = add_triangle(eva)
  for _ in 0..60 { add_trial(eva, id, Setting(221, 77)) }
  eva.open_tab("/molds/{id}")
}

fn found_by(tab: BrowserTab, search: Str) -> List<Text> {
  tab.type(css("input[type=search]"), search)
  tab.texts(css("tbody td:first-child")).filter(text => text.starts_with("T"))
}

test "a search of the trials for a number doesn't list the trial after it"
    with scenarios, test_tabs {
  set_time_limit(2m)
  play(() => {
    tab = open_many_trials()
    expect found_by(tab, "60") == ["T60", "T2", "T1"] and found_by(tab, "T61") == ["T61"]
    tab.click("Trial")
    expect found_by(tab, "")[..11] == List.filled_by(11, i => "T{i + 1}")
  })
}

test "a search of the trials lists just the rows that show what was typed"
    with scenarios, test_tabs {
  set_time_limit(3m)
  play(() => {
    tab = open_many_trials()
    corners = ["200 60", "240 60", "220 100"]
    rows = List.filled_by(63, i => {
      ("T{i + 1}", "t{i + 1} {corners.get(i) else "221 77"} good parts eva mar 1, 2027")
    })

    // The last of these are what a row holds, and doesn't show.
    others: List<Text> = ["t6", "t0", "100", "221", "good", "eva", "false", "position", "09"]
    for search in List.filled_by(65, number => "{number}") + others {
      names = rows.reversed().filter(row => row.1.contains(search)).map(row => copy row.0)
      expect (search, found_by(tab, search)) == (search, names[..min(names.size, 25)].list())
    }
  })
}

test "a trial's note outlasts a look at the other tab" with scenarios, test_tabs {
  play(() => {
    (eva, _) = invited("eva", :engineer)
    tab = eva.open_tab("/molds/{add_triangle(eva)}")
    tab.type("Note", "Along the parting line")
    tab.click("New request")
    tab.click("New trial")
    expect tab.value("Note") == "Along the parting line"
  })
}

test "all that's entered on either tab is what gets saved, whatever is done in between"
    with scenarios, test_tabs {
  set_time_limit(2m)
  play(() => {
    (eva, _) = invited("eva", :engineer)
    id = add_triangle(eva)
    tab = eva.open_tab("/molds/{id}")
    tab.click("New request")
    tab.type("What's it for?", "Sink marks")
    tab.click("New trial")
    type_setting(tab, "250", "110")
    tab.type(css("form select"), "flash")
    tab.type("Note", "Along the parting line")
    for button in each<List<Text>>(
      ["New request", "New trial"],
      ["Edit", "Cancel"],
      ["Withdraw T1", "Keep it"],
    ) {
      tab.click(button)
    }

    tab.click("Record trial")
    trial = eva.send(Server.molds.one(id)).trials[3]
    expect (trial.setting, trial.outcome) == (Setting(250, 110), :flash)
    expect trial.recorded.note == "Along the parting line"

    tab.click("New request")
    type_setting(tab, "220", "80")
    tab.click("Send to a shift lead")
    expect tab.address() == "/requests/1" and tab.texts(css("blockquote")) == ["Sink marks"]
    expect not tab.screen().contains("may not have been saved")
  })
}

test "a setting has to be a whole number within the limits" with scenarios, test_tabs {
  play(() => {
    admin = signed_in("admin")
    id = add_mold(admin)
    (wrong, advice) = each(
      ("220.5", "The two nearest valid values are 220 and 221."),
      ("0", "greater than or equal to 1."),
      ("601", "less than or equal to 600."),
    )

    tab = admin.open_tab("/molds/{id}")
    type_setting(tab, wrong, "80")
    tab.type(css("form select"), "good")
    tab.click("Record trial")
    expect tab.has_text(css("form"), advice)

    expect post_trial(admin, id, wrong) == 400
    expect admin.send(Server.molds.one(id)).trials.is_empty()
    expect post_trial(admin, id, "600") == 200
  })
}

fn post_trial(engineer: TestClient, mold_id: Int, temperature: Str) -> Int {
  setting = "\{\"temperature\":{temperature},\"pressure\":80}"
  body = "\{\"mold_id\":{mold_id},\"setting\":{setting},\"outcome\":\"good\",\"note\":\"\"}"
  engineer.post("/_calls/trials/record", body).status()
}

test "only an engineer records a trial" with scenarios, test_tabs {
  play(() => {
    id = add_mold(signed_in("admin"))
    (person, _) = invited("pat", each(:technician, :shift_lead))
    expect not person.open_tab("/molds/{id}").is_visible("Record trial")
    expect add_trial(person, id, Setting(200, 60)) fails e and e.kind is :forbidden
  })
}

test "a trial that's sent again after a restart is recorded once" with scenarios {
  play(() => {
    admin = signed_in("admin")
    id = add_mold(admin)
    same_call = admin.with_header("idempotency-key", "k1")
    add_trial(same_call, id, Setting(200, 60))
    kill()
    start([])
    add_trial(same_call, id, Setting(200, 60))
    expect admin.send(Server.molds.one(id)).trials.size == 1
  })
}

test "the chart plots each trial by its axes, and outlines the good ones"
    with scenarios, test_tabs {
  play(() => {
    admin = signed_in("admin")
    id = add_triangle(admin)
    add_trial(admin, id, Setting(220, 70))
    add_trial(admin, id, Setting(240, 100), :flash)
    tab = admin.open_tab("/molds/{id}")
    expect tab.attribute(css(".axes .across", text: "240"), "x") == "540"
    expect tab.attribute(css(".axes .up", text: "100"), "y") == "64"
    expect place_of(tab, role(:img, "T4: 220 °C, 70 MPa. Good parts")) == "translate(380.0 304.0)"
    expect place_of(tab, role(:img, "T5: 240 °C, 100 MPa. Flash")) == "translate(540.0 64.0)"
    expect tab.count(css(".chart .dot")) == 4 and tab.count(css(".chart .cross")) == 1
    expect drawn_outline(tab) == "220.0,384.0 540.0,384.0 380.0,64.0"

    // Someone else's trial comes in by itself.
    add_trial(admin, id, Setting(200, 100))
    wider = "220.0,384.0 540.0,384.0 380.0,64.0 220.0,64.0"
    expect becomes_true(15s, () => drawn_outline(tab) == wider)

    tab.click("Molds")
    expect tab.attribute(css(".thumbnail .outline"), "points") == wider
    expect tab.is_visible("5 good trials")
  })
}
