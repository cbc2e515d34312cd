import test_tabs { css }
import server/scenarios { becomes_true, kill, start, wait }
import ../share/setting { Setting }
import ./decisions
import ./main { play }
import ./requests
import ./scenes/plant {
  add_mold, add_trial, add_triangle, approved, choose, look_at, open_plant, stage_of, stages_of,
  start_run, statuses, withdraw_trial,
}
import ./scenes/screen { column, drawn_outline, shown_status }

test "withdrawing a trial flags the approvals that needed it, and no others" with scenarios {
  play(() => {
    plant = open_plant()
    (high, on_base) = (approved(plant, Setting(220, 90)), approved(plant, Setting(230, 60)))
    (low, waiting) = (approved(plant, Setting(230, 61)), plant.ask(Setting(220, 80)))
    revoked = approved(plant, Setting(220, 85))
    choose(plant.lee, revoked, :revoke)
    other_mold = add_triangle(plant.eva, "M-2")
    elsewhere = approved(plant.at(other_mold), Setting(220, 90))

    warned_of = plant.eva.send(Server.withdrawals.dependents(plant.mold_id, 2))
    expect warned_of.map(request => request.id) == [high, low]
    expect withdraw_trial(plant, 3) == 2
    kill()
    start([])
    expect stages_of(plant, [high, on_base, low, waiting, revoked, elsewhere])
      == [:flagged, :approved, :flagged, :for_engineer, :revoked, :approved]
  })
}

test "an approval doesn't depend on a bad trial, an inner one, or one of two twins" with scenarios {
  play(() => {
    plant = open_plant()
    add_trial(plant.eva, plant.mold_id, Setting(220, 90), :flash)
    add_trial(plant.eva, plant.mold_id, Setting(220, 90))
    add_trial(plant.eva, plant.mold_id, Setting(220, 100))
    id = approved(plant, Setting(220, 90))
    expect [4, 5, 3].map(number => withdraw_trial(plant, number)) == [0, 0, 0]
    expect withdraw_trial(plant, 6) == 1 and stage_of(plant.tom, id) is :flagged
  })
}

test "newer trials don't hide a flag, but let a shift lead approve it again" with scenarios {
  play(() => {
    plant = open_plant()
    id = approved(plant, Setting(220, 90))
    add_trial(plant.eva, plant.mold_id, Setting(220, 110))
    expect withdraw_trial(plant, 3) == 1
    choose(plant.lee, id, :approve)
    expect stage_of(plant.tom, id) is :approved

    // It now rests on the newer trial.
    expect withdraw_trial(plant, 4) == 1
    expect choose(plant.lee, id, each(:approve, :revoke)) fails e and e.kind is :forbidden
    choose(plant.eva, id, :revoke)
  })
}

test "an approval outside the outline depends on its nearest good trial" with scenarios {
  play(() => {
    plant = open_plant()
    add_trial(plant.eva, plant.mold_id, Setting(220, 62))
    id = approved(plant, Setting(220, 55))

    // T4 is nearest, though the outline is the same without it.
    expect withdraw_trial(plant, 4) == 1
    expect [1, 2, 3].map(number => withdraw_trial(plant, number)) == [0, 0, 0]

    // With no good trial left, it's the engineer's own judgment.
    choose(plant.eva, id, :approve)
    history = plant.tom.send(Server.requests.one(id)).history
    expect history.map(step => step.status)
      is [:approved(:outside(3, 4, _)), :flagged(:withdrawal(3)), :approved(:judgment)]
  })
}

test "an approval outside the outline is flagged when that shrinks, and newer trials don't help"
    with scenarios {
  play(() => {
    plant = open_plant()
    add_trial(plant.eva, plant.mold_id, Setting(220, 85))
    id = approved(plant, Setting(219, 59))
    expect withdraw_trial(plant, 4) == 0
    add_trial(plant.eva, plant.mold_id, Setting(240, 60))
    preview = plant.eva.send(Server.withdrawals.dependents(plant.mold_id, 1))
    expect preview.map(request => request.id) == [id]
    expect withdraw_trial(plant, 2) == 1 and stage_of(plant.tom, id) is :flagged
  })
}

test "an approval outside the outline stands while one of two twin corners does" with scenarios {
  play(() => {
    plant = open_plant()
    add_trial(plant.eva, plant.mold_id, Setting(240, 60))
    id = approved(plant, Setting(219, 59))
    expect withdraw_trial(plant, 2) == 0
    expect withdraw_trial(plant, 4) == 1 and stage_of(plant.tom, id) is :flagged
  })
}

test "an approval outside the outline doesn't depend on a corner from before or after its time"
    with scenarios {
  play(() => {
    plant = open_plant()
    add_trial(plant.eva, plant.mold_id, Setting(260, 100))
    _ = withdraw_trial(plant, 4)
    add_trial(plant.eva, plant.mold_id, Setting(220, 85))
    id = approved(plant, Setting(219, 59))
    add_trial(plant.eva, plant.mold_id, Setting(200, 100))
    expect [5, 6].map(number => withdraw_trial(plant, number)) == [0, 0]
    expect stage_of(plant.tom, id) is :approved
  })
}

test "an old screen can't approve what the outline no longer covers" with scenarios {
  play(() => {
    plant = open_plant()
    id = plant.ask(Setting(220, 90))
    approval = Server.decisions.decide(look_at(plant.lee, id), :approve, "Fine")
    _ = withdraw_trial(plant, 3)
    expect plant.lee.send(approval) fails e and e.message.contains("outside the current outline")

    // An engineer may, but not while they still think that it's inside.
    expect plant.eva.send(approval) fails e and e.message.contains("Look again")
    expect stage_of(plant.tom, id) is :for_engineer
  })
}

test "a withdrawal takes an engineer, a reason and a trial that stands" with scenarios {
  play(() => {
    plant = open_plant()
    expect plant.lee.send(Server.withdrawals.withdraw(1, 0, "No")) fails e and e.kind is :forbidden
    expect plant.eva.send(Server.withdrawals.withdraw(1, 0, " ")) fails e
      and e.message == "Give a reason, for the record."
    expect withdraw_trial(plant, 4) fails e and e.kind is :not_found
    _ = withdraw_trial(plant, 1)
    expect withdraw_trial(plant, 1) fails e and e.message == "eva has already withdrawn T1."
  })
}

// ## Through the page

test "an engineer is shown what a withdrawal will do, and then it does" with scenarios, test_tabs {
  set_time_limit(2m)
  play(() => {
    plant = open_plant()
    add_trial(plant.eva, plant.mold_id, Setting(220, 80))
    _ = (approved(plant, Setting(220, 70)), approved(plant, Setting(220, 90)))
    expect not plant.lee.open_tab("/molds/1").is_visible("Withdraw T3")

    tab = plant.eva.open_tab("/molds/1")
    tab.click("Withdraw T4")
    expect tab.is_visible("The outline stays as it is.")
    expect tab.is_visible("No approval depends on this trial.")
    tab.click("Keep it")

    smaller = "220.0,384.0 540.0,384.0 380.0,224.0"
    tab.click("Withdraw T3")
    expect tab.attribute(css("dialog .outline"), "points") == smaller
    expect tab.attribute(css(".old-outline"), "points") == "220.0,384.0 540.0,384.0 380.0,64.0"
    expect tab.texts(css(".consequences li")) == ["R2: 220 °C, 90 MPa, for tom"]
    tab.type("Reason", "Wet resin")
    tab.click("Withdraw trial")
    expect tab.is_visible("Withdrew T3, which flagged 1 approval.")
    expect column(tab, 4) == ["Good parts", "Withdrawn", "Good parts", "Good parts"]
    expect column(tab, 5)[1] == "Good parts · Withdrawn by eva: Wet resin"
    expect tab.count(css(".chart .dot")) == 3 and not tab.is_visible("Withdraw T3")
    expect tab.is_visible("R2: 220 °C, 90 MPa. Flagged")
    expect tab.is_visible("R1: 220 °C, 70 MPa. Approved")

    // The chart now fits 60 to 90 MPa, at 10⅔ to each.
    expect drawn_outline(tab) == "166.7,384.0 593.3,384.0 380.0,170.7"
  })
}

test "a technician who is looking at an approval sees it flagged" with scenarios, test_tabs {
  play(() => {
    plant = open_plant()
    tab = plant.tom.open_tab("/requests/{approved(plant, Setting(230, 70))}")
    _ = withdraw_trial(plant, 3)
    expect becomes_true(15s, () => tab.is_visible("Flagged"))
    expect tab.has_text(css(".alert"), "Its approval depended on T3")
    expect tab.texts(css(".history p")).last() == "eva withdrew T3, which flagged the approval"
    expect tab.has_text(css(".verdict"), "The nearest good trial is T2")
  })
}

test "a shift lead whose click arrives after a withdrawal is told why not"
    with scenarios, test_tabs {
  play(() => {
    plant = open_plant()
    id = plant.ask(Setting(220, 90))
    tab = plant.lee.open_tab("/requests/{id}")
    tab.set_network(:late_request(2s))
    tab.click("Approve")
    _ = withdraw_trial(plant, 3)
    tab.set_network(:ok)
    expect becomes_true(15s, () => tab.is_visible("Waiting for an engineer"))
    wait(3s)
    expect tab.has_text(css("[role=alert]"), "outside the current outline")
    expect stage_of(plant.tom, id) is :for_engineer and not tab.is_visible("Approve")
  })
}

test "withdrawing a bad trial takes its cross away, and leaves the outline out of its preview"
    with scenarios, test_tabs {
  play(() => {
    plant = open_plant()
    add_trial(plant.eva, plant.mold_id, Setting(220, 80), :flash)
    tab = plant.eva.open_tab("/molds/1")
    expect tab.count(css(".chart .cross")) == 1
    tab.click("Withdraw T4")
    expect tab.count(css("dialog figure")) == 0
    expect tab.is_visible("No approval depends on this trial.")

    tab.type("Reason", "Wet resin")
    tab.click("Withdraw trial")
    expect tab.count(css(".chart .cross")) == 0
    expect [1, 4, 5].map(number => column(tab, number)[0])
      == ["T4", "Withdrawn", "Flash · Withdrawn by eva: Wet resin"]
  })
}

// ## A good trial that outweighed a bad one

test "withdrawing the good trial that outweighed a bad one stops the run"
    with scenarios, test_tabs {
  set_time_limit(2m)
  play(() => {
    plant = open_plant()
    add_trial(plant.eva, plant.mold_id, Setting(220, 80))
    id = plant.ask(Setting(220, 80))
    choose(plant.lee, id, :approve, "")
    _ = start_run(plant.tom, id)
    add_trial(plant.eva, plant.mold_id, Setting(221, 80), :burn_marks)
    expect stage_of(plant.tom, id) is :approved

    tab = plant.eva.open_tab("/molds/1")
    tab.click("Withdraw T4")
    expect tab.texts(css(".consequences :is(strong, li)")) == [
      "This will stop Run 1, at 220 °C, 80 MPa",
      "This will flag 1 approval",
      "R1: 220 °C, 80 MPa, for tom",
    ]

    tab.type("Reason", "Wet resin")
    tab.click("Withdraw trial")
    kill()
    start([])
    tab.visit("/molds/1")
    expect shown_status(tab)
      == ["Stop", "220 °C, 80 MPa", "R1 is flagged, since T4 was withdrawn: Wet resin"]
    tab.visit("/requests/1")
    expect tab.is_visible("T5, at 221 °C, 80 MPa: Burn marks.")

    expect choose(plant.lee, id, :approve, "") fails e and e.message.contains("Give a reason")
    choose(plant.lee, id, :approve, "The vent was blocked")
    kill()
    start([])
    tab.visit("/molds/1")
    expect shown_status(tab) == ["Running", "220 °C, 80 MPa"]
  })
}

test "a withdrawal flags for a bad trial that now ties, but not one that's farther or was nearest"
    with scenarios {
  play(() => {
    plant = open_plant()
    add_trial(plant.eva, plant.mold_id, Setting(220, 80))
    add_trial(plant.eva, plant.mold_id, Setting(220, 70), :flash)
    ids = [85, 86, 72].map(pressure => plant.ask(Setting(220, pressure)))
    for id in ids { choose(plant.lee, id, :approve) }
    expect withdraw_trial(plant, 4) == 1
      and stages_of(plant, ids) == [:flagged, :approved, :approved]
    expect withdraw_trial(plant, 5) == 0
      and stages_of(plant, ids) == [:flagged, :approved, :approved]
  })
}

test "a withdrawal flags for a second bad trial too, and only once for two reasons" with scenarios {
  play(() => {
    plant = open_plant()
    add_trial(plant.eva, plant.mold_id, Setting(220, 80))
    add_trial(plant.eva, plant.mold_id, Setting(220, 78), :flash)
    first = plant.ask(Setting(220, 78))
    choose(plant.lee, first, :approve)
    add_trial(plant.eva, plant.mold_id, Setting(220, 85), :burn_marks)
    expect stage_of(plant.tom, first) is :approved
    expect withdraw_trial(plant, 4) == 1

    // Without T3, this is outside the outline, and nearest to a bad trial.
    second = plant.ask(Setting(220, 98))
    choose(plant.lee, second, :approve, "")
    expect withdraw_trial(plant, 3) == 1
    expect statuses(plant.tom, first) is [:approved(_), :flagged(:withdrawal(3))]
    expect statuses(plant.tom, second) is [:approved(_), :flagged(:withdrawal(2))]
  })
}

test "an approval that had no good trial to go by can come to depend on one"
    with scenarios, test_tabs {
  play(() => {
    first = open_plant()
    plant = first.at(add_mold(first.eva, "M-2"))
    id = approved(plant, Setting(220, 80))
    add_trial(plant.eva, plant.mold_id, Setting(220, 81))
    add_trial(plant.eva, plant.mold_id, Setting(300, 200), :flash)
    expect stage_of(plant.tom, id) is :approved

    tab = plant.eva.open_tab("/molds/2")
    tab.click("Withdraw T1")
    expect tab.texts(css(".consequences li")) == ["R1: 220 °C, 80 MPa, for tom"]
    tab.type("Reason", "Wet resin")
    tab.click("Withdraw trial")

    tab.visit("/requests/1")
    expect tab.has_text(css(".alert"), "Its approval depended on T1, which has been withdrawn")
    expect tab.texts(css(".verdict.caution p")) == ["T2, at 300 °C, 200 MPa: Flash."]
    expect tab.texts(css(".history p")) == [
      "tom asked for it",
      "eva approved it with no good trial to go by",
      "eva withdrew T1, which flagged the approval",
    ]
  })
}
