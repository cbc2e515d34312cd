import test_tabs { css }
import server/scenarios { becomes_true, wait }
import ../share/setting { Setting }
import ./main { play }
import ./people
import ./requests
import ./scenes/accounts { invited, signed_in }
import ./scenes/plant {
  add_trial, approved, choose, look_at, open_plant, stage_of, statuses, withdraw_trial,
}

test "a shift lead approves a point on the outline, but not one step past it" with scenarios {
  play(() => {
    plant = open_plant()
    (on_edge, past_it) = (plant.ask(Setting(210, 80)), plant.ask(Setting(210, 81)))
    choose(plant.lee, on_edge, :approve, "")
    expect stage_of(plant.tom, on_edge) is :approved
    expect choose(plant.lee, past_it, each(:approve, :decline)) fails e
      and e.message
        == "This setting is outside the current outline, so only an engineer can decide it."
    expect stage_of(plant.tom, past_it) is :for_engineer
  })
}

test "a shift lead can't get an approval by saying that the point is inside" with scenarios {
  play(() => {
    plant = open_plant()
    id = plant.ask(Setting(250, 60))
    forged = Seen.of(Situation {
      id,
      step_count: 0,
      placement: :inside,
      bad_neighbor: none,
      rejection_count: 0,
    })

    expect plant.lee.send(Server.decisions.decide(forged, :approve, "Fine")) fails e
      and e.kind is :forbidden
  })
}

test "a technician decides nothing, and nobody decides their own request" with scenarios {
  play(() => {
    plant = open_plant()
    person = each(copy plant.lee, copy plant.eva)
    id = person.send(Server.requests.ask(plant.mold_id, Setting(220, 80), ""))
    expect choose(plant.tom, id, :approve) fails e and e.message.contains("Only a shift lead")
    expect choose(person, id, :approve) fails e and e.message.contains("your own request")
    expect plant.tom.send(Server.requests.one(id)).choices.is_empty()
    expect person.send(Server.requests.one(id)).choices.is_empty()
  })
}

test "declining, revoking and approving outside the outline each need a reason" with scenarios {
  play(() => {
    plant = open_plant()
    (inside, outside) = (plant.ask(Setting(220, 80)), plant.ask(Setting(250, 60)))
    expect choose(plant.eva, outside, :approve, " ") fails e and e.message.contains("Give a reason")
    expect choose(plant.lee, inside, :decline, "") fails e and e.message.contains("Give a reason")
    choose(plant.lee, inside, :approve, "")
    expect choose(plant.lee, inside, :revoke, "") fails e and e.message.contains("Give a reason")
  })
}

test "an engineer's approval doesn't widen the outline, and a shift lead can't revoke it"
    with scenarios {
  play(() => {
    plant = open_plant()
    id = plant.ask(Setting(250, 60))
    choose(plant.eva, id, :approve)
    expect stage_of(plant.tom, plant.ask(Setting(245, 60))) is :for_engineer
    expect choose(plant.lee, id, :revoke) fails e and e.kind is :forbidden
    choose(plant.eva, id, :revoke)
    expect choose(plant.eva, id, :approve) fails e
      and e.message == "eva has already revoked this approval."
  })
}

test "a decision is refused if a bad trial has turned up beside the point" with scenarios {
  play(() => {
    plant = open_plant()
    id = plant.ask(Setting(220, 80))
    seen = look_at(plant.lee, id)
    add_trial(plant.eva, plant.mold_id, Setting(220, 80), :flash)
    expect plant.lee.send(Server.decisions.decide(seen, :approve, "")) fails e
      and e.message == has_changed
    choose(plant.lee, id, :approve)
  })
}

test "an approval outside the outline is refused if another trial has become the nearest"
    with scenarios {
  play(() => {
    plant = open_plant()
    id = plant.ask(Setting(250, 60))
    seen = look_at(plant.eva, id)
    expect seen.value.placement == :outside(1)

    // T2 gives way to a nearer trial, or to a farther one.
    is_withdrawn = each(false, true)
    if is_withdrawn {
      _ = withdraw_trial(plant, 2)
    } else {
      add_trial(plant.eva, plant.mold_id, Setting(245, 60))
    }

    expect plant.eva.send(Server.decisions.decide(seen, :approve, "Close to T2")) fails e
      and e.message == has_changed
    expect statuses(plant.tom, id).is_empty()
    choose(plant.eva, id, :approve)
    expect statuses(plant.tom, id) is [:approved(:outside(nearest, _, _))]
      and nearest == if is_withdrawn { 0 } else { 3 }
  })
}

test "a screen from before an approval and its flag is refused, though the point is still inside"
    with scenarios {
  play(() => {
    plant = open_plant()
    id = plant.ask(Setting(220, 90))
    seen = look_at(plant.lee, id)
    choose(plant.eva, id, :approve)
    add_trial(plant.eva, plant.mold_id, Setting(220, 110))
    expect withdraw_trial(plant, 3) == 1
    expect look_at(plant.lee, id).value.placement is :inside
    expect plant.lee.send(Server.decisions.decide(seen, :approve, "")) fails e
      and e.message == has_changed
    expect stage_of(plant.tom, id) is :flagged
  })
}

test "a trial that changes nothing about a request doesn't hold up its decision" with scenarios {
  play(() => {
    plant = open_plant()
    id = plant.ask(Setting(220, 90))
    seen = look_at(plant.lee, id)
    add_trial(plant.eva, plant.mold_id, Setting(260, 60), each(:good, :flash))
    plant.lee.send(Server.decisions.decide(seen, :approve, ""))
    expect statuses(plant.tom, id) == [:approved(:outline(4))]
  })
}

test "a shift lead who has been demoted can't approve from an old screen" with scenarios {
  play(() => {
    (plant, (max, max_id)) = (open_plant(), invited("max", :shift_lead))
    seen = look_at(max, plant.ask(Setting(220, 80)))
    signed_in("admin").send(Server.people.set_role(max_id, :technician))
    expect max.send(Server.decisions.decide(seen, :approve, "")) fails e and e.kind is :forbidden
  })
}

test "a decision that doesn't fit the request is refused, even with a reason" with scenarios {
  play(() => {
    plant = open_plant()
    (id, canceled) = (plant.ask(Setting(220, 80)), plant.ask(Setting(220, 70)))
    expect choose(plant.eva, id, :revoke) fails e
      and e.message == "This request hasn't been approved."

    choose(plant.lee, id, :approve)
    expect choose(plant.eva, id, :approve) fails e
      and e.message == "lee has already approved this request."

    plant.tom.send(Server.requests.cancel(canceled))
    expect choose(plant.eva, canceled, :approve) fails e
      and e.message == "tom has canceled this request."

    expect withdraw_trial(plant, 3) == 1
    expect choose(plant.eva, id, :decline) fails e
      and e.message == "This approval has been flagged. Approve it again, or revoke it."
  })
}

// ## Through the page

test "a shift lead approves a request, and the technician sees it" with scenarios, test_tabs {
  play(() => {
    plant = open_plant()
    address = "/requests/{plant.ask(Setting(220, 80))}"
    (toms, lees) = (plant.tom.open_tab(address), plant.lee.open_tab(address))
    expect not toms.is_visible("Approve")
    lees.set_network(each(:ok, :lost_reply(1)))
    lees.click("Approve")
    expect becomes_true(45s, () => toms.is_visible("Approved") and lees.is_visible("Approved"))
    expect toms.texts(css(".history p"))
      == ["tom asked for it", "lee approved it, inside the outline"]
  })
}

test "a request outside the outline offers buttons only to an engineer" with scenarios, test_tabs {
  play(() => {
    plant = open_plant()
    address = "/requests/{plant.ask(Setting(250, 60))}"
    lees = plant.lee.open_tab(address)
    expect lees.count(css("form")) == 0 and lees.screen().contains("only an engineer can decide it")

    evas = plant.eva.open_tab(address)
    (button, step) = each(
      ("Approve anyway", "eva approved it outside the outline, near T2"),
      ("Decline", "eva declined it"),
    )

    evas.click(button)
    expect evas.is_visible("Give a reason, for the record.")
    evas.type("Reason", "See the resin's data sheet")
    evas.click(button)
    expect evas.texts(css(".history p")) == ["tom asked for it", step]
    expect evas.texts(css(".history blockquote")) == ["Short shots", "See the resin's data sheet"]
  })
}

test "the slower of two people is told who decided first" with scenarios, test_tabs {
  play(() => {
    plant = open_plant()
    id = plant.ask(Setting(220, 80))
    tab = plant.lee.open_tab("/requests/{id}")
    tab.set_network(:late_request(2s))
    tab.click("Approve")
    choose(plant.eva, id, :decline)
    expect becomes_true(10s, () => tab.screen().contains("eva has already declined this request."))
  })
}

test "a press is stopped once if the nearest trial has changed under an engineer's eyes"
    with scenarios, test_tabs {
  play(() => {
    plant = open_plant()
    id = plant.ask(Setting(250, 60))
    tab = plant.eva.open_tab("/requests/{id}")
    tab.type("Reason", "Close to T2")
    add_trial(plant.eva, plant.mold_id, Setting(245, 60))
    expect becomes_true(15s, () => tab.has_text(css(".verdict"), "The nearest good trial is T4"))

    tab.click("Approve anyway")
    expect statuses(plant.tom, id).is_empty() and tab.has_text(css("[role=alert]"), "changed")
    tab.click("Approve anyway")
    expect statuses(plant.tom, id) is [:approved(:outside(3, 4, _))]
  })
}

test "the history says when each step was taken" with scenarios, test_tabs {
  play(() => {
    plant = open_plant()
    id = plant.ask(Setting(220, 80))
    wait(3h)
    choose(plant.lee, id, :approve)
    tab = plant.eva.open_tab("/requests/{id}")
    wait(1h)
    tab.type("Reason to revoke it", "Wrong mold")
    tab.click("Revoke")
    expect tab.texts(css(".history small"))
      == ["Mar 1, 2027, 9:00 AM", "Mar 1, 2027, 12:00 PM", "Mar 1, 2027, 1:00 PM"]
    expect tab.is_visible("Revoked") and tab.count(css("form")) == 0
  })
}

test "a mold's chart has its ten newest approvals" with scenarios {
  play(() => {
    plant = open_plant()
    for pressure in 61..=72 {
      choose(plant.lee, plant.ask(Setting(220, pressure)), :approve)
    }

    charted = plant.tom.send(Server.requests.on_chart(plant.mold_id))
    expect charted.map(request => request.id) == [12, 11, 10, 9, 8, 7, 6, 5, 4, 3]
  })
}
