import server/access_test { Customer }
import server/scenarios { Reply, anonymous, checkpoint }
import server/two_worlds
import ../share/setting { Setting }
import ./account
import ./decisions
import ./main { play }
import ./people
import ./requests
import ./reset
import ./scenes/accounts { invited, mailed_code, signed_in }
import ./scenes/plant {
  Plant, add_trial, add_triangle, choose, end_run, look_at, open_plant, start_run,
}
import ./trials
import ./withdrawals

// This fails if a visitor, a leaver or a role can use what isn't for them. It finds each export by
// itself. The whole plant works on the same molds, so those are listed as shared.
test "each route keeps users apart" with scenarios {
  set_time_limit(5m)
  access_test.run(play, set_up_users, [
    :shared("/_calls/account/join"),
    :shared("/_calls/reset/*"),
    :shared("/_calls/board/*"),
    :shared("/_calls/contact/pulse"),
    :shared("/_calls/copies/*"),
    :shared("/_calls/molds/*"),
    :shared("/_calls/trials/*"),
    :shared("/_calls/withdrawals/*"),
    :shared("/_calls/decisions/decide"),
    :shared("/_calls/request_log/search"),
    :shared("/_calls/requests/ask"),
    :shared("/_calls/requests/one"),
    :shared("/_calls/requests/on_chart"),
    :shared("/_calls/run_log/*"),
    :shared("/_calls/runs/*"),
  ])
}

// The test above lets a `:shared` route send anything. This one plays a scene twice, changing only
// a secret, and fails if any route then sends an outsider something different.
test "only an admin can tell what someone's email address is" with scenarios {
  set_time_limit(5m)
  two_worlds.run(play, worlds => {
    (admin, (bo, _)) = (signed_in("admin"), invited("bo", :engineer))
    _ = worlds.secretly_either(
      owner: admin,
      outsiders: [bo, anonymous()],
      () => admin.post_call(Server.people.invite("Ann", "ann@example.com", :technician)),
      () => admin.post_call(Server.people.invite("Ann", "amy@example.com", :technician)),
    )

    for person in admin.send(Server.people.list()).filter(it => it.is_invited) {
      _ = bo.post_call(Server.people.withdraw(person.id))
      _ = anonymous().post_call(Server.people.withdraw(person.id))
    }
  })
}

// Signs in, and leaves this person's name on a trial, a withdrawal, a flag, a request, a decision
// and a run.
fn work_as(address: Str, plant: Plant) -> Reply {
  since = checkpoint()
  signed_in("admin").send(Server.people.invite("Ann", "{address}@example.com", :engineer))
  anonymous().send(Server.reset.set_password(mailed_code(address, since), "a-password"))
  ann = signed_in(address)
  add_trial(ann, plant.mold_id, Setting(220, 70))
  choose(ann, 1, :approve)
  choose(ann, 2, :decline)
  end_run(ann, start_run(ann, 1), :good, 100, 0)
  _ = start_run(ann, 1)
  _ = ann.send(Server.withdrawals.withdraw(plant.mold_id, 2, "The gauge was off"))
  ann.post_call(Server.requests.ask(plant.mold_id, Setting(210, 62), ""))
}

test "what someone signs doesn't give their email address away" with scenarios {
  set_time_limit(5m)

  // The outsiders would repeat her own sign-in, password and all, so the scene tries a wrong one.
  two_worlds.run(play, except: ["POST /_calls/account/sign_in"], worlds => {
    plant = open_plant()
    _ = (plant.ask(Setting(220, 90)), plant.ask(Setting(220, 65)))
    _ = worlds.secretly_either(
      owner: signed_in("admin"),
      outsiders: [copy plant.eva, copy plant.tom, anonymous()],
      () => work_as("ann", plant),
      () => work_as("amy", plant),
    )

    _ = anonymous().post_call(Server.account.sign_in("ann@example.com", "a-wrong-guess"))
    for person in signed_in("admin").send(Server.people.list()).filter(it => it.name == "Ann") {
      for outsider in [copy plant.eva, copy plant.tom, anonymous()] {
        _ = outsider.post_call(Server.people.withdraw(person.id))
      }
    }

    // These refusals name her.
    _ = plant.eva.post_call(Server.decisions.decide(look_at(plant.eva, 2), :approve, ""))
    _ = plant.eva.post_call(Server.withdrawals.withdraw(plant.mold_id, 2, "Again"))
  })
}

// What each role may not use. What it may use follows `except`, so a route that's added later is
// refused until it's listed.
const above_shift_leads = "/_calls/copies/* /_calls/molds/* /_calls/trials/* /_calls/withdrawals/* except /_calls/molds/list /_calls/molds/one"

// This is called for each of two users, on one server. If the test can't make an export work, it
// prints a line to add here, and a release waits for that.
fn set_up_users(name: Str) -> Customer {
  (technician, signed_out, admin) = (invited(name).0, invited("old-{name}").0, signed_in("admin"))
  expect signed_out.post("/_calls/sign_out", "").status() == 204
  (lead, _) = invited("lead-{name}", :shift_lead)
  (engineer, _) = invited("engineer-{name}", :engineer)
  (leaver, leaver_id) = invited("left-{name}", :engineer)

  // The test can't make up a decision by itself, since that takes a request by someone else.
  mold_id = add_triangle(engineer, name)
  request_id = technician.send(Server.requests.ask(mold_id, Setting(220, 80), ""))
  choose(lead, request_id, :approve)
  run_id = start_run(technician, request_id)
  end_run(technician, run_id, :good, 100, 0)
  _ = engineer.send(Server.trials.record_run(run_id, ""))
  choose(lead, request_id, :revoke)
  Customer {
    people: [engineer, copy lead, copy technician],
    staff: [copy admin],
    staff_only: ["/_calls/people/*"],
    refused: [
      (signed_out, "/_calls/account/me"),
      (copy technician, above_shift_leads),
      (technician, "/_calls/decisions/*"),
      (lead, above_shift_leads),
    ],
    leavers: [(leaver, admin.new_call(Server.people.set_disabled(leaver_id, true)))],
  }
}
