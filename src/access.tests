import server/access_test { Customer }
import server/scenarios { anonymous }
import server/two_worlds
import ../share/setting { Setting }
import ./account { joined, signed_in }
import ./decisions { choose }
import ./main { play }
import ./people { invited }
import ./trials { add_triangle }
import ./requests

// This fails if a visitor, a leaver or a role can use what isn't for them. It finds each export by
// itself. The whole plant works on the same molds, so those are listed as shared.
test "each route keeps users apart" with scenarios {
  set_time_limit(5m)
  access_test.run(play, set_up_users, [
    :shared("/_calls/account/join"),
    :shared("/_calls/reset/*"),
    :shared("/_calls/board/*"),
    :shared("/_calls/molds/*"),
    :shared("/_calls/trials/*"),
    :shared("/_calls/withdrawals/*"),
    :shared("/_calls/decisions/decide"),
    :shared("/_calls/request_log/search"),
    :shared("/_calls/requests/ask"),
    :shared("/_calls/requests/one"),
    :shared("/_calls/requests/on_chart"),
  ])
}

// The test above lets a `:shared` route send anything. This one plays a scene twice, changing only
// a secret, and fails if any route then sends an outsider something different.
test "only an admin can tell what someone's email address is" with scenarios {
  set_time_limit(5m)
  two_worlds.run(play, worlds => {
    (admin, (bo, _)) = (signed_in("admin"), invited("bo", :engineer))
    _ = worlds.secretly_either(
      owner: admin,
      outsiders: [bo, anonymous()],
      () => admin.post_call(Server.people.invite("Ann", "ann@example.com", :technician)),
      () => admin.post_call(Server.people.invite("Ann", "amy@example.com", :technician)),
    )

    for person in admin.send(Server.people.list()).filter(it => it.is_invited) {
      _ = bo.post_call(Server.people.withdraw(person.id))
      _ = anonymous().post_call(Server.people.withdraw(person.id))
    }
  })
}

// What each role may not use. What it may use follows `except`, so a route that's added later is
// refused until it's listed.
const above_shift_leads = "/_calls/molds/* /_calls/trials/* /_calls/withdrawals/* except /_calls/molds/list /_calls/molds/one"

// This is called for each of two users, on one server. If the test can't make an export work, it
// prints a line to add here, and a release waits for that.
fn set_up_users(name: Str) -> Customer {
  (technician, signed_out, admin) = (joined(name), joined("old-{name}"), signed_in("admin"))
  expect signed_out.post("/_calls/sign_out", "").status() == 204
  (lead, _) = invited("lead-{name}", :shift_lead)
  (engineer, _) = invited("engineer-{name}", :engineer)
  (leaver, leaver_id) = invited("left-{name}", :engineer)

  // The test can't make up a decision by itself, since that takes a request by someone else.
  mold_id = add_triangle(engineer, name)
  request_id = technician.send(Server.requests.ask(mold_id, Setting(220, 80), ""))
  choose(lead, request_id, :approve)
  choose(lead, request_id, :revoke)
  Customer {
    people: [engineer, copy lead, copy technician],
    staff: [copy admin],
    staff_only: ["/_calls/people/*"],
    refused: [
      (signed_out, "/_calls/account/me"),
      (copy technician, above_shift_leads),
      (technician, "/_calls/decisions/*"),
      (lead, above_shift_leads),
    ],
    leavers: [(leaver, admin.new_call(Server.people.set_disabled(leaver_id, true)))],
  }
}
