import test_tabs { css }
import server/scenarios { anonymous, checkpoint }
import ./account
import ./main { play }
import ./people
import ./reset
import ./scenes/accounts { id_of, invited, mailed_code, signed_in }

test "an admin invites someone as an engineer, demotes them, and disables them"
    with scenarios, test_tabs {
  play(() => {
    (office, since) = (signed_in("admin").open_tab("/account"), checkpoint())
    office.click("People")
    office.type("Their name", "ann")
    office.type("Their email", "ann@example.com")
    office.type("Their role", "engineer")
    office.click("Invite")
    anonymous().send(Server.reset.set_password(mailed_code("ann", since), "a-password"))

    ann = signed_in("ann")
    expect ann.send(Server.account.me()).role is :engineer
    office.click("Change ann@example.com")
    office.click("Make technician")
    expect office.texts(css("tbody td:nth-child(3)")) == ["Admin", "Technician"]
    expect ann.send(Server.account.me()).role is :technician
    office.click("Change ann@example.com")
    office.click("Disable account")
    expect ann.send(Server.people.list()) fails e and e.kind is :signed_out
  })
}

test "an engineer can't invite anyone, give a role or disable an account" with scenarios {
  play(() => {
    ((ann, _), _) = (invited("ann", :engineer), invited("bo"))
    inviting = Server.people.invite("cy", "cy@example.com", :technician)
    expect ann.send(inviting) fails e and e.kind is :forbidden
    for person in signed_in("admin").send(Server.people.list()) {
      expect ann.send(Server.people.set_role(person.id, :admin)) fails e and e.kind is :forbidden
      expect ann.send(Server.people.set_disabled(person.id, true)) fails e and e.kind is :forbidden
    }
  })
}

test "an admin can disable another, even the first, but not themselves" with scenarios {
  play(() => {
    ((ann, ann_id), first) = (invited("ann", :admin), signed_in("admin"))
    ann.send(Server.people.set_disabled(id_of(ann, "admin"), true))
    expect first.send(Server.people.list()) fails e and e.kind is :signed_out
    expect ann.send(Server.people.set_disabled(ann_id, true)) fails e and e.kind is :forbidden
  })
}
