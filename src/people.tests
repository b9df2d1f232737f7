import test_tabs { open_tab }
import server/scenarios { anonymous, checkpoint, stored_rows }
import ./account
import ./main { play }
import ./people
import ./reset
import ./helpers/accounts {
  departure_of, id_of, invited, joined, person_named, set_profile, signed_in,
}
import ./helpers/emails { mailed_code }

test "an admin invites someone as a planner, demotes them, and disables them"
    with scenarios, test_tabs {
  play(() => {
    (office, since) = (signed_in("admin").open_tab("/account"), checkpoint())
    office.click("People")
    office.type("Their name", "ann")
    office.type("Their email", "ann@example.com")
    office.type("Their role", "planner")
    office.click("Invite")
    anonymous().send(Server.reset.set_password(mailed_code("ann", since), "a-password"))

    ann = signed_in("ann")
    expect ann.send(Server.people.list()).size == 2
    office.click("Make ann@example.com designer")
    expect ann.send(Server.people.list()) fails e and e.kind is :forbidden
    office.click("Disable ann@example.com")
    expect ann.send(Server.people.list()) fails e and e.kind is :signed_out
  })
}

test "planners can't give a role, or change their equals or an admin" with scenarios {
  play(() => {
    ((ann, _), _) = (invited("ann", :planner), invited("bo", :planner))
    inviting = Server.people.invite("cy", "cy@example.com", :planner)
    expect ann.send(inviting) fails e and e.kind is :forbidden
    for person in ann.send(Server.people.list()) {
      leaving = Seen.of(Departure { account_id: person.id, commitments: [] })
      expect ann.send(Server.people.disable(leaving)) fails e and e.kind is :forbidden
      expect ann.send(Server.people.enable(person.id)) fails e and e.kind is :forbidden
    }
  })
}

test "an admin can disable another, even the first, but not themselves" with scenarios {
  play(() => {
    ((ann, _), first) = (invited("ann", :admin), signed_in("admin"))
    ann.send(Server.people.disable(departure_of(ann, "admin")))
    expect first.send(Server.people.list()) fails e and e.kind is :signed_out
    expect ann.send(Server.people.disable(departure_of(ann, "ann"))) fails e
      and e.kind is :forbidden
  })
}

test "nothing that the mill does changes the name or contact details of someone who has joined"
    with scenarios {
  play(() => {
    (admin, (planner, _)) = (signed_in("admin"), invited("pat", :planner))
    di = if each(true, false) { joined("di") } else { invited("di").0 }
    profile = account.Profile { name: "Di", contact: "07700 900123" }
    _ = set_profile(di, profile.name, contact: profile.contact)
    (id, saved) = (id_of(admin, "di"), stored_rows("profiles"))
    expect saved.any(row => row.value.contains("07700 900123"))

    for (staff, call, status) in [
      (copy planner, Server.people.invite("Zed", "di@example.com", :designer), 409),
      (copy planner, Server.people.withdraw(id), 409),
      (copy admin, Server.people.disable(departure_of(admin, "di")), 200),
      (copy admin, Server.people.enable(id), 200),
      (copy admin, Server.people.set_role(id, :planner), 200),
    ] {
      expect staff.post_call(call).status() == status
      expect stored_rows("profiles") == saved
    }

    expect signed_in("di").send(Server.account.my_profile()) == profile
  })
}

test "the mill can invite again, or delete, someone who hasn't accepted" with scenarios {
  play(() => {
    (planner, _) = invited("pat", :planner)
    for name in ["Ed", "Zed"] {
      planner.send(Server.people.invite(name, "ed@example.com", :designer))
      expect person_named(planner, "ed").name == name
    }

    planner.send(Server.people.withdraw(id_of(planner, "ed")))
    expect planner.send(Server.people.list()).size == 2 and stored_rows("profiles").size == 2
  })
}
