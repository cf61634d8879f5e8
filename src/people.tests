import test_tabs { BrowserTab }
import server/scenarios { TestClient, anonymous, checkpoint, wait }
import ./account { mailed_code, signed_in }
import ./helpers/actions { id_of, inviting, rename, seen_person }
import ./main { play }
import ./people
import ./reset
import ./roles { Role }

// Returns someone whom the admin has invited, and their account's id.
pub fn invited(name: Str, role: Role = :student) -> (TestClient, Text) {
  (admin, since) = (signed_in("admin"), checkpoint())
  admin.send(inviting(name, "{name}@example.com", role))
  anonymous().send(Server.reset.set_password(mailed_code(name, since), "a-password"))
  (signed_in(name), id_of(admin, name))
}

test "an admin invites someone as a teacher, demotes them, and disables them"
    with scenarios, test_tabs {
  play(() => {
    (office, since) = (signed_in("admin").open_tab("/account"), checkpoint())
    office.click("People")
    office.type("Their name", "ann")
    office.type("Their email", "ann@example.com")
    office.type("Their role", "teacher")
    office.click("Invite")
    anonymous().send(Server.reset.set_password(mailed_code("ann", since), "a-password"))

    ann = signed_in("ann")
    expect ann.send(Server.people.list()).size == 2
    office.click("Change ann@example.com")
    office.click("Make student")
    expect ann.send(Server.people.list()) fails e and e.kind is :forbidden
    office.click("Change ann@example.com")
    office.click("Disable")
    expect ann.send(Server.people.list()) fails e and e.kind is :signed_out
  })
}

test "a teacher can't give a role, or change their equals or an admin" with scenarios {
  play(() => {
    ((ann, _), _) = (invited("ann", :teacher), invited("bo", :teacher))
    expect ann.send(inviting("cy", "cy@example.com", :teacher)) fails e and e.kind is :forbidden
    for person in ann.send(Server.people.list()) {
      expect ann.send(Server.people.set_disabled(Seen.of(person.standing), true)) fails e
        and e.kind is :forbidden
    }

    (_, student_id) = invited("di")
    for role in Role.all {
      expect ann.send(Server.people.set_role(seen_person(ann, student_id), role)) fails e
        and e.kind is :forbidden
    }
  })
}

test "an admin can disable another, even the first, but not themselves" with scenarios {
  play(() => {
    ((ann, ann_id), first) = (invited("ann", :admin), signed_in("admin"))
    ann.send(Server.people.set_disabled(seen_person(ann, id_of(ann, "admin")), true))
    expect first.send(Server.people.list()) fails e and e.kind is :signed_out
    expect ann.send(Server.people.set_disabled(seen_person(ann, ann_id), true)) fails e
      and e.kind is :forbidden
  })
}

// A notebook can't be opened if its student has no name, and only `withdraw` removes one.
test "an invitation can be withdrawn, but not once it's been accepted" with scenarios {
  play(() => {
    (admin, (ann, ann_id)) = (signed_in("admin"), invited("ann"))
    admin.send(inviting("bo", "bo@example.com", :student))
    admin.send(Server.people.withdraw(seen_person(admin, id_of(admin, "bo"))))
    expect admin.send(Server.people.withdraw(seen_person(admin, ann_id))) fails e
      and e.kind is :invalid
    expect admin.send(Server.people.list()).map(it => it.name) == ["Admin", "ann"]
    expect ann.send(Server.account.my_name()) == "ann"
  })
}

// ## A decision that's held up

fn decide(tab: BrowserTab, decision: Str) {
  tab.click("Change ann@example.com")
  tab.click(decision)
}

test "a promotion that arrives late doesn't undo a newer demotion" with scenarios, test_tabs {
  play(() => {
    (admin, (ann, _)) = (signed_in("admin"), invited("ann"))
    (phone, laptop) = (admin.open_tab("/people"), admin.open_tab("/people"))
    phone.set_network(:late_request(20s))
    decide(phone, "Make teacher")
    for decision in ["Make teacher", "Make student"] { decide(laptop, decision) }
    wait(1m)
    expect not ann.send(Server.account.is_teacher())
  })
}

test "no decision about a person that arrives late undoes newer ones" with scenarios, test_tabs {
  play(() => {
    (admin, _) = (signed_in("admin"), invited("ann"))
    (phone, laptop) = (admin.open_tab("/people"), admin.open_tab("/people"))
    (one, other) =
      each(("Make teacher", "Make student"), ("Make admin", "Make student"), ("Disable", "Enable"))
    (late, newer) = each((one, other), (other, one))
    if late == other { decide(laptop, one) }
    wait(5s)
    phone.set_network(:late_request(20s))
    decide(phone, late)
    for decision in [late, newer] { decide(laptop, decision) }
    decided = admin.send(Server.people.list())
    wait(1m)
    expect admin.send(Server.people.list()) == decided
  })
}

test "nobody keeps from being disabled by changing their name" with scenarios {
  play(() => {
    (admin, (ann, id)) = (signed_in("admin"), invited("ann"))
    seen = seen_person(admin, id)
    rename(ann, "Anne")
    admin.send(Server.people.set_disabled(seen, true))
    expect ann.send(Server.account.my_name()) fails e and e.kind is :signed_out
  })
}
