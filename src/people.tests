import test_tabs { css }
import server/scenarios { TestClient, anonymous, checkpoint, wait }
import ./account { mailed_code, signed_in }
import ./helpers/actions { id_of, inviting, seen_person }
import ./helpers/people_screen { badges_of, choose, fill_in, has_notice, invite_by_form }
import ./main { play }
import ./people
import ./reset
import ./roles { Role }

// Returns someone whom the admin has invited, and their account's id.
pub fn invited(name: Str, role: Role = :student) -> (TestClient, Text) {
  (admin, since) = (signed_in("admin"), checkpoint())
  admin.send(inviting(name, "{name}@example.com", role))
  anonymous().send(Server.reset.set_password(mailed_code(name, since), "a-password"))
  (signed_in(name), id_of(admin, name))
}

test "an admin invites someone as a teacher, demotes them, and disables them"
    with scenarios, test_tabs {
  play(() => {
    (office, since) = (signed_in("admin").open_tab("/account"), checkpoint())
    office.click("People")
    invite_by_form(office, "ann", :teacher)
    anonymous().send(Server.reset.set_password(mailed_code("ann", since), "a-password"))

    ann = signed_in("ann")
    expect ann.send(Server.people.list()).size == 2
    choose(office, "Make student", "ann")
    expect ann.send(Server.people.list()) fails e and e.kind is :forbidden
    choose(office, "Disable", "ann")
    expect ann.send(Server.people.list()) fails e and e.kind is :signed_out
  })
}

test "a teacher can't give a role, or change their equals or an admin" with scenarios {
  play(() => {
    ((ann, _), _) = (invited("ann", :teacher), invited("bo", :teacher))
    expect ann.send(inviting("cy", "cy@example.com", :teacher)) fails e and e.kind is :forbidden
    for person in ann.send(Server.people.list()) {
      expect ann.send(Server.people.set_disabled(Seen.of(person.standing), true)) fails e
        and e.kind is :forbidden
    }

    (_, student_id) = invited("di")
    for role in Role.all {
      expect ann.send(Server.people.set_role(seen_person(ann, student_id), role)) fails e
        and e.kind is :forbidden
    }
  })
}

test "an admin can disable another, even the first, but not themselves" with scenarios {
  play(() => {
    ((ann, ann_id), first) = (invited("ann", :admin), signed_in("admin"))
    ann.send(Server.people.set_disabled(seen_person(ann, id_of(ann, "admin")), true))
    expect first.send(Server.people.list()) fails e and e.kind is :signed_out
    expect ann.send(Server.people.set_disabled(seen_person(ann, ann_id), true)) fails e
      and e.kind is :forbidden
  })
}

// A notebook can't be opened if its student has no name, and only `withdraw` removes one.
test "an invitation can be withdrawn, but not once it's been accepted" with scenarios {
  play(() => {
    (admin, (ann, ann_id)) = (signed_in("admin"), invited("ann"))
    admin.send(inviting("bo", "bo@example.com", :student))
    admin.send(Server.people.withdraw(seen_person(admin, id_of(admin, "bo"))))
    expect admin.send(Server.people.withdraw(seen_person(admin, ann_id))) fails e
      and e.kind is :invalid
    expect admin.send(Server.people.list()).map(it => it.name) == ["Admin", "ann"]
    expect ann.send(Server.account.my_name()) == "ann"
  })
}

// ## The form that invites someone

test "an invitation that's left for another screen can be sent after Back"
    with scenarios, test_tabs {
  play(() => {
    tess = signed_in("admin").open_tab("/people")
    invite_by_form(tess, "cy", :student)
    wait(30s)
    fill_in(tess, "cy", :teacher)
    tess.click("Account")
    tess.back()
    tess.click("Invite")
    expect badges_of(tess, "cy") == "invited teacher"
  })
}

// If the page and the server disagreed on whose address it is, it would be refused every time.
test "an address can be invited however it's spelled" with scenarios, test_tabs {
  play(() => {
    tess = signed_in("admin")
    (listed, typed, count) = each(
      ("Cy@Example.com", "cY@example.COM", 2),
      ("\u{212a}y@example.com", "ky@example.com", 3),
      ("\u{17f}y@example.com", "sy@example.com", 3),
      ("straße@example.com", "strasse@example.com", 3),
    )
    tess.send(inviting("cy", listed, :student))
    tab = tess.open_tab("/people")
    fill_in(tab, "cy", :teacher)
    tab.type("Their email", typed)
    tab.click("Invite")
    expect not has_notice(tab) and tab.count(css("main li")) == count
  })
}

test "inviting someone who has joined says that they have an account" with scenarios, test_tabs {
  play(() => {
    _ = invited("zed", :admin)
    tess = signed_in("admin").open_tab("/people")
    invite_by_form(tess, each("zed", "admin"), :student)
    expect tess.is_visible("That name or email address already has an account.")
  })
}

test "a teacher who isn't an admin only invites and withdraws students" with scenarios, test_tabs {
  play(() => {
    (tess, (una, _)) = (signed_in("admin"), invited("una", :teacher))
    tess.send(inviting("cy", "cy@example.com", :student))
    tess.send(inviting("di", "di@example.com", :teacher))
    tab = una.open_tab("/people")
    expect tab.texts(css("option")) == ["student"]
    expect tab.count(css("li [aria-label^='Change ']")) == 1
    tab.click("Change cy@example.com")
    expect tab.texts(css("[role=menuitem]")) == ["Disable", "Withdraw the invitation"]
    tab.click("Withdraw the invitation")
    expect badges_of(tab, "cy") is none

    invite_by_form(tab, "di", :student)
    expect tab.is_visible("You don't have permission to do that.")
    expect badges_of(tess.open_tab("/people"), "di") == "invited teacher"
  })
}

test "someone who was disabled before accepting is only invited again once they're enabled"
    with scenarios, test_tabs {
  play(() => {
    tab = signed_in("admin").open_tab("/people")
    invite_by_form(tab, "cy", :student)
    choose(tab, "Disable", "cy")
    invite_by_form(tab, "cy", :student)
    expect tab.is_visible("That name or email address already has an account.")

    choose(tab, "Enable", "cy")
    tab.click("Invite")
    expect not has_notice(tab) and badges_of(tab, "cy") == "invited"
    expect tab.value("Their name") == "" and tab.value("Their email") == ""
  })
}
