// No decision about a person that arrives late undoes a newer one. Inviting someone, withdrawing
// that, giving a role, disabling and enabling are all such decisions.
import calls { Seen }
import test_tabs { BrowserTab }
import server/scenarios { Checkpoint, checkpoint, wait }
import ./account { signed_in }
import ./helpers/actions { id_of, inviting, race, rename, seen_person }
import ./helpers/people_screen { badges_of, choose, fill_in, has_notice, invite_by_form }
import ./main { play }
import ./people { invited }
import ./roles { Role }

with scenarios, test_tabs

// Tess's and Zed's lists of people. Both are admins.
fn open_lists() -> (BrowserTab, BrowserTab) {
  (zed, _) = invited("zed", :admin)
  (signed_in("admin").open_tab("/people"), zed.open_tab("/people"))
}

fn mails_to_cy(since: Checkpoint) -> Int { since.outgoing_calls("MAIL cy@example.com").size }

// Lets the mail go out, and the other screen catch up.
fn settle() { wait(30s) }

test "no decision about a person that arrives late undoes newer ones" {
  play(() => {
    (admin, _) = (signed_in("admin"), invited("ann"))
    (phone, laptop) = (admin.open_tab("/people"), admin.open_tab("/people"))
    (one, other) =
      each(("Make teacher", "Make student"), ("Make admin", "Make student"), ("Disable", "Enable"))
    (late, newer) = each((one, other), (other, one))
    if late == other { choose(laptop, one, "ann") }
    wait(5s)
    phone.set_network(:late_request(20s))
    choose(phone, late, "ann")
    for decision in [late, newer] { choose(laptop, decision, "ann") }
    decided = admin.send(Server.people.list())
    wait(1m)
    expect admin.send(Server.people.list()) == decided
  })
}

test "an invitation that's held up is refused after a newer decision, and can be sent again" {
  play(() => {
    (tess, zed) = open_lists()
    invite_by_form(tess, "cy", :teacher)
    settle()
    since = checkpoint()
    tess.set_network(:late_request(5s))
    invite_by_form(tess, "cy", :teacher)
    (newer, badges) = each(("Make student", some("invited")), ("Withdraw the invitation", none))
    choose(zed, newer, "cy")
    settle()
    expect badges_of(tess, "cy") == badges
    expect has_notice(tess) and mails_to_cy(since) == 0
    expect ["Their name", "Their email", "Their role"].map(it => tess.value(it))
      == ["cy", "cy@example.com", "teacher"]

    tess.click("Invite")
    settle()
    expect badges_of(zed, "cy") == "invited teacher" and mails_to_cy(since) == 1
    expect not has_notice(tess) and tess.value("Their email") == ""
  })
}

test "an invitation that's held up goes through, if only someone else was invited meanwhile" {
  play(() => {
    (tess, zed) = open_lists()
    invite_by_form(tess, "cy", :teacher)
    settle()
    since = checkpoint()
    tess.set_network(:late_request(5s))
    invite_by_form(tess, "cy", :teacher)
    invite_by_form(zed, "di", :student)
    settle()
    expect badges_of(tess, "cy") == "invited teacher" and mails_to_cy(since) == 1
    expect not has_notice(tess)
  })
}

test "a role or a withdrawal that's held up doesn't undo a newer invitation" {
  play(() => {
    (tess, zed) = open_lists()
    invite_by_form(tess, "cy", :student)
    settle()
    zed.set_network(:late_request(5s))
    choose(zed, each("Make admin", "Withdraw the invitation"), "cy")
    invite_by_form(tess, "cy", :teacher)
    settle()
    expect badges_of(zed, "cy") == "invited teacher" and has_notice(zed)
  })
}

// ## Every decision, held up behind every other

type Decision = invite | withdraw | change_role | disable

fn decide(tab: BrowserTab, decision: Decision, role: Role, name: Str = "cy") {
  match decision {
    :invite => invite_by_form(tab, name, role)
    :withdraw => choose(tab, "Withdraw the invitation", name)
    :change_role => choose(tab, "Make {role.name}", name)
    :disable => choose(tab, "Disable", name)
  }
}

// What a decision that gives the role of admin makes of an invited teacher.
table badges_after(decision: Decision) -> Str? {
  :invite or :change_role => "invited admin"
  :withdraw               => none
  :disable                => "invited disabled teacher"
}

test "a decision that's held up is refused just if another about that person came first" {
  set_time_limit(5m)
  play(() => {
    (tess, zed) = open_lists()
    for name in ["cy", "di"] { invite_by_form(tess, name, :teacher) }
    settle()
    (late, newer, subject) = (each(Decision.all), each(Decision.all), each("cy", "di"))
    tess.set_network(:late_request(5s))
    decide(tess, late, :admin)
    decide(zed, newer, :student, name: subject)

    // He comes back as he was, but as a new account.
    if newer == :withdraw and each(false, true) { invite_by_form(zed, subject, :teacher) }
    wait(1s)
    (decided, since) = (badges_of(zed, "cy"), checkpoint())
    settle()
    is_refused = subject == "cy"
    expect badges_of(zed, "cy")
      == (if is_refused { decided } else { badges_after(late).map(it => Text(it)) })
    expect has_notice(tess) == is_refused
    expect mails_to_cy(since) == (if late == :invite and not is_refused { 1 } else { 0 })
  })
}

test "a first invitation that's held up is refused just if the address has an account by then" {
  play(() => {
    (tess, zed) = open_lists()
    tess.set_network(:late_request(5s))
    invite_by_form(tess, "cy", :teacher)
    invite_by_form(zed, "cy", :student)
    is_withdrawn = each(false, true)
    if is_withdrawn { choose(zed, "Withdraw the invitation", "cy") }
    settle()
    expect badges_of(zed, "cy") == (if is_withdrawn { "invited teacher" } else { "invited" })
    expect has_notice(tess) == not is_withdrawn
  })
}

test "an invitation races another decision about that person, and just one is saved" {
  play(() => {
    (tess, (zed, _)) = (signed_in("admin"), invited("zed", :admin))
    tess.send(inviting("cy", "cy@example.com", :student))
    (seen, rival) = (seen_person(tess, id_of(tess, "cy")), each(0..3))
    again = Seen.of(some(seen.value))
    replies = race(2, i => match (i, rival) {
      (0, _) => tess.post_call(Server.people.invite(again, "cy", "cy@example.com", :teacher))
      (_, 0) => zed.post_call(Server.people.invite(again, "cy", "cy@example.com", :admin))
      (_, 1) => zed.post_call(Server.people.set_role(seen, :admin))
      else => zed.post_call(Server.people.withdraw(seen))
    })

    is_invited = replies[0].status() == 200
    expect replies.map(it => it.status()) == (if is_invited { [200, 400] } else { [400, 200] })
    cy = tess.send(Server.people.list()).first_where(it => it.name == "cy")
    expect cy?.role
      == (if is_invited { some(Role.teacher) } else if rival < 2 { some(Role.admin) } else { none })
  })
}

// ## What the screen showed

test "nobody keeps from being disabled by changing their name" {
  play(() => {
    (admin, (ann, id)) = (signed_in("admin"), invited("ann"))
    seen = seen_person(admin, id)
    rename(ann, "Anne")
    admin.send(Server.people.set_disabled(seen, true))
    expect ann.send(Server.account.my_name()) fails e and e.kind is :signed_out
  })
}

test "an invitation goes by the list as it's drawn at the press, which may be out of date" {
  play(() => {
    (tess, zed) = open_lists()
    invite_by_form(tess, "cy", :teacher)
    settle()
    fill_in(tess, "cy", :admin)
    is_behind = each(false, true)
    if is_behind { tess.set_network(:offline) }
    choose(zed, "Make student", "cy")
    wait(2s)
    expect badges_of(tess, "cy") == (if is_behind { "invited teacher" } else { "invited" })
    tess.click("Invite")
    tess.set_network(:ok)
    settle()
    expect has_notice(tess) == is_behind
    expect badges_of(tess, "cy") == (if is_behind { "invited" } else { "invited admin" })
  })
}

test "an invitation is sent once and isn't refused, whatever the network does" {
  play(() => {
    (tess, _) = open_lists()
    since = checkpoint()
    tess.set_network(each(:lost_request(1), :lost_reply(1), :late_request(20s), :repeat(5s)))
    invite_by_form(tess, "cy", :teacher)
    wait(1m)
    expect badges_of(tess, "cy") == "invited teacher" and mails_to_cy(since) == 1
    expect not has_notice(tess)
  })
}

test "an address that has no account is invited, though it had one while the form was filled in" {
  play(() => {
    (tess, zed) = open_lists()
    fill_in(tess, "cy", :teacher)
    invite_by_form(zed, "cy", :student)
    settle()
    choose(zed, "Withdraw the invitation", "cy")
    settle()
    tess.click("Invite")
    expect badges_of(tess, "cy") == "invited teacher"
  })
}
