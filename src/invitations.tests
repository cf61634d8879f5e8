// Inviting someone and withdrawing their invitation are decisions about them, like the others.
import test_tabs { BrowserTab, css }
import server/scenarios { Checkpoint, checkpoint, wait }
import ./account { signed_in }
import ./helpers/actions { inviting }
import ./main { play }
import ./people { invited }
import ./roles { Role }

with scenarios, test_tabs

// Tess's and Zed's lists of people. Both are admins.
fn open_lists() -> (BrowserTab, BrowserTab) {
  (zed, _) = invited("zed", :admin)
  (signed_in("admin").open_tab("/people"), zed.open_tab("/people"))
}

fn fill_in(tab: BrowserTab, name: Str, role: Role) {
  tab.type("Their name", name)
  tab.type("Their email", "{name}@example.com")
  tab.type("Their role", role.name)
}

fn invite_by_form(tab: BrowserTab, name: Str, role: Role) {
  fill_in(tab, name, role)
  tab.click("Invite")
}

fn choose(tab: BrowserTab, item: Str, name: Str = "cy") {
  tab.click("Change {name}@example.com")
  tab.click(item)
}

// Cy's row, after his initial, name and address. It's none if he isn't in the list.
fn cys_badges(tab: BrowserTab) -> Text? {
  rows = tab.texts(css("li", showing: "cy@example.com"))
  Text((try (try rows.first()).cut_text("cy@example.com").1).trim())
}

fn mails_to_cy(since: Checkpoint) -> Int { since.outgoing_calls("MAIL cy@example.com").size }

fn has_notice(tab: BrowserTab) -> Bool {
  not tab.texts(css(".form-error, #notices")).join("").is_blank()
}

// Lets the mail go out, and the other screen catch up.
fn settle() { wait(30s) }

test "an invitation that's held up is refused after a newer decision, and can be sent again" {
  play(() => {
    (tess, zed) = open_lists()
    invite_by_form(tess, "cy", :teacher)
    settle()
    since = checkpoint()
    tess.set_network(:late_request(5s))
    invite_by_form(tess, "cy", :teacher)
    (newer, badges) = each(("Make student", some("invited")), ("Withdraw the invitation", none))
    choose(zed, newer)
    settle()
    expect cys_badges(tess) == badges
    expect has_notice(tess) and mails_to_cy(since) == 0
    expect ["Their name", "Their email", "Their role"].map(it => tess.value(it))
      == ["cy", "cy@example.com", "teacher"]

    tess.click("Invite")
    settle()
    expect cys_badges(zed) == "invited teacher" and mails_to_cy(since) == 1
    expect not has_notice(tess) and tess.value("Their email") == ""
  })
}

test "an invitation that's held up goes through, if only someone else was invited meanwhile" {
  play(() => {
    (tess, zed) = open_lists()
    invite_by_form(tess, "cy", :teacher)
    settle()
    since = checkpoint()
    tess.set_network(:late_request(5s))
    invite_by_form(tess, "cy", :teacher)
    invite_by_form(zed, "di", :student)
    settle()
    expect cys_badges(tess) == "invited teacher" and mails_to_cy(since) == 1
    expect not has_notice(tess)
  })
}

test "a role or a withdrawal that's held up doesn't undo a newer invitation" {
  play(() => {
    (tess, zed) = open_lists()
    invite_by_form(tess, "cy", :student)
    settle()
    zed.set_network(:late_request(5s))
    choose(zed, each("Make admin", "Withdraw the invitation"))
    invite_by_form(tess, "cy", :teacher)
    settle()
    expect cys_badges(zed) == "invited teacher" and has_notice(zed)
  })
}

// ## Every decision, held up behind every other

type Decision = invite | withdraw | change_role | disable

fn decide(tab: BrowserTab, decision: Decision, role: Role, name: Str = "cy") {
  match decision {
    :invite => invite_by_form(tab, name, role)
    :withdraw => choose(tab, "Withdraw the invitation", name: name)
    :change_role => choose(tab, "Make {role.name}", name: name)
    :disable => choose(tab, "Disable", name: name)
  }
}

// What a decision that gives the role of admin makes of an invited teacher.
table badges_after(decision: Decision) -> Str? {
  :invite or :change_role => "invited admin"
  :withdraw               => none
  :disable                => "invited disabled teacher"
}

test "a decision that's held up is refused just if another about that person came first" {
  set_time_limit(5m)
  play(() => {
    (tess, zed) = open_lists()
    for name in ["cy", "di"] { invite_by_form(tess, name, :teacher) }
    settle()
    (late, newer, subject) = (each(Decision.all), each(Decision.all), each("cy", "di"))
    tess.set_network(:late_request(5s))
    decide(tess, late, :admin)
    decide(zed, newer, :student, name: subject)

    // He comes back as he was, but as a new account.
    if newer == :withdraw and each(false, true) { invite_by_form(zed, subject, :teacher) }
    wait(1s)
    (decided, since) = (cys_badges(zed), checkpoint())
    settle()
    is_refused = subject == "cy"
    expect cys_badges(zed)
      == (if is_refused { decided } else { badges_after(late).map(it => Text(it)) })
    expect has_notice(tess) == is_refused
    expect mails_to_cy(since) == (if late == :invite and not is_refused { 1 } else { 0 })
  })
}

test "a first invitation that's held up is refused just if the address has an account by then" {
  play(() => {
    (tess, zed) = open_lists()
    tess.set_network(:late_request(5s))
    invite_by_form(tess, "cy", :teacher)
    invite_by_form(zed, "cy", :student)
    is_withdrawn = each(false, true)
    if is_withdrawn { choose(zed, "Withdraw the invitation") }
    settle()
    expect cys_badges(zed) == (if is_withdrawn { "invited teacher" } else { "invited" })
    expect has_notice(tess) == not is_withdrawn
  })
}

// ## What the screen showed

test "an invitation goes by the list as it's drawn at the press, which may be out of date" {
  play(() => {
    (tess, zed) = open_lists()
    invite_by_form(tess, "cy", :teacher)
    settle()
    fill_in(tess, "cy", :admin)
    is_behind = each(false, true)
    if is_behind { tess.set_network(:offline) }
    choose(zed, "Make student")
    wait(2s)
    expect cys_badges(tess) == (if is_behind { "invited teacher" } else { "invited" })
    tess.click("Invite")
    tess.set_network(:ok)
    settle()
    expect has_notice(tess) == is_behind
    expect cys_badges(tess) == (if is_behind { "invited" } else { "invited admin" })
  })
}

test "an invitation is sent once and isn't refused, whatever the network does" {
  play(() => {
    (tess, _) = open_lists()
    since = checkpoint()
    tess.set_network(each(:lost_request(1), :lost_reply(1), :late_request(20s), :repeat(5s)))
    invite_by_form(tess, "cy", :teacher)
    wait(1m)
    expect cys_badges(tess) == "invited teacher" and mails_to_cy(since) == 1
    expect not has_notice(tess)
  })
}

test "an address that has no account is invited, though it had one while the form was filled in" {
  play(() => {
    (tess, zed) = open_lists()
    fill_in(tess, "cy", :teacher)
    invite_by_form(zed, "cy", :student)
    settle()
    choose(zed, "Withdraw the invitation")
    settle()
    tess.click("Invite")
    expect cys_badges(tess) == "invited teacher"
  })
}

test "an invitation that's left for another screen can be sent after Back" {
  play(() => {
    (tess, _) = open_lists()
    invite_by_form(tess, "cy", :student)
    settle()
    fill_in(tess, "cy", :teacher)
    tess.click("Account")
    tess.back()
    tess.click("Invite")
    expect cys_badges(tess) == "invited teacher"
  })
}

// If the page and the server disagreed on whose address it is, it would be refused every time.
test "an address can be invited however it's spelled" {
  play(() => {
    tess = signed_in("admin")
    (listed, typed, count) = each(
      ("Cy@Example.com", "cY@example.COM", 2),
      ("\u{212a}y@example.com", "ky@example.com", 3),
      ("\u{17f}y@example.com", "sy@example.com", 3),
      ("straße@example.com", "strasse@example.com", 3),
    )
    tess.send(inviting("cy", listed, :student))
    tab = tess.open_tab("/people")
    fill_in(tab, "cy", :teacher)
    tab.type("Their email", typed)
    tab.click("Invite")
    expect not has_notice(tab) and tab.count(css("main li")) == count
  })
}

test "inviting someone who has joined says that they have an account" {
  play(() => {
    (tess, _) = open_lists()
    invite_by_form(tess, each("zed", "admin"), :student)
    expect tess.is_visible("That name or email address already has an account.")
  })
}
