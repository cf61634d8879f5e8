// Inviting someone and withdrawing their invitation are decisions about them, like the others.
import test_tabs { BrowserTab, css }
import server/scenarios { Checkpoint, TestClient, checkpoint, wait }
import ./account { signed_in }
import ./main { play }
import ./people { invited }
import ./roles { Role }

with scenarios, test_tabs

// Tess's and Zed's lists of people. Both are admins.
fn open_lists() -> (BrowserTab, BrowserTab) {
  (zed, _) = invited("zed", :admin)
  (signed_in("admin").open_tab("/people"), zed.open_tab("/people"))
}

fn fill_in(tab: BrowserTab, name: Str, role: Role) {
  tab.type("Their name", name)
  tab.type("Their email", "{name}@example.com")
  tab.type("Their role", role.name)
}

fn invite_by_form(tab: BrowserTab, name: Str, role: Role) {
  fill_in(tab, name, role)
  tab.click("Invite")
}

fn choose(tab: BrowserTab, item: Str, name: Str = "cy") {
  tab.click("Change {name}@example.com")
  tab.click(item)
}

// Cy's row, after his initial, name and address. It's none if he isn't in the list.
fn cys_badges(tab: BrowserTab) -> Text? {
  rows = tab.texts(css("li", showing: "cy@example.com"))
  Text((try (try rows.first()).cut_text("cy@example.com").1).trim())
}

fn mails_to_cy(since: Checkpoint) -> Int { since.outgoing_calls("MAIL cy@example.com").size }

fn has_notice(tab: BrowserTab) -> Bool {
  not tab.texts(css(".form-error, #notices")).join("").is_blank()
}

// Lets the mail go out, and the other screen catch up.
fn settle() { wait(30s) }

test "an invitation that's held up is refused after a newer decision, and can be sent again" {
  play(() => {
    (tess, zed) = open_lists()
    invite_by_form(tess, "cy", :teacher)
    settle()
    since = checkpoint()
    tess.set_network(:late_request(5s))
    invite_by_form(tess, "cy", :teacher)
    (newer, badges) = each(("Make student", some("invited")), ("Withdraw the invitation", none))
    choose(zed, newer)
    settle()
    expect cys_badges(tess) == badges
    expect has_notice(tess) and mails_to_cy(since) == 0
    expect ["Their name", "Their email", "Their role"].map(it => tess.value(it))
      == ["cy", "cy@example.com", "teacher"]

    tess.click("Invite")
    settle()
    expect cys_badges(zed) == "invited teacher" and mails_to_cy(since) == 1
    expect not has_notice(tess) and tess.value("Their email") == ""
  })
}

test "an invitation that's held up goes through, if only someone else was invited meanwhile" {
  play(() => {
    (tess, zed) = open_lists()
    invite_by_form(tess, "cy", :teacher)
    settle()
    since = checkpoint()
    tess.set_network(:late_request(5s))
    invite_by_form(tess, "cy", :teacher)
    invite_by_form(zed, "di", :student)
    settle()
    expect cys_badges(tess) == "invited teacher" and mails_to_cy(since) == 1
    expect not has_notice(tess)
  })
}

test "a role or a withdrawal that's held up doesn't undo a newer invitation" {
  play(() => {
    (tess, zed) = open_lists()
    invite_by_form(tess, "cy", :student)
    settle()
    zed.set_network(:late_request(5s))
    choose(zed, each("Make admin", "Withdraw the invitation"))
    invite_by_form(tess, "cy", :teacher)
    settle()
    expect cys_badges(zed) == "invited teacher" and has_notice(zed)
  })
}
