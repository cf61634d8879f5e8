// Reading and using the teachers' list of people. A person is named by the start of their address.
import test_tabs { BrowserTab, css }
import ../roles { Role }

pub fn fill_in(tab: BrowserTab, name: Str, role: Role) {
  tab.type("Their name", name)
  tab.type("Their email", "{name}@example.com")
  tab.type("Their role", role.name)
}

pub fn invite_by_form(tab: BrowserTab, name: Str, role: Role) {
  fill_in(tab, name, role)
  tab.click("Invite")
}

// Picks an item from this person's menu.
pub fn choose(tab: BrowserTab, item: Str, name: Str) {
  tab.click("Change {name}@example.com")
  tab.click(item)
}

// Someone's row, after their initial, name and address. It's none if they aren't in the list.
pub fn badges_of(tab: BrowserTab, name: Str) -> Text? {
  address: Text = "{name}@example.com"
  rows = tab.texts(css("li", showing: address))
  Text((try (try rows.first()).cut_text(address).1).trim())
}

pub fn has_notice(tab: BrowserTab) -> Bool {
  not tab.texts(css(".form-error, #notices")).join("").is_blank()
}
