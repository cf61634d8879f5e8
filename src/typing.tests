// What someone has typed is theirs until they save it or cancel it.
import test_tabs { BrowserTab, css }
import server/scenarios { wait }
import ../share/entry { Entry }
import ../share/recipe { Recipe, crepes }
import ./account { joined, sign_in_by_form, signed_in }
import ./helpers/actions { close_dish, cook, correct, open_dish, plan, reopen_dish, seen_dish }
import ./helpers/screens { chosen }
import ./home
import ./main { play }

with scenarios, test_tabs

test "a student looks at an earlier attempt in the family tree, and their notes wait for them" {
  play(() => {
    (dish_id, ann) = (open_dish(signed_in("admin")), joined("ann"))
    first = cook(ann, dish_id, [0, 0, 1], 5)
    tab = ann.open_tab("/attempts/{plan(ann, dish_id, [1, 0, 1], source_id: first)}")
    tab.click("7")
    tab.type("Notes", "Lacier than the first")
    tab.click(css("[aria-level='2']"))
    tab.back()
    expect tab.value("Notes") == "Lacier than the first" and tab.is_checked("7")
  })
}

// ## Every form, and every way to leave it

type Form = rating | correction | comment | new_dish | edited_dish
type Trip = reload | link_and_back | link_and_return | family_tree

// Opens a form and changes each kind of thing that it has, without saving.
fn begin(form: Form) -> BrowserTab {
  (tess, ann) = (signed_in("admin"), joined("ann"))
  dish_id = open_dish(tess)
  tab = match form {
    :rating | :comment => ann.open_tab("/attempts/{plan(ann, dish_id, [0, 0, 1])}")
    :correction => ann.open_tab("/attempts/{cook(ann, dish_id, [0, 0, 1], 5)}")
    :new_dish => tess.open_tab("/new-dish")
    :edited_dish => tess.open_tab("/edit-dish/{dish_id}")
  }

  if form == :correction {
    tab.click("Edit")
    tab.click("Buckwheat")
  }

  match form {
    :rating | :correction => {
      tab.click("7")
      tab.type("Notes", "Lacy")
    }
    :comment => tab.type("Your comment", "Is it meant to tear?")
    :new_dish | :edited_dish => {
      tab.type("Method", "Mix.\nBake.")
      tab.click("Add a variable")
      added = tab.count(css(".variable"))
      tab.type("Variable {added}", "Salt")
      tab.click("Start from option 2 of variable {added}")
    }
  }

  tab
}

// The lines of the screen that show a field's text, or an option that's picked.
fn forms_on(tab: BrowserTab) -> List<Text> {
  fields = tab.screen().lines().filter(line => line.contains(": \"") or line.contains(", on]"))
  fields.map(line => Text(line))
}

test "a form is as it was left, however its screen is left and returned to" {
  set_time_limit(5m)
  play(() => {
    (form, trip) = (each(Form.all), each(Trip.all))
    if trip == :family_tree and form is :new_dish | :edited_dish { return }
    tab = begin(form)
    (address, left) = (tab.address(), forms_on(tab))
    match trip {
      :reload => tab.reload()
      :link_and_back | :link_and_return => tab.click("Account")
      :family_tree => tab.click(css("[aria-level='1']"))
    }

    if trip is :link_and_back | :family_tree { tab.back() }
    if trip == :link_and_return { tab.visit(address) }
    expect not left.is_empty() and forms_on(tab) == left
  })
}

test "a form that was canceled stays canceled" {
  play(() => {
    form = each(Form.correction, :new_dish, :edited_dish)
    tab = begin(form)
    address = tab.address()
    tab.click("Cancel")
    tab.visit(address)
    expect not tab.is_visible("Discard")
      and not forms_on(tab).any(it => it.contains("Salt") or it.contains("Lacy\""))
  })
}

// ## What has changed by the time that a draft comes back

test "other choices that come back with a plan's notes are shown before they're saved" {
  play(() => {
    tab = begin(:rating)
    tab.click("Edit")
    tab.click("Buckwheat")
    tab.reload()
    expect chosen(tab) == ["No rest", "Buckwheat", "Medium", "7"]
  })
}

test "a dish's words can be saved, though a student fixed its variables while they were away" {
  play(() => {
    tess = signed_in("admin")
    id = open_dish(tess)
    tab = tess.open_tab("/edit-dish/{id}")
    tab.type("Dish", "Galettes")
    tab.type("Variable 2", "Grain")
    tab.click("People")
    _ = plan(joined("ann"), id, [0, 0, 1])
    tab.back()
    tab.click("Save")
    expect seen_dish(tess, id).value.recipe == Recipe { ..crepes(), title: "Galettes" }
  })
}

test "notes can be read while their dish is closed, and are back when it's reopened" {
  play(() => {
    (tab, tess) = (begin(:rating), signed_in("admin"))
    id = tess.send(Server.home.dishes())[0].id
    close_dish(tess, id)
    wait(2s)
    expect tab.is_visible("Lacy") and not tab.is_visible("Save")
    reopen_dish(tess, id)
    wait(2s)
    expect tab.value("Notes") == "Lacy"
  })
}

test "choices that were corrected elsewhere meanwhile are asked about among the options" {
  play(() => {
    tab = begin(:correction)
    id = Text(tab.address().strip_prefix("/attempts/") else panic("it's at the attempt"))
    correct(signed_in("ann"), id, was => Entry { ..was, choices: [2, 0, 0] })
    wait(2s)
    tab.click("Save")
    expect tab.has_text(css("fieldset.color-1"), "This changed while you were editing.")
    expect tab.is_focused("No rest")
    for step in ["Keep mine", "Save"] { tab.click(step) }
    expect tab.texts(css(".tiles dd:not(.was)")) == ["No rest", "Buckwheat", "Medium"]
  })
}

test "the next person to sign in on a device isn't shown a comment that wasn't sent" {
  play(() => {
    tab = begin(:comment)
    address = tab.address()
    tab.click("Sign out")
    sign_in_by_form(tab, "admin", "a-password")
    tab.visit(address)
    expect tab.value("Your comment") == "" and not tab.screen().contains("tear")
  })
}

// ## Buttons that are for something else

test "a student opens Edit to check a plan's choices, and canceling that leaves their notes" {
  play(() => {
    tab = begin(:rating)
    tab.click("Edit")
    tab.click("Buckwheat")
    tab.click("Cancel")
    expect tab.value("Notes") == "Lacy" and chosen(tab) == ["7"]
    tab.click("Save")
    expect tab.texts(css(".tiles dd")) == ["No rest", "Plain", "Medium"]
  })
}

test "the example doesn't replace an option that a teacher has typed" {
  play(() => {
    tab = signed_in("admin").open_tab("/new-dish")
    tab.type("Name of option 1 of variable 1", "Rye")
    expect not tab.is_visible("Fill in an example")
  })
}

test "opening something and canceling it leaves the forms as they were" {
  play(() => {
    tab = begin(each(Form.rating, :comment))
    left = forms_on(tab)
    tab.click(each("Edit", "Delete"))
    tab.click("Cancel")
    expect forms_on(tab) == left
  })
}

test "the example is only offered while every field is empty" {
  play(() => {
    tab = signed_in("admin").open_tab("/new-dish")
    tab.click("Add a variable")
    tab.click("Add an option to variable 2")
    expect tab.is_visible("Fill in an example")

    // The screen has each field as <Label: "text">, so this also tries one that's added later.
    labels = tab.screen()
      .split('<')
      .list()
      .filter_map(it => it.cut_text(": \"\">").1.map(_ => Text(it.cut(':').0)))
    expect labels.size >= 11
    for label in labels {
      tab.type(label, "Rye")
      expect not tab.is_visible("Fill in an example")
      tab.type(label, "")
    }
  })
}
