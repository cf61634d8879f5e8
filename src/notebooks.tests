// A notebook, through the page.
import test_tabs { css }
import server/scenarios
import ./account { joined, signed_in }
import ./helpers/actions { close_dish, cook, open_dish, plan }
import ./helpers/screens { chosen, table_rows }
import ./main { play }

with scenarios, test_tabs

test "a student copies the starting recipe, and then their own attempt" {
  play(() => {
    dish_id = open_dish(signed_in("admin"))
    tab = joined("ann").open_tab("/dishes/{dish_id}")
    expect tab.is_visible("There are no attempts in this notebook yet.")
    tab.click("Copy the starting recipe")
    expect chosen(tab) == ["No rest", "Plain", "Medium"]
    tab.click("Overnight")
    tab.click("Start this attempt")

    tab.click("Crêpes")
    tab.click("Copy attempt 1")
    expect chosen(tab) == ["Overnight", "Plain", "Medium"]
    tab.click("Buckwheat")
    expect tab.texts(css("legend")) == ["Resting time", "Flour changed from Plain", "Pan heat"]
    tab.click("Start this attempt")
    expect tab.texts(css(".tiles > div"))
      == ["Resting time Overnight", "Flour Buckwheat was Plain", "Pan heat Medium"]
    tab.click("Crêpes")
    expect table_rows(tab) == [
      "Attempt 1 from the starting recipe Overnight (changed) Plain Medium To cook Copy",
      "Attempt 2 from attempt 1 Overnight Buckwheat (changed) Medium To cook Copy",
    ]
  })
}

test "a new attempt's address can ask for one change, and what doesn't fit the dish is ignored" {
  play(() => {
    (dish_id, ann) = (open_dish(signed_in("admin")), joined("ann"))
    id = cook(ann, dish_id, [0, 0, 1], 5)
    (asked, heat) = each(
      ("vary=2&option=0", "Low"),
      ("vary=2&option=9", "High"),
      ("vary=9", "Medium"),
      ("option=0", "Medium"),
    )
    tab = ann.open_tab("/dishes/{dish_id}/copy?source={id}&{asked}")
    expect chosen(tab) == ["No rest", "Plain", heat]
  })
}

test "the page offers no copy of someone else's attempt, or at a closed dish" {
  play(() => {
    (tess, ann) = (signed_in("admin"), joined("ann"))
    dish_id = open_dish(tess)
    _ = cook(ann, dish_id, [0, 0, 1], 5)
    tab = ann.open_tab("/dishes/{dish_id}/copy?source={plan(joined("bo"), dish_id, [0, 0, 1])}")
    expect tab.is_visible("That attempt isn't in your notebook, so you can't copy it.")

    close_dish(tess, dish_id)
    tab.visit("/dishes/{dish_id}/copy")
    expect tab.is_visible("This dish isn't open, so it takes no new attempts.")
    tab.click("My notebook")
    expect table_rows(tab) == ["Attempt 1 from the starting recipe No rest Plain Medium 5/10"]
    expect not tab.is_visible("Copy the starting recipe")
  })
}

test "at a closed dish, an attempt can only be read and commented on, and its result still waits" {
  play(() => {
    (tess, ann) = (signed_in("admin"), joined("ann"))
    dish_id = open_dish(tess)
    id = cook(ann, dish_id, [0, 0, 1], 5)
    close_dish(tess, dish_id)

    student = ann.open_tab("/attempts/{id}")
    expect student.is_visible("Your teacher has closed this dish. You can still read and comment.")
    expect student.texts(css("main button, main .button")) == ["Send"]
    student.visit("/")
    expect student.texts(css(".dish .badge, .dish .standing")) == ["Closed", "0 of 3 tested"]

    teacher = tess.open_tab("/")
    expect teacher.texts(css(".dish .badge, .dish .standing")) == ["Closed"]
    expect teacher.texts(css(".results li")) == ["ann rated attempt 1: 5/10 Crêpes"]
  })
}

test "a student rates a plan, corrects it, takes the rating back, and deletes it" {
  play(() => {
    (dish_id, ann) = (open_dish(signed_in("admin")), joined("ann"))
    tab = ann.open_tab("/attempts/{plan(ann, dish_id, [0, 0, 1])}")
    tab.click("7")
    tab.type("Notes", "A little pale")
    tab.click("Save")
    expect tab.texts(css(".result")) == ["7/10 A little pale"]

    tab.click("Edit")
    tab.click("Buckwheat")
    tab.click("Cancel")
    tab.click("Edit")
    tab.click("High")
    tab.click("Save")
    expect ann.send(Server.notebooks.mine(dish_id)).attempts[0].entry
      == Entry { choices: [0, 0, 2], rating: 7, notes: "A little pale" }

    tab.click("Edit")
    tab.click("Clear the rating")
    tab.click("Save")
    expect ann.send(Server.notebooks.mine(dish_id)).attempts[0].entry.rating is none

    tab.click("Delete")
    tab.click("Delete it")
    expect tab.is_visible("There are no attempts in this notebook yet.")
  })
}

test "the family tree shows what each attempt was copied from" {
  play(() => {
    (dish_id, ann) = (open_dish(signed_in("admin")), joined("ann"))
    first = cook(ann, dish_id, [0, 0, 1], 5)
    _ = cook(ann, dish_id, [0, 1, 1], 6)
    third = plan(ann, dish_id, [1, 0, 1], source_id: first)
    tab = ann.open_tab("/attempts/{first}")
    expect not tab.is_visible("Delete")
    expect tab.texts(css("[aria-level='2']")) == ["Attempt 1 5/10 (this one)", "Attempt 2 6/10"]
    expect tab.texts(css("[aria-level='3']")) == ["Attempt 3 to cook"]
    tab.click(css("[aria-level='3']"))
    expect tab.address() == "/attempts/{third}"
  })
}

test "a teacher reads an attempt but gets no buttons, and another student gets nothing" {
  play(() => {
    (tess, ann) = (signed_in("admin"), joined("ann"))
    address = "/attempts/{plan(ann, open_dish(tess), [0, 0, 1])}"
    tab = tess.open_tab(address)
    expect tab.is_visible("ann's attempt 1") and tab.is_visible("Not cooked yet")
    expect ["Edit", "Delete", "Save", "Copy and change one thing"].all(it => not tab.is_visible(it))
    expect joined("bo")
      .open_tab(address)
      .has_text(css("h1"), "That attempt isn't in your notebook.")
  })
}
