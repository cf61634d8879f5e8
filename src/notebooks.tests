// A notebook, through the page.
import test_tabs { BrowserTab, css, open_tab }
import server/scenarios { wait }
import ./account { joined, signed_in }
import ./attempts { cook, plan }
import ./dishes { open_dish, seen_dish }
import ./main { play }

with scenarios, test_tabs

// The text of each row of the screen's table.
pub fn table_rows(tab: BrowserTab) -> List<Text> { tab.texts(css("tbody tr:has(a)")) }

test "a student copies the starting recipe, and then their own attempt" {
  play(() => {
    dish_id = open_dish(signed_in("admin"))
    tab = joined("ann").open_tab("/dishes/{dish_id}")
    expect tab.is_visible("There are no attempts in this notebook yet.")
    tab.click("Copy the starting recipe")
    expect tab.texts(css(".chosen")) == ["No rest", "Plain", "Medium"]
    tab.click("Overnight")
    tab.click("Start this attempt")

    tab.click("Copy attempt 1")
    expect tab.texts(css(".chosen")) == ["Overnight", "Plain", "Medium"]
    tab.click("Buckwheat")
    expect tab.texts(css("legend")) == ["Resting time", "Flour changed from Plain", "Pan heat"]
    tab.click("Start this attempt")
    expect table_rows(tab) == [
      "Attempt 1 from the starting recipe Overnight (changed) Plain Medium To cook Copy",
      "Attempt 2 from attempt 1 Overnight Buckwheat (changed) Medium To cook Copy",
    ]
  })
}

test "the page offers no copy of someone else's attempt, or at a closed dish" {
  play(() => {
    (tess, ann) = (signed_in("admin"), joined("ann"))
    dish_id = open_dish(tess)
    _ = cook(ann, dish_id, [0, 0, 1], 5)
    tab = ann.open_tab("/dishes/{dish_id}/copy?source={plan(joined("bo"), dish_id, [0, 0, 1])}")
    expect tab.is_visible("That attempt isn't in your notebook, so you can't copy it.")

    tess.send(Server.dishes.set_open(seen_dish(tess, dish_id), false))
    tab.visit("/dishes/{dish_id}/copy")
    expect tab.is_visible("This dish isn't open, so it takes no new attempts.")
    tab.click("My notebook")
    expect table_rows(tab) == ["Attempt 1 from the starting recipe No rest Plain Medium 5/10"]
    expect not tab.is_visible("Copy the starting recipe")
  })
}
