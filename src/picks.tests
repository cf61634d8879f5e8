// Back, Forward and a reload lose no pick.
import test_tabs { BrowserTab, css }
import server/scenarios { TestClient }
import ./account { joined, signed_in }
import ./attempts { cook }
import ./dishes { open_dish }
import ./main { play }
import ./notebooks

with scenarios, test_tabs

fn chosen(tab: BrowserTab) -> Text { tab.texts(css(".chosen")).join("/") }

// The form opens with 30 minutes/Buckwheat/Medium.
fn plan_an_experiment(ann: TestClient, dish_id: Str) -> BrowserTab {
  _ = (cook(ann, dish_id, [0, 0, 1], 5), cook(ann, dish_id, [1, 0, 1], 7))
  tab = ann.open_tab("/dishes/{dish_id}")
  tab.click("Plan this experiment")
  tab
}

test "a planned experiment has both of Ann's picks after Back and a reload, until she cancels" {
  play(() => {
    (dish_id, ann) = (open_dish(signed_in("admin")), joined("ann"))
    tab = plan_an_experiment(ann, dish_id)
    for step in ["High", "Plain", "Recipe"] { tab.click(step) }
    for is_reload in [false, true] {
      if is_reload { tab.reload() } else { tab.back() }
      expect chosen(tab) == "30 minutes/Plain/High"
      expect tab.is_visible("Tests Pan heat, against attempt 2.")
    }

    if each("start", "cancel") == "start" {
      tab.click("Start this attempt")
      expect ann.send(Server.notebooks.mine(dish_id)).attempts[2].entry.choices == [1, 0, 2]
    } else {
      for step in ["Cancel", "Plan this experiment"] { tab.click(step) }
      expect chosen(tab) == "30 minutes/Buckwheat/Medium"
    }
  })
}

test "a copy of the starting recipe has all three picks after a reload" {
  play(() => {
    dish_id = open_dish(signed_in("admin"))
    tab = joined("ann").open_tab("/dishes/{dish_id}/copy")
    for step in ["Overnight", "Buckwheat", "High"] { tab.click(step) }
    tab.reload()
    expect chosen(tab) == "Overnight/Buckwheat/High"
  })
}
