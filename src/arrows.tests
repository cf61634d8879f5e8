// An arrow key picks within its own group of radio buttons, and nowhere else.
import test_tabs { BrowserTab, css }
import server/scenarios
import ./account { joined, signed_in }
import ./attempts { cook }
import ./dishes { open_dish, seen_dish }
import ./main { play }

with scenarios, test_tabs

const arrows: List<Text> = ["right", "down", "left", "up"]

// Asking about the layout moves a test to Chromium, whose keys are the ones that matter.
fn in_chromium(take tab: BrowserTab) -> BrowserTab {
  _ = tab.bounding_box(css("main"))
  tab
}

fn chosen(tab: BrowserTab) -> List<Text> { tab.texts(css("form .chosen")) }

test "arrows pressed on a rating or an option leave the other choices as they were" {
  set_time_limit(5m)
  play(() => {
    (dish_id, ann) = (open_dish(signed_in("admin")), joined("ann"))
    _ = cook(ann, dish_id, [0, 1, 1], 5)
    tab = in_chromium(ann.open_tab("/attempts/{cook(ann, dish_id, [1, 1, 1], 7)}"))
    for step in ["Edit", "9"] { tab.click(step) }
    tab.press("right")
    expect chosen(tab) == ["30 minutes", "Buckwheat", "Medium", "10"]
    for arrow in arrows {
      for _ in 0..11 {
        tab.press(arrow)
        expect chosen(tab)[..3] == ["30 minutes", "Buckwheat", "Medium"]
      }
    }

    for step in ["9", "Save"] { tab.click(step) }
    expect tab.texts(css("article h3, .gain")) == ["Resting time", "+4"]

    for step in ["Copy and change one thing", "Overnight"] { tab.click(step) }
    for arrow in arrows {
      for _ in 0..4 {
        tab.press(arrow)
        expect chosen(tab)[1..] == ["Buckwheat", "Medium"]
      }
    }
  })
}

test "the down arrow on one variable's last Start leaves the others' starting options" {
  play(() => {
    tess = signed_in("admin")
    id = open_dish(tess)
    tab = in_chromium(tess.open_tab("/edit-dish/{id}"))
    tab.click("Start from option 2 of variable 2")
    tab.press("down")
    tab.click("Save")
    expect seen_dish(tess, id).value.recipe.variables.map(it => it.start()) == [0, 0, 1]
  })
}
