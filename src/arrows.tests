// An arrow key picks within its own group of radio buttons, and nowhere else.
import test_tabs { BrowserTab, css }
import server/scenarios
import ./account { joined, signed_in }
import ./helpers/actions { cook, open_dish, plan, seen_dish }
import ./helpers/fixtures { open_every_version }
import ./helpers/screens { chosen }
import ./main { play }

with scenarios, test_tabs

const arrows: List<Text> = ["right", "down", "left", "up"]

// Asking about the layout moves a test to Chromium, whose keys are the ones that matter.
fn in_chromium(take tab: BrowserTab) -> BrowserTab {
  _ = tab.bounding_box(css("main"))
  tab
}

test "arrows pressed on a rating or an option leave the other choices as they were" {
  set_time_limit(5m)
  play(() => {
    (dish_id, ann) = (open_dish(signed_in("admin")), joined("ann"))
    _ = cook(ann, dish_id, [0, 1, 1], 5)
    tab = in_chromium(ann.open_tab("/attempts/{cook(ann, dish_id, [1, 1, 1], 7)}"))
    for step in ["Edit", "9"] { tab.click(step) }
    tab.press("right")
    expect chosen(tab) == ["30 minutes", "Buckwheat", "Medium", "10"]
    for arrow in arrows {
      for _ in 0..11 {
        tab.press(arrow)
        expect chosen(tab)[..3] == ["30 minutes", "Buckwheat", "Medium"]
      }
    }

    for step in ["9", "Save"] { tab.click(step) }
    expect tab.texts(css("article h3, .gain")) == ["Resting time", "+4"]

    for step in ["Copy and change one thing", "Overnight"] { tab.click(step) }
    for arrow in arrows {
      for _ in 0..4 {
        tab.press(arrow)
        expect chosen(tab)[1..] == ["Buckwheat", "Medium"]
      }
    }
  })
}

test "the down arrow on one variable's last Start leaves the others' starting options" {
  play(() => {
    tess = signed_in("admin")
    id = open_dish(tess)
    tab = in_chromium(tess.open_tab("/edit-dish/{id}"))
    tab.click("Start from option 2 of variable 2")
    tab.press("down")
    tab.click("Save")
    expect seen_dish(tess, id).value.recipe.variables.map(it => it.start()) == [0, 0, 1]
  })
}

// ## Every group, on every screen that has one

type Screen = new_attempt | plan | correction | new_dish | edited_dish | rearranged_dish | chart

// Opens a screen, and gives a selector for each of its groups, in order.
fn open(screen: Screen) -> (BrowserTab, List<Text>) {
  rows: List<Text> = [1, 2, 3].map(it => "fieldset.color-{it}")
  marks: List<Text> = [1, 2, 3].map(it => ".variable.color-{it}")
  if screen == :chart { return (open_every_version(), ["figure fieldset"]) }

  (tess, ann) = (signed_in("admin"), joined("ann"))
  dish_id = open_dish(tess)
  match screen {
    :new_attempt => (ann.open_tab("/dishes/{dish_id}/copy"), rows)
    :plan => (ann.open_tab("/attempts/{plan(ann, dish_id, [0, 0, 1])}"), [".scale"])
    :correction => {
      tab = ann.open_tab("/attempts/{cook(ann, dish_id, [0, 0, 1], 5)}")
      tab.click("Edit")
      (tab, rows + [".scale"])
    }
    :new_dish => {
      tab = tess.open_tab("/new-dish")
      for _ in 0..2 { tab.click("Add a variable") }
      (tab, marks)
    }
    else => {
      tab = tess.open_tab("/edit-dish/{dish_id}")
      if screen == :rearranged_dish {
        for step in ["Remove variable 1", "Add a variable"] { tab.click(step) }
      }

      (tab, marks)
    }
  }
}

fn radios(group: Str, state: Str = "") -> Text { css("{group} input[type=radio]{state}") }

// What the browser has picked in a group.
fn pick_in(tab: BrowserTab, group: Str) -> Text? {
  picked = radios(group, state: ":checked")
  if tab.count(picked) == 0 { none } else { tab.name_of(picked) }
}

test "Tab reaches each group, and each arrow goes round that group and changes no other" {
  set_time_limit(5m)
  play(() => {
    (opened, groups) = open(each(Screen.all))
    tab = in_chromium(opened)
    expect groups.sum(it => tab.count(radios(it))) == tab.count(radios("body"))
    expect groups.all(it => it == ".scale" or pick_in(tab, it) is not none)
    tab.focus("Sign out")
    for group in groups {
      others = groups.filter(it => it != group)
      before = others.map(it => pick_in(tab, it))
      for _ in 0..100 {
        if tab.count(radios(group, state: ":focus")) == 1 { break }
        tab.press("tab")
      }

      for arrow in arrows {
        var reached = Set<Text?>()
        for _ in 0..tab.count(radios(group)) {
          tab.press(arrow)
          expect tab.count(radios(group, state: ":focus:checked")) == 1
          expect others.map(it => pick_in(tab, it)) == before
          reached.add(pick_in(tab, group))
        }

        expect reached.size == tab.count(radios(group))
      }
    }
  })
}
