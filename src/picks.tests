// Back, Forward and a reload lose no pick.
import calls { Edit }
import random
import test_tabs { BrowserTab }
import server/scenarios { TestClient, wait }
import ../share/recipe { crepes }
import ./account { joined, signed_in }
import ./dishes
import ./helpers/actions { cook, open_dish }
import ./helpers/fixtures { open_every_version }
import ./helpers/screens { chosen }
import ./main { play }
import ./notebooks

with scenarios, test_tabs

// The form opens with 30 minutes/Buckwheat/Medium.
fn plan_an_experiment(ann: TestClient, dish_id: Str) -> BrowserTab {
  _ = (cook(ann, dish_id, [0, 0, 1], 5), cook(ann, dish_id, [1, 0, 1], 7))
  tab = ann.open_tab("/dishes/{dish_id}")
  tab.click("Plan this experiment")
  tab
}

test "a planned experiment has both of Ann's picks after Back and a reload, until she cancels" {
  play(() => {
    (dish_id, ann) = (open_dish(signed_in("admin")), joined("ann"))
    tab = plan_an_experiment(ann, dish_id)
    for step in ["High", "Plain", "Recipe"] { tab.click(step) }
    for is_reload in [false, true] {
      if is_reload { tab.reload() } else { tab.back() }
      expect chosen(tab) == ["30 minutes", "Plain", "High"]
      expect tab.is_visible("Tests Pan heat, against attempt 2.")
    }

    if each("start", "cancel") == "start" {
      tab.click("Start this attempt")
      expect ann.send(Server.notebooks.mine(dish_id)).attempts[2].entry.choices == [1, 0, 2]
    } else {
      for step in ["Cancel", "Plan this experiment"] { tab.click(step) }
      expect chosen(tab) == ["30 minutes", "Buckwheat", "Medium"]
    }
  })
}

test "a copy of the starting recipe has all three picks after a reload" {
  play(() => {
    dish_id = open_dish(signed_in("admin"))
    tab = joined("ann").open_tab("/dishes/{dish_id}/copy")
    for step in ["Overnight", "Buckwheat", "High"] { tab.click(step) }
    tab.reload()
    expect chosen(tab) == ["Overnight", "Buckwheat", "High"]
  })
}

test "a form that was canceled has no picks when Forward returns to it" {
  play(() => {
    tab = plan_an_experiment(joined("ann"), open_dish(signed_in("admin")))
    for step in ["High", "Plain", "Cancel"] { tab.click(step) }
    tab.forward()
    expect chosen(tab) == ["30 minutes", "Buckwheat", "Medium"]
  })
}

test "picks stay with their options, though the teacher removes some while the form is left" {
  play(() => {
    tess = signed_in("admin")
    dish_id = open_dish(tess)
    tab = joined("ann").open_tab("/dishes/{dish_id}/copy")
    for step in ["Overnight", "Buckwheat", "High", "Recipe"] { tab.click(step) }
    var fewer = crepes()
    fewer.variables[0].options.truncate(2)
    _ = fewer.variables[2].options.remove(0)
    _ = tess.send(Server.dishes.update(dish_id, Edit.of(crepes(), fewer)))
    tab.back()
    wait(2s)
    expect chosen(tab) == ["No rest", "Buckwheat", "High"]
  })
}

test "a crowded chart keeps its variable after Back or a reload" {
  play(() => {
    tab = open_every_version()
    tab.click("Flour")
    if each("back", "reload") == "back" {
      tab.click("Recipe")
      tab.back()
    } else {
      tab.reload()
    }

    expect chosen(tab) == ["Flour"]
  })
}

// ## Any browsing, against a plain model

type Move = pick | open_afresh | leave | back | forward | reload | change_the_notebook

// A page of the tab's history is the form, with its choices, or else none.
data Browsing { pages: List<List<Size>?>, at: Size }

fn Browsing.visit(edit self, page: List<Size>?) {
  @pages.truncate(@at + 1)
  @pages.push(page)
  @at += 1
}

// Each run needs Chromium, so there are a few long ones, drawn from seeds.
test "each visit's form is as it was left, and a link opens a fresh one" {
  set_time_limit(5m)
  play(() => {
    (dish_id, ann) = (open_dish(signed_in("admin")), joined("ann"))
    (tab, variables) = (plan_an_experiment(ann, dish_id), crepes().variables)
    suggested: List<Size> = [1, 1, 1]
    var model = Browsing { pages: [none, copy suggested], at: 1 }
    var dice = random.new(each(0..8))
    for _ in 0..60 {
      match Move.all[dice.below(Move.all.size)] {
        :pick => {
          edit choices = model.pages[model.at] else continue
          for i, variable in variables {
            if dice.below(3) == 0 { continue }
            choices[i] = dice.below(variable.options.size)
            tab.click(variable.options[choices[i]].label)
          }
        }
        :open_afresh => {
          if tab.address() != "/dishes/{dish_id}" {
            tab.click("My notebook")
            model.visit(none)
          }

          tab.click("Plan this experiment")
          model.visit(suggested)
        }
        :leave => {
          if model.pages[model.at] is none { continue }
          tab.click("Recipe")
          model.visit(none)
        }
        :back => {
          if model.at == 0 { continue }
          tab.back()
          model.at -= 1
        }
        :forward => {
          if model.at == model.pages.size - 1 { continue }
          tab.forward()
          model.at += 1
        }
        :reload => tab.reload()
        :change_the_notebook => {
          _ = cook(ann, dish_id, [0, 0, 1], 5)
          wait(2s)
        }
      }

      choices = model.pages[model.at] else continue
      expect chosen(tab) == List.filled_by(3, i => Text(variables[i].options[choices[i]].label))
    }
  })
}
