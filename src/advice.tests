// What the banner says to do next, once every variable is tested. These were worked out by hand.
import test_tabs { BrowserTab, css }
import server/scenarios
import ../share/entry { Rating }
import ./account { joined, signed_in }
import ./helpers/actions { cook, cook_all, open_dish, plan, rate }
import ./helpers/fixtures { anns_attempts, bos_attempts }
import ./helpers/screens { advice }
import ./main { play }

with scenarios, test_tabs

// Starts the attempt that the banner suggests and rates it. Returns what the form opened with.
fn follow(tab: BrowserTab, rating: Rating) -> Text {
  tab.click(css(".next-step .primary"))
  opened = tab.texts(css("form h2, .chosen")).join(", ").replace("A new attempt, from ", "")
  for step in ["Start this attempt", "{rating}", "Save", "Crêpes"] { tab.click(step) }
  opened
}

test "Ann follows the advice from her first attempt to a recipe to keep" {
  set_time_limit(5m)
  play(() => {
    dish_id = open_dish(signed_in("admin"))
    tab = joined("ann").open_tab("/dishes/{dish_id}")
    expect follow(tab, 5) == "the starting recipe, No rest, Plain, Medium"
    expect follow(tab, 7) == "attempt 1, 30 minutes, Plain, Medium"
    expect follow(tab, 6) == "attempt 2, 30 minutes, Buckwheat, Medium"
    expect follow(tab, 8) == "attempt 2, 30 minutes, Plain, High"
    expect tab.is_visible("Every variable tested")
    expect tab.texts(css(".untried")) == ["Untried: Overnight", "Untried: Low"]

    expect advice(tab) == "Next to try: Overnight"
    expect follow(tab, 6) == "attempt 4, Overnight, Plain, High"
    expect advice(tab) == "Next to try: Low"
    expect follow(tab, 3) == "attempt 4, 30 minutes, Plain, Low"
    expect advice(tab) == "Cook attempt 4 again" and not tab.is_visible("Recipe to keep")
    expect follow(tab, 5) == "attempt 4, 30 minutes, Plain, High"

    expect tab.texts(css(".best p")) == ["30 minutes · Plain · Medium", "7/10 from 1 rating"]
    expect advice(tab) == "Cook attempt 2 again"
    expect follow(tab, 8) == "attempt 2, 30 minutes, Plain, Medium"
    expect advice(tab) == "You have a recipe to keep"
    tab.click("See your recipe")
    expect tab.texts(css(".score")) == ["7.5/10 from 2 ratings"]
    tab.back()
    tab.click("Try to beat it")
    expect tab.is_visible("A new attempt, from attempt 8")
  })
}

test "a plan comes before the recipe to keep, and a better rating has to be cooked again" {
  play(() => {
    (dish_id, ann) = (open_dish(signed_in("admin")), joined("ann"))
    _ = cook_all(ann, dish_id, anns_attempts)
    ninth = plan(ann, dish_id, [2, 0, 1])
    tab = ann.open_tab("/dishes/{dish_id}")
    expect advice(tab) == "Attempt 9 is ready to cook" and tab.is_visible("Recipe to keep")
    rate(ann, ninth, 9)
    tab.reload()
    expect advice(tab) == "Cook attempt 9 again" and not tab.is_visible("Recipe to keep")
  })
}

test "if the best version has the untried option, the advice changes it to the next" {
  play(() => {
    (dish_id, bo) = (open_dish(signed_in("admin")), joined("bo"))
    _ = cook_all(bo, dish_id, bos_attempts)
    tab = bo.open_tab("/dishes/{dish_id}")
    expect tab.is_visible("Every variable tested")
    expect tab.texts(css(".untried")) == ["Untried: Overnight", "Untried: Low"]
    expect tab.texts(css(".next-step p")) == [
      "Attempt 5 is your best so far, and already has it. Copy it, and change only Resting time, to No rest.",
    ]
    expect follow(tab, 6) == "attempt 5, No rest, Buckwheat, Low"
    expect tab.count(css(".untried")) == 0 and advice(tab) == "Cook attempt 5 again"
  })
}

test "the form opens with the untried option, though it isn't next, and another form was left" {
  play(() => {
    (dish_id, ann) = (open_dish(signed_in("admin")), joined("ann"))
    _ = cook_all(ann, dish_id, [([0, 0, 1], 9), ([1, 0, 1], 5), ([0, 1, 1], 5), ([0, 0, 2], 5)])
    tab = ann.open_tab("/dishes/{dish_id}")
    for step in ["Copy attempt 1", "Buckwheat", "My notebook"] { tab.click(step) }
    expect follow(tab, 5) == "attempt 1, Overnight, Plain, Medium"
  })
}

test "the form opens unchanged for a repeat, though a copy of that attempt was left half made" {
  play(() => {
    (dish_id, ann) = (open_dish(signed_in("admin")), joined("ann"))
    _ = cook_all(ann, dish_id, anns_attempts[..6])
    tab = ann.open_tab("/dishes/{dish_id}")
    for step in ["Copy attempt 4", "Buckwheat", "My notebook"] { tab.click(step) }
    expect follow(tab, 5) == "attempt 4, 30 minutes, Plain, High"
  })
}

test "a full notebook says so, and suggests no new attempt" {
  set_time_limit(5m)
  play(() => {
    (dish_id, ed) = (open_dish(signed_in("admin")), joined("ed"))
    for _ in 0..100 { _ = cook(ed, dish_id, [0, 0, 1], 5) }
    tab = ed.open_tab("/dishes/{dish_id}")
    expect tab.texts(css(".best .score")) == ["5/10 from 100 ratings"]
    expect tab.texts(css(".untried")) == [
      "Untried: No rest, 30 minutes, and Overnight",
      "Untried: Plain and Buckwheat",
      "Untried: Low, Medium, and High",
    ]

    expect advice(tab) == "Your notebook is full" and not tab.is_visible("Recipe to keep")
    expect tab.count(css(".next-step a, .variable-cards a")) == 0
  })
}

test "a full notebook with a recipe to keep isn't asked to beat it" {
  set_time_limit(5m)
  play(() => {
    (dish_id, ann) = (open_dish(signed_in("admin")), joined("ann"))
    _ = cook_all(ann, dish_id, anns_attempts + List.filled(92, anns_attempts[0]))
    expect ann.open_tab("/dishes/{dish_id}").texts(css(".next-step a")) == ["See your recipe"]
  })
}
