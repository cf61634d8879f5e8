// What the page says that each change did. The answers here were worked out by hand.
import test_tabs { BrowserTab, css }
import server/scenarios { wait }
import ./account { joined, signed_in }
import ./attempts
import ./helpers/actions { cook, cook_all, open_dish, plan, rate, seen_attempt }
import ./helpers/fixtures { anns_attempts, fill_notebook, open_every_version }
import ./helpers/screens { advice }
import ./main { play }

with scenarios, test_tabs

test "a notebook shows every pair that differs in one choice, and what the change did" {
  play(() => {
    (dish_id, ann) = (open_dish(signed_in("admin")), joined("ann"))
    _ = fill_notebook(ann, dish_id)

    // This differs from Ann's first only in the pan's heat, but it isn't hers.
    _ = cook(joined("bo"), dish_id, [0, 0, 2], 9)

    tab = ann.open_tab("/dishes/{dish_id}")
    expect tab.is_visible("2 of 3 tested")
    expect tab.texts(css("article header"))
      == ["Resting time Tested", "Flour Tested", "Pan heat Not tested"]
    expect tab.texts(css(".verdict")) == [
      "30 minutes beat No rest by 2.5 on average",
      "Overnight beat No rest by 4",
      "30 minutes tied with Overnight",
      "Plain beat Buckwheat by 0.5 on average",
    ]
    expect tab.texts(css(".changes li")) == [
      "No rest → 30 minutes Attempt 1 got 4, attempt 3 got 8 +4",
      "30 minutes → No rest Attempt 2 got 6, attempt 4 got 5 −1",
      "No rest → Overnight Attempt 1 got 4, attempt 5 got 8 +4",
      "30 minutes → Overnight Attempt 3 got 8, attempt 5 got 8 Same",
      "Buckwheat → Plain Attempt 2 got 6, attempt 3 got 8 +2",
      "Plain → Buckwheat Attempt 1 got 4, attempt 4 got 5 +1",
    ]
  })
}

test "each variable's findings name its untried options, even one that's been cooked" {
  play(() => {
    (dish_id, ann) = (open_dish(signed_in("admin")), joined("ann"))
    _ = (cook(ann, dish_id, [0, 0, 1], 5), cook(ann, dish_id, [1, 0, 1], 6))
    _ = (cook(ann, dish_id, [0, 1, 1], 4), cook(ann, dish_id, [2, 1, 0], 9))
    tab = ann.open_tab("/dishes/{dish_id}")
    expect [1, 2, 3].map(it => tab.texts(css(".color-{it} .untried")).join(""))
      == ["Untried: Overnight", "", "Untried: Low, Medium, and High"]
  })
}

test "rating a plan makes its experiment, and deleting it takes that away" {
  play(() => {
    (dish_id, ann) = (open_dish(signed_in("admin")), joined("ann"))
    tab = ann.open_tab("/attempts/{fill_notebook(ann, dish_id)[5]}")
    tab.click("3")
    tab.click("Save")
    expect tab.texts(css(".changes li")) == ["Medium → High Attempt 5 got 8, attempt 6 got 3 −5"]
    tab.click("Crêpes")
    expect tab.is_visible("Every variable tested")
    tab.back()
    tab.click("Delete")
    tab.click("Delete it")
    expect tab.is_visible("2 of 3 tested")
  })
}

test "correcting an attempt that has been copied changes what its copy shows and tests" {
  play(() => {
    (dish_id, ann) = (open_dish(signed_in("admin")), joined("ann"))
    first = cook(ann, dish_id, [0, 0, 1], 5)
    second = cook(ann, dish_id, [1, 0, 1], 7, source_id: first)
    tab = ann.open_tab("/attempts/{first}")
    for step in ["Edit", "Buckwheat", "Save"] { tab.click(step) }

    tab.visit("/attempts/{second}")
    expect tab.texts(css(".tiles > div"))
      == ["Resting time 30 minutes was No rest", "Flour Plain was Buckwheat", "Pan heat Medium"]
    expect tab.is_visible("No other rated attempt differs from this one in just one choice.")
    tab.click("Crêpes")
    expect tab.is_visible("0 of 3 tested") and advice(tab) == "Next to test: Resting time"
  })
}

test "an attempt lists its experiments with earlier attempts and with later ones" {
  play(() => {
    (dish_id, ann) = (open_dish(signed_in("admin")), joined("ann"))
    tab = ann.open_tab("/attempts/{fill_notebook(ann, dish_id)[2]}")
    expect tab.texts(css(".changes li p"))
      == ["No rest → 30 minutes", "30 minutes → Overnight", "Buckwheat → Plain"]
  })
}

test "a student who only follows the banner tests every variable in four attempts" {
  set_time_limit(5m)
  play(() => {
    dish_id = open_dish(signed_in("admin"))
    tab = joined("ann").open_tab("/dishes/{dish_id}")
    tab.click("Start your first attempt")
    expect tab.is_visible("Your baseline")
    for (rating, next) in [(5, "Resting time"), (7, "Flour"), (6, "Pan heat"), (4, "")] {
      tab.click("Start this attempt")
      tab.click("Crêpes")
      tab.click("Cook and rate it")
      tab.click("{rating}")
      tab.click("Save")
      tab.click("Crêpes")
      if next.is_empty() { break }
      expect tab.is_visible("Next to test: {next}")
      tab.click("Plan this experiment")
    }

    expect tab.texts(css(".next-step p"))
      == ["Attempt 2 is your best so far. Copy it, and change only Resting time, to Overnight."]
    expect tab.is_visible("Every variable tested")
  })
}

test "the notebook shows the best version, and suggestions copy its latest rated attempt" {
  play(() => {
    (dish_id, ann) = (open_dish(signed_in("admin")), joined("ann"))
    tab = ann.open_tab("/dishes/{dish_id}")
    expect tab.count(css(".best")) == 0

    _ = (cook(ann, dish_id, [0, 0, 1], 9), cook(ann, dish_id, [1, 0, 1], 8))
    tab.reload()
    expect tab.texts(css(".best p")) == ["No rest · Plain · Medium", "9/10 from 1 rating"]

    _ = (cook(ann, dish_id, [1, 0, 1], 7), cook(ann, dish_id, [0, 0, 1], 2))
    tab.reload()
    expect tab.texts(css(".best p")) == ["30 minutes · Plain · Medium", "7.5/10 from 2 ratings"]
    tab.click(each("Plan this experiment", "Test Pan heat"))
    expect tab.is_visible("A new attempt, from attempt 3")
  })
}

test "a student is told what their choices would test, before they cook" {
  play(() => {
    (dish_id, ann) = (open_dish(signed_in("admin")), joined("ann"))
    _ = fill_notebook(ann, dish_id)
    tab = ann.open_tab("/dishes/{dish_id}")
    tab.click("Test Pan heat")
    expect tab.is_visible("A new attempt, from attempt 5")
      and tab.is_visible("The same as attempt 6")
    tab.click("Low")
    expect tab.texts(css(".forecast li"))
      == ["Tests Pan heat, against attempt 5 and attempt 6 (once that's rated)."]
    tab.click("Buckwheat")
    expect tab.is_visible("Not an experiment")
    tab.click("Medium")
    expect tab.texts(css(".forecast li"))
      == ["Tests Resting time, against attempt 2 and attempt 4.", "Tests Flour, against attempt 5."]
  })
}

test "the chart has a dot for each rating, and a line for each experiment" {
  play(() => {
    (dish_id, ann) = (open_dish(signed_in("admin")), joined("ann"))
    _ = (
      cook(ann, dish_id, [0, 0, 1], 1),
      plan(ann, dish_id, [1, 0, 1]),
      cook(ann, dish_id, [2, 1, 2], 7),
    )
    tab = ann.open_tab("/dishes/{dish_id}")
    expect tab.count(css("figure")) == 0

    _ = cook(ann, dish_id, [0, 1, 1], 10)
    tab.reload()
    expect tab.texts(css("svg .attempt")) == ["#1", "#2", "#3", "#4"]
    expect tab.texts(css("svg .rating")) == ["1", "7", "10"]
    expect tab.count(css("circle[cx='62.5%'][cy='74']")) == 1
    expect tab.count(css(".experiment")) == 1 and tab.texts(css(".key")) == ["Flour"]
    expect tab.attribute(css("path.color-2"), "d") == "M 12.5 182 Q 50 145 87.5 20"
  })
}

test "attempts keep their numbers when an earlier one is deleted" {
  play(() => {
    (dish_id, ann) = (open_dish(signed_in("admin")), joined("ann"))
    first = cook(ann, dish_id, [2, 1, 2], 1)
    _ = cook(ann, dish_id, [0, 0, 1], 5)
    ann.send(Server.attempts.delete(seen_attempt(ann, first)))
    _ = cook(ann, dish_id, [0, 1, 1], 6)
    tab = ann.open_tab("/dishes/{dish_id}")
    expect tab.texts(css(".changes small")) == ["Attempt 2 got 5, attempt 3 got 6"]
    expect tab.texts(css("svg .attempt")) == ["#2", "#3"]
  })
}

test "a tiny average isn't rounded to nothing" {
  play(() => {
    (dish_id, ann) = (open_dish(signed_in("admin")), joined("ann"))
    _ = (cook(ann, dish_id, [0, 0, 1], 5), cook(ann, dish_id, [0, 1, 1], 6))
    for _ in 0..20 { _ = cook(ann, dish_id, [0, 1, 1], 5) }
    expect ann.open_tab("/dishes/{dish_id}").texts(css(".verdict"))
      == ["Buckwheat beat Plain by a hair on average"]
  })
}

// ## Mixed results, and long notebooks

// Each verdict on the pan's heat, with whatever is under it but its experiments.
fn heat_verdicts(tab: BrowserTab) -> List<Text> {
  tab.texts(css(".color-3 .verdict, .color-3 .mixed, .color-3 summary"))
}

test "a verdict is marked as mixed when an experiment favors each option" {
  play(() => {
    (dish_id, ann) = (open_dish(signed_in("admin")), joined("ann"))
    _ = cook_all(ann, dish_id, anns_attempts[..7])
    tab = ann.open_tab("/dishes/{dish_id}")
    expect heat_verdicts(tab) == [
      "Medium beat Low by 4",
      "High beat Low by 3.5 on average",
      "Medium beat High by 0.5 on average",
      "Mixed 1 favors Medium, 1 favors High, 0 tied",
    ]

    _ = cook_all(ann, dish_id, anns_attempts[7..])
    tab.reload()
    expect heat_verdicts(tab)[2..] == [
      "Medium beat High by 1 on average",
      "Mixed 2 favor Medium, 1 favors High, 1 tied",
      "4 experiments",
    ]

    expect tab.texts(css(".color-3 .gain")) == ["−4", "+5", "−5", "+2"]
    tab.click("4 experiments")
    expect tab.texts(css(".color-3 details .gain")) == ["+1", "−2", "Same", "+3"]
  })
}

test "three experiments are shown, and a fourth folds them away" {
  play(() => {
    (dish_id, ann) = (open_dish(signed_in("admin")), joined("ann"))
    for flour in [Size(0), 1, 1, 1] { _ = cook(ann, dish_id, [0, flour, 1], 5) }
    tab = ann.open_tab("/dishes/{dish_id}")
    expect tab.count(css(".changes li")) == 3 and tab.count(css("summary")) == 0
    _ = cook(ann, dish_id, [0, 1, 1], 5)
    tab.reload()
    for shown in [0, 4, 0] {
      expect tab.texts(css(".changes li")).size == shown
      tab.click("4 experiments")
    }
  })
}

test "a notebook with every version has seven verdicts, with their 45 experiments folded away" {
  play(() => {
    tab = open_every_version()
    expect tab.texts(css(".verdict")).map(it => it.contains(" tied with ")) == List.filled(7, true)
    expect tab.texts(css("summary")) == [6, 6, 6, 9, 6, 6, 6].map(it => "{it} experiments")
    expect tab.count(css(".mixed, .changes li")) == 0
    tab.click(css(".color-2 summary"))
    expect tab.texts(css(".changes li p")) == List.filled(9, "Plain → Buckwheat")
    expect tab.is_visible("Cook attempt 18 again")
  })
}

// How many lines the chart has for each of the three variables.
fn line_counts(tab: BrowserTab) -> List<Int> {
  [1, 2, 3].map(it => tab.count(css("path.experiment.color-{it}")))
}

test "a crowded chart draws the lines of the variable that's picked" {
  play(() => {
    tab = open_every_version()
    expect line_counts(tab) == [18, 0, 0] and tab.texts(css("figure .chosen")) == ["Resting time"]
    tab.click("Flour")
    expect line_counts(tab) == [0, 9, 0] and tab.texts(css("figure .chosen")) == ["Flour"]
    tab.click("Pan heat")
    expect line_counts(tab) == [0, 0, 18] and tab.count(css("svg .rating")) == 18
  })
}

test "the chart draws 12 experiments at once but not 13, and only offers variables with lines" {
  play(() => {
    (dish_id, ann) = (open_dish(signed_in("admin")), joined("ann"))
    _ = cook(ann, dish_id, [0, 0, 1], 5)
    for _ in 0..11 { _ = cook(ann, dish_id, [0, 1, 1], 6) }
    hotter = cook(ann, dish_id, [0, 0, 2], 7)
    tab = ann.open_tab("/dishes/{dish_id}")
    expect line_counts(tab) == [0, 11, 1] and tab.count(css("figure input")) == 0

    _ = cook(ann, dish_id, [0, 1, 1], 6)
    wait(2s)
    expect line_counts(tab) == [0, 12, 0]
      and tab.texts(css("figure label")) == ["Flour", "Pan heat"]
    tab.click("Pan heat")
    _ = cook(ann, dish_id, [0, 1, 1], 6)
    wait(2s)
    expect line_counts(tab) == [0, 0, 1]

    rate(ann, hotter, none)
    wait(2s)
    expect line_counts(tab) == [0, 13, 0] and tab.is_checked("Flour")
  })
}
