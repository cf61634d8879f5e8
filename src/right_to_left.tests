// A name in a right-to-left script is set apart from the English around it.
import test_tabs { BrowserTab, css }
import server/scenarios
import ../share/entry { Rating }
import ../share/recipe { Label, Recipe, variable }
import ./account { joined, signed_in }
import ./helpers/actions { comment_on, cook, id_of, open_dish, plan, rate, rename }
import ./main { play }

with scenarios, test_tabs

const zaatar = "زعتر"
const sumac = "سماق"

// Whether these names are each drawn in one piece, from left to right, on one line of an element.
fn are_in_order(tab: BrowserTab, within: Str, wanted: [Str]) -> Bool {
  boxes = wanted.map(it => tab.bounding_box(css("{within} bdi", text: it)))
  List.filled_by(boxes.size - 1, i => boxes[i].x + boxes[i].width < boxes[i + 1].x).all(it => it)
}

test "za'atar is drawn to the left of sumac, and sumac to the left of 1% and of its votes" {
  play(() => {
    (tess, ann) = (signed_in("admin"), joined("ann"))
    variables = [variable(1, "Spice", [zaatar, sumac]), variable(2, "Salt", ["1%", "2%"])]
    dish_id = open_dish(tess, opened: Recipe { title: "Flatbread", variables })
    _ = cook(ann, dish_id, [0, 0], 4)
    second = cook(ann, dish_id, [1, 0], 9)
    tab = ann.open_tab("/attempts/{second}")
    for screen in ["attempt", "notebook"] {
      if screen == "notebook" { tab.click("Flatbread") }
      expect tab.texts(css(".changes p, .gain")) == ["{zaatar} → {sumac}", "+5"]
      expect are_in_order(tab, ".changes", [zaatar, sumac])
    }

    expect are_in_order(tab, ".best", [sumac, "1%"])

    // A side's name is at its left end, so the count that follows is on the right.
    class = tess.open_tab("/dishes/{dish_id}/class")
    expect class.texts(css(".votes p > span")) == ["{zaatar}: 0", "{sumac}: 1"]
    expect class.bounding_boxes(css(".votes bdi")).map(it => it.x)
      == class.bounding_boxes(css(".votes p > span")).map(it => it.x)
  })
}

// ## Every name, on every screen

// Each name has za'atar in it once, and ends in a number and a sign, which would stray.
fn name(number: Int) -> Label { "{zaatar} {number}!" }

const names: List<Label> = List.filled_by(10, i => name(i))

fn named_recipe() -> Recipe {
  Recipe {
    title: names[0],
    variables: [variable(1, names[1], names[2..5]), variable(2, names[5], names[6..8])],
  }
}

// How many names are in this text, apart from those that are between Unicode's isolates.
fn bare_count(text: Str) -> Int {
  var rest = Text(text)
  for each_name in names { rest = rest.replace("\u{2068}{each_name}\u{2069}", "") }
  rest.split_text(zaatar).list().size - 1
}

// Each name is alone in a <bdi>, or else between isolates.
fn check_names(tab: BrowserTab) {
  apart = tab.texts(css("bdi"))
  expect apart.all(it => not it.contains(zaatar) or names.any(whole => whole == it))
  expect bare_count(tab.texts(css("body")).join("")) == bare_count(apart.join(""))
  expect bare_count(tab.title()) == 0
}

fn tour(tab: BrowserTab, addresses: [Text]) {
  for address in addresses {
    tab.visit(address)
    check_names(tab)
  }
}

test "every name is set apart, on each screen, as a notebook goes from empty to a recipe to keep" {
  set_time_limit(5m)
  play(() => {
    (tess, ann) = (signed_in("admin"), joined("ann"))
    rename(tess, names[8])
    rename(ann, names[9])
    dish_id = open_dish(tess, opened: named_recipe())
    dish: Text = "/dishes/{dish_id}"
    ann_id = id_of(tess, "ann")
    keep: Text = "{dish}/keep/{ann_id}"
    (teacher, student) = (tess.open_tab("/"), ann.open_tab("/"))

    tour(teacher, ["/people", "{dish}/recipe"])
    for question in ["Close dish", "Delete dish"] {
      teacher.click(question)
      check_names(teacher)
      teacher.click("Cancel")
    }

    // The advice is to test a variable, to try an option, and then to cook a plan.
    _ = cook(ann, dish_id, [0, 0], 4)
    tour(student, [dish, keep, "{dish}/copy?vary=0"])
    _ = (cook(ann, dish_id, [1, 0], 4), cook(ann, dish_id, [0, 1], 6))
    tour(student, [dish])
    id = plan(ann, dish_id, [2, 0])
    tour(student, ["/attempts/{id}", dish])
    student.click("Clear my plans")
    check_names(student)

    // A verdict is mixed, the chart is crowded, and there's a recipe to keep.
    rate(ann, id, 5)
    for rating in [Rating(1), 9, 9] { _ = cook(ann, dish_id, [0, 0], rating) }
    _ = cook(ann, dish_id, [0, 1], 8)
    for author in [ann, tess] { comment_on(author, id, "Hello") }
    tour(student, ["/", "/attempts/{id}"])
    student.click("Edit")
    check_names(student)
    tour(student, [dish])
    expect student.count(css(".mixed")) > 0 and student.count(css("figure input")) == 2
    tour(teacher, [
      "/",
      "{dish}/class",
      "{dish}/class/{ann_id}",
      "/attempts/{id}",
      "/edit-dish/{dish_id}",
      keep,
    ])
    teacher.set_printing(true)
    check_names(teacher)
    expect teacher.count(css(".kept")) == 1
  })
}

test "a refusal sets apart the names that it quotes" {
  play(() => {
    tess = signed_in("admin")
    tab = tess.open_tab("/edit-dish/{open_dish(tess, opened: named_recipe())}")
    (field, twin) = each(("Variable 2", 1), ("Name of option 2 of variable 1", 2))
    tab.type(field, names[twin])
    tab.click("Save")
    expect tab.has_text(css(".form-error"), names[twin])
    check_names(tab)
  })
}

test "a field for a name takes that name's direction" {
  play(() => {
    tess = signed_in("admin")
    (address, fields) = each<(Text, List<Text>)>(
      ("/new-dish", ["Dish", "Variable 1", "Name of option 1 of variable 1"]),
      ("/account", ["Your name"]),
      ("/people", ["Their name"]),
    )
    tab = tess.open_tab(address)
    expect fields.all(it => tab.attribute(it, "dir") == "auto")
  })
}
