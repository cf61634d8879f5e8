import test_tabs { BrowserTab, css, open_tab }
import server/scenarios { TestClient, anonymous, wait }
import ../share/recipe { Variables, crepes, variable }
import ./account { join_by_form, joined, signed_in }
import ./helpers/actions { open_dish, plan, seen_dish }
import ./helpers/screens { chosen }
import ./home
import ./main { play }
import ./people { invited }

test "students see a dish once it's opened, and visitors never do" with scenarios {
  play(() => {
    (tess, ann) = (signed_in("admin"), joined("ann"))
    id = tess.send(Server.dishes.add(crepes()))
    expect ann.send(Server.home.dishes()).is_empty()
    expect ann.send(Server.dishes.get(id)) fails e and e.kind is :not_found
    expect tess.send(Server.dishes.set_open(seen_dish(tess, id), false)) fails e
      and e.message == "That dish hasn't been opened."

    tess.send(Server.dishes.set_open(seen_dish(tess, id), true))
    expect ann.send(Server.dishes.get(id))
      == Dish { id, recipe: crepes(), stage: :open, stage_changes: 1 }
    expect anonymous().send(Server.dishes.get(id)) fails e and e.kind is :signed_out
  })
}

test "a student can't set, edit, close or delete a dish" with scenarios {
  play(() => {
    (id, ann) = (open_dish(signed_in("admin")), joined("ann"))
    (seen, renamed) = (seen_dish(ann, id), Edit.of(crepes(), Recipe { ..crepes(), title: "Mine" }))
    expect ann.send(Server.dishes.add(crepes())) fails e and e.kind is :forbidden
    expect ann.send(Server.dishes.update(id, renamed)) fails e and e.kind is :forbidden
    expect ann.send(Server.dishes.set_open(seen, false)) fails e and e.kind is :forbidden
    expect ann.send(Server.dishes.delete(seen)) fails e and e.kind is :forbidden
  })
}

test "two variables, or two options of one, can't have the same name" with scenarios {
  play(() => {
    tess = signed_in("admin")
    flour = variable(1, "Flour", ["Plain", "Rye"])
    twins = Recipe { ..crepes(), variables: [flour, variable(2, "FLOUR ", ["Yes", "No"])] }
    expect tess.send(Server.dishes.add(twins)) fails e
      and e.message == "Two variables are both called “FLOUR”."

    repeated = Recipe { ..crepes(), variables: [variable(1, "Flour", ["Rye", "Plain", "rye"])] }
    expect tess.send(Server.dishes.update(open_dish(tess), Edit.of(crepes(), repeated))) fails e
      and e.message == "Flour has “rye” twice."
  })
}

// Whether a dish is saved with these as two options of a variable, and as two variables' names.
fn accepts_pair(teacher: TestClient, one: Label, other: Label) -> (Bool, Bool) {
  as_options = Recipe { ..crepes(), variables: [variable(1, "Flour", [one, "Teff", other])] }
  as_names = Recipe {
    ..crepes(),
    variables: [variable(1, one, ["Yes", "No"]), variable(2, other, ["Yes", "No"])],
  }

  (is_saved(teacher, as_options), is_saved(teacher, as_names))
}

fn is_saved(teacher: TestClient, recipe: Recipe) -> Bool {
  added = teacher.post_call(Server.dishes.add(recipe))
  id = teacher.send(Server.dishes.add(crepes()))
  edited = teacher.post_call(Server.dishes.update(id, Edit.of(crepes(), recipe)))
  expect added.status() is 200 | 400 and edited.status() == added.status()
  added.status() == 200
}

test "names that only differ by their spacing, or by what can't be seen, are refused"
    with scenarios {
  play(() => {
    tess = signed_in("admin")
    expect accepts_pair(tess, "Strong white", "Strong  white") == (false, false)
    expect accepts_pair(tess, "Strong white", "Strong\u{a0}white") == (false, false)
    expect accepts_pair(tess, "Rye", "Rye\u{200b}") == (false, false)
    expect accepts_pair(tess, "Wholemeal", "Whole\u{ad}meal") == (false, false)
    expect accepts_pair(tess, "Wholemeal", "Whole meal") == (true, true)
    expect accepts_pair(tess, "1.5 h", "15 h") == (true, true)
  })
}

// A name is made of what a reader sees, and then written out in some way that reads the same.
type Glyph = a | e_acute | dot | gap
type Space = Size where it < 8
type Unseen = Size where it < 8
data Writing { is_capital: Bool, is_composed: Bool, spaces: [Space; 2], unseen: Unseen }

const spaces: List<Text> = [" ", "  ", "\u{a0}", "\n", "\r\n", "\t", "\u{202f}", "\u{3000}"]

const unseen: List<Text> = [
  "",
  "\u{200b}",
  "\u{200c}",
  "\u{200d}",
  "\u{ad}",
  "\u{2060}",
  "\u{feff}",
  "\u{200e}",
]

fn written(glyph: Glyph, way: Writing) -> Text {
  hidden = unseen[way.unseen]
  match glyph {
    :a => "{hidden}{if way.is_capital { "A" } else { "a" }}"
    :e_acute => if way.is_composed { "\u{c9}{hidden}" } else { "e{hidden}\u{301}" }
    :dot => ".{hidden}"
    :gap => "{spaces[way.spaces[0]]}{hidden}{spaces[way.spaces[1]]}"
  }
}

// Each name starts with a gap and a letter, so it isn't blank.
fn name_from(glyphs: [Glyph; 3], ways: [Writing; 5]) -> Label {
  parts = [Glyph.gap, Glyph.a, glyphs[0], glyphs[1], glyphs[2]]
  Label(List.filled_by(5, i => written(parts[i], ways[i])).join(""))
}

fn as_read(glyphs: [Glyph; 3]) -> List<Glyph> {
  var seen = List<Glyph>()
  for glyph in glyphs {
    if glyph != :gap or seen.last() != Glyph.gap { seen.push(glyph) }
  }

  if seen.last() == Glyph.gap { _ = seen.pop() }
  seen
}

test "two names are refused just when they read the same, however they're written" (
  glyphs: [Glyph; 3],
  other_glyphs: [Glyph; 3],
  ways: [Writing; 5],
  other_ways: [Writing; 5],
) {
  compared = each(glyphs, other_glyphs)
  names = [name_from(glyphs, ways), name_from(compared, other_ways)]
  variables = each<Variables>(
    [variable(1, "Flour", names)],
    [variable(1, names[0], ["Yes", "No"]), variable(2, names[1], ["Yes", "No"])],
  )
  if as_read(glyphs) == as_read(compared) {
    expect check_names(Recipe { ..crepes(), variables }) fails _
  } else {
    check_names(Recipe { ..crepes(), variables })
  }
}

test "a dish that was saved with look-alikes can be reworded, but not given new ones" {
  saved = Recipe { ..crepes(), variables: [variable(1, "Flour", ["Rye", "Rye\u{200b}"])] }
  check_edit(saved, Recipe { ..saved, goal: "Thin" }, each(false, true))
  check_edit(saved, crepes(), false)

  varied = Recipe { ..saved, variables: [variable(1, "Flour", ["Rye", "Rye\u{ad}"])] }
  expect check_edit(saved, varied, false) fails _
}

// The page can't build these, so they're written out as anyone could send them.
test "a variable has 2 to 6 options, and starts from one of them" with scenarios {
  play(() => {
    tess = signed_in("admin")
    for (count, start, status) in [
      (1, 0, 400), (2, 1, 200), (2, 2, 400), (6, 0, 200), (7, 0, 400),
    ] {
      options = List.filled_by(count, i => "\{\"id\":{i},\"label\":\"{i}\"}").join(",")
      flour = "\{\"id\":1,\"name\":\"Flour\",\"options\":[{options}],\"start_id\":{start}}"
      body = "\{\"recipe\":\{\"title\":\"Bread\",\"variables\":[{flour}]}}"
      expect tess.post("/_calls/dishes/add", body).status() == status
    }
  })
}

test "a dish isn't opened or deleted from a screen that's out of date" with scenarios {
  play(() => {
    tess = signed_in("admin")
    id = tess.send(Server.dishes.add(crepes()))
    seen = seen_dish(tess, id)
    _ = tess.send(Server.dishes.update(id, Edit.of(crepes(), Recipe { ..crepes(), goal: "TODO" })))
    expect tess.send(Server.dishes.set_open(seen, true)) fails e and e.code == "changed_elsewhere"
    expect tess.send(Server.dishes.delete(seen)) fails e and e.code == "changed_elsewhere"
    tess.send(Server.dishes.delete(seen_dish(tess, id)))
    expect tess.send(Server.home.dishes()).is_empty()
  })
}

// ## Through the page

test "a new course has no dishes, and a sign-out clears every tab" with scenarios, test_tabs {
  play(() => {
    tab = open_tab("/")
    join_by_form(tab, "ann")
    expect tab.is_visible("No dishes yet")
    open_tab("/").click("Sign out")
    expect tab.is_visible("Sign in") and not tab.is_visible("No dishes yet")
  })
}

test "a teacher writes a dish and opens it, and a student reads it" with scenarios, test_tabs {
  play(() => {
    (tab, student) = (signed_in("admin").open_tab("/"), joined("ann").open_tab("/"))
    tab.click("Set a dish")
    tab.type("Dish", "Focaccia")
    tab.type("Method", "Mix.\n\nBake.")
    tab.type("Variable 1", "Water")
    tab.click("Add an option to variable 1")
    for i, label in ["60%", "70%", "80%"] {
      tab.type("Name of option {i + 1} of variable 1", label)
    }

    tab.click("Start from option 3 of variable 1")
    tab.click("Remove option 1 of variable 1")
    tab.click("Add a variable")
    tab.click("Save draft")
    expect tab.is_visible("Enter a name of up to 40 characters.")
    tab.click("Remove variable 2")
    tab.click("Save draft")
    expect tab.is_visible("Draft") and student.is_visible("No dishes yet")

    tab.click("Open to students")
    wait(2s)
    student.click("Focaccia")
    student.click("Recipe")
    expect student.texts(css(".method li")) == ["Mix.", "Bake."]
    expect student.texts(css(".option")) == ["70%", "80% (to start)"]
    expect not student.is_visible("Edit dish") and not student.is_visible("Close dish")
    student.visit("/new-dish")
    expect student.is_visible("Only a teacher can set a dish.")
  })
}

test "a teacher starts from the example, edits it, closes it and deletes it"
    with scenarios, test_tabs {
  play(() => {
    tab = signed_in("admin").open_tab("/new-dish")
    tab.type("Method", "Whisk.")
    expect not tab.is_visible("Fill in an example")
    tab.type("Method", "")
    tab.click("Fill in an example")
    tab.click("Save draft")
    expect tab.texts(css(".options h3")) == ["Resting time", "Flour", "Pan heat"]
    tab.click("Edit dish")
    tab.type("Dish", "Galettes")
    tab.click("Save")
    tab.click("Open to students")
    tab.click("Close dish")
    tab.click("Close it")
    expect tab.texts(css("h1")) == ["Galettes"] and tab.is_visible("Closed")
    tab.click("Delete dish")
    tab.click("Delete it")
    expect tab.address() == "/" and tab.is_visible("No dishes yet")
  })
}

test "a variable whose starting option is removed starts from its first" with scenarios, test_tabs {
  play(() => {
    tess = signed_in("admin")
    tab = tess.open_tab("/edit-dish/{open_dish(tess)}")
    for step in ["Remove option 2 of variable 3", "Save"] { tab.click(step) }
    expect tab.texts(css(".color-3 .option")) == ["Low (to start)", "High"]
    expect chosen(tab) == ["No rest (to start)", "Plain (to start)", "Low (to start)"]
  })
}

test "a student starts while the teacher is editing, which locks the variables"
    with scenarios, test_tabs {
  play(() => {
    tess = signed_in("admin")
    id = open_dish(tess)
    tab = tess.open_tab("/edit-dish/{id}")
    tab.type("Dish", "Galettes")
    tab.type("Variable 2", "Grain")
    _ = plan(joined("ann"), id, [0, 0, 1])
    wait(2s)
    expect tab.has_text(css(".alert"), "Someone has started this dish")

    tab.click("Save")
    expect tess.send(Server.dishes.get(id)).recipe == Recipe { ..crepes(), title: "Galettes" }
    expect tab.is_visible("Close dish") and not tab.is_visible("Delete dish")
  })
}

// ## Two teachers at once

// Saves a form that may first be stopped to show someone else's change.
fn save_after_checking(tab: BrowserTab) {
  wait(2s)
  tab.click("Save")
  if tab.is_visible("Save") { tab.click("Save") }
}

test "a teacher's starting option stays marked when a colleague removes the one above it"
    with scenarios, test_tabs {
  play(() => {
    (tess, (una, _)) = (signed_in("admin"), invited("una", :teacher))
    address = "/edit-dish/{open_dish(tess)}"
    (marker, remover) = (tess.open_tab(address), una.open_tab(address))
    marker.click("Start from option 2 of variable 1")
    remover.click("Remove option 1 of variable 1")
    remover.click("Save")
    save_after_checking(marker)
    expect marker.texts(css(".color-1 .option")) == ["30 minutes (to start)", "Overnight"]
  })
}

test "whoever saves first, a dish starts from the option that was marked, unless that's removed"
    with scenarios, test_tabs {
  set_time_limit(5m)
  play(() => {
    (tess, (una, _)) = (signed_in("admin"), invited("una", :teacher))
    labels: List<Label> = ["Plain", "Rye", "Spelt", "Teff"]
    flours = Recipe { ..crepes(), variables: [variable(1, "Flour", labels)] }
    id = open_dish(tess, opened: flours)
    (marker, remover) = (tess.open_tab("/edit-dish/{id}"), una.open_tab("/edit-dish/{id}"))
    (marked, removed, is_marked_first) = (each(1..4), each(1..4), each(true, false))
    marker.click("Start from option {marked + 1} of variable 1")
    remover.click("Remove option {removed + 1} of variable 1")
    for tab in if is_marked_first { [marker, remover] } else { [remover, marker] } {
      save_after_checking(tab)
    }

    // If the two disagree, the second can't save until they've picked again.
    expected = if marked != removed or is_marked_first { labels[marked] } else { "Plain" }
    shown = tess.open_tab("/dishes/{id}/recipe")
    expect chosen(shown) == ["{expected} (to start)"]
    expect shown.count(css(".option"))
      == (if marked == removed and is_marked_first { 4 } else { 3 })
  })
}
