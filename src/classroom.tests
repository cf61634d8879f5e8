// What a teacher is shown of the class. The answers here were worked out by hand.
import calls { Edit }
import test_tabs { css }
import server/scenarios { TestClient, becomes_true, wait }
import ../share/entry { Entry }
import ./account { joined, signed_in }
import ./attempts
import ./helpers/actions { cook, cook_all, id_of, open_dish, plan, set_disabled }
import ./helpers/fixtures { anns_attempts, bos_attempts, called_sarah, fill_class }
import ./helpers/screens { keep_address, table_rows }
import ./main { play }
import ./people { invited }

with scenarios, test_tabs

test "a teacher sees who has tested every variable" {
  play(() => {
    tess = signed_in("admin")
    (dish_id, ann) = fill_class(tess)

    // What she tests at another dish doesn't count for this one.
    other_id = open_dish(tess)
    _ = (cook(ann, other_id, [0, 0, 1], 5), cook(ann, other_id, [0, 0, 2], 10))

    tab = tess.open_tab("/dishes/{dish_id}/class")
    expect tab.texts(css(".stats dd")) == ["1 of 4", "1", "10", "0"]
    expect table_rows(tab) == [
      "bo bo@example.com Every variable tested Tested Tested Tested 6 of 8 4 9 now",
      "ann ann@example.com 2 of 3 tested Tested Tested Not yet 5 of 8 5 8 now",
      "cy cy@example.com 0 of 3 tested Not yet Not yet Not yet 0 of 8 1 3 now",
      "di di@example.com Not started Not yet Not yet Not yet 0 of 8 0",
    ]

    _ = cook(ann, dish_id, [0, 0, 0], 2)
    expect becomes_true(2s, () => tab.is_visible("2 of 4"))
  })
}

test "filtering by progress narrows the table but not the figures, until a reload" {
  play(() => {
    (tess, ann, bo, _) = (signed_in("admin"), joined("ann"), joined("bo"), joined("cy"))
    dish_id = open_dish(tess)
    _ = (cook_all(ann, dish_id, anns_attempts[..4]), plan(bo, dish_id, [0, 0, 1]))
    tab = tess.open_tab("/dishes/{dish_id}/class")
    tab.click(css("button:not(th *)", text: "Progress"))
    tab.click("Still testing")
    expect tab.texts(css(".name")) == ["bo"]
    expect tab.texts(css(".stats > div"))[..2] == ["Tested everything 1 of 3", "Haven't started 1"]
    tab.reload()
    expect tab.texts(css(".name")) == ["ann", "bo", "cy"]
  })
}

test "each student has one vote between two options" {
  play(() => {
    tess = signed_in("admin")
    tab = tess.open_tab("/dishes/{fill_class(tess).0}/class")
    expect tab.texts(css(".votes p span")) == [
      "No rest: 0", "30 minutes: 2",
      "No rest: 0", "Overnight: 1",
      "30 minutes: 0", "Tied: 1", "Overnight: 0",
      "Plain: 1", "Tied: 1", "Buckwheat: 0",
      "Low: 1", "Medium: 0",
    ]
    expect tab.texts(css(".winner")) == ["30 minutes: 2", "Overnight: 1", "Plain: 1", "Low: 1"]
    flour_bar = [".first", ".second"].map(part => tab.attribute(css(".color-2 {part}"), "style"))
    expect flour_bar == [some("width: 50%;"), some("width: 0%;")]
  })
}

test "a teacher opens a student's notebook, and can't copy from it" {
  play(() => {
    tess = signed_in("admin")
    tab = tess.open_tab("/dishes/{fill_class(tess).0}/class")
    tab.click("ann")
    expect tab.is_visible("ann's notebook") and tab.is_visible("2 of 3 tested")
    expect table_rows(tab).size == 6 and tab.count(css("a[href*='/copy']")) == 0
    tab.click("Attempt 6")
    tab.click("Crêpes")
    expect tab.is_visible("ann's notebook")
  })
}

test "an empty class says so, and a student can't see the class" {
  play(() => {
    tess = signed_in("admin")
    dish_id = open_dish(tess)
    tab = tess.open_tab("/dishes/{dish_id}/class")
    expect tab.texts(css(".stats dd")) == ["0 of 0", "0", "0", "0"]
    expect tab.has_text(css("main"), "Nobody has joined yet.")

    ann = joined("ann")
    expect not ann.open_tab("/dishes/{dish_id}").is_visible("Class")
    expect ann.send(Server.classroom.overview(dish_id)) fails e
      and e.message == "Only a teacher can see the class."
    expect ann.send(Server.account.email_of(id_of(tess, "admin"))) is none
    expect ann.send(Server.classroom.roster()) fails e and e.kind is :forbidden
  })
}

test "a student was last active when they last saved an attempt" {
  play(() => {
    (tess, ann) = (signed_in("admin"), joined("ann"))
    dish_id = open_dish(tess)
    _ = cook(ann, dish_id, [0, 0, 1], 5)
    wait(2h)
    id = plan(ann, dish_id, [1, 0, 1])
    wait(5m)
    expect tess.open_tab("/dishes/{dish_id}/class").texts(css("td time")) == ["5 minutes ago"]

    was = Entry { choices: [1, 0, 1] }
    _ = ann.send(Server.attempts.update(id, Edit.of(was, Entry { ..was, rating: 6 })))
    wait(2m)
    expect tess.open_tab("/dishes/{dish_id}/class").texts(css("td time")) == ["2 minutes ago"]
  })
}

// ## Recipes to keep

// Ann has a recipe to keep, Bo has options to try, and Cy hasn't started. Returns the dish's id,
// and Ann.
fn fill_with_a_recipe(teacher: TestClient) -> (Text, TestClient) {
  (dish_id, ann, bo, _) = (open_dish(teacher), joined("ann"), joined("bo"), joined("cy"))
  _ = (cook_all(ann, dish_id, anns_attempts), cook_all(bo, dish_id, bos_attempts))
  (dish_id, ann)
}

test "a teacher sees each person's tried options, score and recipe, until they're disabled" {
  play(() => {
    tess = signed_in("admin")
    (dish_id, ann) = fill_with_a_recipe(tess)
    tab = tess.open_tab("/dishes/{dish_id}/class")
    expect table_rows(tab) == [
      "ann ann@example.com Every variable tested Tested Tested Tested 8 of 8 8 7.5 Recipe now",
      "bo bo@example.com Every variable tested Tested Tested Tested 6 of 8 5 9 now",
      "cy cy@example.com Not started Not yet Not yet Not yet 0 of 8 0",
    ]

    expect tab.texts(css(".stats > div"))[3] == "Have a recipe to keep 1"
    expect tab.texts(css(".uses > div")) == [
      "No rest 0", "30 minutes 1", "Overnight 0",
      "Plain 1", "Buckwheat 0",
      "Low 0", "Medium 1", "High 0",
    ]

    tab.click("Recipe of ann")
    expect tab.address() == keep_address(ann, dish_id) and tab.is_visible("ann's recipe to keep")

    set_disabled(tess, "ann", true)
    tab.reload()
    expect tab.texts(css(".score")) == ["7.5/10 from 2 ratings"]
    tab.back()
    expect tab.texts(css(".stats > div"))[3] == "Have a recipe to keep 0"
    expect tab.texts(css(".uses dd")) == List.filled(8, "0") and tab.count(css(".keep")) == 0
  })
}

test "each recipe to keep counts once for each of its options, and a teacher's counts too" {
  play(() => {
    tess = signed_in("admin")
    (dish_id, _) = fill_with_a_recipe(tess)
    _ = cook_all(tess, dish_id, anns_attempts[..6] + [([1, 0, 2], 9)])
    tab = tess.open_tab("/dishes/{dish_id}/class")
    expect tab.texts(css(".stats dd"))[3] == "2"
    expect tab.texts(css(".uses dd")).join(" ") == "0 2 0 2 0 0 1 1"
  })
}

test "the class can be filtered to those with a recipe to keep or without, and sorted by score" {
  play(() => {
    tess = signed_in("admin")
    tab = tess.open_tab("/dishes/{fill_with_a_recipe(tess).0}/class")
    for _ in 0..2 { tab.click(css("th button", text: "Best score")) }
    expect tab.texts(css(".name")) == ["bo", "ann", "cy"]

    (wanted, names) = each(("With a recipe", "ann"), ("Without one", "bo cy"))
    tab.click(css("button:not(th *)", text: "Recipe to keep"))
    tab.click(wanted)
    expect tab.texts(css(".name")).join(" ") == names
  })
}

// ## People who share a name

test "a teacher tells two Sarahs apart by their addresses, and searches for one" {
  play(() => {
    (tess, first, _) =
      (signed_in("admin"), called_sarah(joined("sarah.a")), called_sarah(joined("sarah.b")))
    dish_id = open_dish(tess)
    _ = plan(first, dish_id, [0, 0, 1])
    tab = tess.open_tab("/dishes/{dish_id}/class")
    rows: List<Text> = [
      "Sarah sarah.a@example.com 0 of 3 tested Not yet Not yet Not yet 0 of 8 0 now",
      "Sarah sarah.b@example.com Not started Not yet Not yet Not yet 0 of 8 0",
    ]
    expect table_rows(tab) == rows
    tab.type(css("input[type=search]"), "sarah.b")
    expect becomes_true(2s, () => table_rows(tab) == [rows[1]])
    tab.click("Sarah")
    expect tab.texts(css(".cook")) == ["Sarah's notebook sarah.b@example.com"]
  })
}

test "whoever is in the class, their row and their notebook have their own address" {
  set_time_limit(5m)
  play(() => {
    tess = called_sarah(signed_in("admin"))
    dish_id = open_dish(tess)
    (role, has_started) =
      each((Role.student, false), (Role.student, true), (Role.teacher, true), (Role.admin, true))
    (other, (person, _)) = (called_sarah(joined("ann")), invited("bo", role))
    _ = called_sarah(person)
    for starter in [tess, other] { _ = plan(starter, dish_id, [0, 0, 1]) }
    if has_started { _ = plan(person, dish_id, [0, 0, 1]) }

    tab = tess.open_tab("/")
    for name in ["admin", "ann", "bo"] {
      tab.visit("/dishes/{dish_id}/class")
      tab.click(css("tr:has(a[href$='{id_of(tess, name)}']) a"))
      expect tab.texts(css(".cook")) == ["Sarah's notebook {name}@example.com"]
      tab.back()
      expect tab.texts(css("tr:has(a[href$='{id_of(tess, name)}']) .email"))
        == ["{name}@example.com"]
    }
  })
}
