// Clearing plans, through the page. The answers here were worked out by hand.
import calls { Edit }
import test_tabs { BrowserTab, css }
import server/scenarios { kill, start, wait }
import ../share/entry { Entry }
import ../share/recipe { Recipe, crepes, variable }
import ./account { joined, signed_in }
import ./comments
import ./dishes
import ./helpers/actions {
  clearing, close_dish, comment_on, cook, cook_all, correct, id_of, numbers, open_dish, plan, rate,
}
import ./helpers/fixtures { anns_attempts, plan_three }
import ./helpers/screens { advice, open_list, start_next, table_rows }
import ./main { play }

with scenarios, test_tabs

// The list's titles, once the page has had time to follow any change.
fn listed(tab: BrowserTab) -> List<Text> {
  wait(2s)
  tab.texts(css(".plans strong"))
}

const three_plans: List<Text> = ["Attempt 3", "Attempt 4", "Attempt 5"]
const check_again = "Your plans have changed, so nothing was cleared. Check the list again."

test "Ann cancels, and then clears her three plans, and the advice moves on" {
  play(() => {
    (dish_id, ann) = (open_dish(signed_in("admin")), joined("ann"))
    _ = plan_three(ann, dish_id)
    tab = open_list(ann, dish_id)
    expect tab.texts(css(".plans li")) == [
      "Attempt 3 30 minutes · Buckwheat · Medium No notes",
      "Attempt 4 30 minutes · Plain · High No notes",
      "Attempt 5 Overnight · Plain · Medium No notes",
    ]

    if each(true, false) { tab.click("Cancel") } else { tab.press("escape") }
    expect listed(tab) == [] and numbers(ann, dish_id) == [1, 2, 3, 4, 5]
    expect advice(tab) == "Attempt 5 is ready to cook"

    for step in ["Clear my plans", "Clear plans"] { tab.click(step) }
    expect tab.is_visible("3 plans were cleared.") and tab.address() == "/dishes/{dish_id}"
    expect table_rows(tab).size == 2 and advice(tab) == "Next to test: Flour"
    expect tab.texts(css(".score")) == ["7/10 from 1 rating"]
    expect not tab.is_visible("Clear my plans")

    kill()
    start([])
    tab.reload()
    expect numbers(ann, dish_id) == [1, 2] and start_next(tab) == ["Attempt 3"]
  })
}

test "Bo's plans go with their notes and comments, and his other attempts keep their numbers" {
  play(() => {
    (tess, bo) = (signed_in("admin"), joined("bo"))
    dish_id = open_dish(tess)
    _ = cook(bo, dish_id, [0, 0, 1], 5)
    second = plan(bo, dish_id, [1, 0, 1])
    correct(bo, second, was => Entry { ..was, notes: "Start the night before" })
    comment_on(tess, second, "Good idea")
    rate(bo, cook(bo, dish_id, [0, 1, 1], 4), none)
    _ = cook(bo, dish_id, [0, 0, 2], 6)
    first_screen = bo.open_tab("/")
    expect first_screen.is_visible("Good idea")

    tab = open_list(bo, dish_id)
    expect tab.texts(css(".plans li")) == [
      "Attempt 2 30 minutes · Plain · Medium Has notes · 1 comment",
      "Attempt 3 No rest · Buckwheat · Medium No notes",
    ]

    tab.click("Clear plans")
    expect numbers(bo, dish_id) == [1, 4] and start_next(tab) == ["Attempt 5"]
    first_screen.reload()
    expect first_screen.is_visible("There are no comments yet.")
  })
}

test "a rating or a comment since the list was shown stops it, until it has been checked again" {
  play(() => {
    (tess, ann) = (signed_in("admin"), joined("ann"))
    dish_id = open_dish(tess)
    ids = plan_three(ann, dish_id)
    (tab, is_rated) = (open_list(ann, dish_id), each(true, false))
    if is_rated { rate(ann, ids[3], 8) } else { comment_on(tess, ids[2], "Do!") }
    expect listed(tab) == three_plans
    tab.click("Clear plans")
    expect tab.is_visible(check_again) and numbers(ann, dish_id) == [1, 2, 3, 4, 5]

    tab.click("Clear my plans")
    expect listed(tab) == (if is_rated { ["Attempt 3", "Attempt 5"] } else { three_plans })
    tab.click("Clear plans")
    expect numbers(ann, dish_id) == (if is_rated { [1, 2, 4] } else { [1, 2] })
    expect not tab.is_visible(check_again)
  })
}

test "a comment that was written and deleted since the list was shown doesn't stop it" {
  play(() => {
    (tess, ann) = (signed_in("admin"), joined("ann"))
    dish_id = open_dish(tess)
    id = plan(ann, dish_id, [0, 0, 1])
    tab = open_list(ann, dish_id)
    comment_on(tess, id, "Do!")
    expect listed(tab) == ["Attempt 1"]
    tess.send(Server.comments.delete(tess.send(Server.comments.thread(id))[0].id))
    tab.click("Clear plans")
    expect tab.is_visible("1 plan was cleared.") and advice(tab) == "Begin with the starting recipe"
  })
}

test "a plan that was started since the list was shown isn't cleared" {
  play(() => {
    (dish_id, ann) = (open_dish(signed_in("admin")), joined("ann"))
    _ = plan_three(ann, dish_id)
    tab = open_list(ann, dish_id)
    expect start_next(ann.open_tab("/dishes/{dish_id}")) == ["Attempt 6"]
    expect listed(tab) == three_plans
    tab.click("Clear plans")
    expect tab.is_visible("3 plans were cleared.") and numbers(ann, dish_id) == [1, 2, 6]
    expect advice(tab) == "Attempt 6 is ready to cook"
  })
}

test "Cy clears all that he has at one dish, and so hasn't started it" {
  play(() => {
    (tess, ann, cy) = (signed_in("admin"), joined("ann"), joined("cy"))
    (dish_id, other_dish_id) = (open_dish(tess), open_dish(tess))
    for id in [dish_id, dish_id, other_dish_id] { _ = plan(cy, id, [0, 0, 1]) }
    _ = plan_three(ann, dish_id)
    tab = open_list(cy, dish_id)
    tab.click("Clear plans")
    expect advice(tab) == "Begin with the starting recipe"
    expect table_rows(tess.open_tab("/dishes/{dish_id}/class"))[1]
      == "cy cy@example.com Not started Not yet Not yet Not yet 0 of 8 0"
    expect numbers(cy, other_dish_id) == [1] and numbers(ann, dish_id) == [1, 2, 3, 4, 5]
  })
}

test "a teacher is only offered it in her own notebook, and nobody is once the dish has closed" {
  play(() => {
    (tess, ann, bo) = (signed_in("admin"), joined("ann"), joined("bo"))
    dish_id = open_dish(tess)
    _ = (plan_three(ann, dish_id), plan(tess, dish_id, [0, 0, 1]))
    tab = open_list(ann, dish_id)
    teachers_tab = tess.open_tab("/dishes/{dish_id}/class/{id_of(tess, "ann")}")
    expect table_rows(teachers_tab).size == 5 and not teachers_tab.is_visible("Clear my plans")
    for step in ["My notebook", "Clear my plans", "Clear plans"] { teachers_tab.click(step) }
    expect teachers_tab.is_visible("1 plan was cleared.")
    for other in [tess, bo] {
      expect other.post_call(clearing(ann, dish_id)).status() == 400
    }

    close_dish(tess, dish_id)
    expect listed(tab) == three_plans
    tab.click("Clear plans")
    expect tab.is_visible("This dish has been closed, so its attempts can't change.")
    expect numbers(ann, dish_id) == [1, 2, 3, 4, 5] and not tab.is_visible("Clear my plans")
  })
}

test "the list names a plan that has to stay, and isn't offered for such plans alone" {
  play(() => {
    (dish_id, ann) = (open_dish(signed_in("admin")), joined("ann"))
    first = plan(ann, dish_id, [0, 0, 1])
    second = cook(ann, dish_id, [1, 0, 1], 6, source_id: first)
    _ = cook(ann, dish_id, [2, 0, 1], 7, source_id: second)
    _ = plan(ann, dish_id, [0, 1, 1], source_id: first)
    tab = open_list(ann, dish_id)
    expect listed(tab) == ["Attempt 4"]
    expect tab.is_visible("Attempt 1 stays, since a rated attempt came from it.")
    rate(ann, second, none)
    for step in ["Cancel", "Clear my plans"] { tab.click(step) }
    expect tab.is_visible("Attempts 1 and 2 stay, since a rated attempt came from each.")
    tab.click("Clear plans")
    expect numbers(ann, dish_id) == [1, 2, 3] and not tab.is_visible("Clear my plans")
    expect advice(tab) == "Attempt 2 is ready to cook"
  })
}

test "the findings and the recipe to keep are as they were, whatever the network does" {
  play(() => {
    (dish_id, ann) = (open_dish(signed_in("admin")), joined("ann"))
    for id in cook_all(ann, dish_id, anns_attempts[..4]) {
      _ = plan(ann, dish_id, [2, 1, 0], source_id: id)
    }

    _ = cook_all(ann, dish_id, anns_attempts[4..])
    tab = ann.open_tab("/dishes/{dish_id}")
    before = tab.texts(css(".best, .effect"))
    tab.click("Clear my plans")
    tab.set_network(each(:ok, :lost_request(1), :lost_reply(1), :repeat(5s)))
    tab.click("Clear plans")
    expect test_tabs.becomes_true(45s, () => tab.is_visible("4 plans were cleared."))
    wait(10s)
    expect numbers(ann, dish_id) == [1, 2, 3, 4, 9, 10, 11, 12]
    expect before.size > 1 and tab.texts(css(".best, .effect")) == before
    expect advice(tab) == "You have a recipe to keep"
  })
}

test "the list outlasts its plans, and the options that they had" {
  play(() => {
    (tess, ann) = (signed_in("admin"), joined("ann"))
    dish_id = open_dish(tess)
    _ = plan(ann, dish_id, [2, 1, 2])
    tab = open_list(ann, dish_id)
    _ = ann.send(clearing(ann, dish_id))
    varied = Recipe { ..crepes(), variables: [variable(7, "Milk", ["Whole", "Oat"])] }
    _ = tess.send(Server.dishes.update(dish_id, Edit.of(crepes(), varied)))
    expect listed(tab) == ["Attempt 1"] and tab.is_visible("Overnight · Buckwheat · High")
    tab.click("Clear plans")
    expect tab.is_visible(check_again)
  })
}
