// Someone who is disabled is left out of the class and of what's new, and loses nothing.
import calls { Edit }
import test_tabs { BrowserTab, css }
import server/scenarios { TestClient, wait }
import ../share/entry { Rating }
import ../share/recipe { crepes }
import ./account { joined, signed_in }
import ./attempts
import ./classroom { Classroom }
import ./dishes
import ./helpers/actions { comment_on, cook, open_dish, seen_attempt, seen_dish, set_disabled }
import ./helpers/fixtures { reversed_crepes }
import ./helpers/screens { table_rows }
import ./home { DishCard, News }
import ./main { play }
import ./people { invited }

with scenarios

fn lines(tab: BrowserTab, selector: Str) -> Text { tab.texts(css(selector)).join(" | ") }

test "a disabled stranger leaves the class and both lists, until they're enabled" with test_tabs {
  play(() => {
    (tess, ann, zed) = (signed_in("admin"), joined("ann"), joined("zed"))
    dish_id = open_dish(tess)
    comment_on(ann, cook(ann, dish_id, [0, 0, 1], 7), "Is this right?")
    wait(1s)
    _ = cook(ann, dish_id, [1, 0, 1], 5)
    wait(1s)
    _ = (cook(zed, dish_id, [0, 0, 1], 2), cook(zed, dish_id, [1, 0, 1], 9))
    for _ in 0..8 { comment_on(zed, cook(zed, dish_id, [0, 0, 1], 2), "Junk") }

    (class, first) = (tess.open_tab("/dishes/{dish_id}/class"), tess.open_tab("/"))
    for is_disabled in [false, true, false] {
      set_disabled(tess, "zed", is_disabled)
      wait(2s)
      if is_disabled {
        expect lines(class, ".name") == "ann" and lines(class, ".stats dd") == "0 of 1 | 0 | 2 | 0"
        expect lines(class, ".votes p span") == "No rest: 1 | 30 minutes: 0"
        expect lines(first, ".standing") == "1 started · 0 tested every variable"
        expect lines(first, ".results strong")
          == "ann rated attempt 2: 5/10 | ann rated attempt 1: 7/10"
        expect lines(first, ".comments p") == "Is this right?"
      } else {
        expect lines(class, ".name") == "ann | zed"
        expect lines(class, ".stats dd") == "0 of 2 | 0 | 12 | 0"
        expect lines(class, ".votes p span") == "No rest: 1 | 30 minutes: 1"
        expect lines(first, ".standing") == "2 started · 0 tested every variable"
        expect first.texts(css(".results strong")).map(it => it.first_bytes(3))
          == List.filled(8, "zed")
        expect first.texts(css(".comments p")) == List.filled(8, "Junk")
      }
    }
  })
}

test "a disabled person's attempt can still be opened, and still fixes its dish" with test_tabs {
  play(() => {
    tess = signed_in("admin")
    dish_id = open_dish(tess)
    id = cook(joined("zed"), dish_id, [0, 0, 1], 2, notes: "Junk")
    set_disabled(tess, "zed", true)

    tab = tess.open_tab("/attempts/{id}")
    expect tab.is_visible("zed's attempt 1") and tab.is_visible("Junk")
    tab.click("Crêpes")
    expect tab.is_visible("zed's notebook") and table_rows(tab).size == 1

    varied = reversed_crepes()
    expect tess.send(Server.dishes.update(dish_id, Edit.of(crepes(), varied))) fails e
      and e.message.contains("its variables can't change")
    expect tess.send(Server.dishes.delete(seen_dish(tess, dish_id))) fails e
      and e.message.contains("closed but not deleted")
    tab.visit("/")
    expect lines(tab, ".standing") == "Nobody has started yet"
  })
}

test "a disabled teacher's comments in other notebooks stay listed, and still answer" {
  play(() => {
    (tess, (una, _), ann) = (signed_in("admin"), invited("una", :teacher), joined("ann"))
    dish_id = open_dish(tess)
    for student in [ann, tess, una] {
      comment_on(una, cook(student, dish_id, [0, 0, 1], 5), "Good start")
    }

    set_disabled(tess, "una", true)
    for reader in [ann, tess] {
      news = reader.send(Server.home.news())
      expect news.comments.map(it => it.comment.author) == ["una"] and news.results.is_empty()
    }
  })
}

// ## Any course, against the same course without that person's notebooks

// Una and Tess are teachers.
type Person = ann | bo | una | tess

// Someone cooks an attempt, which they and then Una may comment on.
data Work {
  cook: Person,
  is_second_dish: Bool,
  choices: [Bool; 3],
  rating: Rating,
  has_question: Bool,
  has_answer: Bool,
}

type Course = List<Work> where it.size <= 24

// All that a teacher is sent about everyone's work at once.
fn summaries(teacher: TestClient, dish_ids: [Text]) -> (List<Classroom>, List<DishCard>, News) {
  (
    dish_ids.map(id => teacher.send(Server.classroom.overview(id))),
    teacher.send(Server.home.dishes()),
    teacher.send(Server.home.news()),
  )
}

test "disabling someone hides just what deleting their attempts would, and loses nothing" (
  course: Course,
) {
  set_time_limit(5m)
  play(() => {
    people = [joined("ann"), joined("bo"), invited("una", :teacher).0, signed_in("admin")]
    (una, tess) = (people[Int(Person.una)], people[Int(Person.tess)])
    dish_ids = [open_dish(tess), open_dish(tess)]
    leaver = each(Person.bo, Person.una)
    var leavers_ids = List<Text>()
    for work in course {
      student = people[Int(work.cook)]
      choices = work.choices.map(it => Size(if it { 1 } else { 0 }))
      id = cook(student, dish_ids[if work.is_second_dish { 1 } else { 0 }], choices, work.rating)
      if work.has_question { comment_on(student, id, "Is this right?") }
      if work.has_answer { comment_on(una, id, "Yes") }
      if work.cook == leaver { leavers_ids.push(id) }
    }

    at_first = summaries(tess, dish_ids)
    saved = leavers_ids.map(id => seen_attempt(tess, id).value)
    set_disabled(tess, leaver.name, true)
    while_disabled = summaries(tess, dish_ids)
    set_disabled(tess, leaver.name, false)
    expect summaries(tess, dish_ids) == at_first

    returned = signed_in(leaver.name)
    expect leavers_ids.map(id => seen_attempt(returned, id).value) == saved
    for id in leavers_ids {
      returned.send(Server.attempts.delete(seen_attempt(returned, id)))
    }

    expect summaries(tess, dish_ids) == while_disabled
  })
}
