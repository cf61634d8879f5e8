import test_tabs { css }
import server/scenarios { wait }
import ../share/recipe { Recipe, crepes }
import ./account { joined, signed_in }
import ./dishes
import ./helpers/actions { comment_on, cook, open_dish, plan }
import ./helpers/fixtures { fill_class }
import ./helpers/screens { chosen }
import ./main { play }
import ./people { invited }

with scenarios, test_tabs

test "each dish shows a student's own progress, and a teacher the class's" {
  play(() => {
    tess = signed_in("admin")
    (_, ann) = fill_class(tess)
    _ = open_dish(tess, opened: Recipe { ..crepes(), title: "Blini" })
    _ = tess.send(Server.dishes.add(Recipe { ..crepes(), title: "Waffles" }))

    student = ann.open_tab("/")
    expect student.texts(css(".dish h2")) == ["Blini", "Crêpes"]
    expect student.texts(css(".standing")) == ["Not started", "2 of 3 tested"]
    expect chosen(student) == ["Resting time", "Flour"]
    expect ann.send(Server.home.dishes()).all(card => card.class is none)

    teacher = tess.open_tab("/")
    expect teacher.texts(css(".dish h2")) == ["Waffles", "Blini", "Crêpes"]
    expect teacher.texts(css(".standing"))
      == ["Nobody has started yet", "3 started · 1 tested every variable"]
  })
}

test "a rated attempt waits for a teacher's comment, and each side sees the other's comments" {
  play(() => {
    (tess, ann, bo) = (signed_in("admin"), joined("ann"), joined("bo"))
    dish_id = open_dish(tess)
    (answered, asked) = (cook(ann, dish_id, [0, 0, 1], 5), cook(ann, dish_id, [1, 0, 1], 7))
    wait(1s)
    _ = (cook(bo, dish_id, [0, 0, 1], 3, notes: "Burnt"), plan(bo, dish_id, [1, 0, 1]))
    _ = cook(tess, dish_id, [0, 0, 1], 10)
    comment_on(tess, answered, "Good start")
    comment_on(ann, asked, "Is this right?")

    teacher = tess.open_tab("/")
    expect teacher.texts(css(".results li"))
      == ["bo rated attempt 1: 3/10 Burnt Crêpes", "ann rated attempt 2: 7/10 Crêpes"]
    expect teacher.texts(css(".comments li")) == ["ann, on attempt 2 Is this right? Crêpes · now"]
    expect ann.open_tab("/").texts(css(".comments li"))
      == ["Admin, on attempt 1 Good start Crêpes · now"]
    expect bo.send(Server.home.news()) == News { comments: [], results: [] }
  })
}

test "each list of what's new has the newest eight" {
  play(() => {
    (tess, ann) = (signed_in("admin"), joined("ann"))
    dish_id = open_dish(tess)
    id = plan(ann, dish_id, [0, 0, 1])
    for number in 1..=9 {
      comment_on(tess, id, "{number}")
      comment_on(ann, id, "{number}")
      _ = cook(ann, dish_id, [0, 0, 1], number)
      wait(1s)
    }

    newest = "9 8 7 6 5 4 3 2"
    expect tess.send(Server.home.news()).results.map(it => "{it.rating}").join(" ") == newest
    for reader in [tess, ann] {
      expect reader.send(Server.home.news()).comments.map(it => it.comment.text).join(" ") == newest
    }
  })
}

test "a teacher who keeps a notebook is told of a colleague's comments, and not of their own" {
  play(() => {
    (tess, (una, _), ann) = (signed_in("admin"), invited("una", :teacher), joined("ann"))
    dish_id = open_dish(tess)
    (unas, anns) = (plan(una, dish_id, [0, 0, 1]), plan(ann, dish_id, [0, 0, 1]))
    for number in 1..=5 {
      comment_on(ann, anns, "ann{number}")
      comment_on(tess, unas, "tess{number}")
    }

    for _ in 0..8 { comment_on(una, unas, "Thanks") }
    expect una.send(Server.home.news()).comments.map(it => it.comment.text).join(" ")
      == "tess5 ann5 tess4 ann4 tess3 ann3 tess2 ann2"
    expect tess.send(Server.home.news()).comments.map(it => it.comment.text)
      == List.filled(8, "Thanks")
  })
}
