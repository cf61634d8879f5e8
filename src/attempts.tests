import calls { CallErrorKind, ExportCall }
import server/scenarios
import ../share/recipe { Recipe, crepes, variable }
import ./account { joined, signed_in }
import ./dishes
import ./helpers/actions {
  close_dish, cook, copying, open_dish, plan, reopen_dish, seen_attempt, seen_dish,
}
import ./helpers/fixtures { reversed_crepes }
import ./main { play }
import ./notebooks

fn rating_call(id: Str) -> ExportCall<Entry> {
  Server.attempts.update(
    id,
    Edit.of(Entry { choices: [0, 0, 1] }, Entry { choices: [0, 0, 1], rating: 1 }),
  )
}

test "a notebook has just one student's attempts at one dish, numbered in order" with scenarios {
  play(() => {
    (tess, ann, bo) = (signed_in("admin"), joined("ann"), joined("bo"))
    (dish_id, other_dish_id) = (open_dish(tess), open_dish(tess))
    first = cook(ann, dish_id, [0, 0, 1], 5, notes: "Rubbery")
    _ = (cook(bo, dish_id, [0, 1, 1], 9), cook(ann, other_dish_id, [0, 1, 1], 9))
    _ = plan(ann, dish_id, [2, 0, 1], source_id: first)

    notebook = ann.send(Server.notebooks.mine(dish_id))
    expect notebook.attempts.map(it => (it.number, it.source_id, it.entry)) == [
      (1, none, Entry { choices: [0, 0, 1], rating: 5, notes: "Rubbery" }),
      (2, some(first), Entry { choices: [2, 0, 1] }),
    ]

    as_teacher = tess.send(Server.notebooks.of_student(dish_id, notebook.student_id))
    expect as_teacher.attempts == notebook.attempts
      and notebook.may_change
      and not as_teacher.may_change
    expect bo.send(Server.notebooks.of_student(dish_id, notebook.student_id)) fails e
      and e.kind is :not_found
  })
}

test "nobody copies, edits or deletes someone else's attempt, not even a teacher" with scenarios {
  play(() => {
    (tess, ann) = (signed_in("admin"), joined("ann"))
    dish_id = open_dish(tess)
    id = plan(ann, dish_id, [0, 0, 1])
    for (other, kind) in [
      (joined("bo"), CallErrorKind.not_found),
      (tess, CallErrorKind.forbidden),
    ] {
      expect other.send(copying(dish_id, [1, 0, 1], source_id: id)) fails e and e.kind == kind
      expect other.send(rating_call(id)) fails e and e.kind == kind
      expect other.send(Server.attempts.delete(seen_attempt(ann, id))) fails e and e.kind == kind
    }
  })
}

test "an attempt takes only the teacher's options, and a source from the same dish" with scenarios {
  play(() => {
    (tess, ann) = (signed_in("admin"), joined("ann"))
    dish_id = open_dish(tess)
    id = plan(ann, dish_id, [0, 0, 1])
    refusal = "Choose one of your teacher's options for each variable."
    wrong: List<List<Size>> = [[], [0, 0], [0, 2, 0], [0, 0, 0, 0]]
    for choices in wrong {
      expect ann.send(copying(dish_id, choices)) fails e and e.message == refusal
      change = Edit.of(Entry { choices: [0, 0, 1] }, Entry { choices })
      expect ann.send(Server.attempts.update(id, change)) fails e and e.message == refusal
    }

    expect ann.send(copying(open_dish(tess), [0, 0, 1], source_id: id)) fails e
      and e.message == "That's an attempt at another dish."
  })
}

test "an attempt can be deleted once its copies have been" with scenarios {
  play(() => {
    (dish_id, ann) = (open_dish(signed_in("admin")), joined("ann"))
    first = cook(ann, dish_id, [0, 0, 1], 5)
    second = plan(ann, dish_id, [1, 0, 1], source_id: first)
    expect ann.send(Server.attempts.delete(seen_attempt(ann, first))) fails e
      and e.message.contains("was copied from this one")
    for id in [second, copy first] { ann.send(Server.attempts.delete(seen_attempt(ann, id))) }
    expect ann.send(copying(dish_id, [0, 0, 1], source_id: first)) fails e and e.kind is :not_found
  })
}

test "attempts can't change before a dish is opened, or while it's closed" with scenarios {
  play(() => {
    (tess, ann) = (signed_in("admin"), joined("ann"))
    draft_id = tess.send(Server.dishes.add(crepes()))
    expect ann.send(copying(draft_id, [0, 0, 1])) fails e and e.kind is :not_found
    expect tess.send(copying(draft_id, [0, 0, 1])) fails e and e.message.contains("been opened yet")

    dish_id = open_dish(tess)
    id = plan(ann, dish_id, [0, 0, 1])
    close_dish(tess, dish_id)
    expect ann.send(copying(dish_id, [0, 0, 1])) fails e and e.message.contains("been closed")
    expect ann.send(rating_call(id)) fails e and e.message.contains("been closed")
    expect ann.send(Server.attempts.delete(seen_attempt(ann, id))) fails e
      and e.message.contains("been closed")

    reopen_dish(tess, dish_id)
    expect ann.send(rating_call(id)).rating == 1
  })
}

test "the first attempt fixes a dish's variables, but not its words" with scenarios {
  play(() => {
    (tess, ann) = (signed_in("admin"), joined("ann"))
    dish_id = open_dish(tess)
    varied = reversed_crepes()
    _ = tess.send(Server.dishes.update(dish_id, Edit.of(crepes(), varied)))
    expect ann.send(copying(dish_id, [0, 0, 1])) fails e
      and e.message.contains("changed the options")

    _ = tess.send(Server.dishes.update(dish_id, Edit.of(varied, crepes())))
    _ = plan(ann, dish_id, [0, 0, 1])
    expect tess.send(Server.dishes.update(dish_id, Edit.of(crepes(), varied))) fails e
      and e.message.contains("its variables can't change")
    expect tess.send(Server.dishes.delete(seen_dish(tess, dish_id))) fails e
      and e.message.contains("closed but not deleted")
    _ = tess.send(Server.dishes.update(dish_id, Edit.of(crepes(), Recipe {
      ..crepes(),
      goal: "Thin",
    })))
  })
}

test "a notebook holds 100 attempts" with scenarios {
  play(() => {
    (dish_id, ann) = (open_dish(signed_in("admin")), joined("ann"))
    for _ in 0..100 { _ = plan(ann, dish_id, [0, 0, 1]) }
    expect ann.send(copying(dish_id, [0, 0, 1])) fails e
      and e.message.contains("holds 100 attempts")
  })
}
