// Which plans are listed and cleared, through the server's calls.
import server/scenarios { TestClient, wait }
import ../share/entry { Entry }
import ./account { joined, signed_in }
import ./attempts
import ./comments
import ./helpers/actions {
  clearing, comment_on, cook, correct, notebook_of, numbers, open_dish, plan, rate, seen_attempt,
}
import ./helpers/fixtures { plan_three }
import ./main { play }

with scenarios

// The numbers of the plans that would go, and of those that would stay.
fn listed(student: TestClient, dish_id: Str) -> (List<Int>, List<Int>) {
  listing = student.send(Server.plans.list(dish_id))
  (listing.plans.map(it => it.attempt.number), listing.staying)
}

test "the list has just one person's plans at one dish, and any whose rating was taken back" {
  play(() => {
    (tess, ann) = (signed_in("admin"), joined("ann"))
    (dish_id, other_dish_id) = (open_dish(tess), open_dish(tess))
    ids = plan_three(ann, dish_id)
    _ = (plan(ann, other_dish_id, [0, 0, 1]), plan(joined("bo"), dish_id, [0, 0, 1]))
    expect listed(ann, dish_id) == ([3, 4, 5], []) and listed(tess, dish_id) == ([], [])
    rate(ann, ids[0], none)
    expect listed(ann, dish_id) == ([1, 3, 4, 5], [])
  })
}

test "a plan stays if a rated attempt came from it, even through another plan" {
  play(() => {
    (dish_id, ann) = (open_dish(signed_in("admin")), joined("ann"))
    first = plan(ann, dish_id, [0, 0, 1])
    second = plan(ann, dish_id, [1, 0, 1], source_id: first)
    third = cook(ann, dish_id, [2, 0, 1], 6, source_id: second)
    fourth = plan(ann, dish_id, [0, 1, 1], source_id: first)
    _ = plan(ann, dish_id, [0, 1, 2], source_id: fourth)
    expect listed(ann, dish_id) == ([4, 5], [1, 2])
    rate(ann, third, none)
    expect listed(ann, dish_id) == ([1, 2, 3, 4, 5], [])
  })
}

// ## Clearing

test "a line of plans goes in one go, but not one that a rated attempt came from" {
  play(() => {
    (dish_id, ann) = (open_dish(signed_in("admin")), joined("ann"))
    var id = plan(ann, dish_id, [0, 0, 1])
    id = cook(ann, dish_id, [1, 0, 1], 6, source_id: id)
    for _ in 0..3 { id = plan(ann, dish_id, [2, 0, 1], source_id: id) }
    before = notebook_of(ann, dish_id)
    expect ann.send(clearing(ann, dish_id)) == 3
    expect notebook_of(ann, dish_id) == before[..2]
  })
}

// `back` says how many attempts back its source is. With none there, it's the starting recipe.
type Back = Size where 1 <= it <= 4
data Branch { back: Back, is_rated: Bool }
type Tree = List<Branch> where it.size <= 12

test "clearing leaves just what deleting plans one at a time would" (tree: Tree) {
  set_time_limit(5m)
  play(() => {
    (dish_id, ann, bo) = (open_dish(signed_in("admin")), joined("ann"), joined("bo"))
    for student in [ann, bo] {
      var ids = List<Text>()
      for i, branch in tree {
        source_id: Text? = if i >= branch.back { ids[i - branch.back] } else { none }
        ids.push(plan(student, dish_id, [0, 0, 1], source_id: source_id))
        if branch.is_rated { rate(student, ids[i], 5) }
      }
    }

    // Bo tries each plan, newest first, and is refused those that still have a copy.
    for attempt in reverse notebook_of(bo, dish_id) {
      if not attempt.entry.is_cooked() {
        _ = bo.post_call(Server.attempts.delete(Seen.of(attempt)))
      }
    }

    left = notebook_of(bo, dish_id)
    staying = left.filter(it => not it.entry.is_cooked()).map(it => it.number)
    expect listed(ann, dish_id).1 == staying
    expect ann.send(clearing(ann, dish_id)) == tree.size - left.size
    expect numbers(ann, dish_id) == numbers(bo, dish_id)
  })
}

type Meanwhile =
  | rated
  | rated_and_taken_back
  | choice_edited
  | notes_edited
  | commented_on
  | comment_replaced
  | comment_deleted
  | deleted
  | copied

test "nothing is cleared if anything has happened to a listed plan" {
  play(() => {
    (tess, ann) = (signed_in("admin"), joined("ann"))
    dish_id = open_dish(tess)
    id = plan_three(ann, dish_id)[3]
    correct(ann, id, was => Entry { ..was, notes: "Get a pan" })
    comment_on(tess, id, "Go on")
    comment_id = tess.send(Server.comments.thread(id))[0].id
    call = clearing(ann, dish_id)
    wait(1s)
    match Meanwhile.all[each(0..Meanwhile.all.size)] {
      :rated => rate(ann, id, 8)
      :rated_and_taken_back => {
        rate(ann, id, 8)
        rate(ann, id, none)
      }
      :choice_edited => correct(ann, id, was => Entry { ..was, choices: [1, 0, 0] })
      :notes_edited => correct(ann, id, was => Entry { ..was, notes: "Got a pan" })
      :commented_on => comment_on(ann, id, "I will")
      :comment_replaced => {
        tess.send(Server.comments.delete(comment_id))
        comment_on(tess, id, "Wait for me")
      }
      :comment_deleted => tess.send(Server.comments.delete(comment_id))
      :deleted => ann.send(Server.attempts.delete(seen_attempt(ann, id)))
      :copied => _ = plan(ann, dish_id, [0, 0, 2], source_id: id)
    }

    before = notebook_of(ann, dish_id)
    expect ann.send(call) fails e and e.message == has_changed
    expect notebook_of(ann, dish_id) == before
  })
}

test "a made-up list clears no rated attempt, no copy's source, and nothing at another dish" {
  play(() => {
    (tess, ann) = (signed_in("admin"), joined("ann"))
    dish_id = open_dish(tess)
    source_id = plan(ann, dish_id, [0, 0, 1])
    rated_id = cook(ann, dish_id, [1, 0, 1], 6, source_id: source_id)
    (free_id, far_id) = (plan(ann, dish_id, [2, 0, 1]), plan(ann, open_dish(tess), [0, 0, 1]))
    lists: List<List<Text>> = [
      [rated_id],
      [source_id],
      [source_id, rated_id],
      [free_id, far_id],
      [free_id, free_id],
    ]
    for ids in lists {
      made_up = ids.map(id => Plan { attempt: seen_attempt(ann, id).value, last_comment_id: none })
      expect ann.send(Server.plans.clear(dish_id, Seen.of(made_up))) fails e
        and e.message == has_changed
    }

    expect numbers(ann, dish_id) == [1, 2, 3]
  })
}

test "nobody clears someone else's plans, not even a teacher, who can clear her own" {
  play(() => {
    (tess, ann, bo) = (signed_in("admin"), joined("ann"), joined("bo"))
    dish_id = open_dish(tess)
    for student in [tess, ann, bo] { _ = plan_three(student, dish_id) }
    for other in [tess, bo] {
      expect other.send(clearing(ann, dish_id)) fails e and e.message == has_changed
    }

    expect tess.send(clearing(tess, dish_id)) == 3 and numbers(tess, dish_id) == [1, 2]
    for student in [ann, bo] { expect numbers(student, dish_id) == [1, 2, 3, 4, 5] }
  })
}

test "plans are cleared once and all together, even if the server crashes or its disk fails" {
  play(() => {
    (dish_id, ann) = (open_dish(signed_in("admin")), joined("ann"))
    _ = plan_three(ann, dish_id)
    (call, same_call) = (clearing(ann, dish_id), ann.with_header("idempotency-key", "clearing"))
    _ = simulate(() => same_call.post_call(call))
    expect numbers(ann, dish_id) is [1, 2] | [1, 2, 3, 4, 5]
    expect same_call.send(call) == 3 and numbers(ann, dish_id) == [1, 2]
  })
}
