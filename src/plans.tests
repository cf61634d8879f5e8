// Which plans are listed and cleared, through the server's calls.
import server/scenarios { TestClient }
import ./account { joined, signed_in }
import ./attempts { cook, plan, rate }
import ./dishes { open_dish }
import ./main { play }

with scenarios

// Two rated attempts, and three plans that are copies of the second. Returns their ids.
pub fn plan_three(student: TestClient, dish_id: Str) -> List<Text> {
  (first, second) = (cook(student, dish_id, [0, 0, 1], 5), cook(student, dish_id, [1, 0, 1], 7))
  planned: List<List<Size>> = [[1, 1, 1], [1, 0, 2], [2, 0, 1]]
  ids = planned.map(choices => plan(student, dish_id, choices, source_id: second))
  [first, second] + ids
}

// The numbers of the plans that would go, and of those that would stay.
fn listed(student: TestClient, dish_id: Str) -> (List<Int>, List<Int>) {
  listing = student.send(Server.plans.list(dish_id))
  (listing.plans.map(it => it.attempt.number), listing.staying)
}

test "the list has just one person's plans at one dish, and any whose rating was taken back" {
  play(() => {
    (tess, ann) = (signed_in("admin"), joined("ann"))
    (dish_id, other_dish_id) = (open_dish(tess), open_dish(tess))
    ids = plan_three(ann, dish_id)
    _ = (plan(ann, other_dish_id, [0, 0, 1]), plan(joined("bo"), dish_id, [0, 0, 1]))
    expect listed(ann, dish_id) == ([3, 4, 5], []) and listed(tess, dish_id) == ([], [])
    rate(ann, ids[0], none)
    expect listed(ann, dish_id) == ([1, 3, 4, 5], [])
  })
}

test "a plan stays if a rated attempt came from it, even through another plan" {
  play(() => {
    (dish_id, ann) = (open_dish(signed_in("admin")), joined("ann"))
    first = plan(ann, dish_id, [0, 0, 1])
    second = plan(ann, dish_id, [1, 0, 1], source_id: first)
    third = cook(ann, dish_id, [2, 0, 1], 6, source_id: second)
    fourth = plan(ann, dish_id, [0, 1, 1], source_id: first)
    _ = plan(ann, dish_id, [0, 1, 2], source_id: fourth)
    expect listed(ann, dish_id) == ([4, 5], [1, 2])
    rate(ann, third, none)
    expect listed(ann, dish_id) == ([1, 2, 3, 4, 5], [])
  })
}
