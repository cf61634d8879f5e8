// Dishes, notebooks and classes that several files' tests start from. Those tests' answers were
// worked out by hand from the numbers here.
import test_tabs { BrowserTab }
import server/scenarios { TestClient }
import ../../share/entry { Rating }
import ../../share/recipe { Recipe, crepes }
import ../account { joined, signed_in }
import ../people { invited }
import ./actions { cook, inviting, open_dish, plan, rename, set_disabled }

// The crêpes, with a change to their variables.
pub fn reversed_crepes() -> Recipe {
  Recipe { ..crepes(), variables: crepes().variables.reversed() }
}

// ## Notebooks

// The sixth tries Ann's last option, and with the eighth she has a recipe to keep.
pub const anns_attempts: List<(List<Size>, Rating)> = [
  ([0, 0, 1], 5), ([1, 0, 1], 7), ([1, 1, 1], 6), ([1, 0, 2], 8),
  ([2, 0, 2], 6), ([1, 0, 0], 3), ([1, 0, 2], 5), ([1, 0, 1], 8),
]

// Bo has tested every variable, but has only cooked Overnight and Low together.
pub const bos_attempts: List<(List<Size>, Rating)> = [
  ([0, 0, 1], 5),
  ([1, 0, 1], 6),
  ([0, 1, 1], 4),
  ([0, 0, 2], 4),
  ([2, 1, 0], 9),
]

// Returns the ids of six attempts. The second changes two things from the first, and the only one
// that would test the pan's heat hasn't been cooked.
pub fn fill_notebook(student: TestClient, dish_id: Str) -> List<Text> {
  first = cook(student, dish_id, [0, 0, 1], 4)
  second = cook(student, dish_id, [1, 1, 1], 6, source_id: first)
  third = cook(student, dish_id, [1, 0, 1], 8, source_id: second)
  fourth = cook(student, dish_id, [0, 1, 1], 5, source_id: second)
  fifth = cook(student, dish_id, [2, 0, 1], 8, source_id: third)
  sixth = plan(student, dish_id, [2, 0, 2], source_id: fifth)
  [first, second, third, fourth, fifth, sixth]
}

// Two rated attempts, and three plans that are copies of the second. Returns their ids.
pub fn plan_three(student: TestClient, dish_id: Str) -> List<Text> {
  (first, second) = (cook(student, dish_id, [0, 0, 1], 5), cook(student, dish_id, [1, 0, 1], 7))
  planned: List<List<Size>> = [[1, 1, 1], [1, 0, 2], [2, 0, 1]]
  ids = planned.map(choices => plan(student, dish_id, choices, source_id: second))
  [first, second] + ids
}

// Di cooks each of the 18 versions once, and rates them all 5.
pub fn open_every_version() -> BrowserTab {
  (dish_id, di) = (open_dish(signed_in("admin")), joined("di"))
  for i in 0..18 {
    _ = cook(di, dish_id, [Size(i / 6), Size(i / 3 % 2), Size(i % 3)], 5)
  }

  di.open_tab("/dishes/{dish_id}")
}

// ## Classes

// Ann has tested two variables and Bo all three. Cy's one rated attempt would test the pan's heat
// against Ann's first, Di hasn't started, Ed has left, and Flo has only been invited. Returns the
// dish's id, and Ann.
pub fn fill_class(teacher: TestClient) -> (Text, TestClient) {
  (dish_id, ann, bo, cy) = (open_dish(teacher), joined("ann"), joined("bo"), joined("cy"))
  _ = fill_notebook(ann, dish_id)
  _ = (cook(bo, dish_id, [0, 0, 1], 6), cook(bo, dish_id, [1, 0, 1], 9))
  _ = (cook(bo, dish_id, [0, 1, 1], 6), cook(bo, dish_id, [0, 0, 0], 7))
  _ = (cook(cy, dish_id, [0, 0, 2], 3), plan(cy, dish_id, [0, 1, 2]))
  _ = (joined("di"), invited("ed"))
  set_disabled(teacher, "ed", true)
  teacher.send(inviting("flo", "flo@example.com", :student))
  (dish_id, ann)
}

pub fn called_sarah(client: TestClient) -> TestClient {
  rename(client, "Sarah")
  client
}
