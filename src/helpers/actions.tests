// What people do, as calls to the server. A name such as `copying` makes a call without sending it.
import calls { Edit, ExportCall, Seen }
import tasks
import server/scenarios { Reply, TestClient, wait }
import ../../share/entry { Entry, Notes, Rating }
import ../../share/recipe { Recipe, crepes }
import ../account { UserName }
import ../attempts
import ../comments { CommentText, ShownResult }
import ../dishes { Dish }
import ../notebooks { Attempt }
import ../people { Standing }
import ../plans { Plan }
import ../roles { Role }

// ## Dishes

// Has a teacher set a dish and open it, and returns its id.
pub fn open_dish(teacher: TestClient, opened: Recipe = crepes()) -> Text {
  id = teacher.send(Server.dishes.add(opened))
  teacher.send(Server.dishes.set_open(seen_dish(teacher, id), true))
  id
}

pub fn seen_dish(client: TestClient, id: Str) -> Seen<Dish> {
  Seen.of(client.send(Server.dishes.get(id)))
}

pub fn close_dish(teacher: TestClient, id: Str) {
  teacher.send(Server.dishes.set_open(seen_dish(teacher, id), false))
}

pub fn reopen_dish(teacher: TestClient, id: Str) {
  teacher.send(Server.dishes.set_open(seen_dish(teacher, id), true))
}

// ## Attempts

// The call that starts an attempt, from a screen that showed the crêpes' variables. It doesn't read
// the dish, so it also suits one that has changed since, or that its sender can't see.
pub fn copying(dish_id: Str, choices: List<Size>, source_id: Text? = none) -> ExportCall<Text> {
  Server.attempts.add(dish_id, Seen.of(crepes().variables), source_id, choices)
}

// Starts an attempt at any dish, and returns its id.
pub fn plan(
  student: TestClient,
  dish_id: Str,
  choices: List<Size>,
  source_id: Text? = none,
) -> Text {
  variables = seen_dish(student, dish_id).value.recipe.variables
  student.send(Server.attempts.add(dish_id, Seen.of(variables), source_id, choices))
}

// Starts an attempt and rates it, and returns its id.
pub fn cook(
  student: TestClient,
  dish_id: Str,
  choices: List<Size>,
  rating: Rating,
  source_id: Text? = none,
  notes: Notes = "",
) -> Text {
  id = plan(student, dish_id, choices, source_id: source_id)
  _ = student.send(
    Server.attempts.update(id, Edit.of(Entry { choices }, Entry { choices, rating, notes }))
  )
  id
}

// Returns the attempts' ids. Each has a note with its number.
pub fn cook_all(student: TestClient, dish_id: Str, attempts: [(List<Size>, Rating)]) -> List<Text> {
  List.filled_by(attempts.size, i => {
    cook(student, dish_id, attempts[i].0, attempts[i].1, notes: "Note {i + 1}")
  })
}

pub fn seen_attempt(client: TestClient, id: Str) -> Seen<Attempt> {
  Seen.of(client.send(Server.notebooks.at_attempt(id)).attempt)
}

// Saves a change to what a student has written about an attempt.
pub fn correct(student: TestClient, id: Str, change: fn(Entry) -> Entry) {
  was = seen_attempt(student, id).value.entry
  _ = student.send(Server.attempts.update(id, Edit.of(was, change(was))))
}

pub fn rate(student: TestClient, id: Str, rating: Rating?) {
  correct(student, id, was => Entry { ..was, rating })
}

pub fn notebook_of(student: TestClient, dish_id: Str) -> List<Attempt> {
  student.send(Server.notebooks.mine(dish_id)).attempts
}

pub fn numbers(student: TestClient, dish_id: Str) -> List<Int> {
  notebook_of(student, dish_id).map(it => it.number)
}

pub fn seen_plans(student: TestClient, dish_id: Str) -> Seen<List<Plan>> {
  Seen.of(student.send(Server.plans.list(dish_id)).plans)
}

// The call that clears the plans which are listed now.
pub fn clearing(student: TestClient, dish_id: Str) -> ExportCall<Int> {
  Server.plans.clear(dish_id, seen_plans(student, dish_id))
}

// ## Comments

// What a comment says that its screen showed, for a call that's made without reading the attempt.
pub const no_result = ShownResult(0)
pub const first_result = ShownResult(1)

// The call that this person's page would make, if it were drawn now.
pub fn commenting(author: TestClient, attempt_id: Str, text: CommentText) -> ExportCall<()> {
  shown = author.send(Server.notebooks.at_attempt(attempt_id))
  Server.comments.add(attempt_id, shown.times_rated, text)
}

pub fn comment_on(author: TestClient, attempt_id: Str, text: CommentText) {
  author.send(commenting(author, attempt_id, text))
}

pub fn chatter(author: TestClient, attempt_id: Str, count: Size) {
  call = commenting(author, attempt_id, "One more thing")
  for _ in 0..count { author.send(call) }
}

// ## People

// The call that invites an address which has no account.
pub fn inviting(name: Str, email: Str, role: Role) -> ExportCall<()> {
  Server.people.invite(Seen<Standing?>.of(none), name, email, role)
}

pub fn id_of(staff: TestClient, name: Str) -> Text {
  everyone = staff.send(Server.people.list())
  copy (everyone.first_where(it => it.email == "{name}@example.com") else panic("not listed")).id
}

pub fn seen_person(staff: TestClient, id: Str) -> Seen<Standing> {
  everyone = staff.send(Server.people.list())
  Seen.of(everyone.first_where(it => it.id == id)?.standing else panic("not listed"))
}

pub fn set_disabled(admin: TestClient, name: Str, is_disabled: Bool) {
  admin.send(Server.people.set_disabled(seen_person(admin, id_of(admin, name)), is_disabled))
}

pub fn rename(client: TestClient, name: Str) {
  was = client.send(Server.account.my_name())
  _ = client.send(Server.account.rename(Edit.of(was, UserName(name))))
}

// ## Acting at once

// Makes these calls at once. A run is long, so a simulation only tries a dozen orders. Each head
// start gets its own dozen.
pub fn race(count: Size, call: concurrent fn(Size) -> Reply) -> List<Reply> {
  (early, head_start) = (each(0, count / 2), each(0ms, 1ms, 2ms, 5ms))
  simulate(only: [], () => tasks.map_index(count, i => {
    if not (early <= i < early + count / 2) { wait(head_start) }
    call(i)
  }))
}
