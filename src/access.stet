// Who may see and do what. Queries and mutations get their rows from these functions, and don't
// decide that themselves.
import calls
import server/backend { Staff, User }
import server/members { Members }
import server/private_rows { Private }
import ./roles { Role }
import ./state { Attempt, Comment, Dish, State }

// The rules of NOTES.md, which the functions below are proved to follow. These call none of them,
// so that one slip can't change both. Everyone who joins has the rank 0.
pub spec fn teaches(user: User) -> Bool { user.role >= 1 }

pub spec fn reads_for(user: User, student_id: Str) -> Bool {
  user.id == student_id or teaches(user)
}

pub spec fn sees_dish(db: State, user: User, id: Str) -> Bool {
  db.dishes.row(id) is some(saved) and (saved.stage != :draft or teaches(user))
}

pub spec fn dishes_for(db: State, user: User) -> List<(Text, Dish)> {
  db.dishes.entries().filter(row => row.1.stage != :draft or teaches(user))
}

pub spec fn sees_attempt(db: State, user: User, id: Str) -> Bool {
  db.attempts.row(id) is some(saved) and reads_for(user, saved.origin.student_id)
}

pub fn is_teacher(user: User) -> Bool {
  claim result == teaches(user)

  user.role >= Role.teacher.rank()
}

fn may_read_notebook(user: User, student_id: Str) -> Bool {
  student_id == user.id or is_teacher(user)
}

// Such a person keeps their rows, but is left out of the class and of the teachers' lists.
pub fn is_disabled(accounts: Members, id: Str) -> Bool { accounts.get(id)?.disabled == true }

// People may share a name, so a teacher is also given their addresses. Nobody else gets any.
pub fn email(accounts: Members, user: User, id: Str) -> Text? {
  claim result == (if teaches(user) { accounts.get(id)?.name } else { none })

  if is_teacher(user) { accounts.get(id)?.name } else { none }
}

// This is the only way that a query can look inside what a student has written.
pub fn unwrap<T: Copy + Owned>(user: User, stored: Private<T>) -> T {
  claim succeeds == reads_for(user, stored.owner)

  if not may_read_notebook(user, stored.owner) { fail calls.not_found() }
  copy (stored.read(private_rows.read_as(stored.owner)) else panic("that's its owner's Reader"))
}

// The code finds rows by an index, and the claims by filtering a whole table. Both lists are in the
// order of their ids, so they're equal if they have the same rows.
proof fn same_rows<T>(found: [(Text, T)], wanted: [(Text, T)]) {
  require found.strictly_sorted((a, b) => a.0 < b.0), wanted.strictly_sorted((a, b) => a.0 < b.0)
  require every row in found {
    any other in wanted { identical(row, other) }
  }

  require every row in wanted {
    any other in found { identical(row, other) }
  }

  claim identical(found, wanted)

  same_members_sorted(found, wanted, (a, b) => a.0 < b.0)
}

// ## Dishes

fn may_see(user: User, saved: Dish) -> Bool { saved.stage != :draft or is_teacher(user) }

// The dishes that this user may see, with their ids, newest first.
pub fn dishes(db: State, user: User) -> List<(Text, Dish)> {
  claim identical(result, dishes_for(db, user).reversed())

  db.dishes.all().to_list().filter(((_, saved)) => may_see(user, saved)).reversed()
}

// A student gets the same answer for a draft as for a dish that doesn't exist.
pub fn dish(db: State, user: User, id: Str) -> Dish {
  claim succeeds == sees_dish(db, user, id)
  claim if succeeds { identical(some(result), db.dishes.row(id)) }
  claim if succeeds and result.stage == :draft { teaches(user) }

  if db.dishes.get(id) is some(saved) and may_see(user, saved) { return saved }
  fail calls.not_found("That dish isn't in the course. It may have been deleted.")
}

// Every teacher may change every dish, since they share one course.
pub fn dish_to_change(db: State, _teacher: Staff, id: Str) -> Dish {
  db.dishes.get(id) else fail calls.not_found("That dish has been deleted.")
}

// ## Attempts

// One student's attempts at one dish, with their ids, oldest first.
pub fn notebook(db: State, user: User, dish_id: Str, student_id: Str) -> List<(Text, Attempt)> {
  claim succeeds == (reads_for(user, student_id) and db.names.has(student_id))
  claim if succeeds { identical(result, db.notebook(dish_id, student_id)) }

  // Experiments are only looked for within a notebook, so this keeps students' attempts apart.
  claim if succeeds {
    every row in result {
      row.1.origin.student_id == student_id and row.1.origin.dish_id == dish_id
    }
  }

  if not may_read_notebook(user, student_id) or not db.names.has(student_id) {
    fail calls.not_found("That notebook isn't one that you can open.")
  }

  rows = db.attempts.all_with_key(it => it.notebook, (dish_id, student_id)).to_list()
  proof same_rows(rows, db.notebook(dish_id, student_id))
  rows
}

// The ids of everyone who has started a dish, and isn't disabled.
pub fn cooks(db: State, accounts: Members, user: User, dish_id: Str) -> List<Text> {
  claim succeeds == teaches(user)
  claim if succeeds { db.is_class(accounts, dish_id, result) }

  if not is_teacher(user) { fail calls.forbidden("Only a teacher can see the class.") }
  var ids = Set<Text>()
  for row in db.attempts.all_with_key(it => it.dish, dish_id) {
    invariant every student_id in ids { db.has_started(dish_id, student_id) }
    invariant every key: Text {
      if db.attempts.row(key) is some(saved) and saved.origin.dish_id == dish_id {
        _rest.rows_left().has(key) or ids.has(saved.origin.student_id)
      }
    }

    ids.add(row.value().origin.student_id)
  }

  ids.into_list().filter(id => not is_disabled(accounts, id))
}

// Another student gets the same answer as for an attempt that doesn't exist.
pub fn attempt(db: State, user: User, id: Str) -> Attempt {
  claim succeeds == sees_attempt(db, user, id)
  claim if succeeds { identical(some(result), db.attempts.row(id)) }

  if db.attempts.get(id) is some(saved) and may_read_notebook(user, saved.origin.student_id) {
    return saved
  }

  fail calls.not_found("That attempt isn't in your notebook. It may have been deleted.")
}

// Returns why this user can't add to this notebook, or change it, or none if they can. The page is
// told this too, so it offers only what the server would allow.
pub fn cooking_refusal(user: User, cooked: Dish, student_id: Str) -> Str? {
  claim (result is none) == (student_id == user.id and cooked.stage == :open)

  if student_id != user.id { return "You can only copy or change your own attempts." }
  match cooked.stage {
    :open => none
    :draft => "This dish hasn't been opened yet."
    :closed => "This dish has been closed, so its attempts can't change."
  }
}

// Returns the dish if this user may change that student's attempts at it.
pub fn dish_to_cook(db: State, user: User, dish_id: Str, student_id: Str) -> Dish {
  saved = dish(db, user, dish_id)
  if cooking_refusal(user, saved, student_id) is some(reason) { fail calls.forbidden(reason) }
  saved
}

// Returns an attempt that this user may copy, edit or delete, and its dish.
pub fn own_attempt(db: State, user: User, id: Str) -> (Attempt, Dish) {
  claim succeeds
    == (db.attempts.row(id) is some(own)
      and own.origin.student_id == user.id
      and db.dishes.row(own.origin.dish_id)?.stage == :open)

  saved = attempt(db, user, id)
  (saved, dish_to_cook(db, user, saved.origin.dish_id, saved.origin.student_id))
}

// ## Comments
// Whoever may read an attempt may read its comments, and add to them.

// An attempt's comments, with their ids, oldest first.
pub fn thread(db: State, user: User, attempt_id: Str) -> List<(Text, Comment)> {
  claim succeeds == sees_attempt(db, user, attempt_id)
  claim if succeeds { identical(result, db.thread(attempt_id)) }

  _ = attempt(db, user, attempt_id)
  rows = db.comments.all_with_key(it => it.attempt, attempt_id).to_list()
  proof same_rows(rows, db.thread(attempt_id))
  rows
}

pub fn may_delete_comment(user: User, saved: Comment) -> Bool { saved.author_id == user.id }

pub fn check_own_comment(db: State, user: User, id: Str) {
  claim succeeds
    == (db.comments.row(id) is some(own)
      and own.author_id == user.id
      and reads_for(user, own.text.owner))

  if db.comments.get(id) is some(saved) and may_read_notebook(user, saved.text.owner) {
    if may_delete_comment(user, saved) { return }
    fail calls.forbidden("You can only delete your own comments.")
  }

  fail calls.not_found("That comment has been deleted.")
}
