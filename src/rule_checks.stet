// The tests behind `State.rules` and `State.invariants`, which say in words what each one means.
// They compare the State before a change with the State after it, and only look at the rows that
// changed.
import server/private_rows
import ../share/entry { choices_fit }
import ./state { State }

pub fn dishes_in_use_stay(before: State, after: State) -> Bool {
  after.dishes.all_changes(before.dishes, (id, old_dish, new_dish) => {
    previous = old_dish else return true
    if not after.has_attempts(id) { return true }
    new_dish is some(dish)
      and dish.recipe.variables == previous.recipe.variables
      and (dish.stage != :draft or previous.stage == :draft)
  })
}

pub fn copies_are_own(before: State, after: State) -> Bool {
  after.attempts.all_new_values(
    before.attempts,
    attempt => attempt.origin,
    origin => {
      source_id = origin.source_id else return true
      before.attempts.get(source_id) is some(source)
        and source.origin.student_id == origin.student_id
        and source.origin.dish_id == origin.dish_id
    },
  )
}

pub fn origins_stay(before: State, after: State) -> Bool {
  after.attempts.all_changes(before.attempts, (id, old_attempt, new_attempt) => {
    previous = old_attempt else return true
    if new_attempt is some(attempt) {
      attempt.origin == previous.origin
    } else {
      not after.has_copies(id)
    }
  })
}

pub fn attempts_are_own(before: State, after: State, user_id: Str) -> Bool {
  after.attempts.all_old_rows(before.attempts, it => it.origin.student_id == user_id)
    and after.attempts.all_new_values(
      before.attempts,
      it => it.origin.student_id,
      id => id == user_id,
    )
}

pub fn cooked_dishes_are_open(before: State, after: State) -> Bool {
  after.attempts.all_changes(before.attempts, (_, old_attempt, new_attempt) => {
    attempt = new_attempt else old_attempt else return true
    after.dishes.get(attempt.origin.dish_id)?.stage == :open
  })
}

// This looks inside anyone's attempt, so main.stet's claim lets only `State.rules` call it.
pub fn choices_are_options(before: State, after: State) -> Bool {
  after.attempts.all_changes(before.attempts, (_, _, new_attempt) => {
    attempt = new_attempt else return true
    after.dishes.get(attempt.origin.dish_id) is some(dish)
      and attempt.entry.read(private_rows.read_as(attempt.entry.owner)) is some(written)
      and choices_fit(written.choices, dish.recipe.variables)
  })
}

pub fn commenters_belong(before: State, after: State, user_id: Str, is_teacher: Bool) -> Bool {
  after.comments.all_changes(before.comments, (_, _, new_comment) => {
    comment = new_comment else return true
    comment.author_id == user_id
      and after.attempts.get(comment.attempt_id)?.origin.student_id == comment.text.owner
      and (is_teacher or comment.text.owner == user_id)
  })
}

pub fn comments_stay(before: State, after: State, user_id: Str) -> Bool {
  after.comments.all_changes(before.comments, (_, old_comment, new_comment) => {
    previous = old_comment else return true
    new_comment is none
      and (previous.author_id == user_id or not after.attempts.has(previous.attempt_id))
  })
}

// ## Invariants
// A reference can be broken from either end, so each of these looks at two tables.

pub fn comments_have_attempts(before: State, after: State) -> Bool {
  after.comments.all_new_values(before.comments, it => it.attempt_id, id => after.attempts.has(id))
    and after.attempts.all_changes(
      before.attempts,
      (id, _, new_attempt) => new_attempt is not none or after.comment_count(id) == 0,
    )
}

pub fn attempts_have_dishes(before: State, after: State) -> Bool {
  after.attempts.all_new_values(before.attempts, it => it.origin.dish_id, id => is_shown(after, id))
    and after.dishes.all_changes(
      before.dishes,
      (id, _, _) => is_shown(after, id) or not is_shown(before, id) or not after.has_attempts(id),
    )
}

fn is_shown(db: State, dish_id: Str) -> Bool {
  db.dishes.get(dish_id) is some(dish) and dish.stage != :draft
}
