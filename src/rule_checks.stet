// The tests behind `State.rules` and `State.invariants`, which say in words what each one means.
// They compare the State before a change with the State after it, and only look at the rows that
// changed.
import server/private_rows
import ../share/entry { choices_fit }
import ../share/recipe { Label }
import ./look_alikes { has_no_twins, look_of }
import ./state { Attempt, Origin, State }

pub fn dishes_in_use_stay(before: State, after: State) -> Bool {
  after.dishes.all_changes(before.dishes, (id, old_dish, new_dish) => {
    previous = old_dish else return true
    if not after.has_attempts(id) { return true }
    new_dish is some(dish)
      and dish.recipe.variables == previous.recipe.variables
      and (dish.stage != :draft or previous.stage == :draft)
  })
}

pub fn copies_are_own(before: State, after: State) -> Bool {
  after.attempts.all_new_values(
    before.attempts,
    attempt => attempt.origin,
    origin => {
      source_id = origin.source_id else return true
      before.attempts.get(source_id) is some(source)
        and source.origin.student_id == origin.student_id
        and source.origin.dish_id == origin.dish_id
    },
  )
}

pub fn origins_stay(before: State, after: State) -> Bool {
  after.attempts.all_changes(before.attempts, (id, old_attempt, new_attempt) => {
    previous = old_attempt else return true
    if new_attempt is some(attempt) {
      attempt.origin == previous.origin
    } else {
      not after.has_copies(id)
    }
  })
}

pub fn attempts_are_own(before: State, after: State, user_id: Str) -> Bool {
  after.attempts.all_old_rows(before.attempts, it => it.origin.student_id == user_id)
    and after.attempts.all_new_values(
      before.attempts,
      it => it.origin.student_id,
      id => id == user_id,
    )
}

pub fn cooked_dishes_are_open(before: State, after: State) -> Bool {
  after.attempts.all_changes(before.attempts, (_, old_attempt, new_attempt) => {
    attempt = new_attempt else old_attempt else return true
    after.dishes.get(attempt.origin.dish_id)?.stage == :open
  })
}

// This looks inside anyone's attempt, so main.stet's claim lets only `State.rules` call it.
pub fn choices_are_options(before: State, after: State) -> Bool {
  after.attempts.all_changes(before.attempts, (_, _, new_attempt) => {
    attempt = new_attempt else return true
    after.dishes.get(attempt.origin.dish_id) is some(dish)
      and attempt.entry.read(private_rows.read_as(attempt.entry.owner)) is some(written)
      and choices_fit(written.choices, dish.recipe.variables)
  })
}

pub fn commenters_belong(before: State, after: State, user_id: Str, is_teacher: Bool) -> Bool {
  after.comments.all_changes(before.comments, (_, _, new_comment) => {
    comment = new_comment else return true
    comment.author_id == user_id
      and after.attempts.get(comment.attempt_id)?.origin.student_id == comment.text.owner
      and (is_teacher or comment.text.owner == user_id)
  })
}

pub fn comments_stay(before: State, after: State, user_id: Str) -> Bool {
  after.comments.all_changes(before.comments, (_, old_comment, new_comment) => {
    previous = old_comment else return true
    new_comment is none
      and (previous.author_id == user_id or not after.attempts.has(previous.attempt_id))
  })
}

// This looks inside anyone's attempt too.
fn is_rated(saved: Attempt?) -> Bool {
  attempt = saved else return false
  attempt.entry.read(private_rows.read_as(attempt.entry.owner))?.rating is not none
}

pub fn ratings_are_counted(before: State, after: State) -> Bool {
  after.attempts.all_changes(before.attempts, (_, old_attempt, new_attempt) => {
    attempt = new_attempt else return true
    is_fresh = is_rated(new_attempt) and not is_rated(old_attempt)
    attempt.times_rated == (old_attempt?.times_rated else 0) + (if is_fresh { 1 } else { 0 })
  })
}

pub fn fresh_results_wait(before: State, after: State) -> Bool {
  after.attempts.all_changes(before.attempts, (id, old_attempt, new_attempt) => {
    attempt = new_attempt else return true
    if is_rated(old_attempt) or not is_rated(new_attempt) { return true }
    after.comments.all_with_key(it => it.attempt, id).values().all(it => not it.answers(attempt))
  })
}

// Variables that were saved before names were compared this way may stay as they are.
pub fn names_differ(before: State, after: State) -> Bool {
  after.dishes.all_new_values(
    before.dishes,
    dish => dish.recipe.variables,
    variables => are_distinct(variables.map(it => it.name))
      and variables.all(variable => are_distinct(variable.options.map(it => it.label))),
  )
}

fn are_distinct(names: [Label]) -> Bool {
  claim result == has_no_twins(names)

  for i, name in names {
    if names[..i].any(other => look_of(other) == look_of(name)) { return false }
  }

  true
}

pub fn numbers_follow_on(before: State, after: State) -> Bool {
  after.attempts.all_changes(before.attempts, (id, old_attempt, new_attempt) => {
    (none, some(attempt)) = (old_attempt, new_attempt) else return true
    follows_on(before, after, id, attempt.origin)
  })
}

// A higher number is allowed only on an attempt that the same change added.
fn follows_on(before: State, after: State, id: Str, origin: Origin) -> Bool {
  spec is_highest = every key: Text {
    if key != id and after.number_in(origin.dish_id, origin.student_id, key) is some(number) {
      number < origin.number or (number > origin.number and before.attempts.row(key) is none)
    }
  }

  spec leaves_no_gap = origin.number == 1 or any key: Text {
    after.number_in(origin.dish_id, origin.student_id, key) == origin.number - 1
  }

  claim result == (is_highest and leaves_no_gap)

  rows =
    after.attempts.all_with_key(it => it.notebook, (origin.dish_id, origin.student_id)).to_list()
  rows.all(((key, other)) => {
    number = other.origin.number
    key == id or number < origin.number or (number > origin.number and not before.attempts.has(key))
  }) and (origin.number == 1 or rows.any(row => row.1.origin.number == origin.number - 1))
}

// The limits are written out, so that a slip in the mutations' constants breaks the proof.
pub fn limits_hold(before: State, after: State) -> Bool {
  after.attempts.all_new_values(
    before.attempts,
    it => it.origin,
    origin => after.attempt_count(origin.dish_id, origin.student_id) <= 100,
  )
    and after.comments.all_new_values(
      before.comments,
      it => it.attempt_id,
      id => after.comment_count(id) <= 200,
    )
}

// Only a new comment is tested, so a notebook that's already over the limit keeps what it has.
pub fn own_comments_fit(before: State, after: State) -> Bool {
  after.comments.all_changes(before.comments, (_, _, new_comment) => {
    comment = new_comment else return true
    comment.author_id != comment.text.owner
      or (after.attempts.get(comment.attempt_id) is some(attempt)
        and after.own_comment_count(attempt.origin.dish_id, comment.author_id) <= 200)
  })
}

// ## Invariants
// A reference can be broken from either end, so each of these looks at two tables.

pub fn comments_have_attempts(before: State, after: State) -> Bool {
  after.comments.all_new_values(
    before.comments,
    it => (it.attempt_id, it.text.owner),
    ((id, owner)) => after.attempts.get(id)?.origin.student_id == owner,
  )
    and after.attempts.all_changes(
      before.attempts,
      (id, _, new_attempt) => new_attempt is not none or after.comment_count(id) == 0,
    )
}

pub fn comments_follow_ratings(before: State, after: State) -> Bool {
  after.comments.all_new_values(
    before.comments,
    it => (it.attempt_id, it.times_rated),
    ((id, times_rated)) => after.attempts.get(id) is some(it) and times_rated <= it.times_rated,
  )
    and after.attempts.all_changes(before.attempts, (_, old_attempt, new_attempt) => {
      (some(previous), some(attempt)) = (old_attempt, new_attempt) else return true
      previous.times_rated <= attempt.times_rated
    })
}

pub fn attempts_have_dishes(before: State, after: State) -> Bool {
  after.attempts.all_new_values(before.attempts, it => it.origin.dish_id, id => is_shown(after, id))
    and after.dishes.all_changes(
      before.dishes,
      (id, _, _) => is_shown(after, id) or not is_shown(before, id) or not after.has_attempts(id),
    )
}

fn is_shown(db: State, dish_id: Str) -> Bool {
  db.dishes.get(dish_id) is some(dish) and dish.stage != :draft
}
