// What a student does in their notebook: copy an attempt, rate or correct one, and delete one.
import calls { Edit, Seen }
import server/backend { Tx, User }
import server/private_rows { Private }
import ../share/entry { Entry, choices_fit, max_attempts }
import ../share/recipe { Variables }
import ./access
import ./notebooks
import ./state { Attempt, Dish, Origin, State }

// Starts an attempt as a plan, and returns its id. With no `source_id`, it's a copy of the starting
// recipe. The choices are positions, so they only mean something with the `variables` that were
// seen.
export mutation add(
  user: User,
  edit db: State,
  edit tx: Tx,
  dish_id: Text,
  variables: Seen<Variables>,
  source_id: Text?,
  choices: List<Size>,
) -> Text {
  dish = access.dish_to_cook(db, user, dish_id, user.id)
  variables.check_unchanged(
    dish.recipe.variables,
    message: "Your teacher has just changed the options. Check your choices, and try again.",
  )
  check_choices(choices, dish)
  if source_id is some(copied_id) {
    (source, _) = access.own_attempt(db, user, copied_id)
    if source.origin.dish_id != dish_id { fail calls.invalid("That's an attempt at another dish.") }
  }

  origin = Origin {
    dish_id,
    student_id: user.id,
    number: next_number(db, user, dish_id),
    source_id,
  }

  id = tx.new_id()
  db.attempts.insert(id, Attempt {
    origin,
    entry: Private(user.id, Entry { choices }),
    edited_at: tx.now,
  })

  id
}

fn next_number(db: State, user: User, dish_id: Str) -> Int {
  claim if succeeds {
    every key: Text {
      if db.number_in(dish_id, user.id, key) is some(number) { number < result }
    }
  }

  claim if succeeds {
    result == 1 or any key: Text { db.number_in(dish_id, user.id, key) == result - 1 }
  }

  if db.attempt_count(dish_id, user.id) >= max_attempts {
    fail calls.invalid("A notebook holds {max_attempts} attempts. Delete one to make room.")
  }

  earlier = access.notebook(db, user, dish_id, user.id)
  (earlier.map(((_, it)) => it.origin.number).max() else 0) + 1
}

export mutation update(
  user: User,
  edit db: State,
  edit tx: Tx,
  id: Text,
  change: Edit<Entry>,
) -> Entry {
  (saved, dish) = access.own_attempt(db, user, id)
  previous = access.unwrap(user, saved.entry)
  edited = change.over(previous)
  check_choices(edited.choices, dish)
  if edited != previous {
    is_rated_afresh = edited.is_cooked() and not previous.is_cooked()
    db.attempts.put(id, Attempt {
      ..saved,
      entry: Private(user.id, edited),
      edited_at: tx.now,
      times_rated: saved.times_rated + (if is_rated_afresh { 1 } else { 0 }),
    })
  }

  edited
}

export mutation delete(user: User, edit db: State, seen: Seen<notebooks.Attempt>) {
  id = seen.value.id
  (saved, _) = access.own_attempt(db, user, id)
  seen.check_unchanged(notebooks.shown(db, user, id, saved))
  if db.has_copies(id) {
    fail calls.invalid("A later attempt was copied from this one, so it can't be deleted.")
  }

  remove_comments(edit db, id)
  db.attempts.remove(id)
}

pub fn remove_comments(edit db: State, attempt_id: Str) {
  claim db.comment_count(attempt_id) == 0

  ids = db.comments.all_with_key(it => it.attempt, attempt_id).keys()
  for done, id in ids {
    invariant every i in 0..done { db.comments.row(ids[i]) is none }

    // No other attempt's comment is touched.
    invariant every key: Text {
      (was, now) = ((old db.comments).row(key), db.comments.row(key))
      identical(now, was) or (now is none and was?.attempt_id == attempt_id)
    }

    db.comments.remove(id)
  }
}

fn check_choices(choices: [Size], dish: Dish) {
  if not choices_fit(choices, dish.recipe.variables) {
    fail calls.invalid("Choose one of your teacher's options for each variable.")
  }
}
