// These tests break each of State's rules and invariants on purpose. The mutations never do, so
// nothing else would notice if one were weakened or removed. Each test names the rule that has to
// refuse, since otherwise another rule could cover for it.
import ../share/entry { Rating }
import ../share/recipe { Variables, crepes, variable }

// Ann has two attempts at crêpes, the second a copy of the first, and one at a dish that's closed.
// Nobody has started the blini.
fn add_sample(edit sample: State) {
  for id in ["crepes", "blini"] {
    sample.dishes.insert(id, Dish { recipe: crepes(), stage: :open })
  }

  sample.dishes.insert("waffles", Dish { recipe: crepes(), stage: :closed })
  sample.attempts.insert("first", attempt_by("ann"))
  sample.attempts.insert("second", attempt_by("ann", number: 2, source_id: "first"))
  sample.attempts.insert("waffle", attempt_by("ann", dish_id: "waffles"))
  sample.comments.insert("praise", comment_by("tess"))
}

fn comment_by(author_id: Str, owner: Str = "ann", text: CommentText = "Lovely") -> Comment {
  Comment {
    attempt_id: "second",
    author_id,
    text: Private(owner, text),
    written_at: Moment.epoch(),
  }
}

fn attempt_by(
  student_id: Str,
  dish_id: Str = "crepes",
  number: Int = 1,
  source_id: Text? = none,
  choices: List<Size> = [0, 0, 1],
) -> Attempt {
  Attempt {
    origin: Origin { dish_id, student_id, number, source_id },
    entry: Private(student_id, Entry { choices }),
    edited_at: Moment.epoch(),
  }
}

// Returns the first rule that this user would break by this edit. Tess is the teacher.
fn broken_by(user_id: Str, make_edit: fn(edit State)) -> Text? {
  var before = State {}
  add_sample(edit before)
  broken_from(before, user_id, make_edit)
}

fn broken_from(before: State, user_id: Str, make_edit: fn(edit State)) -> Text? {
  role = if user_id == "tess" { Role.teacher } else { Role.student }
  var after = copy before, tx = saved_state.fake_tx(user_id, Moment.epoch(), role.rank())
  make_edit(edit after)
  saved_state.run_rules(before, after, edit tx)
  tx.broken_rule.map(it => Text(it.text()))
}

fn unless(is_allowed: Bool, rule: Str) -> Text? {
  if is_allowed { none } else { Text(rule) }
}

fn remove_second(edit db: State) {
  db.comments.remove("praise")
  db.attempts.remove("second")
}

test "only a teacher can set someone else's name" {
  user_id = each("ann", "bo", "tess")
  expect broken_by(user_id, db => db.names.put("ann", "Ann"))
    == unless(user_id != "bo", "only a teacher can set someone else's name")
}

test "only a teacher can record a change to an account" {
  user_id = each("ann", "tess")
  expect broken_by(user_id, db => db.account_changes.put("ann", 1))
    == unless(user_id == "tess", "only a teacher can record a change to an account")
}

test "only a teacher can change a dish" {
  user_id = each("ann", "tess")
  closed = Dish { recipe: crepes(), stage: :closed }
  expected = unless(user_id == "tess", "only a teacher can change a dish")
  expect broken_by(user_id, db => db.dishes.put(each("crepes", "new"), closed)) == expected
  expect broken_by(user_id, db => db.dishes.remove("blini")) == expected
}

test "a dish that has attempts keeps its variables, and isn't deleted or hidden" {
  id = each("crepes", "blini")
  expected = unless(
    id == "blini",
    "a dish that has attempts keeps its variables, and isn't deleted or hidden",
  )
  varied = Recipe { ..crepes(), variables: [variable(1, "Milk", ["Whole", "Oat"])] }
  changed = each(Dish { recipe: varied, stage: :open }, Dish { recipe: crepes(), stage: :draft })
  expect broken_by("tess", db => db.dishes.put(id, changed)) == expected
  expect broken_by("tess", db => db.dishes.remove(id)) == expected

  renamed = Dish { recipe: Recipe { ..crepes(), title: "Pancakes" }, stage: :open }
  expect broken_by("tess", db => db.dishes.put(id, renamed)) is none
}

test "nobody changes someone else's notebook" {
  user_id = each("ann", "bo", "tess")
  expected = unless(user_id == "ann", "nobody changes someone else's notebook")
  (id, number) = each(("first", 1), ("new", 3))
  anns = attempt_by("ann", number: number, choices: [1, 1, 1])
  expect broken_by(user_id, db => db.attempts.put(id, anns)) == expected
  expect broken_by(user_id, db => remove_second(edit db)) == expected
}

test "an attempt is a copy of the starting recipe, or of the same student's attempt at that dish" {
  rule =
    "an attempt is a copy of the starting recipe, or of the same student's attempt at that dish"
  expect broken_by("bo", db => db.attempts.put("new", attempt_by("bo"))) is none
  expect broken_by("bo", db => db.attempts.put("new", attempt_by("bo", source_id: "first"))) == rule

  source_id = each("first", "waffle", "missing", "new")
  copied = attempt_by("ann", number: 3, source_id: source_id)
  expect broken_by("ann", db => db.attempts.put("new", copied))
    == unless(source_id == "first", rule)
}

test "an attempt's origin never changes, and one that's been copied isn't deleted" {
  rule = "an attempt's origin never changes, and one that's been copied isn't deleted"
  expect broken_by("ann", db => db.attempts.put("second", attempt_by("ann", number: 2))) == rule
  expect broken_by("ann", db => db.attempts.put("first", attempt_by("ann", number: 3))) == rule
  expect broken_by("ann", db => db.attempts.remove("first")) == rule
}

test "attempts only change while their dish is open" {
  rule = "attempts only change while their dish is open"
  late = attempt_by("ann", dish_id: "waffles", choices: [1, 1, 1])
  expect broken_by("ann", db => db.attempts.put(each("waffle", "new"), late)) == rule
  expect broken_by("ann", db => db.attempts.remove("waffle")) == rule
}

test "an attempt has one of the teacher's options for each variable" {
  wrong = attempt_by("ann", choices: each<List<Size>>([0, 2, 0], [0, 0], [0, 0, 0, 0]))
  expect broken_by("ann", db => db.attempts.put(each("first", "new"), wrong))
    == "an attempt has one of the teacher's options for each variable"
}

test "only a teacher or its student comments on an attempt, in their own name" {
  (user_id, author_id, owner) =
    (each("ann", "bo", "tess"), each("ann", "bo", "tess"), each("ann", "bo"))
  expect broken_by(user_id, db => db.comments.put("new", comment_by(author_id, owner: owner)))
    == unless(
      user_id == author_id and user_id != "bo" and owner == "ann",
      "only a teacher or its student comments on an attempt, in their own name",
    )
}

test "a comment isn't edited, and is only deleted by its author or with its attempt" {
  rule = "a comment isn't edited, and is only deleted by its author or with its attempt"
  expect broken_by("tess", db => db.comments.put("praise", comment_by("tess", text: "Awful")))
    == rule
  expect broken_by("tess", db => db.comments.remove("praise")) is none
  expect broken_by("ann", db => db.comments.remove("praise")) == rule
  expect broken_by("ann", db => remove_second(edit db)) is none
}

fn rated_second(rating: Rating?, times_rated: Int) -> Attempt {
  Attempt {
    ..attempt_by("ann", number: 2, source_id: "first"),
    entry: Private("ann", Entry { choices: [0, 0, 1], rating }),
    times_rated,
  }
}

test "an attempt counts its fresh ratings" {
  rule = "an attempt counts its fresh ratings"
  (rating, times_rated) = (each<Rating?>(none, 5), each(0..=2))
  expect broken_by("ann", db => db.attempts.put("second", rated_second(rating, times_rated)))
    == unless(times_rated == (if rating is none { 0 } else { 1 }), rule)
}

// The other rules leave no way to break this one, so its test is called directly.
test "no comment from before a rating answers it" {
  times_rated = each(0, 1)
  var before = State {}
  add_sample(edit before)
  var after = copy before
  after.attempts.put("second", rated_second(5, times_rated))
  expect rule_checks.fresh_results_wait(before, after) == (times_rated == 1)
}

// Rows that were saved before ratings were counted are read with the defaults, as these are built.
test "any teacher's comment answers a rating that's older than the count" {
  old_result = Attempt {
    ..attempt_by("ann"),
    entry: Private("ann", Entry { choices: [0, 0, 1], rating: 5 }),
  }

  expect comment_by("tess").answers(old_result) and not comment_by("ann").answers(old_result)
}

test "no two variables have the same name, and nor do two options of one" {
  (name, label) = (each("Milk", "FLOUR ", "Fl\u{ad}our"), each("Whole", " plain", "Oat\u{200b}"))
  variables: Variables = [
    variable(1, "Flour", ["Plain", "Rye"]),
    variable(2, "Heat", ["Low", "High"]),
    variable(3, name, ["Plain", "Oat", label]),
  ]
  dish = Dish { recipe: Recipe { ..crepes(), variables } }
  expect broken_by("tess", db => db.dishes.put(each("blini", "new"), dish)) == unless(
    name == "Milk" and label == "Whole",
    "no two variables have the same name, and nor do two options of one",
  )
}

test "a dish that was saved with look-alikes can still be reworded, closed and cooked" {
  twins = Recipe { ..crepes(), variables: [variable(1, "Flour", ["Rye", "Rye\u{200b}"])] }
  var before = State {}
  before.dishes.insert("bread", Dish { recipe: twins, stage: :open })
  changed = Dish { recipe: Recipe { ..twins, goal: "Crusty" }, stage: :closed }
  expect broken_from(before, "tess", db => db.dishes.put("bread", changed)) is none
  cooked = attempt_by("ann", dish_id: "bread", choices: [1])
  expect broken_from(before, "ann", db => db.attempts.put("new", cooked)) is none
}

test "an attempt's number is one more than the highest in its notebook" {
  rule = "an attempt's number is one more than the highest in its notebook"
  number = each(0..=4)
  for (user_id, dish_id, next) in [("ann", "crepes", 3), ("ann", "blini", 1), ("bo", "crepes", 1)] {
    added = attempt_by(user_id, dish_id: dish_id, number: number)
    expect broken_by(user_id, db => db.attempts.put("new", added)) == unless(number == next, rule)
  }

  twin = attempt_by("ann", number: 3)
  expect broken_by("ann", db => {
    for id in ["new", "newer"] { db.attempts.put(id, twin) }
  }) == rule
}

test "a notebook holds 100 attempts, and an attempt 200 comments" {
  is_over = each(false, true)
  extra = if is_over { 1 } else { 0 }
  expected = unless(not is_over, "a notebook holds 100 attempts, and an attempt 200 comments")
  expect broken_by("tess", db => {
    for number in 2..=200 + extra { db.comments.put("{number}", comment_by("tess")) }
  }) == expected

  expect broken_by("bo", db => {
    for number in 1..=100 + extra {
      db.attempts.put("{number}", attempt_by("bo", number: number))
    }
  }) == expected
}

test "nobody adds a comment to their own notebook once it holds 200 of their own" {
  rule = "nobody adds a comment to their own notebook once it holds 200 of their own"
  count = each(199, 200, 250)
  var before = State {}
  add_sample(edit before)
  for number in 0..count {
    attempt_id = if number % 2 == 0 { "first" } else { "second" }
    before.comments.put("{number}", Comment { ..comment_by("ann"), attempt_id })
  }

  expect broken_from(before, "ann", db => db.comments.put("new", comment_by("ann")))
    == unless(count < 200, rule)

  // Nothing else is held up, even in a notebook that's already over.
  elsewhere = Comment { ..comment_by("ann"), attempt_id: "waffle" }
  expect broken_from(before, "ann", db => db.comments.put("new", elsewhere)) is none
  expect broken_from(before, "ann", db => db.comments.remove("0")) is none
  expect broken_from(before, "ann", db => db.attempts.put("second", rated_second(5, 1))) is none
  expect broken_from(before, "tess", db => db.comments.put("new", comment_by("tess"))) is none
}

// ## Invariants

// Whether a release would start on the sample, once it's been edited. Every row is then new.
fn is_kept_at_start(invariant_holds: fn(State, State) -> Bool, make_edit: fn(edit State)) -> Bool {
  before = State {}
  var after = copy before
  add_sample(edit after)
  make_edit(edit after)
  invariant_holds(before, after)
}

test "a comment's attempt exists, and is its owner's" {
  expect broken_by("ann", db => db.attempts.remove("second"))
    == "a comment's attempt exists, and is its owner's"
  expect is_kept_at_start(rule_checks.comments_have_attempts, _ => {})
  expect not is_kept_at_start(
    rule_checks.comments_have_attempts,
    db => db.attempts.remove("second"),
  )
  expect not is_kept_at_start(
    rule_checks.comments_have_attempts,
    db => db.comments.put("stray", comment_by("tess", owner: "bo")),
  )
}

test "no comment is on a rating that's still to come" {
  times_rated = each(0..=2)
  comment = Comment { ..comment_by("tess"), times_rated }
  expect broken_by("tess", db => db.comments.put("new", comment))
    == unless(times_rated == 0, "no comment is on a rating that's still to come")
  expect is_kept_at_start(rule_checks.comments_follow_ratings, db => {
    db.attempts.put("second", rated_second(5, 1))
    db.comments.put("new", comment)
  }) == (times_rated <= 1)
}

test "an attempt's dish exists, and isn't a draft" {
  id = each("crepes", "blini")
  expect is_kept_at_start(rule_checks.attempts_have_dishes, db => db.dishes.remove(id))
    == (id == "blini")
  expect is_kept_at_start(rule_checks.attempts_have_dishes, db => db.dishes.put(id, Dish {
    recipe: crepes(),
    stage: :draft,
  })) == (id == "blini")
}
