// These tests break each rule in `State.rules` on purpose. The mutations never do, so nothing else
// would notice if a rule were weakened or removed.
import ../share/recipe { crepes, variable }

// Ann has two attempts at crêpes, the second a copy of the first, and one at a dish that's closed.
// Nobody has started the blini.
fn sample_state() -> State {
  var sample = State {}
  for id in ["crepes", "blini"] {
    sample.dishes.insert(id, Dish { recipe: crepes(), stage: :open })
  }

  sample.dishes.insert("waffles", Dish { recipe: crepes(), stage: :closed })
  sample.attempts.insert("first", attempt_by("ann"))
  sample.attempts.insert("second", attempt_by("ann", source_id: "first"))
  sample.attempts.insert("waffle", attempt_by("ann", dish_id: "waffles"))
  sample.comments.insert("praise", comment_by("tess"))
  sample
}

fn comment_by(author_id: Str, owner: Str = "ann", text: CommentText = "Lovely") -> Comment {
  Comment {
    attempt_id: "second",
    author_id,
    text: Private(owner, text),
    written_at: Moment.epoch(),
  }
}

fn attempt_by(
  student_id: Str,
  dish_id: Str = "crepes",
  source_id: Text? = none,
  choices: List<Size> = [0, 0, 1],
) -> Attempt {
  Attempt {
    origin: Origin { dish_id, student_id, number: 1, source_id },
    entry: Private(student_id, Entry { choices }),
    edited_at: Moment.epoch(),
  }
}

// Returns whether the rules let this user make this edit. Tess is the teacher.
fn is_allowed(user_id: Str, make_edit: fn(edit State)) -> Bool {
  role = if user_id == "tess" { Role.teacher } else { Role.student }
  before = sample_state()
  var after = copy before, tx = saved_state.fake_tx(user_id, Moment.epoch(), role.rank())
  make_edit(edit after)
  saved_state.run_rules(before, after, edit tx)
  tx.broken_rule is none
}

test "only a teacher can set someone else's name" {
  expect is_allowed(each("ann", "tess"), db => db.names.put("ann", "Ann"))
  expect not is_allowed("bo", db => db.names.put("ann", "Ann"))
}

test "only a teacher can change a dish" {
  user_id = each("ann", "tess")
  closed = Dish { recipe: crepes(), stage: :closed }
  expect is_allowed(user_id, db => db.dishes.put(each("crepes", "new"), closed))
    == (user_id == "tess")
}

test "a dish that has attempts keeps its variables, and isn't deleted or hidden" {
  id = each("crepes", "blini")
  varied = Recipe { ..crepes(), variables: [variable(1, "Milk", ["Whole", "Oat"])] }
  changed = each(Dish { recipe: varied, stage: :open }, Dish { recipe: crepes(), stage: :draft })
  expect is_allowed("tess", db => db.dishes.put(id, changed)) == (id == "blini")
  expect is_allowed("tess", db => db.dishes.remove(id)) == (id == "blini")

  renamed = Dish { recipe: Recipe { ..crepes(), title: "Pancakes" }, stage: :open }
  expect is_allowed("tess", db => db.dishes.put(id, renamed))
}

test "nobody changes someone else's notebook" {
  user_id = each("ann", "bo", "tess")
  anns = attempt_by("ann", choices: [1, 1, 1])
  expect is_allowed(user_id, db => db.attempts.put(each("first", "new"), anns))
    == (user_id == "ann")
  expect is_allowed(user_id, db => db.attempts.remove("second")) == (user_id == "ann")
}

test "an attempt is a copy of the starting recipe, or of the same student's attempt at that dish" {
  expect is_allowed("bo", db => db.attempts.put("new", attempt_by("bo")))
  expect not is_allowed("bo", db => db.attempts.put("new", attempt_by("bo", source_id: "first")))

  source_id = each("first", "waffle", "missing", "new")
  expect is_allowed("ann", db => db.attempts.put("new", attempt_by("ann", source_id: source_id)))
    == (source_id == "first")
}

test "an attempt's origin never changes, and one that's been copied isn't deleted" {
  expect not is_allowed("ann", db => db.attempts.put("second", attempt_by("ann")))
  expect not is_allowed("ann", db => db.attempts.remove("first"))
}

test "attempts only change while their dish is open" {
  late = attempt_by("ann", dish_id: "waffles", choices: [1, 1, 1])
  expect not is_allowed("ann", db => db.attempts.put(each("waffle", "new"), late))
  expect not is_allowed("ann", db => db.attempts.remove("waffle"))
}

test "an attempt has one of the teacher's options for each variable" {
  choices = each<List<Size>>([0, 2, 0], [0, 0], [0, 0, 0, 0])
  expect not is_allowed(
    "ann",
    db => db.attempts.put(each("first", "new"), attempt_by("ann", choices: choices)),
  )
}

test "only a teacher or its student comments on an attempt, in their own name" {
  (user_id, author_id, owner) =
    (each("ann", "bo", "tess"), each("ann", "bo", "tess"), each("ann", "bo"))
  expect is_allowed(user_id, db => db.comments.put("new", comment_by(author_id, owner: owner)))
    == (user_id == author_id and user_id != "bo" and owner == "ann")
}

test "a comment isn't edited, and is only deleted by its author or with its attempt" {
  expect not is_allowed("tess", db => db.comments.put("praise", comment_by("tess", text: "Awful")))
  expect is_allowed("tess", db => db.comments.remove("praise"))
  expect not is_allowed("ann", db => db.comments.remove("praise"))
  expect is_allowed("ann", db => {
    db.comments.remove("praise")
    db.attempts.remove("second")
  })
}
