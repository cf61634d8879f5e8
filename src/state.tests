// These tests break each rule in `State.rules` on purpose. The mutations never do, so nothing else
// would notice if a rule were weakened or removed.
import ../share/recipe { crepes }

fn sample_state() -> State {
  var sample = State {}
  sample.dishes.insert("crepes", Dish { recipe: crepes(), stage: :open })
  sample
}

// Returns whether the rules let this user make this edit. Tess is the teacher.
fn is_allowed(user_id: Str, make_edit: fn(edit State)) -> Bool {
  role = if user_id == "tess" { Role.teacher } else { Role.student }
  before = sample_state()
  var after = copy before, tx = saved_state.fake_tx(user_id, Moment.epoch(), role.rank())
  make_edit(edit after)
  saved_state.run_rules(before, after, edit tx)
  tx.broken_rule is none
}

test "only a teacher can set someone else's name" {
  expect is_allowed(each("ann", "tess"), db => db.names.put("ann", "Ann"))
  expect not is_allowed("bo", db => db.names.put("ann", "Ann"))
}

test "only a teacher can change a dish" {
  user_id = each("ann", "tess")
  closed = Dish { recipe: crepes(), stage: :closed }
  expect is_allowed(user_id, db => db.dishes.put(each("crepes", "new"), closed))
    == (user_id == "tess")
}
