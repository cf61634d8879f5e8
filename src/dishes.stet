// The dishes that teachers set.
import calls { Edit, Seen }
import server/backend { Staff, Tx, User }
import ../share/names { isolated }
import ../share/recipe { Label, Recipe, Stage }
import ./access
import ./look_alikes { has_no_twins, look_of }
import ./state { State }

// A dish as it's shown. A teacher who opens, closes or deletes it passes this back, so that they
// never decide on a version that they haven't seen.
pub data Dish { key id: Text, recipe: Recipe, stage: Stage, stage_changes: Int }

pub fn shown(id: Str, saved: state.Dish) -> Dish {
  Dish { id, recipe: saved.recipe, stage: saved.stage, stage_changes: saved.stage_changes }
}

export query get(user: User, db: State, id: Text) -> Dish {
  claim succeeds == access.sees_dish(db, user, id)

  shown(id, access.dish(db, user, id))
}

// Once someone has started a dish, its variables are fixed and it can't be deleted.
export query is_started(_teacher: Staff, db: State, id: Text) -> Bool { db.has_attempts(id) }

// Saves a draft, and returns its id.
export mutation add(_teacher: Staff, edit db: State, edit tx: Tx, recipe: Recipe) -> Text {
  check_names(recipe)
  id = tx.new_id()
  db.dishes.insert(id, state.Dish { recipe })
  id
}

export mutation update(teacher: Staff, edit db: State, id: Text, change: Edit<Recipe>) -> Recipe {
  saved = access.dish_to_change(db, teacher, id)
  edited = change.over(saved.recipe)
  check_edit(saved.recipe, edited, db.has_attempts(id))
  db.dishes.put(id, state.Dish { ..saved, recipe: edited })
  edited
}

// A dish's words can always be edited, even if it was saved with names that are now refused.
fn check_edit(saved: Recipe, edited: Recipe, has_attempts: Bool) {
  claim if edited.variables == saved.variables { succeeds }

  if edited.variables == saved.variables { return }
  check_names(edited)
  if has_attempts {
    fail calls.invalid("Someone has started this dish, so its variables can't change any more.")
  }
}

export mutation set_open(teacher: Staff, edit db: State, seen: Seen<Dish>, is_open: Bool) {
  id = seen.value.id
  saved = access.dish_to_change(db, teacher, id)
  seen.check_unchanged(shown(id, saved))
  if saved.stage == :draft and not is_open { fail calls.invalid("That dish hasn't been opened.") }
  db.dishes.put(id, state.Dish {
    ..saved,
    stage: if is_open { :open } else { :closed },
    stage_changes: saved.stage_changes + 1,
  })
}

export mutation delete(teacher: Staff, edit db: State, seen: Seen<Dish>) {
  id = seen.value.id
  seen.check_unchanged(shown(id, access.dish_to_change(db, teacher, id)))
  if db.has_attempts(id) {
    fail calls.invalid("Someone has started this dish, so it can be closed but not deleted.")
  }

  db.dishes.remove(id)
}

// With two options of the same name, attempts that look alike would count as an experiment.
fn check_names(checked: Recipe) {
  claim succeeds
    == (has_no_twins(checked.variables.map(it => it.name)) and every variable in checked.variables {
      has_no_twins(variable.options.map(it => it.label))
    })

  if first_repeat(checked.variables.map(it => it.name)) is some(name) {
    fail calls.invalid("Two variables are both called “{isolated(name)}”.")
  }

  for variable in checked.variables {
    if first_repeat(variable.options.map(it => it.label)) is some(label) {
      fail calls.invalid("{isolated(variable.name)} has “{isolated(label)}” twice.")
    }
  }
}

fn first_repeat(names: [Label]) -> Text? {
  claim (result is none) == has_no_twins(names)

  var earlier = Set<Text>()
  for at, name in names {
    invariant has_no_twins(names[..at])
    invariant every key: Text {
      earlier.has(key) == names[..at].any(it => look_of(it) == key)
    }

    key = look_of(name)
    if earlier.has(key) { return Text(name.trim()) }
    earlier.add(key)
  }

  none
}
