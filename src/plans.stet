// Clearing a notebook's plans in one go. A plan is an attempt with no rating.
import calls { Seen }
import server/backend { User }
import ./access
import ./attempts
import ./notebooks { Attempt }
import ./state { State }

// A count of comments wouldn't show that one had been deleted and another written.
pub data Plan { attempt: Attempt, last_comment_id: Text? }

// The plans that can go, oldest first, and the numbers of those that have to stay.
pub data Listing { plans: List<Plan>, staying: List<Int> }

// It's an unrated attempt in this notebook, just as it's saved.
spec fn is_saved_plan(plan: Plan, db: State, dish_id: Str, student_id: Str) -> Bool {
  db.attempts.row(plan.attempt.id) is some(saved)
    and saved.origin.dish_id == dish_id
    and saved.origin.student_id == student_id
    and saved.written().rating is none
    and plan.attempt == notebooks.as_shown(db, [(plan.attempt.id, saved)])[0]
    and plan.last_comment_id == db.thread(plan.attempt.id).last()?.0
}

spec fn lists(plans: [Plan], id: Str) -> Bool { plans.any(it => it.attempt.id == id) }

// This only ever reads the caller's own notebook.
export query list(user: User, db: State, dish_id: Text) -> Listing {
  claim succeeds == (access.sees_dish(db, user, dish_id) and db.names.has(user.id))
  claim if succeeds {
    every plan in result.plans { is_saved_plan(plan, db, dish_id, user.id) }
  }

  claim if succeeds {
    result.plans.strictly_sorted((a, b) => a.attempt.id < b.attempt.id)
  }

  // A plan is only left out if it has a copy that's left out too.
  claim if succeeds {
    every row in db.notebook(dish_id, user.id) {
      lists(result.plans, row.0)
        or row.1.written().rating is not none
        or any other in db.notebook(dish_id, user.id) {
          other.1.origin.source_id == row.0 and not lists(result.plans, other.0)
        }
    }
  }

  notebook = notebooks.mine(user, db, dish_id).attempts
  kept = kept_ids(notebook)
  going = notebook.filter(it => not kept.has(it.id))
  plans = going.map(it => as_plan(db, user, it))

  // The plans keep the notebook's order, and what's true of its attempts is true of the saved rows.
  prove every i in 0..going.size { identical(plans[i], plan_for(db, going[i])) }
  prove notebook.strictly_sorted((a, b) => a.id < b.id)
  prove going.strictly_sorted((a, b) => a.id < b.id)
  spec rows = db.notebook(dish_id, user.id)
  prove every i in 0..rows.size {
    notebook[i].id == rows[i].0
      and notebook[i].source_id == rows[i].1.origin.source_id
      and notebook[i].entry == rows[i].1.written()
  }

  prove every attempt in notebook { lists(plans, attempt.id) == not kept.has(attempt.id) }
  prove every attempt in notebook {
    lists(plans, attempt.id)
      or attempt.entry.rating is not none
      or any other in notebook { other.source_id == attempt.id and not lists(plans, other.id) }
  }

  Listing {
    plans,
    staying: notebook
      .filter(it => kept.has(it.id) and not it.entry.is_cooked())
      .map(it => it.number),
  }
}

spec fn is_needed(notebook: [Attempt], kept: Set<Text>, id: Str) -> Bool {
  notebook.any(
    it => (it.id == id and it.entry.rating is not none) or (it.source_id == id and kept.has(it.id))
  )
}

// The rated attempts, and every attempt that one of them came from, since a copy never loses its
// source. A copy comes after its source, so one pass from the end finds them all.
fn kept_ids(notebook: [Attempt]) -> Set<Text> {
  claim every attempt in notebook { attempt.entry.rating is none or result.has(attempt.id) }
  claim every id in result { is_needed(notebook, result, id) }

  var kept = Set<Text>()
  for attempt in reverse notebook {
    if attempt.entry.is_cooked() { kept.add(attempt.id) }
    if kept.has(attempt.id) and attempt.source_id is some(source_id) { kept.add(source_id) }
  }

  kept
}

spec fn plan_for(db: State, attempt: Attempt) -> Plan {
  Plan { attempt, last_comment_id: db.thread(attempt.id).last()?.0 }
}

fn as_plan(db: State, user: User, attempt: Attempt) -> Plan {
  claim succeeds == access.sees_attempt(db, user, attempt.id)
  claim if succeeds { identical(result, plan_for(db, attempt)) }

  Plan { attempt, last_comment_id: access.thread(db, user, attempt.id).last()?.0 }
}

const has_changed = "Your plans have changed, so nothing was cleared. Check the list again."

// Deletes all of the plans that were seen, or else none, and returns how many.
export mutation clear(user: User, edit db: State, dish_id: Text, seen: Seen<List<Plan>>) -> Int {
  claim if fails { identical(db, old db) }
  claim if succeeds { result == seen.value.size }
  claim if succeeds {
    every plan in seen.value { is_saved_plan(plan, old db, dish_id, user.id) }
  }

  claim if succeeds { is_without(db, old db, seen.value.map(it => it.attempt.id)) }

  // The harm to rule out is that anyone loses a result, whatever list is sent.
  claim every id: Text {
    if (old db).attempts.row(id) is some(saved) and saved.written().rating is not none {
      identical(db.attempts.row(id), some(saved))
    }
  }

  // Nor does any attempt lose the one that it was copied from.
  claim every id: Text {
    if (old db).attempts.row(id) is not none and db.attempts.row(id) is none {
      db.attempts.rows_with(it => it.source, id).size() == 0
    }
  }

  _ = access.dish_to_cook(db, user, dish_id, user.id)
  ids = seen.value.map(it => it.attempt.id)

  // A plan that has been started since isn't cleared, so nor is one that it was copied from.
  current = list(user, db, dish_id).plans.filter(it => {
    ids.has(it.attempt.id) and db.copy_ids(it.attempt.id).all(copy_id => ids.has(copy_id))
  })

  seen.check_unchanged(current, message: has_changed)

  // So each of these is unrated, and all of its copies are among them.
  prove every id in ids {
    db.attempts.row(id) is some(saved) and saved.written().rating is none
  }

  prove every plan in current {
    every key: Text {
      db.attempts.row(key)?.origin.source_id != plan.attempt.id or ids.has(key)
    }
  }

  prove every id in ids {
    every key: Text { db.attempts.row(key)?.origin.source_id != id or ids.has(key) }
  }

  remove_all(edit db, ids)
  prove every id in ids {
    db.thread_size(id) == 0 and db.attempts.rows_with(it => it.source, id).size() == 0
  } by {
    nothing_points_to(db, id)
  }

  ids.size
}

// These attempts have gone, with their comments, and nothing else has changed.
spec fn is_without(after: State, before: State, ids: [Text]) -> Bool {
  identical(after, State { ..before, attempts: after.attempts, comments: after.comments })
    and (every id: Text {
      identical(after.attempts.row(id), if ids.has(id) { none } else { before.attempts.row(id) })
    })
    and every id: Text {
      was = before.comments.row(id)
      is_gone = was is some(comment) and ids.has(comment.attempt_id)
      identical(after.comments.row(id), if is_gone { none } else { was })
    }
}

fn remove_all(edit db: State, ids: [Text]) {
  claim is_without(db, old db, ids)

  for done, id in ids {
    invariant is_without(db, old db, ids[..done])

    attempts.remove_comments(edit db, id)
    db.attempts.remove(id)
  }
}

// The store's rules go by the indexes' counts.
proof fn nothing_points_to(db: State, id: Str) {
  require every key: Text { db.comments.row(key)?.attempt_id != id }
  require every key: Text { db.attempts.row(key)?.origin.source_id != id }
  claim db.thread_size(id) == 0 and db.attempts.rows_with(it => it.source, id).size() == 0

  prove db.comments.rows_with(it => it.attempt, id).keys().first() is none
  prove db.attempts.rows_with(it => it.source, id).keys().first() is none
}
