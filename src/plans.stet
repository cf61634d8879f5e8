// Clearing a notebook's plans in one go. A plan is an attempt with no rating.
import calls { Seen }
import server/backend { User }
import ./access
import ./attempts
import ./notebooks { Attempt }
import ./state { State }

// A count of comments wouldn't show that one had been deleted and another written.
pub data Plan { attempt: Attempt, last_comment_id: Text? }

// The plans that can go, oldest first, and the numbers of those that have to stay.
pub data Listing { plans: List<Plan>, staying: List<Int> }

export query list(user: User, db: State, dish_id: Text) -> Listing {
  notebook = notebooks.mine(user, db, dish_id).attempts
  kept = kept_ids(notebook)
  Listing {
    plans: notebook.filter(it => not kept.has(it.id)).map(it => as_plan(db, it)),
    staying: notebook
      .filter(it => kept.has(it.id) and not it.entry.is_cooked())
      .map(it => it.number),
  }
}

// The rated attempts, and every attempt that one of them came from, since a copy never loses its
// source. A copy comes after its source, so one pass from the end finds them all.
fn kept_ids(notebook: [Attempt]) -> Set<Text> {
  var kept = Set<Text>()
  for attempt in reverse notebook {
    if attempt.entry.is_cooked() { kept.add(attempt.id) }
    if kept.has(attempt.id) and attempt.source_id is some(source_id) { kept.add(source_id) }
  }

  kept
}

fn as_plan(db: State, attempt: Attempt) -> Plan {
  Plan { attempt, last_comment_id: db.comment_ids(attempt.id).last() }
}

const has_changed = "Your plans have changed, so nothing was cleared. Check the list again."

// Deletes all of the plans that were seen, or else none, and returns how many.
export mutation clear(user: User, edit db: State, dish_id: Text, seen: Seen<List<Plan>>) -> Int {
  _ = access.dish_to_cook(db, user, dish_id, user.id)
  ids = seen.value.map(it => it.attempt.id)

  // A plan that has been started since isn't cleared, so nor is one that it was copied from.
  current = list(user, db, dish_id).plans.filter(it => {
    ids.has(it.attempt.id) and db.copy_ids(it.attempt.id).all(copy_id => ids.has(copy_id))
  })

  seen.check_unchanged(current, message: has_changed)
  for id in ids {
    attempts.remove_comments(edit db, id)
    db.attempts.remove(id)
  }

  ids.size
}
