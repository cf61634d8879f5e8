// Clearing a notebook's plans in one go. A plan is an attempt with no rating.
import server/backend { User }
import ./notebooks { Attempt }
import ./state { State }

// A count of comments wouldn't show that one had been deleted and another written.
pub data Plan { attempt: Attempt, last_comment_id: Text? }

// The plans that can go, oldest first, and the numbers of those that have to stay.
pub data Listing { plans: List<Plan>, staying: List<Int> }

export query list(user: User, db: State, dish_id: Text) -> Listing {
  attempts = notebooks.mine(user, db, dish_id).attempts
  kept = kept_ids(attempts)
  Listing {
    plans: attempts.filter(it => not kept.has(it.id)).map(it => as_plan(db, it)),
    staying: attempts
      .filter(it => kept.has(it.id) and not it.entry.is_cooked())
      .map(it => it.number),
  }
}

// The rated attempts, and every attempt that one of them came from, since a copy never loses its
// source. A copy comes after its source, so one pass from the end finds them all.
fn kept_ids(attempts: [Attempt]) -> Set<Text> {
  var kept = Set<Text>()
  for attempt in reverse attempts {
    if attempt.entry.is_cooked() { kept.add(attempt.id) }
    if kept.has(attempt.id) and attempt.source_id is some(source_id) { kept.add(source_id) }
  }

  kept
}

fn as_plan(db: State, attempt: Attempt) -> Plan {
  Plan { attempt, last_comment_id: db.comment_ids(attempt.id).last() }
}
