// Who may see and do what. Queries and mutations get their rows from these functions, and don't
// test the user themselves.
import calls
import server/backend { Staff, User }
import ./roles { Role }
import ./state { Dish, State }

pub fn is_teacher(user: User) -> Bool { user.role >= Role.teacher.rank() }

// ## Dishes

fn may_see(user: User, saved: Dish) -> Bool { saved.stage != :draft or is_teacher(user) }

// The dishes that this user may see, with their ids, newest first.
pub fn dishes(db: State, user: User) -> List<(Text, Dish)> {
  db.dishes.all().reversed().to_list().filter(((_, saved)) => may_see(user, saved))
}

// A student gets the same answer for a draft as for a dish that doesn't exist.
pub fn dish(db: State, user: User, id: Str) -> Dish {
  claim if succeeds and result.stage == :draft { is_teacher(user) }

  if db.dishes.get(id) is some(saved) and may_see(user, saved) { return saved }
  fail calls.not_found("That dish isn't in the course. It may have been deleted.")
}

// Every teacher may change every dish, since they share one course.
pub fn dish_to_change(db: State, _teacher: Staff, id: Str) -> Dish {
  db.dishes.get(id) else fail calls.not_found("That dish has been deleted.")
}
