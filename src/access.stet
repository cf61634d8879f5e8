// Who may see and do what. Queries and mutations get their rows from these functions, and don't
// test the user themselves.
import server/backend { User }
import ./roles { Role }
import ./state { Dish, State }

pub fn is_teacher(user: User) -> Bool { user.role >= Role.teacher.rank() }

// ## Dishes

fn may_see(user: User, saved: Dish) -> Bool { saved.stage != :draft or is_teacher(user) }

// The dishes that this user may see, with their ids, newest first.
pub fn dishes(db: State, user: User) -> List<(Text, Dish)> {
  db.dishes.all().reversed().to_list().filter(((_, saved)) => may_see(user, saved))
}
