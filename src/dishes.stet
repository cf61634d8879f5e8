// The dishes that teachers set.
import server/backend { User }
import ../share/recipe { Stage }
import ./access
import ./state { State }

pub data ListedDish { key id: Text, title: Text, goal: Text, stage: Stage }

export query list(user: User, db: State) -> List<ListedDish> {
  access.dishes(db, user).map(((id, dish)) => ListedDish {
    id,
    title: dish.recipe.title,
    goal: dish.recipe.goal,
    stage: dish.stage,
  })
}
