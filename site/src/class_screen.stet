// A teacher's view of one dish: who has tested every variable, and what the class found.
import ../../share/keeping
import ../../share/recipe { Variable }
import ../../src/classroom { Classmate, Student }
import ../../src/dishes
import ./class_recipes { ClassRecipes }
import ./class_table { ClassTable }
import ./class_votes { ClassVotes }
import ./dish_layout { DishLayout }

view ClassScreen(dish_id: Text) at "/dishes/{dish_id}/class" in DishLayout {
  live dish = await Server.dishes.get(dish_id)
  live overview = await Server.classroom.overview(dish_id)
  live roster = await Server.classroom.roster()
  live started = @overview.students
  live everyone = @started + not_started(@roster, @started, @dish.recipe.variables)
  live recipes = @started.filter_map(it => it.summary.recipe_to_keep())

  <dl class="stats">
    <div>
      <dt>"Tested everything"</dt>
      <dd>"{@started.count(it => not it.tested.has(false))} of {@everyone.size}"</dd>
    </div>
    <div><dt>"Haven't started"</dt><dd>"{@everyone.size - @started.size}"</dd></div>
    <div><dt>"Attempts cooked"</dt><dd>"{@started.sum(it => it.cooked_count)}"</dd></div>
    <div><dt>"Have a recipe to keep"</dt><dd>"{@recipes.size}"</dd></div>
  </dl>
  <div class="part">
    <h2>"Who has tested what"</h2>
    <ClassTable dish={@dish} students={@everyone}/>
  </div>
  <ClassRecipes variables={@dish.recipe.variables} recipes={@recipes}/>
  <ClassVotes variables={@dish.recipe.variables} votes={@overview.votes}/>
}

fn not_started(roster: [Classmate], started: [Student], variables: [Variable]) -> List<Student> {
  started_ids = Set.of(started.map(it => it.id))
  roster.filter(it => not started_ids.has(it.id)).map(it => Student {
    id: it.id,
    name: it.name,
    email: it.email,
    tested: List.filled(variables.size, false),
    cooked_count: 0,
    summary: keeping.summarize([], variables),
    last_active: none,
  })
}
