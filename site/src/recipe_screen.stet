// The teacher's starting recipe.
import ../../share/recipe { Recipe, Variable }
import ../../src/dishes
import ./dish_layout { DishLayout }

view RecipeScreen(dish_id: Text) at "/dishes/{dish_id}/recipe" in DishLayout {
  live dish = await Server.dishes.get(dish_id)

  <div class="columns two-columns">
    <div class="wide stack"><RecipeText recipe={@dish.recipe}/></div>
    <div class="stack">
      <hgroup>
        <h2>"Things to vary"</h2>
        <p>"The starting recipe uses the options that are filled in."</p>
      </hgroup>
      <VariableList variables={@dish.recipe.variables}/>
    </div>
  </div>
}

pub view RecipeText(recipe: Recipe) {
  live ingredients = filled_lines(recipe.ingredients)
  live steps = filled_lines(recipe.method)

  if @ingredients.is_empty() and @steps.is_empty() {
    <p class="empty">"The ingredients and the method aren't written here."</p>
  }
  if not @ingredients.is_empty() {
    <h2>"Ingredients"</h2>
    <ul class="ingredients">
      for i, line in @ingredients key i { <li>{line}</li> }
    </ul>
  }
  if not @steps.is_empty() {
    <h2>"Method"</h2>
    <ol class="method">
      for i, line in @steps key i { <li>{line}</li> }
    </ol>
  }
}

fn filled_lines(text: Str) -> List<Text> {
  text.lines().filter(line => not line.is_blank()).map(line => Text(line))
}

pub view VariableList(variables: [Variable]) {
  for i, variable in variables key i {
    <div class="options color-{i + 1}">
      <h3><bdi>{variable.name}</bdi></h3>
      for position, option in variable.options key position {
        <span class="option" class.chosen={position == variable.start()}>
          <bdi>{option.label}</bdi>
          if position == variable.start() { <span class="sr-only">" (to start)"</span> }
        </span>
      }
    </div>
  }
}
