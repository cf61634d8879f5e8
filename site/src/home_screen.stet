// The first screen, which lists the course's dishes.
import icons { Icon }
import ../../src/dishes
import ./layout { Shell }

view HomeScreen() at "/" in Shell {
  live listed = await Server.dishes.list()

  <h1>"Dishes"</h1>
  if @listed.is_empty() {
    <div class="empty"><Icon name={icons.cooking_pot}/><h2>"No dishes yet"</h2></div>
  }
  <ul class="list">
    for dish in @listed { <li>{dish.recipe.title}</li> }
  </ul>
}
