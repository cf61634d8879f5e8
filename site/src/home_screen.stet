// The first screen, which lists the course's dishes.
import icons { Icon }
import ../../src/account
import ../../src/dishes
import ./layout { Shell }

view HomeScreen() at "/" in Shell {
  live listed = await Server.dishes.list()
  live is_teacher = await Server.account.is_teacher()

  <header>
    <h1>"Dishes"</h1>
    if @is_teacher {
      <a class="button primary" href="/new-dish"><Icon name={icons.plus}/>"Set a dish"</a>
    }
  </header>
  if @listed.is_empty() {
    <div class="empty"><Icon name={icons.cooking_pot}/><h2>"No dishes yet"</h2></div>
  }
  <ul class="list">
    for dish in @listed {
      <li><a href="/dishes/{dish.id}/recipe">{dish.recipe.title}</a></li>
    }
  </ul>
}
