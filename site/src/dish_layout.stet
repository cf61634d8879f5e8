// What goes around a dish's screens: its name, its sections, and a teacher's buttons.
import calls
import icons { Icon }
import router
import widgets/dialog
import ../../share/names { isolated }
import ../../share/recipe { Stage }
import ../../src/account
import ../../src/dishes { Dish }
import ./layout { NavLink, Shell }

pub view DishLayout(dish_id: Text, children: view()) at "/dishes/{dish_id}" in Shell {
  live dish = await Server.dishes.get(dish_id)
  live is_teacher = await Server.account.is_teacher()
  live section = router.segments().get(2) else ""

  <title>{isolated(@dish.recipe.title)}</title>
  <header>
    <hgroup>
      <div class="row">
        <h1><bdi>{@dish.recipe.title}</bdi></h1><StageBadge stage={@dish.stage}/>
      </div>
      <p class="goal">{@dish.recipe.goal}</p>
    </hgroup>
    if @is_teacher { <TeacherButtons dish={@dish}/> }
  </header>
  <nav class="sections" aria-label="This dish">
    if @dish.stage != :draft {
      if @is_teacher {
        <NavLink to="/dishes/{dish_id}/class" is_current={@section == "class"}>
          <Icon name={icons.users}/>"Class"
        </NavLink>
      }
      <NavLink to="/dishes/{dish_id}" is_current={@section is "" | "copy"}>
        <Icon name={icons.notebook_pen}/>"My notebook"
      </NavLink>
    }
    <NavLink to="/dishes/{dish_id}/recipe" is_current={@section == "recipe"}>
      <Icon name={icons.book_open}/>"Recipe"
    </NavLink>
  </nav>
  children()
}

// An open dish is the usual case, so it has no badge.
pub view StageBadge(stage: Stage) {
  match stage {
    :draft => <span class="badge warning">"Draft"</span>
    :closed => <span class="badge">"Closed"</span>
    :open => {}
  }
}

view TeacherButtons(dish: Dish) {
  live decision = calls.deciding_on(dish)
  live is_started = Server.dishes.is_started(dish.id)

  fn set_open(is_open: Bool) { await Server.dishes.set_open(@decision.seen, is_open) }

  fn close() {
    detail =
      "Students can still read and comment, but can't change their attempts. You can reopen it."
    if await dialog.confirm(
      "Close {isolated(dish.recipe.title)}?",
      detail: detail,
      accept: "Close it",
    ) {
      await set_open(false)
    }
  }

  fn delete() {
    if await dialog.confirm(
      "Delete {isolated(dish.recipe.title)}?",
      accept: "Delete it",
      is_destructive: true,
    ) {
      await Server.dishes.delete(@decision.seen)
      router.replace("/")
    }
  }

  <div class="row">
    <a class="button ghost" href="/edit-dish/{dish.id}"><Icon name={icons.pencil}/>"Edit dish"</a>
    if @is_started == false {
      <button class="ghost" on.click={await delete()}>"Delete dish"</button>
    }
    match dish.stage {
      :draft => <button class="primary" on.click={await set_open(true)}>"Open to students"</button>
      :open => <button on.click={await close()}>"Close dish"</button>
      :closed => <button on.click={await set_open(true)}>"Reopen"</button>
    }
  </div>
}
