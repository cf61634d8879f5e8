// The first screen, which lists the course's dishes beside what's new.
import icons { Icon }
import ../../src/account
import ../../src/home { DishCard }
import ./dish_layout { StageBadge }
import ./layout { Shell }
import ./news { LatestComments, LatestResults }
import ./progress { progress_text }

view HomeScreen() at "/" in Shell {
  live cards = await Server.home.dishes()
  live news = await Server.home.news()
  live is_teacher = await Server.account.is_teacher()

  <header>
    <hgroup>
      <h1>"Dishes"</h1>
      <p>"Copy an attempt, change one thing, cook it, and see what that did."</p>
    </hgroup>
    if @is_teacher {
      <a class="button primary" href="/new-dish"><Icon name={icons.plus}/>"Set a dish"</a>
    }
  </header>
  if @cards.is_empty() {
    <div class="empty">
      <Icon name={icons.cooking_pot}/>
      <h2>"No dishes yet"</h2>
      if @is_teacher {
        <p>"Set the first one: a recipe, and a few things in it to vary."</p>
      } else {
        <p>"The first will be here as soon as your teacher opens it."</p>
      }
    </div>
  } else {
    <div class="columns two-columns">
      <div class="wide stack">
        for card in @cards { <DishLink card={card} is_teacher={@is_teacher}/> }
      </div>
      <aside class="stack">
        <LatestComments comments={@news.comments} is_teacher={@is_teacher}/>
        if @is_teacher { <LatestResults results={@news.results}/> }
      </aside>
    </div>
  }
}

view DishLink(card: DishCard, is_teacher: Bool) {
  <a class="card dish" href={first_screen(card, is_teacher)} aria-label={card.title}>
    <div class="row">
      <h2><bdi>{card.title}</bdi></h2>
      <StageBadge stage={card.stage}/>
    </div>
    if not card.goal.is_blank() { <p class="muted">{card.goal}</p> }
    <div class="options">
      for i, name in card.variable_names key i {
        is_tested = card.tested[i] and not is_teacher
        <span class="option color-{i + 1}" class.chosen={is_tested}>
          if is_tested { <Icon name={icons.check}/> }
          <bdi>{name}</bdi>
        </span>
      }
    </div>
    if progress(card, is_teacher) is some(text) { <p class="standing">{text}</p> }
  </a>
}

fn first_screen(card: DishCard, is_teacher: Bool) -> Href {
  if card.stage == :draft { return "/dishes/{card.id}/recipe" }
  if is_teacher { "/dishes/{card.id}/class" } else { "/dishes/{card.id}" }
}

fn progress(card: DishCard, is_teacher: Bool) -> Text? {
  if not is_teacher {
    return if card.has_started { progress_text(card.tested) } else { "Not started" }
  }

  class = try card.class
  if class.started == 0 { return "Nobody has started yet" }
  "{class.started} started · {class.finished} tested every variable"
}
