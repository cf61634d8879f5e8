// A student's recipe to keep, which is made to be printed, or else what they still need for one.
import icons { Icon }
import page { Window }
import ../../share/keeping { Summary }
import ../../share/names { isolated }
import ../../share/versions { Version }
import ../../src/notebooks { Notebook }
import ./addresses { notebook_address }
import ./best_version { Score }
import ./choices { ChoiceNames }
import ./layout { Shell }
import ./lookups { entries_of }
import ./progress { untried_text }
import ./recipe_screen { RecipeText }

view KeepScreen(dish_id: Text, student_id: Text) at "/dishes/{dish_id}/keep/{student_id}" in Shell {
  live notebook = await Server.notebooks.of_student(dish_id, student_id)
  live recipe = @notebook.dish.recipe
  live summary = keeping.summarize(entries_of(@notebook), @recipe.variables)
  live kept = @summary.recipe_to_keep()

  <title>"{isolated(@recipe.title)}: a recipe to keep"</title>
  <header class="keep-heading">
    <hgroup>
      <a class="back" href={notebook_address(@notebook)}>
        <Icon name={icons.arrow_left}/>"Notebook"
      </a>
      <h1><bdi>{@recipe.title}</bdi></h1>
      <p><bdi>{@notebook.student_name}</bdi> "'s recipe to keep"</p>
    </hgroup>
    if @kept is not none {
      <button class="primary" on.click={Window.print()}>
        <Icon name={icons.printer}/>"Print"
      </button>
    }
  </header>
  if @kept is some(version) {
    <KeptRecipe notebook={@notebook} version={version}/>
  } else {
    <WhatsMissing notebook={@notebook} summary={@summary}/>
  }
}

view KeptRecipe(notebook: Notebook, version: Version) {
  live noted = notebook.attempts.filter(it => {
    it.entry.choices == version.choices and it.entry.is_cooked() and not it.entry.notes.is_blank()
  })

  <div class="kept">
    <dl class="chosen-options">
      for i, variable in notebook.dish.recipe.variables key i {
        <div class="color-{i + 1}">
          <dt><bdi>{variable.name}</bdi></dt>
          <dd><bdi>{variable.options[version.choices[i]].label}</bdi></dd>
        </div>
      }
    </dl>
    <Score version={version}/>
    <RecipeText recipe={notebook.dish.recipe}/>
    if not @noted.is_empty() { <h2>"Notes"</h2> }
    for attempt in @noted {
      <div class="note">
        <small class="muted">"Attempt {attempt.number}"</small>
        <p>{attempt.entry.notes}</p>
      </div>
    }
  </div>
}

view WhatsMissing(notebook: Notebook, summary: Summary) {
  <div class="part unfinished">
    <hgroup>
      <h2>"There's no recipe to keep yet"</h2>
      <p>"It takes an experiment with every option, and two ratings of the best version."</p>
    </hgroup>
    <ul class="missing">
      if summary.best is none { <li>"No attempt has been rated."</li> }
      for i, variable in notebook.dish.recipe.variables key i {
        if untried_text(variable, i, summary.untried) is some(options) {
          <li>"Untried for " <bdi>{variable.name}</bdi> ": {options}"</li>
        }
      }
      if summary.best is some(best) and best.count == 1 {
        <li>
          "The best version, "
          <ChoiceNames notebook={notebook} chosen={best.choices}/>
          ", needs a second rating."
        </li>
      }
    </ul>
  </div>
}
