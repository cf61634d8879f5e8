// The screens where a teacher writes a dish.
import drafts
import editing { Draft }
import router
import ../../share/names { isolated }
import ../../share/recipe { Recipe }
import ../../src/account
import ../../src/dishes
import ./example_dish { example }
import ./layout { Field, Shell }
import ./recipe_screen { VariableList }
import ./variable_fields { VariableFields, add_variable }

view NewDishScreen() at "/new-dish" in Shell {
  live is_teacher = await Server.account.is_teacher()

  <title>"Set a dish"</title>
  if @is_teacher { <NewDishForm/> } else { <h1>"Only a teacher can set a dish."</h1> }
}

// The example is only offered while there's no typing for it to replace.
fn is_blank(draft: Draft<Recipe>) -> Bool {
  words = [draft.title.text(), draft.goal.text(), draft.ingredients.text(), draft.method.text()]
  words.all(it => it.is_empty()) and draft.variables.all(variable => {
    variable.name.text().is_empty() and variable.options.all(it => it.label.text().is_empty())
  })
}

view NewDishForm() {
  var draft = Draft<Recipe>.blank().preset((edit new) => add_variable(edit new.variables, 1))

  <header>
    <hgroup>
      <h1>"Set a dish"</h1>
      <p>"It's saved as a draft, which students can't see until you open it."</p>
    </hgroup>
    if is_blank(@draft) {
      <button on.click={@draft.set(example)}>"Fill in an example"</button>
    }
  </header>
  <form
    class="wide-form"
    edits={edit @draft}
    key={1}
    on.submit={
      id = await Server.dishes.add(form)
      router.push("/dishes/{id}/recipe")
    }
  >
    <div class="columns two-columns">
      <RecipeFields draft={edit @draft}/>
      <VariableFields variables={edit @draft.variables}/>
    </div>
    <drafts.Autosave name="dish"/>
    <footer>
      <button class="primary">"Save draft"</button>
      <button
        type="button"
        on.click={
          form.reset()
          router.push("/")
        }
      >
        "Cancel"
      </button>
    </footer>
  </form>
}

view EditDishScreen(id: Text) at "/edit-dish/{id}" in Shell {
  live dish = await Server.dishes.get(id)
  live is_started = await Server.dishes.is_started(id)
  var draft = Draft.of(@dish.recipe)
  live has_locked_changes = @is_started and @draft.variables.value() != @dish.recipe.variables

  // A student may start while this is open, or before a draft is brought back. What was typed in
  // the variables is then dropped, or else the rest could never be saved.
  task drop_locked_changes {
    restart on @has_locked_changes

    if @has_locked_changes { @draft.variables.set(@dish.recipe.variables) }
  }

  <title>"Edit {isolated(@dish.recipe.title)}"</title>
  <h1>"Edit " <bdi>{@dish.recipe.title}</bdi></h1>
  <form
    class="wide-form"
    edits={edit @draft}
    key={id}
    on.submit={
      await Server.dishes.update(id, form)
      router.push("/dishes/{id}/recipe")
    }
  >
    <div class="columns two-columns">
      <RecipeFields draft={edit @draft}/>
      if @is_started {
        <div class="stack">
          <h2>"Things to vary"</h2>
          <p class="alert">
            "Someone has started this dish, so these are fixed. That keeps attempts comparable."
          </p>
          <VariableList variables={@dish.recipe.variables}/>
        </div>
      } else {
        <VariableFields variables={edit @draft.variables}/>
      }
    </div>
    <drafts.Autosave name="dish"/>
    <footer>
      <button class="primary">"Save"</button>
      <button
        type="button"
        on.click={
          form.reset()
          router.push("/dishes/{id}/recipe")
        }
      >
        "Cancel"
      </button>
    </footer>
  </form>
}

view RecipeFields(edit draft: Draft<Recipe>) {
  <div class="stack">
    <h2>"The recipe"</h2>
    <Field label="Dish" value={edit @draft.title} required dir="auto"/>
    <label>
      "What to rate it for"
      <textarea rows="2" value={edit @draft.goal} placeholder="What would a 10 be like?"></textarea>
    </label>
    <label>
      "Ingredients"
      <textarea rows="5" value={edit @draft.ingredients} placeholder="One to a line"></textarea>
    </label>
    <label>
      "Method"
      <textarea rows="6" value={edit @draft.method} placeholder="One step to a line"></textarea>
    </label>
  </div>
}
