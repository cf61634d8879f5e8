// Where a student copies an attempt or the starting recipe, and changes their choices.
import calls
import editing { Draft }
import router
import ../../share/advice
import ../../share/recipe { Variable }
import ../../src/attempts
import ../../src/notebooks { Notebook }
import ./choices { ChoicePicker, choices_of, find_attempt, source_name }
import ./dish_layout { DishLayout }
import ./forecast { Forecast }

// `vary` is a variable to change for them, when they've come to test that one, and `option` is
// the one of its options that they've come to try.
view CopyScreen(
  dish_id: Text,
  source: Text? = none,
  vary: Size? = none,
  option: Size? = none,
) at "/dishes/{dish_id}/copy" in DishLayout {
  live notebook = await Server.notebooks.mine(dish_id)

  if not @notebook.may_change {
    <p class="empty">"This dish isn't open, so it takes no new attempts."</p>
  } else if source is not none and find_attempt(@notebook, source) is none {
    <p class="empty">"That attempt isn't in your notebook, so you can't copy it."</p>
  } else {
    <CopyForm
      notebook={@notebook}
      source_id={source}
      vary={vary}
      option={option}
      key={(source, vary, option)}
    />
  }
}

view CopyForm(notebook: Notebook, source_id: Text?, vary: Size?, option: Size?) {
  live dish_id = notebook.dish.id
  live variables = notebook.dish.recipe.variables
  live copied = choices_of(notebook, source_id)
  live suggested = match vary {
    some(variable) if variable < @variables.size =>
      advice.varied(@copied, @variables, variable, wanted: option)
    else => @copied
  }

  live decision = calls.deciding_on(@variables)
  var draft = Draft<List<Size>>.blank().preset((edit new) => new.set(@suggested))

  <form
    class="part"
    edits={edit @draft}
    key={option_ids(@variables)}
    on.submit={
      id = await Server.attempts.add(@dish_id, @decision.seen, source_id, form)
      router.replace("/attempts/{id}")
    }
  >
    <h2>"A new attempt, from {source_name(notebook, source_id)}"</h2>
    <div class="columns two-columns">
      <div class="stack pickers">
        <ChoicePicker variables={@variables} copied={@copied} choices={edit @draft}/>
      </div>
      <div>
        if @draft.value() is some(planned) { <Forecast notebook={notebook} planned={planned}/> }
      </div>
    </div>
    <div class="row">
      <button class="primary">"Start this attempt"</button>
      <button type="button" on.click={router.return_to("/dishes/{@dish_id}")}>"Cancel"</button>
    </div>
  </form>
}

// The form starts over if the teacher adds, removes or moves an option.
fn option_ids(variables: [Variable]) -> Text {
  variables.flat_map(variable => variable.options.map(option => "{option.id}")).join(" ")
}
