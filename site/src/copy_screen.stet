// Where a student copies an attempt or the starting recipe, and changes their choices.
import calls
import router
import ../../share/advice
import ../../share/experiments { Setting }
import ../../share/recipe { Variable }
import ../../src/attempts
import ../../src/notebooks { Notebook }
import ./choice_picker { ChoicePicker }
import ./dish_layout { DishLayout }
import ./forecast { Forecast }
import ./lookups { choices_of, find_attempt, source_name }

// `vary` is a variable to change for them, when they've come to test that one, and `option` is
// the one of its options that they've come to try.
//
// Once they've picked anything, `picks` has the id of each variable's option. It's in the address,
// so that each visit in the tab's history keeps its own, and a link starts afresh.
view CopyScreen(
  dish_id: Text,
  source: Text? = none,
  vary: Size? = none,
  option: Size? = none,
  edit picks: List<Int> = [],
) at "/dishes/{dish_id}/copy" in DishLayout {
  live notebook = await Server.notebooks.mine(dish_id)

  if not @notebook.may_change {
    <p class="empty">"This dish isn't open, so it takes no new attempts."</p>
  } else if source is not none and find_attempt(@notebook, source) is none {
    <p class="empty">"That attempt isn't in your notebook, so you can't copy it."</p>
  } else {
    <CopyForm
      notebook={@notebook}
      source_id={source}
      suggested={suggested_choices(@notebook, source, vary, option)}
      picks={edit @picks}
      key={(source, vary, option)}
    />
  }
}

// What the form opens with: its source's choices, with any change that the address asks for.
fn suggested_choices(
  notebook: Notebook,
  source_id: Text?,
  vary: Size?,
  option: Size?,
) -> List<Size> {
  (copied, variables) = (choices_of(notebook, source_id), notebook.dish.recipe.variables)
  match vary {
    some(variable) if variable < variables.size =>
      advice.varied(copied, variables, variable, wanted: option)
    else => copied
  }
}

// Choices are positions, but picks are ids, since the teacher may remove or move an option while
// they're in an address. Only this and `picks_after` go between the two.
fn choices_from(picks: [Int], suggested: [Size], variables: [Variable]) -> List<Size> {
  List.filled_by(variables.size, i => {
    variables[i].options.find_where(it => it.id == picks.get(i)) else suggested[i]
  })
}

fn picks_after(picked: Setting, take choices: List<Size>, variables: [Variable]) -> List<Int> {
  choices[picked.variable] = picked.option
  List.filled_by(variables.size, i => variables[i].options[choices[i]].id)
}

view CopyForm(notebook: Notebook, source_id: Text?, suggested: [Size], edit picks: List<Int>) {
  live dish_id = notebook.dish.id
  live variables = notebook.dish.recipe.variables
  live planned = choices_from(@picks, suggested, @variables)
  live decision = calls.deciding_on(@variables)

  <form
    class="part"
    on.submit={
      id = await Server.attempts.add(@dish_id, @decision.seen, source_id, @planned)
      router.replace("/attempts/{id}")
    }
  >
    <h2>"A new attempt, from {source_name(notebook, source_id)}"</h2>
    <div class="columns two-columns">
      <div class="stack pickers">
        <ChoicePicker
          notebook={notebook}
          source_id={source_id}
          chosen={@planned}
          on.pick={@picks = picks_after(value, @planned, @variables)}
        />
      </div>
      <div><Forecast notebook={notebook} planned={@planned}/></div>
    </div>
    <div class="row">
      <button class="primary">"Start this attempt"</button>
      <button
        type="button"
        on.click={
          @picks = []
          router.return_to("/dishes/{@dish_id}")
        }
      >
        "Cancel"
      </button>
    </div>
  </form>
}
