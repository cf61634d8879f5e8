// Where a student copies an attempt or the starting recipe, and changes their choices.
import calls
import router
import ../../share/advice
import ../../src/attempts
import ../../src/notebooks { Notebook }
import ./choices { ChoicePicker }
import ./dish_layout { DishLayout }
import ./forecast { Forecast }
import ./lookups { choices_of, find_attempt, source_name }

// `vary` is a variable to change for them, when they've come to test that one, and `option` is
// the one of its options that they've come to try.
//
// Once they've picked anything, `picks` has the id of each variable's option. It's in the address,
// so that each visit in the tab's history keeps its own, and a link starts afresh.
view CopyScreen(
  dish_id: Text,
  source: Text? = none,
  vary: Size? = none,
  option: Size? = none,
  edit picks: List<Int> = [],
) at "/dishes/{dish_id}/copy" in DishLayout {
  live notebook = await Server.notebooks.mine(dish_id)

  if not @notebook.may_change {
    <p class="empty">"This dish isn't open, so it takes no new attempts."</p>
  } else if source is not none and find_attempt(@notebook, source) is none {
    <p class="empty">"That attempt isn't in your notebook, so you can't copy it."</p>
  } else {
    <CopyForm
      notebook={@notebook}
      source_id={source}
      vary={vary}
      option={option}
      picks={edit @picks}
      key={(source, vary, option)}
    />
  }
}

view CopyForm(
  notebook: Notebook,
  source_id: Text?,
  vary: Size?,
  option: Size?,
  edit picks: List<Int>,
) {
  live dish_id = notebook.dish.id
  live variables = notebook.dish.recipe.variables
  live copied = choices_of(notebook, source_id)
  live suggested = match vary {
    some(variable) if variable < @variables.size =>
      advice.varied(@copied, @variables, variable, wanted: option)
    else => @copied
  }

  // The teacher may have removed an option since it was picked.
  live planned: List<Size> = List.filled_by(@variables.size, i => {
    @variables[i].options.find_where(it => it.id == @picks.get(i)) else @suggested[i]
  })

  live decision = calls.deciding_on(@variables)

  fn pick(variable: Size, position: Size) {
    var choices = copy @planned
    choices[variable] = position
    @picks = List.filled_by(choices.size, i => @variables[i].options[choices[i]].id)
  }

  <form
    class="part"
    on.submit={
      id = await Server.attempts.add(@dish_id, @decision.seen, source_id, @planned)
      router.replace("/attempts/{id}")
    }
  >
    <h2>"A new attempt, from {source_name(notebook, source_id)}"</h2>
    <div class="columns two-columns">
      <div class="stack pickers">
        <ChoicePicker variables={@variables} copied={@copied} chosen={@planned.map(it => some(it))}>
          view radio(i, position) {
            <input
              type="radio"
              name="choice-{i}"
              checked={@planned[i] == position}
              on.change={pick(i, position)}
            />
          }
        </ChoicePicker>
      </div>
      <div><Forecast notebook={notebook} planned={@planned}/></div>
    </div>
    <div class="row">
      <button class="primary">"Start this attempt"</button>
      <button
        type="button"
        on.click={
          @picks = []
          router.return_to("/dishes/{@dish_id}")
        }
      >
        "Cancel"
      </button>
    </div>
  </form>
}
