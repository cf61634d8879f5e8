// Picking an attempt's choices, from a row of radio buttons for each variable. `source_id` is what
// the attempt is a copy of, so that a row can say what it was changed from.
import editing { Draft }
import ../../share/experiments { Setting }
import ../../src/notebooks { Notebook }
import ./lookups { choices_of }

// For a form that keeps the choices itself.
pub view ChoicePicker(notebook: Notebook, source_id: Text?, chosen: [Size], on.pick: Setting) {
  <Rows notebook={notebook} source_id={source_id} chosen={chosen}>
    view button(variable, option) {
      <input
        type="radio"
        name={group_of(variable)}
        checked={chosen[variable] == option}
        on.change={on.pick(Setting { variable, option })}
      />
    }
  </Rows>
}

// For a form that edits a draft. Its buttons have to be tied to that, or the page couldn't ask
// about a clash beside them, or name the picks of a draft that can't be saved.
pub view DraftChoicePicker(notebook: Notebook, source_id: Text?, edit draft: Draft<List<Size>>) {
  live chosen = @draft.value() else panic("a radio button can't be left blank once it's picked")

  <Rows notebook={notebook} source_id={source_id} chosen={@chosen}>
    view button(variable, option) {
      <input type="radio" name={group_of(variable)} value={option} checked={edit @draft[variable]}/>
    }
  </Rows>
}

// Each variable's buttons share a name, which keeps the arrow keys among them.
fn group_of(variable: Size) -> HtmlName { "choice-{variable}" }

view Rows(notebook: Notebook, source_id: Text?, chosen: [Size], button: view(Size, Size)) {
  live copied = choices_of(notebook, source_id)

  for i, variable in notebook.dish.recipe.variables key i {
    <fieldset class="options color-{i + 1}">
      <legend>
        <bdi>{variable.name}</bdi>
        if chosen[i] != @copied[i] {
          <small>" changed from " <bdi>{variable.options[@copied[i]].label}</bdi></small>
        }
      </legend>
      for position, option in variable.options key position {
        <label class="option" class.chosen={chosen[i] == position}>
          button(i, position)
          <bdi>{option.label}</bdi>
        </label>
      }
    </fieldset>
  }
}
