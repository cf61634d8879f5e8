// How an attempt's choices are shown and picked.
import ../../share/recipe { Variable }
import ../../src/notebooks { Notebook }

pub view ChoiceNames(notebook: Notebook, chosen: [Size]) {
  for i, option in chosen key i {
    if i > 0 { " · " }
    <bdi>{notebook.dish.recipe.variables[i].options[option].label}</bdi>
  }
}

// One choice. It's filled in if it isn't what the attempt was copied with.
pub view Choice(variables: [Variable], variable: Size, option: Size, is_changed: Bool) {
  <span class="choice color-{variable + 1}" class.changed={is_changed}>
    <bdi>{variables[variable].options[option].label}</bdi>
    if is_changed { <span class="sr-only">" (changed)"</span> }
  </span>
}

// A row of options for each variable. `copied` has the choices that the attempt was copied with.
// `radio` draws the button for a variable's option, given their positions.
pub view ChoicePicker(
  variables: [Variable],
  copied: [Size],
  chosen: [Size?],
  radio: view(Size, Size),
) {
  for i, variable in variables key i {
    <fieldset class="options color-{i + 1}">
      <legend>
        <bdi>{variable.name}</bdi>
        if copied.get(i) is some(was) and chosen[i] != was {
          <small>" changed from " <bdi>{variable.options[was].label}</bdi></small>
        }
      </legend>
      for position, option in variable.options key position {
        <label class="option" class.chosen={chosen[i] == position}>
          radio(i, position)
          <bdi>{option.label}</bdi>
        </label>
      }
    </fieldset>
  }
}
