// How an attempt's choices are shown.
import ../../share/recipe { Variable }
import ../../src/notebooks { Notebook }

pub view ChoiceNames(notebook: Notebook, chosen: [Size]) {
  for i, option in chosen key i {
    if i > 0 { " · " }
    <bdi>{notebook.dish.recipe.variables[i].options[option].label}</bdi>
  }
}

// One choice. It's filled in if it isn't what the attempt was copied with.
pub view Choice(variables: [Variable], variable: Size, option: Size, is_changed: Bool) {
  <span class="choice color-{variable + 1}" class.changed={is_changed}>
    <bdi>{variables[variable].options[option].label}</bdi>
    if is_changed { <span class="sr-only">" (changed)"</span> }
  </span>
}
