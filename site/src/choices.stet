// How an attempt's choices are shown and picked.
import locale
import ../../share/entry { Entry, starting_choices }
import ../../share/experiments { Setting }
import ../../share/names { isolated }
import ../../share/recipe { Variable }
import ../../src/notebooks { Attempt, Notebook }

// The page finds a notebook's experiments among these, and names them by their positions.
pub fn entries_of(notebook: Notebook) -> List<Entry> {
  claim result.size == notebook.attempts.size
  claim every i in 0..result.size { result[i] == notebook.attempts[i].entry }

  notebook.attempts.map(it => it.entry)
}

pub fn find_attempt(notebook: Notebook, id: Text?) -> Attempt? {
  notebook.attempts.first_where(it => it.id == id)
}

// The choices that a copy of this source begins with. None stands for the starting recipe.
pub fn choices_of(notebook: Notebook, source_id: Text?) -> List<Size> {
  find_attempt(notebook, source_id)?.entry.choices
    else starting_choices(notebook.dish.recipe.variables)
}

// Names the untried options of the variable that's at this position, if it has any.
pub fn untried_text(variable: Variable, position: Size, untried: [Setting]) -> Text? {
  own = untried.filter(it => it.variable == position)
  if own.is_empty() {
    none
  } else {
    locale.list(own.map(it => isolated(variable.options[it.option].label)))
  }
}

pub fn source_name(notebook: Notebook, source_id: Text?) -> Text {
  source = find_attempt(notebook, source_id) else return "the starting recipe"
  "attempt {source.number}"
}

pub fn notebook_address(notebook: Notebook) -> Href {
  if notebook.is_mine { return "/dishes/{notebook.dish.id}" }
  "/dishes/{notebook.dish.id}/class/{notebook.student_id}"
}

pub fn keep_address(dish_id: Str, student_id: Str) -> Href { "/dishes/{dish_id}/keep/{student_id}" }

pub view ChoiceNames(notebook: Notebook, chosen: [Size]) {
  for i, option in chosen key i {
    if i > 0 { " · " }
    <bdi>{notebook.dish.recipe.variables[i].options[option].label}</bdi>
  }
}

// One choice. It's filled in if it isn't what the attempt was copied with.
pub view Choice(variables: [Variable], variable: Size, option: Size, is_changed: Bool) {
  <span class="choice color-{variable + 1}" class.changed={is_changed}>
    <bdi>{variables[variable].options[option].label}</bdi>
    if is_changed { <span class="sr-only">" (changed)"</span> }
  </span>
}

// A row of options for each variable. `copied` has the choices that the attempt was copied with.
// `radio` draws the button for a variable's option, given their positions.
pub view ChoicePicker(
  variables: [Variable],
  copied: [Size],
  chosen: [Size?],
  radio: view(Size, Size),
) {
  for i, variable in variables key i {
    <fieldset class="options color-{i + 1}">
      <legend>
        <bdi>{variable.name}</bdi>
        if copied.get(i) is some(was) and chosen[i] != was {
          <small>" changed from " <bdi>{variable.options[was].label}</bdi></small>
        }
      </legend>
      for position, option in variable.options key position {
        <label class="option" class.chosen={chosen[i] == position}>
          radio(i, position)
          <bdi>{option.label}</bdi>
        </label>
      }
    </fieldset>
  }
}
