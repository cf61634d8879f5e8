// The part of a teacher's form that lists the things to vary, and their options.
import editing { Draft }
import icons { Icon }
import ../../share/recipe { Variable, Variables, max_options, max_variables }

// A new variable has two blank options, which take the ids that follow its own.
pub fn add_variable(edit variables: Draft<Variables>, id: Int) {
  edit variable = variables.add()
  variable.id.set(id)
  for offset in 1..=2 { variable.options.add().id.set(id + offset) }
  variable.start_id.set(id + 1)
}

fn new_row_id() -> Int { Random.below(1 << 50) }

pub view VariableFields(edit variables: Draft<Variables>) {
  <div class="stack">
    <hgroup>
      <h2>"Things to vary"</h2>
      <p>"Give each its options, and mark the one that your starting recipe uses."</p>
    </hgroup>
    for i, _ in @variables {
      <VariableEditor
        variable={edit @variables[i]}
        number={i + 1}
        is_removable={@variables.size > 1}
        on.remove={_ = @variables.remove(i)}
      />
    }
    if @variables.size < max_variables {
      <button type="button" class="add" on.click={add_variable(edit @variables, new_row_id())}>
        <Icon name={icons.plus}/>"Add a variable"
      </button>
    }
  </div>
}

view VariableEditor(edit variable: Draft<Variable>, number: Int, is_removable: Bool, on.remove) {
  // If the marked option goes, the mark goes back to the first.
  fn remove_option(position: Size) {
    removed = @variable.options.remove(position)
    if removed.id.value() == @variable.start_id.value()
        and @variable.options[0].id.value() is some(first) {
      @variable.start_id.set(first)
    }
  }

  <div class="variable color-{number}">
    <div class="line">
      <div>
        <input
          class="name"
          aria-label="Variable {number}"
          placeholder="Something to vary, such as flour"
          dir="auto"
          value={edit @variable.name}
        />
      </div>
      <RemoveButton
        label="Remove variable {number}"
        disabled={not is_removable}
        on.click={on.remove()}
      />
    </div>
    for i, option in @variable.options {
      id = option.id.value() else panic("an option is given its id as it's added")
      name = "option {i + 1} of variable {number}"
      <div class="line">
        <div>
          <input
            aria-label="Name of {name}"
            placeholder="Option {i + 1}"
            dir="auto"
            value={edit @variable.options[i].label}
          />
        </div>
        <label>
          <input
            type="radio"
            name="start-{@variable.id.text()}"
            aria-label="Start from {name}"
            value={id}
            checked={edit @variable.start_id}
          />
          "Start"
        </label>
        <RemoveButton
          label="Remove {name}"
          disabled={@variable.options.size <= 2}
          on.click={remove_option(i)}
        />
      </div>
    }
    if @variable.options.size < max_options {
      <button
        type="button"
        class="ghost small add"
        aria-label="Add an option to variable {number}"
        on.click={@variable.options.add().id.set(new_row_id())}
      >
        <Icon name={icons.plus}/>"Add an option"
      </button>
    }
  </div>
}

view RemoveButton(label: Str, ...button) {
  <button type="button" class="ghost icon" aria-label={label} ...><Icon name={icons.x}/></button>
}
