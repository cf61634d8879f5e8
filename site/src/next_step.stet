// The banner at the top of a student's notebook, which says what to do next.
import ../../share/advice
import ../../share/entry { max_attempts }
import ../../share/experiments { Setting }
import ../../share/names { isolated }
import ../../src/notebooks { Attempt, Notebook }
import ./addresses { copy_address, experiment_address, keep_address }
import ./choices { ChoiceNames }
import ./lookups { entries_of }

pub view NextStep(notebook: Notebook) {
  live dish_id = notebook.dish.id
  live variables = notebook.dish.recipe.variables
  live entries = entries_of(notebook)

  match advice.next_step(@entries, @variables) {
    :begin => {
      <Banner title="Begin with the starting recipe">
        view detail() {
          "Cook it and rate it, so that you have something to compare with."
        }
        <a class="button primary" href={copy_address(@dish_id)}>"Start your first attempt"</a>
      </Banner>
    }
    :cook(position) => {
      plan = notebook.attempts[position]
      <Banner title="Attempt {plan.number} is ready to cook">
        view detail() {
          <ChoiceNames notebook={notebook} chosen={plan.entry.choices}/>
        }
        <a class="button primary" href="/attempts/{plan.id}">"Cook and rate it"</a>
      </Banner>
    }
    :vary(variable, position) => {
      (source, name) = (notebook.attempts[position], isolated(@variables[variable].name))
      <Banner title="Next to test: {name}">
        view detail() {
          "Attempt {source.number} is your best so far. Copy it, and change only this."
        }
        <a class="button primary" href={experiment_address(@dish_id, source.id, variable)}>
          "Plan this experiment"
        </a>
      </Banner>
    }
    :try_option(untried, position) => {
      <TryOption notebook={notebook} untried={untried} source={notebook.attempts[position]}/>
    }
    :cook_again(position) => {
      source = notebook.attempts[position]
      <Banner title="Cook attempt {source.number} again">
        view detail() {
          "You've tried every option. Your best version has one rating, and needs a second."
        }
        <a class="button primary" href={copy_address(@dish_id, source_id: source.id)}>
          "Plan this repeat"
        </a>
      </Banner>
    }
    :keep(position) => {
      <Banner title="You have a recipe to keep">
        view detail() {
          "You've tried every option, and cooked your best version more than once."
        }
        <div class="row">
          <a class="button primary" href={keep_address(@dish_id, notebook.student_id)}>
            "See your recipe"
          </a>
          if not advice.is_full(@entries) {
            <a
              class="button"
              href={copy_address(@dish_id, source_id: notebook.attempts[position].id)}
            >
              "Try to beat it"
            </a>
          }
        </div>
      </Banner>
    }
    :full => {
      <Banner title="Your notebook is full">
        view detail() {
          "It holds {max_attempts} attempts. Delete one to make room for the next step."
        }
      </Banner>
    }
  }
}

view TryOption(notebook: Notebook, untried: Setting, source: Attempt) {
  live variables = notebook.dish.recipe.variables
  live variable = @variables[untried.variable]
  live planned =
    advice.varied(source.entry.choices, @variables, untried.variable, wanted: untried.option)
  live target = @variable.options[@planned[untried.variable]].label
  live change = "{isolated(@variable.name)}, to {isolated(@target)}"
  live has_it = source.entry.choices[untried.variable] == untried.option
  live standing = if @has_it { "your best so far, and already has it" } else { "your best so far" }
  live address =
    experiment_address(notebook.dish.id, source.id, untried.variable, option: untried.option)

  <Banner title="Next to try: {isolated(@variable.options[untried.option].label)}">
    view detail() {
      "Attempt {source.number} is {@standing}. Copy it, and change only {@change}."
    }
    <a class="button primary" href={@address}>"Plan this experiment"</a>
  </Banner>
}

// Its children are the links that take the step.
view Banner(title: Str, detail: view(), children: view() = view() {}) {
  <div class="next-step">
    <div><h2>{title}</h2><p>detail()</p></div>
    children()
  </div>
}
