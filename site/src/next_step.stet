// The banner at the top of a student's notebook, which says what to do next.
import ../../share/advice
import ../../src/notebooks { Notebook }
import ./choices { choices_text, entries_of }

pub view NextStep(notebook: Notebook) {
  live dish_id = notebook.dish.id
  live variables = notebook.dish.recipe.variables

  match advice.next_step(entries_of(notebook), @variables.size) {
    :begin => {
      <Banner
        title="Begin with the starting recipe"
        detail="Cook it and rate it, so that you have something to compare with."
      >
        <a class="button primary" href="/dishes/{@dish_id}/copy">"Start your first attempt"</a>
      </Banner>
    }
    :cook(position) => {
      plan = notebook.attempts[position]
      <Banner title="Attempt {plan.number} is ready to cook" detail={choices_text(notebook, plan.entry.choices)}>
        <a class="button primary" href="/attempts/{plan.id}">"Cook and rate it"</a>
      </Banner>
    }
    :vary(variable, position) => {
      (source, name) = (notebook.attempts[position], @variables[variable].name)
      <Banner
        title="Next to test: {name}"
        detail="Attempt {source.number} is your best so far. Copy it, and change only this."
      >
        <a class="button primary" href="/dishes/{@dish_id}/copy?source={source.id}&vary={variable}">
          "Plan this experiment"
        </a>
      </Banner>
    }
    :done(position) => {
      best = notebook.attempts[position]
      <Banner
        title="You've tested every variable"
        detail="Your best is attempt {best.number}: {choices_text(notebook, best.entry.choices)}"
      >
        <a class="button" href="/dishes/{@dish_id}/copy?source={best.id}">"Try to beat it"</a>
      </Banner>
    }
  }
}

view Banner(title: Str, detail: Str, children: view()) {
  <div class="next-step">
    <div><h2>{title}</h2><p>{detail}</p></div>
    children()
  </div>
}
