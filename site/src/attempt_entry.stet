// What an attempt's student chose and how it turned out, or the form where they say so.
import drafts
import ../../src/notebooks { Attempt, Notebook }
import ./entry_form { EntryForm, draft_name }
import ./lookups { choices_of }
import ./recipe_screen { RecipeText }

pub view AttemptEntry(notebook: Notebook, attempt: Attempt, is_editing: Bool, on.close) {
  // Once they've begun, the form stays, even after a reload or a rating from another device.
  var has_begun = drafts.exists(draft_name)
  live is_plan = not attempt.entry.is_cooked()

  if not is_editing {
    <ChoiceTiles notebook={notebook} attempt={attempt}/>
    if @is_plan {
      <details open={notebook.is_mine}>
        <summary>"The recipe"</summary>
        <div class="stack recipe"><RecipeText recipe={notebook.dish.recipe}/></div>
      </details>
    }
  }
  if notebook.may_change and (is_editing or @is_plan or @has_begun) {
    <EntryForm
      notebook={notebook}
      attempt={attempt}
      is_editing={is_editing}
      on.begin={@has_begun = true}
      on.close={
        @has_begun = false
        on.close()
      }
    />
  } else {
    <Result attempt={attempt}/>
  }
}

view ChoiceTiles(notebook: Notebook, attempt: Attempt) {
  live copied = choices_of(notebook, attempt.source_id)

  <dl class="tiles">
    for i, variable in notebook.dish.recipe.variables key i {
      (chosen, was) = (attempt.entry.choices[i], @copied[i])
      <div class="color-{i + 1}" class.changed={chosen != was}>
        <dt><bdi>{variable.name}</bdi></dt>
        <dd><bdi>{variable.options[chosen].label}</bdi></dd>
        if chosen != was {
          <dd class="was">"was " <bdi>{variable.options[was].label}</bdi></dd>
        }
      </div>
    }
  </dl>
}

view Result(attempt: Attempt) {
  <div class="result">
    if attempt.entry.rating is some(rating) {
      <p class="rating"><strong>"{rating}"</strong>"/10"</p>
    } else {
      <span class="badge warning">"Not cooked yet"</span>
    }
    if attempt.entry.notes.is_blank() {
      <p class="muted">"No notes."</p>
    } else {
      <p class="notes">{attempt.entry.notes}</p>
    }
  </div>
}
