// Where a student rates an attempt, or corrects what they wrote about it.
import drafts
import editing { Draft }
import ../../share/entry { Entry }
import ../../src/attempts
import ../../src/notebooks { Attempt, Notebook }
import ./choice_picker { DraftChoicePicker }

pub const draft_name = "entry"

// A plan's form is always there, and only asks how it went. A correction has the choices too, and
// can be canceled.
pub view EntryForm(notebook: Notebook, attempt: Attempt, is_editing: Bool, on.begin, on.close) {
  var draft = Draft.of(attempt.entry)

  // A draft that's been brought back may have other choices, which mustn't be saved unseen.
  live is_correction =
    is_editing or attempt.entry.is_cooked() or @draft.choices.value() != attempt.entry.choices

  <form
    class="card wide-form"
    edits={edit @draft}
    key={attempt.id}
    on.input={on.begin()}
    on.submit={
      await Server.attempts.update(attempt.id, form)
      on.close()
    }
  >
    if @is_correction {
      <DraftChoicePicker
        notebook={notebook}
        source_id={attempt.source_id}
        draft={edit @draft.choices}
      />
    }
    <RatingPicker draft={edit @draft} goal={notebook.dish.recipe.goal}/>
    <label>
      "Notes"
      <textarea
        rows="3"
        value={edit @draft.notes}
        placeholder="How did it look, feel and taste?"
      ></textarea>
    </label>
    <drafts.Autosave name={draft_name}/>
    <div class="row">
      <button class="primary">"Save"</button>
      if @is_correction {
        <button
          type="button"
          on.click={
            // A plan's rating and notes may be from before Edit was pressed, so they stay.
            if attempt.entry.is_cooked() {
              form.reset()
            } else {
              @draft.choices.set(attempt.entry.choices)
            }
            on.close()
          }
        >
          "Cancel"
        </button>
      }
      if @draft.rating.value() is not none {
        <button type="button" class="ghost end" on.click={@draft.rating.set(none)}>
          "Clear the rating"
        </button>
      }
    </div>
  </form>
}

view RatingPicker(edit draft: Draft<Entry>, goal: Str) {
  <fieldset>
    <legend>"How did it turn out?"</legend>
    <div class="scale">
      for rating in 1..=10 {
        <label class="option" class.chosen={@draft.rating.value() == rating}>
          <input type="radio" name="rating" value={rating} checked={edit @draft.rating}/>
          "{rating}"
        </label>
      }
    </div>
    if not goal.is_blank() { <small class="muted">"What makes a 10: {goal}"</small> }
  </fieldset>
}
