// The button that clears a notebook's plans, and the list that it asks with.
import calls { Seen }
import icons { Icon }
import locale
import widgets/dialog
import widgets/toasts
import ../../src/notebooks { Attempt, Notebook }
import ../../src/plans { Listing, Plan }
import ./choices { ChoiceNames }

// If any plan can go, then so can one that has no copies.
fn has_plan_to_clear(notebook: Notebook) -> Bool {
  notebook.attempts.any(attempt => {
    not attempt.entry.is_cooked() and notebook.attempts.all(it => it.source_id != attempt.id)
  })
}

pub view ClearPlans(notebook: Notebook) {
  // This doesn't follow the notebook, so that what's confirmed is what was read.
  var listing: Listing? = none

  fn ask() {
    latest = await Server.plans.list(notebook.dish.id)
    if latest.plans.is_empty() {
      toasts.show("There are no plans to clear.")
    } else {
      @listing = latest
    }
  }

  fn clear(plans: List<Plan>) {
    @listing = none

    // allow(unchecked-edit): no refresh changes the list, so these are the plans that were read.
    count = await Server.plans.clear(notebook.dish.id, Seen.of(plans))
    toasts.show("{count.with_noun("plan was", "plans were")} cleared.", kind: :success)
  }

  if notebook.may_change and has_plan_to_clear(notebook) {
    <button on.click={await ask()}><Icon name={icons.eraser}/>"Clear my plans"</button>
  }
  if @listing is some(listing) {
    <Question
      notebook={notebook}
      listing={listing}
      on.cancel={@listing = none}
      on.confirm={await clear(listing.plans)}
    />
  }
}

view Question(notebook: Notebook, listing: Listing, on.cancel, on.confirm) {
  // The dish's options may change meanwhile, if its last attempt is deleted elsewhere.
  var as_listed = copy notebook
  live title = "Clear {listing.plans.size.with_noun("plan", "plans")}?"

  <dialog.AlertDialog aria-label={@title} on.close={on.cancel()}>
    <hgroup><h2>{@title}</h2><p>"A plan's notes and comments go with it."</p></hgroup>
    <div class="plans" tabindex="0" role="group" aria-label="Plans">
      <ul class="list">
        for plan in listing.plans key plan.attempt.id {
          <PlanRow notebook={@as_listed} attempt={plan.attempt}/>
        }
      </ul>
      if not listing.staying.is_empty() { <p class="staying">{staying_text(listing.staying)}</p> }
    </div>
    <footer>
      <button autofocus on.click={on.cancel()}>"Cancel"</button>
      <button class="danger" on.click={await on.confirm()}>"Clear plans"</button>
    </footer>
  </dialog.AlertDialog>
}

view PlanRow(notebook: Notebook, attempt: Attempt) {
  <li>
    <div>
      <strong>"Attempt {attempt.number}"</strong>
      <p><ChoiceNames notebook={notebook} chosen={attempt.entry.choices}/></p>
      <small>
        if attempt.entry.notes.is_blank() { "No notes" } else { "Has notes" }
        if attempt.comment_count > 0 {
          " · {attempt.comment_count.with_noun("comment", "comments")}"
        }
      </small>
    </div>
  </li>
}

fn staying_text(numbers: [Int]) -> Text {
  named = locale.list(numbers.map(it => "{it}"))
  if numbers.size == 1 {
    return "Attempt {named} stays, since a rated attempt came from it."
  }

  "Attempts {named} stay, since a rated attempt came from each."
}
