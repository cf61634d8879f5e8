// One attempt: what was chosen, and how it turned out.
import calls
import icons { Icon }
import router
import widgets/dialog
import widgets/relative_time { RelativeTime }
import ../../share/names { isolated }
import ../../src/attempts
import ../../src/comments
import ../../src/notebooks { Attempt, Notebook }
import ./addresses { copy_address, notebook_address }
import ./attempt_entry { AttemptEntry }
import ./family_tree { FamilyTree }
import ./findings { AttemptFindings }
import ./layout { Shell }
import ./lookups { source_name }
import ./thread { Thread }

view AttemptScreen(id: Text) at "/attempts/{id}" in Shell {
  live opened = await Server.notebooks.at_attempt(id)
  live thread = await Server.comments.thread(id)
  live (attempt, notebook) = (@opened.attempt, @opened.notebook)
  var is_editing = false

  <title>"Attempt {@attempt.number} at {isolated(@notebook.dish.recipe.title)}"</title>
  <header>
    <Heading notebook={@notebook} attempt={@attempt}/>
    if @notebook.may_change and not @is_editing {
      <OwnerButtons notebook={@notebook} attempt={@attempt} on.edit={@is_editing = true}/>
    }
  </header>
  if @notebook.is_mine and not @notebook.may_change {
    <p class="alert">"Your teacher has closed this dish. You can still read and comment."</p>
  }
  <div class="columns two-columns">
    <div class="wide stack">
      <AttemptEntry
        notebook={@notebook}
        attempt={@attempt}
        is_editing={@is_editing and @notebook.may_change}
        on.close={@is_editing = false}
      />
      if @attempt.entry.is_cooked() { <AttemptFindings notebook={@notebook} attempt_id={id}/> }
      <Thread attempt_id={id} shown_result={@opened.times_rated} comments={@thread}/>
    </div>
    <aside class="stack">
      <h2>"Family tree"</h2>
      <FamilyTree notebook={@notebook} current_id={id}/>
    </aside>
  </div>
}

view Heading(notebook: Notebook, attempt: Attempt) {
  <hgroup>
    <a class="back" href={notebook_address(notebook)}>
      <Icon name={icons.arrow_left}/><bdi>{notebook.dish.recipe.title}</bdi>
    </a>
    <h1>
      if notebook.is_mine {
        "Attempt {attempt.number}"
      } else {
        <bdi>{notebook.student_name}</bdi> "'s attempt {attempt.number}"
      }
    </h1>
    <p>
      "Copied from {source_name(notebook, attempt.source_id)} · saved "
      <RelativeTime at={attempt.edited_at} is_past={true}/>
    </p>
  </hgroup>
}

view OwnerButtons(notebook: Notebook, attempt: Attempt, on.edit) {
  live decision = calls.deciding_on(attempt)
  live has_copies = notebook.attempts.any(it => it.source_id == attempt.id)

  fn delete() {
    detail = "Its rating, its comments and any experiments that it's part of go with it."
    title = "Delete attempt {attempt.number}?"
    if await dialog.confirm(title, detail: detail, accept: "Delete it", is_destructive: true) {
      await Server.attempts.delete(@decision.seen)
      router.replace("/dishes/{notebook.dish.id}")
    }
  }

  <div class="row">
    <button class="ghost" on.click={on.edit()}><Icon name={icons.pencil}/>"Edit"</button>
    if not @has_copies {
      <button class="ghost" on.click={await delete()}>"Delete"</button>
    }
    <a
      class="button"
      class.primary={attempt.entry.is_cooked()}
      href={copy_address(notebook.dish.id, source_id: attempt.id)}
    >
      <Icon name={icons.copy_plus}/>"Copy and change one thing"
    </a>
  </div>
}
