// A notebook, as its student or a teacher sees it.
import avatar { Avatar }
import icons { Icon }
import ../../share/experiments
import ../../src/account
import ../../src/notebooks { Notebook }
import ./addresses { copy_address }
import ./attempt_table { AttemptTable }
import ./best_version { BestVersion }
import ./clear_plans { ClearPlans }
import ./dish_layout { DishLayout }
import ./findings { Findings }
import ./lookups { entries_of }
import ./next_step { NextStep }
import ./rating_chart { RatingChart }

view MyNotebookScreen(dish_id: Text) at "/dishes/{dish_id}" in DishLayout {
  live notebook = await Server.notebooks.mine(dish_id)

  <NotebookPages notebook={@notebook}/>
}

view StudentNotebookScreen(
  dish_id: Text,
  student_id: Text,
) at "/dishes/{dish_id}/class/{student_id}" in DishLayout {
  live notebook = await Server.notebooks.of_student(dish_id, student_id)
  live email = await Server.account.email_of(student_id)

  <div class="row">
    <Avatar name={@notebook.student_name} aria-hidden="true"/>
    <hgroup class="cook">
      <h2><bdi>{@notebook.student_name}</bdi> "'s notebook"</h2>
      if @email is some(email) { <p>{email}</p> }
    </hgroup>
  </div>
  <NotebookPages notebook={@notebook}/>
}

view NotebookPages(notebook: Notebook) {
  if notebook.may_change { <NextStep notebook={notebook}/> }
  <BestVersion notebook={notebook}/>
  <Findings notebook={notebook}/>
  <div class="part">
    <header>
      <hgroup>
        <h2>"Attempts"</h2>
        <p>"The choices in color are the ones that were changed after copying."</p>
      </hgroup>
      if notebook.is_mine {
        <div class="row">
          <ClearPlans notebook={notebook}/>
          if notebook.may_change {
            <a class="button" href={copy_address(notebook.dish.id)}>
              <Icon name={icons.copy_plus}/>"Copy the starting recipe"
            </a>
          }
        </div>
      }
    </header>
    if notebook.attempts.is_empty() {
      <p class="empty">"There are no attempts in this notebook yet."</p>
    } else {
      <AttemptTable notebook={notebook}/>
      if not experiments.find(entries_of(notebook)).is_empty() {
        <RatingChart notebook={notebook}/>
      }
    }
  </div>
}
