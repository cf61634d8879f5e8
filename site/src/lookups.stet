// Looking things up in a notebook that the server has sent.
import ../../share/entry { Entry, starting_choices }
import ../../src/notebooks { Attempt, Notebook }

// The page finds a notebook's experiments among these, and names them by their positions.
pub fn entries_of(notebook: Notebook) -> List<Entry> {
  claim result.size == notebook.attempts.size
  claim every i in 0..result.size { result[i] == notebook.attempts[i].entry }

  notebook.attempts.map(it => it.entry)
}

pub fn find_attempt(notebook: Notebook, id: Text?) -> Attempt? {
  notebook.attempts.first_where(it => it.id == id)
}

// The choices that a copy of this source begins with. None stands for the starting recipe.
pub fn choices_of(notebook: Notebook, source_id: Text?) -> List<Size> {
  find_attempt(notebook, source_id)?.entry.choices
    else starting_choices(notebook.dish.recipe.variables)
}

pub fn source_name(notebook: Notebook, source_id: Text?) -> Text {
  source = find_attempt(notebook, source_id) else return "the starting recipe"
  "attempt {source.number}"
}
