// Which attempt was copied from which, back to the teacher's starting recipe.
import router
import extra/tree_view
import ../../src/notebooks { Notebook }

const root_id = "starting-recipe"

// An attempt's source is always an earlier one, so this goes no deeper than a notebook is long.
fn copies_of(notebook: Notebook, source_id: Text?) -> List<tree_view.Item> {
  notebook.attempts.filter(it => it.source_id == source_id).map(attempt => tree_view.Item {
    id: attempt.id,
    label: "Attempt {attempt.number}",
    detail: if attempt.entry.rating is some(rating) { "{rating}/10" } else { "to cook" },
    children: copies_of(notebook, attempt.id),
    starts_open: true,
  })
}

fn generations(item: tree_view.Item) -> Int { 1 + (item.children.map(generations).max() else 0) }

pub view FamilyTree(notebook: Notebook, current_id: Text) {
  live root = tree_view.Item {
    id: root_id,
    label: "Starting recipe",
    children: copies_of(notebook, none),
    starts_open: true,
  }

  fn go_to(id: Text) {
    if id == root_id {
      router.push("/dishes/{notebook.dish.id}/recipe")
    } else {
      router.push("/attempts/{id}")
    }
  }

  // The tree would scroll the page down to a `selected` row, so this marks the current one itself.
  <tree_view.Tree
    items={[@root]}
    label="Family tree"
    selects_branches={true}
    on.select={go_to(value)}
    class="family-tree"
    style.--generations={generations(@root)}
  >
    view text(row) {
      <tree_view.Label row={row}/>
      if row.id == current_id { <span class="sr-only current">" (this one)"</span> }
    }
  </tree_view.Tree>
}
