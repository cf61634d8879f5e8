// A notebook's attempts, with a column for each variable.
import fields
import icons { Icon }
import extra/data_table
import ../../share/entry { max_attempts }
import ../../share/names { isolated }
import ../../src/notebooks { Notebook }
import ./addresses { copy_address }
import ./choices { Choice }
import ./lookups { choices_of, source_name }

// `order` sorts as the number does. As text, its column isn't aligned for figures.
data Row {
  id: Text,
  order: Text,
  number: Int,
  source: Text,
  choices: List<Size>,
  copied: List<Size>,
  rating: Int?,
  comments: Int,
}

Row is fields.Fields

fn rows_of(notebook: Notebook) -> List<Row> {
  notebook.attempts.map(attempt => Row {
    id: attempt.id,
    order: attempt.number.zero_pad(9),
    number: attempt.number,
    source: source_name(notebook, attempt.source_id),
    choices: attempt.entry.choices,
    copied: choices_of(notebook, attempt.source_id),
    rating: attempt.entry.rating,
    comments: attempt.comment_count,
  })
}

// A variable's column is named by its position.
fn columns_of(notebook: Notebook) -> List<data_table.Column> {
  var columns: List<data_table.Column> = [data_table.column("order", "Attempt")]
  for i, variable in notebook.dish.recipe.variables {
    columns.push(
      data_table.column("{i}", isolated(variable.name), cell_class: "wrap", has_data: false)
    )
  }

  columns.push(data_table.column("rating", "Rating"))
  columns.push(data_table.column("comments", "Comments"))
  if notebook.may_change { columns.push(data_table.actions_column("Copy", width: 110)) }
  columns
}

pub view AttemptTable(notebook: Notebook) {
  live rows = rows_of(notebook)
  live columns = columns_of(notebook)

  // One page holds a full notebook.
  var query = data_table.Query { page_size: max_attempts }
  live table = data_table.table(
    @rows,
    row => row.id,
    @columns,
    @query,
    default_sort: "order",
    on.query: @query = value,
  )

  <data_table.Table table={@table} label="Attempts">
    view cell(row, field) { <Cell notebook={notebook} row={row} field={field}/> }
  </data_table.Table>
}

view Cell(notebook: Notebook, row: Row, field: Str) {
  match field {
    "order" => {
      <span class="name">
        <a class="row-link" href="/attempts/{row.id}">"Attempt {row.number}"</a>
        <small class="muted">" from {row.source}"</small>
      </span>
    }
    "rating" => {
      if row.rating is some(rating) {
        <span><strong>"{rating}"</strong><span class="muted">"/10"</span></span>
      } else {
        <span class="badge warning">"To cook"</span>
      }
    }
    "comments" => {
      if row.comments > 0 {
        <span class="comments">
          <Icon name={icons.message_circle}/>{row.comments.with_noun("comment", "comments")}
        </span>
      }
    }
    "actions" => {
      <a
        class="button small ghost"
        href={copy_address(notebook.dish.id, source_id: row.id)}
        aria-label="Copy attempt {row.number}"
      >
        <Icon name={icons.copy_plus}/>"Copy"
      </a>
    }
    else => {
      i = Size.of(field.to_int() else -1) else return
      option = row.choices.get(i) else return
      <Choice
        variables={notebook.dish.recipe.variables}
        variable={i}
        option={option}
        is_changed={row.copied.get(i) != option}
      />
    }
  }
}
