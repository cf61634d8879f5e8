// The class, with a row for each student and a column for each variable.
import fields
import icons { Icon }
import extra/data_table
import widgets/relative_time { RelativeTime }
import ../../share/names { isolated }
import ../../src/classroom { Student }
import ../../src/dishes { Dish }
import ./addresses { keep_address }
import ./best_version { score_text }
import ./progress { progress_text }

type Progress = finished | testing | not_started
type Keeping = with_recipe | without_recipe

// `score` is only for sorting, so it isn't rounded.
data Row { student: Student, progress: Progress, tried: Int, score: F64?, keeping: Keeping }

Row is fields.Fields

fn row_of(student: Student, option_count: Int) -> Row {
  progress: Progress = if not student.tested.has(false) {
    :finished
  } else if student.last_active is none {
    :not_started
  } else {
    :testing
  }

  summary = student.summary
  Row {
    student,
    progress,
    tried: option_count - summary.untried.size,
    score: summary.best.map(it => F64(it.total) / F64(it.count)),
    keeping: if summary.recipe_to_keep() is none { :without_recipe } else { :with_recipe },
  }
}

const progress_options = [
  data_table.FilterOption { value: "finished", label: "Every variable tested" },
  data_table.FilterOption { value: "testing", label: "Still testing" },
  data_table.FilterOption { value: "not_started", label: "Not started" },
]

const keeping_options = [
  data_table.FilterOption { value: "with_recipe", label: "With a recipe" },
  data_table.FilterOption { value: "without_recipe", label: "Without one" },
]

// A variable's column is named by its position.
fn columns_of(dish: Dish) -> List<data_table.Column> {
  var columns: List<data_table.Column> = [
    data_table.column("student.name", "Student", also_shows: ["student.email"]),
    data_table.column("progress", "Progress", options: progress_options, searchable: false),
  ]
  for i, variable in dish.recipe.variables {
    columns.push(data_table.column("{i}", isolated(variable.name), has_data: false))
  }

  columns + [
    data_table.column("tried", "Tried"),
    data_table.column("student.cooked_count", "Cooked"),
    data_table.column("score", "Best score", searchable: false),
    data_table.column("keeping", "Recipe to keep", options: keeping_options, searchable: false),
    data_table.column("student.last_active", "Last active"),
  ]
}

pub view ClassTable(dish: Dish, students: [Student]) {
  live option_count = dish.recipe.variables.sum(it => it.options.size)
  live rows = students.map(it => row_of(it, @option_count))
  live columns = columns_of(dish)
  live table =
    data_table.table(@rows, row => row.student.id, @columns, default_sort: "progress,student.name")

  <data_table.DataTable
    table={@table}
    label="Students"
    empty="Nobody has joined yet. Send your students this site's address."
  >
    view cell(row, field) {
      match field {
        "student.name" => {
          <a class="row-link name" href="/dishes/{dish.id}/class/{row.student.id}">
            <bdi>{row.student.name}</bdi>
          </a>
          if row.student.email is some(email) { <small class="email muted">{email}</small> }
        }
        "progress" => <ProgressBadge row={row}/>
        "student.last_active" => {
          if row.student.last_active is some(at) { <RelativeTime at={at} is_past={true}/> }
        }
        "tried" => "{row.tried} of {@option_count}"
        "student.cooked_count" => "{@table.cell_text(row, field)}"
        "score" => {
          if row.student.summary.best is some(best) { {score_text(best)} }
        }
        "keeping" => {
          if row.keeping == :without_recipe { return }
          <a
            class="keep"
            href={keep_address(dish.id, row.student.id)}
            aria-label="Recipe of {row.student.name}"
          >
            "Recipe"
          </a>
        }
        else => {
          i = Size.of(field.to_int() else -1) else return
          if row.student.tested.get(i) == true {
            <span class="tick color-{i + 1}"><Icon name={icons.check}/>"Tested"</span>
          } else {
            <span class="muted">"Not yet"</span>
          }
        }
      }
    }
  </data_table.DataTable>
}

view ProgressBadge(row: Row) {
  match row.progress {
    :finished => <span class="badge success">{progress_text(row.student.tested)}</span>
    :testing => <span class="badge">{progress_text(row.student.tested)}</span>
    :not_started => <span class="muted">"Not started"</span>
  }
}
