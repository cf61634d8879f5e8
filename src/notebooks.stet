// A notebook is one student's attempts at one dish. Only they and the teachers can read it.
import server/backend { User }
import ../share/entry { Entry }
import ./access
import ./account
import ./comments { ShownResult }
import ./dishes { Dish }
import ./state { State }

// `source_id` is none for a copy of the starting recipe.
pub data Attempt {
  key id: Text,
  number: Int,
  source_id: Text?,
  entry: Entry,
  edited_at: Moment,
  comment_count: Int,
}

// The attempts are oldest first, as share/experiments.stet wants them.
pub data Notebook {
  dish: Dish,
  student_id: Text,
  student_name: Text,
  attempts: List<Attempt>,
  is_mine: Bool,
  may_change: Bool,
}

pub fn shown(db: State, user: User, id: Str, saved: state.Attempt) -> Attempt {
  Attempt {
    id,
    number: saved.origin.number,
    source_id: saved.origin.source_id,
    entry: access.unwrap(user, saved.entry),
    edited_at: saved.edited_at,
    comment_count: db.comment_count(id),
  }
}

// It has the dish, and each of that student's attempts at it, oldest first. The page finds the
// experiments among those.
spec fn is_whole(notebook: Notebook, db: State, dish_id: Str, student_id: Str) -> Bool {
  db.dishes.row(dish_id)?.recipe == notebook.dish.recipe
    and notebook.student_id == student_id
    and identical(notebook.attempts, as_shown(db, db.notebook(dish_id, student_id)))
}

pub spec fn as_shown(db: State, rows: [(Text, state.Attempt)]) -> List<Attempt> {
  rows.map(((id, saved)) => Attempt {
    id,
    number: saved.origin.number,
    source_id: saved.origin.source_id,
    entry: saved.written(),
    edited_at: saved.edited_at,
    comment_count: db.thread_size(id),
  })
}

spec fn may_open(db: State, user: User, dish_id: Str, student_id: Str) -> Bool {
  access.sees_dish(db, user, dish_id)
    and access.reads_for(user, student_id)
    and db.names.has(student_id)
}

fn open(db: State, user: User, dish_id: Str, student_id: Str) -> Notebook {
  claim succeeds == may_open(db, user, dish_id, student_id)
  claim if succeeds { is_whole(result, db, dish_id, student_id) }

  dish = access.dish(db, user, dish_id)
  rows = access.notebook(db, user, dish_id, student_id)
  attempts = rows.map(((id, saved)) => shown(db, user, id, saved))

  // Each attempt is sent as it was saved.
  prove every i in 0..rows.size { identical(attempts[i], as_shown(db, rows)[i]) }
  prove identical(attempts, as_shown(db, rows))
  Notebook {
    dish: dishes.shown(dish_id, dish),
    student_id,
    student_name: account.name_of(db, student_id),
    attempts,
    is_mine: student_id == user.id,
    may_change: access.cooking_refusal(user, dish, student_id) is none,
  }
}

export query mine(user: User, db: State, dish_id: Text) -> Notebook {
  claim succeeds == may_open(db, user, dish_id, user.id)
  claim if succeeds { is_whole(result, db, dish_id, user.id) }

  open(db, user, dish_id, user.id)
}

export query of_student(user: User, db: State, dish_id: Text, student_id: Text) -> Notebook {
  claim succeeds == may_open(db, user, dish_id, student_id)
  claim if succeeds { is_whole(result, db, dish_id, student_id) }

  open(db, user, dish_id, student_id)
}

pub data AttemptInNotebook { attempt: Attempt, times_rated: ShownResult, notebook: Notebook }

export query at_attempt(user: User, db: State, id: Text) -> AttemptInNotebook {
  claim if db.is_valid() and db.cooks_have_names() { succeeds == access.sees_attempt(db, user, id) }
  claim if succeeds {
    db.attempts.row(id) is some(row)
      and is_whole(result.notebook, db, row.origin.dish_id, row.origin.student_id)
  }

  claim if succeeds and db.attempts.row(id) is some(row) {
    identical(result.attempt, as_shown(db, [(id, row)])[0])
      and Int(result.times_rated) == row.times_rated
  }

  saved = access.attempt(db, user, id)
  AttemptInNotebook {
    attempt: shown(db, user, id, saved),
    times_rated: ShownResult(saved.times_rated),
    notebook: open(db, user, saved.origin.dish_id, saved.origin.student_id),
  }
}
