// What the ticks beside each variable mean, in the brief's words and about the saved rows. The
// screens work them out from a notebook's entries, and this proves that that comes to the same.
import ../share/experiments { differ_only_in, is_experiment }
import ./state { Attempt, State }

spec fn is_rated_in(attempt: Attempt, dish_id: Str, student_id: Str) -> Bool {
  attempt.origin.dish_id == dish_id
    and attempt.origin.student_id == student_id
    and attempt.written().rating is not none
}

// Two of this student's rated attempts at this dish differ in this variable, and in nothing else.
pub spec fn has_tested(db: State, dish_id: Str, student_id: Str, variable: Int) -> Bool {
  any one in db.attempts.entries() {
    any other in db.attempts.entries() {
      is_rated_in(one.1, dish_id, student_id)
        and is_rated_in(other.1, dish_id, student_id)
        and differ_only_in(one.1.written().choices, other.1.written().choices, variable)
    }
  }
}

pub spec fn has_tested_all(db: State, dish_id: Str, student_id: Str) -> Bool {
  db.dishes.row(dish_id) is some(dish) and every variable in 0..dish.recipe.variables.size {
    has_tested(db, dish_id, student_id, variable)
  }
}

// There's an answer for each of the dish's variables, and each is right.
pub spec fn are_right(ticks: [Bool], db: State, dish_id: Str, student_id: Str) -> Bool {
  ticks.size == db.dishes.row(dish_id)?.recipe.variables.size and every variable in 0..ticks.size {
    ticks[variable] == has_tested(db, dish_id, student_id, variable)
  }
}

pub proof fn notebook_has_the_evidence(db: State, dish_id: Str, student_id: Str) {
  spec entries = db.written_in(dish_id, student_id)
  claim every variable: Size {
    has_tested(db, dish_id, student_id, variable) == any later in 0..entries.size {
      any earlier in 0..later { is_experiment(entries, variable, earlier, later) }
    }
  }
}
