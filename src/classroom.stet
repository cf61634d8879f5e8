// What a teacher sees of a whole class: who has tested what, and what they found.
import server/backend { Staff, User }
import ../share/effects { Matchup }
import ../share/entry { Entry }
import ../share/experiments
import ./access
import ./account
import ./roles { Role }
import ./state { database, State }
import ./ticks

// `tested` has an answer for each of the dish's variables.
pub data Student {
  key id: Text,
  name: Text,
  tested: List<Bool>,
  cooked_count: Int,
  best_rating: Int?,
  last_active: Moment?,
}

// How many students preferred each of two options. Each has one vote, however often they cooked
// them, and their ratings are only ever compared with their own.
pub data Votes { matchup: Matchup, for_first: Int = 0, ties: Int = 0, for_second: Int = 0 }

pub data Classroom { students: List<Student>, votes: List<Votes> }

// Covers everyone who has started the dish.
export query overview(user: User, db: State, dish_id: Text) -> Classroom {
  claim if succeeds {
    access.teaches(user) and db.is_class(dish_id, result.students.map(it => it.id))
  }

  claim if succeeds {
    every student in result.students { ticks.are_right(student.tested, db, dish_id, student.id) }
  }

  student_ids = access.cooks(db, user, dish_id)
  variable_count = access.dish(db, user, dish_id).recipe.variables.size
  var students = List<Student>(), votes = Map<Matchup, Votes>()
  for at, id in student_ids {
    invariant students.map(it => it.id) == student_ids[..at]
    invariant every student in students { ticks.are_right(student.tested, db, dish_id, student.id) }

    attempts = access.notebook(db, user, dish_id, id).map(((_, attempt)) => attempt)
    entries = attempts.map(it => access.unwrap(user, it.entry))
    prove identical(entries, db.written_in(dish_id, id))
    proof ticks.notebook_has_the_evidence(db, dish_id, id)
    students.push(Student {
      id,
      name: account.name_of(db, id),
      tested: experiments.tested(entries, variable_count),
      cooked_count: entries.count(it => it.is_cooked()),
      best_rating: entries.filter_map(it => it.rating).max(),
      last_active: attempts.map(it => it.edited_at).max(),
    })

    add_votes(edit votes, entries)
  }

  Classroom { students, votes: votes.values().sorted_by(it => it.matchup.order()) }
}

fn add_votes(edit votes: Map<Matchup, Votes>, entries: [Entry]) {
  for effect in effects.effects(entries) {
    edit tally = votes.get_or_insert(effect.matchup, Votes { matchup: effect.matchup })
    lead = effect.lead()
    if lead < 0 {
      tally.for_first += 1
    } else if lead > 0 {
      tally.for_second += 1
    } else {
      tally.ties += 1
    }
  }
}

pub data Classmate { id: Text, name: Text }

// Every student who can sign in, so that the page can also list those who haven't started.
export query roster(_teacher: Staff) -> List<Classmate> {
  database.members()
    .list().items
    .filter(it => it.role == Role.student.rank() and not it.disabled and not it.invited)
    .map(it => Classmate { id: it.id, name: account.name_of(database.state(), it.id) })
}
