// What a teacher sees of a whole class: who has tested what, and what they found.
import calls { CallError }
import server/backend { Staff, User }
import server/members { Members }
import ../share/effects { Matchup }
import ../share/experiments
import ../share/keeping { Summary }
import ../share/voting { Votes, add_votes, tally_of, vote }
import ./access
import ./account
import ./roles { Role }
import ./state { database, State }
import ./ticks

// `tested` has an answer for each of the dish's variables.
pub data Student {
  key id: Text,
  name: Text,
  email: Text?,
  tested: List<Bool>,
  cooked_count: Int,
  summary: Summary,
  last_active: Moment?,
}

pub data Classroom { students: List<Student>, votes: List<Votes> }

// Their best version and untried options are those of their own saved attempts at this dish.
spec fn is_summed_up(student: Student, db: State, dish_id: Str) -> Bool {
  db.dishes.row(dish_id) is some(dish)
    and keeping.sums_up(student.summary, db.written_in(dish_id, student.id), dish.recipe.variables)
}

// Each of these students who has compared the two options is counted once, by their own ratings.
spec fn is_tally(tally: Votes, db: State, dish_id: Str, class: [Text]) -> Bool {
  tally.for_first == class.count(id => vote(db.written_in(dish_id, id), tally.matchup) == :first)
    and tally.ties == class.count(id => vote(db.written_in(dish_id, id), tally.matchup) == :tie)
    and tally.for_second
      == class.count(id => vote(db.written_in(dish_id, id), tally.matchup) == :second)
}

// There's one tally for each two options that anyone has compared, and no other.
spec fn are_counted(votes: [Votes], db: State, dish_id: Str, class: [Text]) -> Bool {
  (every tally in votes { is_tally(tally, db, dish_id, class) })
    and (every i in 0..votes.size {
      every j in 0..i { votes[j].matchup != votes[i].matchup }
    })
    and every matchup: Matchup {
      votes.any(it => it.matchup == matchup)
        == class.any(id => vote(db.written_in(dish_id, id), matchup) != :not_compared)
    }
}

// Covers everyone who has started the dish, and isn't disabled. A query that takes `db` can't read
// the accounts, so this one fetches both.
export query overview(user: User, dish_id: Text) -> Classroom {
  claim before overview_for(reader, db, accounts, id) {
    identical((reader, id), (user, dish_id)) and state.were_just_fetched(db, accounts)
  }

  claim if succeeds {
    last overview_for returned reply and identical(reply, result)
  }

  claim if fails {
    fails CallError(refusal) and any overview_for failed reason { identical(reason, refusal) }
  }

  overview_for(user, database.state(), database.members(), dish_id)
}

pub fn overview_for(user: User, db: State, accounts: Members, dish_id: Text) -> Classroom {
  claim if db.cooks_have_names() {
    succeeds == (access.teaches(user) and db.dishes.has(dish_id))
  }

  claim if succeeds {
    class = result.students.map(it => it.id)
    db.is_class(accounts, dish_id, class) and are_counted(result.votes, db, dish_id, class)
  }

  claim if succeeds {
    every student in result.students { ticks.are_right(student.tested, db, dish_id, student.id) }
  }

  claim if succeeds {
    every student in result.students { is_summed_up(student, db, dish_id) }
  }

  // However often a student cooks, they can't outvote the others. The page divides by this total.
  claim if succeeds {
    every tally in result.votes {
      1 <= tally.for_first + tally.ties + tally.for_second <= result.students.size
    }
  }

  student_ids = access.cooks(db, accounts, user, dish_id)
  variables = access.dish(db, user, dish_id).recipe.variables
  var students = List<Student>(), votes = Map<Matchup, Votes>()
  for at, id in student_ids {
    invariant students.map(it => it.id) == student_ids[..at]
    invariant every student in students { ticks.are_right(student.tested, db, dish_id, student.id) }
    invariant every student in students { is_summed_up(student, db, dish_id) }

    invariant every matchup: Matchup {
      tally_of(votes, matchup).matchup == matchup
        and is_tally(tally_of(votes, matchup), db, dish_id, student_ids[..at])
    }

    invariant every matchup: Matchup {
      votes.has(matchup)
        == student_ids[..at].any(it => vote(db.written_in(dish_id, it), matchup) != :not_compared)
    }

    invariant every _, tally in votes { 1 <= tally.for_first + tally.ties + tally.for_second <= at }

    attempts = access.notebook(db, user, dish_id, id).map(((_, attempt)) => attempt)
    entries = attempts.map(it => access.unwrap(user, it.entry))
    prove identical(entries, db.written_in(dish_id, id))
    proof ticks.notebook_has_the_evidence(db, dish_id, id)
    students.push(Student {
      id,
      name: account.name_of(db, id),
      email: access.email(accounts, user, id),
      tested: experiments.tested(entries, variables.size),
      cooked_count: entries.count(it => it.is_cooked()),
      summary: keeping.summarize(entries, variables),
      last_active: attempts.map(it => it.edited_at).max(),
    })

    add_votes(edit votes, entries)
  }

  prove students.map(it => it.id) == student_ids
  prove every tally in votes.values() { is_tally(tally, db, dish_id, student_ids) }
  Classroom { students, votes: votes.values().sorted_by(it => it.matchup.order()) }
}

pub data Classmate { id: Text, name: Text, email: Text }

// Every student who can sign in, so that the page can also list those who haven't started.
export query roster(_teacher: Staff) -> List<Classmate> {
  database.members()
    .list().items
    .filter(it => it.role == Role.student.rank() and not it.disabled and not it.invited)
    .map(it => Classmate {
      id: it.id,
      name: account.name_of(database.state(), it.id),
      email: it.name,
    })
}
