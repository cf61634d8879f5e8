// Proves that a student learns nothing of a draft, or of anyone else's attempts and comments, from
// what a query returns or refuses. Nothing calls this code. Each new query that a student may
// call, and that reads those tables, needs a function here. If it reads the accounts too, its
// function takes any two sets of them.
part privacy_lemmas

import server/backend { User }
import server/members { Members }
import ./access { teaches }
import ./classroom
import ./comments
import ./dishes
import ./home
import ./notebooks
import ./plans
import ./state { Attempt, Comment, Dish, State }
import ./ticks

spec fn shown_dish(db: State, id: Str) -> Dish? {
  saved = try db.dishes.row(id)
  if saved.stage == :draft { none } else { saved }
}

spec fn own_attempt(db: State, user: User, id: Str) -> Attempt? {
  saved = try db.attempts.row(id)
  if saved.origin.student_id == user.id { saved } else { none }
}

spec fn own_comment(db: State, user: User, id: Str) -> Comment? {
  saved = try db.comments.row(id)
  if saved.text.owner == user.id { saved } else { none }
}

// The two differ only in what's hidden from this student, which may even be missing from one.
spec fn look_alike(a: State, b: State, user: User) -> Bool {
  not teaches(user)
    and a.is_valid()
    and b.is_valid()
    and identical(a.names, b.names)
    and a.names.row(user.id) is not none
    and (every id: Text { identical(shown_dish(a, id), shown_dish(b, id)) })
    and (every id: Text {
      identical(own_attempt(a, user, id), own_attempt(b, user, id))
    })
    and every id: Text {
      identical(own_comment(a, user, id), own_comment(b, user, id))
    }
}

type Outcome<T, E> = replied(T) | refused(E)

fn outcome<T, E>(ask: fn() -> T fails E) -> Outcome<T, E> {
  :replied(ask() catch refusal { return :refused(refusal) })
}

pub fn dish_tells_nothing(a: State, b: State, user: User, id: Text) -> ProofOnly<Bool>
    fails nothing {
  proved require look_alike(a, b, user)
  claim result

  (one, other) = (outcome(() => dishes.get(user, a, id)), outcome(() => dishes.get(user, b, id)))
  proof_only(identical(one, other))
}

pub fn class_tells_nothing(
  a: State,
  b: State,
  a_accounts: Members,
  b_accounts: Members,
  user: User,
  id: Text,
) -> ProofOnly<Bool> fails nothing {
  proved require look_alike(a, b, user)
  claim result

  one = outcome(() => classroom.overview_for(user, a, a_accounts, id))
  other = outcome(() => classroom.overview_for(user, b, b_accounts, id))
  proof_only(identical(one, other))
}

pub fn thread_tells_nothing(a: State, b: State, user: User, id: Text) -> ProofOnly<Bool>
    fails nothing {
  proved require look_alike(a, b, user)
  claim result

  prove if own_attempt(a, user, id) is not none { identical(a.thread(id), b.thread(id)) } by {
    same_thread(a, b, user, id)
  }

  (one, other) =
    (outcome(() => comments.thread(user, a, id)), outcome(() => comments.thread(user, b, id)))
  proof_only(identical(one, other))
}

pub fn notebook_tells_nothing(
  a: State,
  b: State,
  user: User,
  dish_id: Text,
  student_id: Text,
) -> ProofOnly<Bool> fails nothing {
  proved require look_alike(a, b, user)
  claim result

  proof same_pages(a, b, user, dish_id)
  one = outcome(() => notebooks.of_student(user, a, dish_id, student_id))
  other = outcome(() => notebooks.of_student(user, b, dish_id, student_id))
  proof_only(identical(one, other))
}

pub fn own_notebook_tells_nothing(a: State, b: State, user: User, dish_id: Text) -> ProofOnly<Bool>
    fails nothing {
  proved require look_alike(a, b, user)
  claim result

  proof same_pages(a, b, user, dish_id)
  one = outcome(() => notebooks.mine(user, a, dish_id))
  other = outcome(() => notebooks.mine(user, b, dish_id))
  proof_only(identical(one, other))
}

pub fn attempt_tells_nothing(a: State, b: State, user: User, id: Text) -> ProofOnly<Bool>
    fails nothing {
  proved require look_alike(a, b, user)
  claim result

  if a.attempts.get(id) is some(saved) and saved.origin.student_id == user.id {
    proof same_pages(a, b, user, saved.origin.dish_id)
    proof same_thread(a, b, user, id)
  }

  one = outcome(() => notebooks.at_attempt(user, a, id))
  other = outcome(() => notebooks.at_attempt(user, b, id))
  proof_only(identical(one, other))
}

pub fn plans_tell_nothing(a: State, b: State, user: User, dish_id: Text) -> ProofOnly<Bool>
    fails nothing {
  proved require look_alike(a, b, user)
  claim result

  proof same_pages(a, b, user, dish_id)
  prove every row in a.notebook(dish_id, user.id) {
    identical(a.thread(row.0), b.thread(row.0))
  } by {
    same_thread(a, b, user, row.0)
  }

  one = outcome(() => plans.list(user, a, dish_id))
  other = outcome(() => plans.list(user, b, dish_id))
  prove if one is :replied(x) and other is :replied(y) {
    every i in 0..x.plans.size { identical(x.plans[i], y.plans[i]) }
  }

  proof_only(identical(one, other))
}

pub fn cards_tell_nothing(
  a: State,
  b: State,
  a_accounts: Members,
  b_accounts: Members,
  user: User,
) -> ProofOnly<Bool> fails nothing {
  proved require look_alike(a, b, user)
  claim result

  one = home.cards_for(user, a, a_accounts) catch _ { return proof_only(false) }
  other = home.cards_for(user, b, b_accounts) catch _ { return proof_only(false) }
  proof same_dishes(a, b, user)

  prove every i in 0..one.size { identical(one[i], other[i]) } by {
    same_card(a, b, a_accounts, b_accounts, user, one[i], other[i])
  }

  proof_only(identical(one, other))
}

pub fn news_tells_nothing(
  a: State,
  b: State,
  a_accounts: Members,
  b_accounts: Members,
  user: User,
) -> ProofOnly<Bool> fails nothing {
  proved require look_alike(a, b, user)
  claim result

  ours = home.latest_comments(a, a_accounts, user, 8)
  theirs = home.latest_comments(b, b_accounts, user, 8)
  proof same_news(a, b, user, ours, theirs, 8)
  one = home.news_for(user, a, a_accounts) catch _ { return proof_only(false) }
  other = home.news_for(user, b, b_accounts) catch _ { return proof_only(false) }
  prove one.comments.size == ours.size and other.comments.size == ours.size
  prove every row in ours {
    identical(own_attempt(b, user, row.1.attempt_id), a.attempts.row(row.1.attempt_id))
      and own_attempt(a, user, row.1.attempt_id) is not none
  }

  prove every i in 0..ours.size {
    one.comments[i].comment.id == ours[i].0 and other.comments[i].comment.id == ours[i].0
  }

  prove every i in 0..ours.size {
    identical(one.comments[i].comment, other.comments[i].comment)
  }

  // Each comment links to one of the student's own attempts, and no results wait for a student.
  prove every i in 0..ours.size {
    identical(one.comments[i].attempt, other.comments[i].attempt)
  }

  prove identical(one.comments, other.comments)
  prove one.results.is_empty() and other.results.is_empty()

  proof_only(identical(one, other))
}
