// Proves that a student learns nothing of a draft, or of anyone else's attempts and comments, from
// what a query returns or refuses. Nothing calls this code. Each new query that a student may
// call, and that reads those tables, needs a function here.
import server/backend { User }
import ./access { teaches }
import ./classroom
import ./comments
import ./dishes
import ./home
import ./notebooks
import ./state { Attempt, Comment, Dish, State }
import ./ticks

spec fn shown_dish(db: State, id: Str) -> Dish? {
  saved = try db.dishes.row(id)
  if saved.stage == :draft { none } else { saved }
}

spec fn own_attempt(db: State, user: User, id: Str) -> Attempt? {
  saved = try db.attempts.row(id)
  if saved.origin.student_id == user.id { saved } else { none }
}

spec fn own_comment(db: State, user: User, id: Str) -> Comment? {
  saved = try db.comments.row(id)
  if saved.text.owner == user.id { saved } else { none }
}

// The two differ only in what's hidden from this student, which may even be missing from one.
spec fn look_alike(a: State, b: State, user: User) -> Bool {
  not teaches(user)
    and a.is_valid()
    and b.is_valid()
    and identical(a.names, b.names)
    and a.names.row(user.id) is not none
    and (every id: Text { identical(shown_dish(a, id), shown_dish(b, id)) })
    and (every id: Text {
      identical(own_attempt(a, user, id), own_attempt(b, user, id))
    })
    and every id: Text {
      identical(own_comment(a, user, id), own_comment(b, user, id))
    }
}

type Outcome<T, E> = replied(T) | refused(E)

fn outcome<T, E>(ask: fn() -> T fails E) -> Outcome<T, E> {
  :replied(ask() catch refusal { return :refused(refusal) })
}

proof fn same_notebook(a: State, b: State, user: User, dish_id: Str) {
  require look_alike(a, b, user)

  spec ours = a.notebook(dish_id, user.id)
  spec theirs = b.notebook(dish_id, user.id)
  claim identical(ours, theirs)

  prove a.attempts.entries().strictly_sorted((x, y) => x.0 < y.0)
  prove b.attempts.entries().strictly_sorted((x, y) => x.0 < y.0)
  prove ours.strictly_sorted((x, y) => x.0 < y.0)
  prove theirs.strictly_sorted((x, y) => x.0 < y.0)
  prove every row in ours { identical(own_attempt(b, user, row.0), some(row.1)) }
  prove every row in theirs { identical(own_attempt(a, user, row.0), some(row.1)) }
  prove every row in ours {
    any other in theirs { identical(row, other) }
  }

  prove every row in theirs {
    any other in ours { identical(row, other) }
  }

  same_members_sorted(ours, theirs, (x, y) => x.0 < y.0)
}

proof fn same_thread(a: State, b: State, user: User, id: Str) {
  require look_alike(a, b, user), own_attempt(a, user, id) is not none

  spec ours = a.thread(id)
  spec theirs = b.thread(id)
  claim identical(ours, theirs)
  claim a.thread_size(id) == b.thread_size(id)

  prove a.comments.entries().strictly_sorted((x, y) => x.0 < y.0)
  prove b.comments.entries().strictly_sorted((x, y) => x.0 < y.0)
  prove ours.strictly_sorted((x, y) => x.0 < y.0)
  prove theirs.strictly_sorted((x, y) => x.0 < y.0)
  prove every row in ours { identical(own_comment(b, user, row.0), some(row.1)) }
  prove every row in theirs { identical(own_comment(a, user, row.0), some(row.1)) }
  prove every row in ours {
    any other in theirs { identical(row, other) }
  }

  prove every row in theirs {
    any other in ours { identical(row, other) }
  }

  same_members_sorted(ours, theirs, (x, y) => x.0 < y.0)
  prove a.comments.rows_with(it => it.attempt, id) == b.comments.rows_with(it => it.attempt, id)
}

pub fn dish_tells_nothing(a: State, b: State, user: User, id: Text) -> ProofOnly<Bool>
    fails nothing {
  proved require look_alike(a, b, user)
  claim result

  (one, other) = (outcome(() => dishes.get(user, a, id)), outcome(() => dishes.get(user, b, id)))
  proof_only(identical(one, other))
}

pub fn class_tells_nothing(a: State, b: State, user: User, id: Text) -> ProofOnly<Bool>
    fails nothing {
  proved require look_alike(a, b, user)
  claim result

  (one, other) =
    (outcome(() => classroom.overview(user, a, id)), outcome(() => classroom.overview(user, b, id)))
  proof_only(identical(one, other))
}

pub fn thread_tells_nothing(a: State, b: State, user: User, id: Text) -> ProofOnly<Bool>
    fails nothing {
  proved require look_alike(a, b, user)
  claim result

  prove if own_attempt(a, user, id) is not none { identical(a.thread(id), b.thread(id)) } by {
    same_thread(a, b, user, id)
  }

  (one, other) =
    (outcome(() => comments.thread(user, a, id)), outcome(() => comments.thread(user, b, id)))
  proof_only(identical(one, other))
}

proof fn same_pages(a: State, b: State, user: User, dish_id: Str) {
  require look_alike(a, b, user)

  spec rows = a.notebook(dish_id, user.id)
  claim identical(notebooks.as_shown(a, rows), notebooks.as_shown(b, b.notebook(dish_id, user.id)))

  same_notebook(a, b, user, dish_id)
  prove every row in rows { own_attempt(a, user, row.0) is not none }
  prove every row in rows { a.thread_size(row.0) == b.thread_size(row.0) } by {
    same_thread(a, b, user, row.0)
  }
}

pub fn notebook_tells_nothing(
  a: State,
  b: State,
  user: User,
  dish_id: Text,
  student_id: Text,
) -> ProofOnly<Bool> fails nothing {
  proved require look_alike(a, b, user)
  claim result

  proof same_pages(a, b, user, dish_id)
  one = outcome(() => notebooks.of_student(user, a, dish_id, student_id))
  other = outcome(() => notebooks.of_student(user, b, dish_id, student_id))
  proof_only(identical(one, other))
}

pub fn own_notebook_tells_nothing(a: State, b: State, user: User, dish_id: Text) -> ProofOnly<Bool>
    fails nothing {
  proved require look_alike(a, b, user)
  claim result

  proof same_pages(a, b, user, dish_id)
  one = outcome(() => notebooks.mine(user, a, dish_id))
  other = outcome(() => notebooks.mine(user, b, dish_id))
  proof_only(identical(one, other))
}

pub fn attempt_tells_nothing(a: State, b: State, user: User, id: Text) -> ProofOnly<Bool>
    fails nothing {
  proved require look_alike(a, b, user)
  claim result

  if a.attempts.get(id) is some(saved) and saved.origin.student_id == user.id {
    proof same_pages(a, b, user, saved.origin.dish_id)
    proof same_thread(a, b, user, id)
  }

  one = outcome(() => notebooks.at_attempt(user, a, id))
  other = outcome(() => notebooks.at_attempt(user, b, id))
  proof_only(identical(one, other))
}

proof fn same_dishes(a: State, b: State, user: User) {
  require look_alike(a, b, user)

  spec ours = access.dishes_for(a, user)
  spec theirs = access.dishes_for(b, user)
  claim identical(ours, theirs)

  prove a.dishes.entries().strictly_sorted((x, y) => x.0 < y.0)
  prove b.dishes.entries().strictly_sorted((x, y) => x.0 < y.0)
  prove ours.strictly_sorted((x, y) => x.0 < y.0)
  prove theirs.strictly_sorted((x, y) => x.0 < y.0)
  prove every row in ours { identical(shown_dish(b, row.0), some(row.1)) }
  prove every row in theirs { identical(shown_dish(a, row.0), some(row.1)) }
  prove every row in ours {
    any other in theirs { identical(row, other) }
  }

  prove every row in theirs {
    any other in ours { identical(row, other) }
  }

  same_members_sorted(ours, theirs, (x, y) => x.0 < y.0)
}

proof fn same_card(a: State, b: State, user: User, one: home.DishCard, other: home.DishCard) {
  require look_alike(a, b, user), one.id == other.id, shown_dish(a, one.id) is not none
  require home.is_right(one, a, user), home.is_right(other, b, user)
  claim identical(one, other)

  same_notebook(a, b, user, one.id)
  ticks.notebook_has_the_evidence(a, one.id, user.id)
  ticks.notebook_has_the_evidence(b, one.id, user.id)
  prove one.tested == other.tested
  prove every id: Text {
    identical(own_attempt(a, user, id), own_attempt(b, user, id))
  }

  prove every id: Text {
    a.number_in(one.id, user.id, id) == b.number_in(one.id, user.id, id)
  }

  prove one.has_started == other.has_started
}

pub fn cards_tell_nothing(a: State, b: State, user: User) -> ProofOnly<Bool> fails nothing {
  proved require look_alike(a, b, user)
  claim result

  one = home.dishes(user, a) catch _ { return proof_only(false) }
  other = home.dishes(user, b) catch _ { return proof_only(false) }
  proof same_dishes(a, b, user)
  prove one.map(it => it.id) == other.map(it => it.id)
  prove every i in 0..one.size {
    one[i].id == other[i].id and shown_dish(a, one[i].id) is not none
  }

  prove every i in 0..one.size { identical(one[i], other[i]) } by {
    same_card(a, b, user, one[i], other[i])
  }

  proof_only(identical(one, other))
}

// Each row of one list is in the other, unless that one is full of newer rows.
spec fn covers(one: [(Text, Comment)], other: [(Text, Comment)], count: Size) -> Bool {
  one.size <= count and one.strictly_sorted((x, y) => x.0 > y.0) and every row in other {
    one.any(it => it.0 == row.0) or (one.size == count and one.all(it => it.0 > row.0))
  }
}

proof fn same_start(one: [(Text, Comment)], other: [(Text, Comment)], count: Size, size: Size) {
  require covers(one, other, count), covers(other, one, count), size <= one.size
  claim size <= other.size and every i in 0..size { one[i].0 == other[i].0 }

  if size > 0 { same_start(one, other, count, size - 1) }
}

proof fn same_news(
  a: State,
  b: State,
  user: User,
  one: [(Text, Comment)],
  other: [(Text, Comment)],
  count: Size,
) {
  require look_alike(a, b, user)
  require access.are_newest(one, a, user, count), access.are_newest(other, b, user, count)
  claim identical(one, other)

  prove every row in one { identical(own_comment(b, user, row.0), some(row.1)) }
  prove every row in other { identical(own_comment(a, user, row.0), some(row.1)) }
  prove covers(one, other, count) and covers(other, one, count)

  same_start(one, other, count, one.size)
  same_start(other, one, count, other.size)
}

pub fn news_tells_nothing(a: State, b: State, user: User) -> ProofOnly<Bool> fails nothing {
  proved require look_alike(a, b, user)
  claim result

  ours = access.latest_comments(a, user, 8)
  theirs = access.latest_comments(b, user, 8)
  proof same_news(a, b, user, ours, theirs, 8)
  one = home.news(user, a) catch _ { return proof_only(false) }
  other = home.news(user, b) catch _ { return proof_only(false) }
  prove one.results.is_empty() and other.results.is_empty()
  prove one.comments.size == ours.size and other.comments.size == ours.size
  prove every row in ours {
    identical(own_attempt(b, user, row.1.attempt_id), a.attempts.row(row.1.attempt_id))
      and own_attempt(a, user, row.1.attempt_id) is not none
  }

  prove every i in 0..ours.size {
    identical(one.comments[i].comment, other.comments[i].comment)
  }

  prove every i in 0..ours.size {
    identical(one.comments[i].attempt, other.comments[i].attempt)
  }

  proof_only(identical(one, other))
}
