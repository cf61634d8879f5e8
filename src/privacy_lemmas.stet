// If two states look alike to a student, each list that they're shown is the same in both. Most of
// these rest on two sorted lists being equal when they have the same rows.
part of privacy

proof fn same_notebook(a: State, b: State, user: User, dish_id: Str) {
  require look_alike(a, b, user)

  spec ours = a.notebook(dish_id, user.id)
  spec theirs = b.notebook(dish_id, user.id)
  claim identical(ours, theirs)

  prove ours.strictly_sorted((x, y) => x.0 < y.0)
  prove theirs.strictly_sorted((x, y) => x.0 < y.0)

  same_members_sorted(ours, theirs, (x, y) => x.0 < y.0)
}

proof fn same_thread(a: State, b: State, user: User, id: Str) {
  require look_alike(a, b, user), own_attempt(a, user, id) is not none

  spec ours = a.thread(id)
  spec theirs = b.thread(id)
  claim identical(ours, theirs)
  claim a.thread_size(id) == b.thread_size(id)

  prove a.comments.entries().strictly_sorted((x, y) => x.0 < y.0)
  prove b.comments.entries().strictly_sorted((x, y) => x.0 < y.0)
  prove ours.strictly_sorted((x, y) => x.0 < y.0)
  prove theirs.strictly_sorted((x, y) => x.0 < y.0)
  prove every row in ours { identical(own_comment(b, user, row.0), some(row.1)) }
  prove every row in theirs { identical(own_comment(a, user, row.0), some(row.1)) }
  prove every row in ours {
    any other in theirs { identical(row, other) }
  }

  prove every row in theirs {
    any other in ours { identical(row, other) }
  }

  same_members_sorted(ours, theirs, (x, y) => x.0 < y.0)
  prove a.comments.rows_with(it => it.attempt, id) == b.comments.rows_with(it => it.attempt, id)
}

proof fn same_pages(a: State, b: State, user: User, dish_id: Str) {
  require look_alike(a, b, user)

  spec rows = a.notebook(dish_id, user.id)
  claim identical(notebooks.as_shown(a, rows), notebooks.as_shown(b, b.notebook(dish_id, user.id)))

  same_notebook(a, b, user, dish_id)
  prove every row in rows { a.thread_size(row.0) == b.thread_size(row.0) } by {
    same_thread(a, b, user, row.0)
  }
}

proof fn same_dishes(a: State, b: State, user: User) {
  require look_alike(a, b, user)

  spec ours = access.dishes_for(a, user)
  spec theirs = access.dishes_for(b, user)
  claim identical(ours, theirs)

  prove ours.strictly_sorted((x, y) => x.0 < y.0)
  prove every row in ours { identical(shown_dish(b, row.0), some(row.1)) }

  same_members_sorted(ours, theirs, (x, y) => x.0 < y.0)
}

proof fn same_card(
  a: State,
  b: State,
  a_accounts: Members,
  b_accounts: Members,
  user: User,
  one: home.DishCard,
  other: home.DishCard,
) {
  require look_alike(a, b, user), one.id == other.id, shown_dish(a, one.id) is not none
  require home.is_right(one, a, a_accounts, user), home.is_right(other, b, b_accounts, user)
  claim identical(one, other)

  same_notebook(a, b, user, one.id)
  ticks.notebook_has_the_evidence(a, one.id, user.id)
  ticks.notebook_has_the_evidence(b, one.id, user.id)
  prove one.tested == other.tested
}

// Each row of one list is in the other, unless that one is full of newer rows.
spec fn covers(one: [(Text, Comment)], other: [(Text, Comment)], count: Size) -> Bool {
  one.size <= count and one.strictly_sorted((x, y) => x.0 > y.0) and every row in other {
    one.any(it => it.0 == row.0) or (one.size == count and one.all(it => it.0 > row.0))
  }
}

proof fn same_start(one: [(Text, Comment)], other: [(Text, Comment)], count: Size, size: Size) {
  require covers(one, other, count), covers(other, one, count), size <= one.size
  claim size <= other.size and every i in 0..size { one[i].0 == other[i].0 }

  if size > 0 { same_start(one, other, count, size - 1) }
}

proof fn same_news(
  a: State,
  b: State,
  user: User,
  one: [(Text, Comment)],
  other: [(Text, Comment)],
  count: Size,
) {
  require look_alike(a, b, user)
  require home.are_newest(one, a, user, count), home.are_newest(other, b, user, count)
  claim identical(one, other)

  same_start(one, other, count, one.size)
}
