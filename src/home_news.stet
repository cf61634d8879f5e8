// What's new, on the first screen: the comments that were written to a user, and the results that
// wait for a teacher. These lists pick their own rows, but still ask access.stet for each one's
// attempt and words.
part of home

// Enough to name an attempt, and to link to it.
pub data AttemptLink { id: Text, number: Int, student_name: Text, dish_title: Text }

pub data NewComment { attempt: AttemptLink, comment: comments.Comment }
pub data NewResult { attempt: AttemptLink, rating: Int, notes: Text }

// Each list has the newest first. `results` are those that no teacher has answered yet.
pub data News { comments: List<NewComment>, results: List<NewResult> }

const news_size = 8

export query news(user: User) -> News {
  claim before news_for(reader, db, accounts) {
    identical(reader, user) and state.were_just_fetched(db, accounts)
  }

  claim if succeeds { last news_for returned reply and identical(reply, result) }
  claim if fails {
    fails CallError(refusal) and any news_for failed reason { identical(reason, refusal) }
  }

  news_for(user, database.state(), database.members())
}

pub fn news_for(user: User, db: State, accounts: Members) -> News {
  claim if db.is_valid() { succeeds }
  claim if succeeds {
    every it in result.comments {
      db.comments.row(it.comment.id) is some(row)
        and is_written_to(user, row)
        and is_in_listed_notebook(accounts, user, row)
        and comments.is_as_saved(it.comment, db)
    }
  }

  claim if succeeds and not access.teaches(user) {
    any rows: List<(Text, Comment)> {
      are_newest(rows, db, user, 8)
        and result.comments.map(it => it.comment.id) == rows.map(row => row.0)
    }
  }

  claim if succeeds {
    every it in result.results {
      db.attempts.row(it.attempt.id) is some(row)
        and is_awaiting(db, accounts, user, it.attempt.id, row)
        and row.written().rating == it.rating
        and row.written().notes == it.notes
    }
  }

  latest = latest_comments(db, accounts, user, news_size)

  // Each comment is shown with a link to its attempt, which mustn't be refused.
  prove if db.is_valid() {
    every row in latest { access.sees_attempt(db, user, row.1.attempt_id) }
  }

  News {
    comments: latest.map(((id, saved)) => NewComment {
      attempt: link_to(db, user, saved.attempt_id),
      comment: comments.shown(db, user, id, saved),
    }),
    results: awaiting_comment(db, accounts, user, news_size).map(((id, saved)) => {
      entry = access.unwrap(user, saved.entry)
      rating = entry.rating else panic("only rated attempts are in that index")
      NewResult { attempt: link_to(db, user, id), rating, notes: entry.notes }
    }),
  }
}

fn link_to(db: State, user: User, attempt_id: Str) -> AttemptLink {
  claim if db.is_valid() and access.sees_attempt(db, user, attempt_id) { succeeds }

  origin = access.attempt(db, user, attempt_id).origin
  AttemptLink {
    id: attempt_id,
    number: origin.number,
    student_name: account.name_of(db, origin.student_id),
    dish_title: access.dish(db, user, origin.dish_id).recipe.title,
  }
}

// ## Comments

// Teachers' comments in this user's notebooks, and for a teacher, what others write in their own.
spec fn is_written_to(user: User, comment: Comment) -> Bool {
  comment.author_id != user.id
    and (comment.text.owner == user.id
      or (access.teaches(user) and comment.author_id == comment.text.owner))
}

spec fn is_saved_for(db: State, user: User, row: (Text, Comment)) -> Bool {
  identical(db.comments.row(row.0), some(row.1)) and is_written_to(user, row.1)
}

// It's in this user's own notebook, or in that of someone who isn't disabled.
spec fn is_in_listed_notebook(accounts: Members, user: User, comment: Comment) -> Bool {
  comment.text.owner == user.id or accounts.get(comment.text.owner)?.disabled != true
}

// A comment to this user is only left out if the list is full of newer ones.
pub spec fn are_newest(rows: [(Text, Comment)], db: State, user: User, count: Size) -> Bool {
  rows.size <= count
    and rows.strictly_sorted((a, b) => a.0 > b.0)
    and (every row in rows { is_saved_for(db, user, row) })
    and every id: Text {
      if db.comments.row(id) is some(comment) and is_written_to(user, comment) {
        rows.any(it => it.0 == id) or (rows.size == count and rows.all(it => it.0 > id))
      }
    }
}

// The newest comments that were written to this user.
pub fn latest_comments(
  db: State,
  accounts: Members,
  user: User,
  count: Size,
) -> List<(Text, Comment)> {
  claim result.size <= count
  claim every row in result { is_saved_for(db, user, row) }
  claim every row in result { is_in_listed_notebook(accounts, user, row.1) }
  claim if not access.teaches(user) { are_newest(result, db, user, count) }

  var found =
    db.comments.all_with_key(it => it.to_student, user.id).reversed().limit(count).to_list()
  prove every row in found { is_saved_for(db, user, row) }
  if not access.is_teacher(user) { return found }

  found.append(latest_from_students(db, accounts, user, count))
  prove every row in found { is_saved_for(db, user, row) }
  found.sort_with((a, b) => a.0 > b.0)
  prove every row in found { is_saved_for(db, user, row) }
  found.truncate(count)
  found
}

fn latest_from_students(
  db: State,
  accounts: Members,
  teacher: User,
  count: Size,
) -> List<(Text, Comment)> {
  claim every row in result { is_in_listed_notebook(accounts, teacher, row.1) }
  claim if access.teaches(teacher) {
    every row in result { is_saved_for(db, teacher, row) }
  }

  var found = List<(Text, Comment)>()
  for row in db.comments.all_by(it => it.to_teachers).reversed() {
    if found.size == count { break }
    comment = row.value()
    if comment.author_id != teacher.id and not access.is_disabled(accounts, comment.text.owner) {
      found.push((row.key(), comment))
    }
  }

  found
}

// ## Results

spec fn is_awaiting(db: State, accounts: Members, user: User, id: Str, saved: Attempt) -> Bool {
  identical(db.attempts.row(id), some(saved))
    and saved.origin.student_id != user.id
    and accounts.get(saved.origin.student_id)?.disabled != true
    and saved.written().rating is not none
    and every row in db.thread(id) {
      row.1.author_id == row.1.text.owner or row.1.times_rated != saved.times_rated
    }
}

// For a teacher, the newest rated attempts of other people's that no teacher has answered.
fn awaiting_comment(
  db: State,
  accounts: Members,
  user: User,
  count: Size,
) -> List<(Text, Attempt)> {
  claim succeeds and result.size <= count and (access.teaches(user) or result.is_empty())
  claim succeeds and every row in result { is_awaiting(db, accounts, user, row.0, row.1) }

  var found = List<(Text, Attempt)>()
  if not access.is_teacher(user) { return found }
  for row in db.attempts.all_by(it => it.rated).reversed() {
    invariant every earlier in found { is_awaiting(db, accounts, user, earlier.0, earlier.1) }

    if found.size == count { break }
    (id, saved) = (row.key(), row.value())
    if access.is_disabled(accounts, saved.origin.student_id) { continue }
    is_answered = access.thread(db, user, id).any(((_, comment)) => comment.answers(saved))
    prove identical(db.attempts.row(id), some(saved))
    prove db.attempts.rows_with(it => it.rated, saved.edited_at).has(id)
    prove saved.written().rating is not none
    prove is_answered or every it in db.thread(id) { not it.1.answers(saved) }
    if not is_answered and saved.origin.student_id != user.id { found.push((id, saved)) }
  }

  found
}
