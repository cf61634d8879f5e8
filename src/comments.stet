// The conversation between a student and the teachers about one attempt.
import calls
import server/backend { Tx, User }
import server/private_rows { Private }
import ./access
import ./account
import ./state { State }

pub type CommentText = state.CommentText

// Which of an attempt's results a screen showed: 0 before any, 1 for the first, 2 once that has
// been taken back and rated afresh, and so on. It's what the attempt's `times_rated` then was, and
// has that name in calls and in a saved comment. A comment passes it back, so one that's held up
// doesn't answer a result that came meanwhile.
pub type ShownResult = distinct Int

// A whole thread is sent at once, so it can't be allowed to grow for ever.
const max_comments = 200

// Anyone may join, so one account mustn't be able to fill the server from its notebook.
const max_own_comments = 200

pub data Comment {
  key id: Text,
  author: Text,
  is_from_teacher: Bool,
  text: Text,
  written_at: Moment,
  may_delete: Bool,
}

// It has a saved comment's own words, under its own author's name.
pub spec fn is_as_saved(comment: Comment, db: State) -> Bool {
  db.comments.row(comment.id) is some(saved)
    and comment.text == saved.said()
    and comment.author == (db.names.row(saved.author_id) else "")
    and comment.is_from_teacher == (saved.author_id != saved.text.owner)
}

pub fn shown(db: State, user: User, id: Str, saved: state.Comment) -> Comment {
  Comment {
    id,
    author: account.name_of(db, saved.author_id),
    is_from_teacher: saved.is_from_teacher(),
    text: access.unwrap(user, saved.text),
    written_at: saved.written_at,
    may_delete: access.may_delete_comment(user, saved),
  }
}

export query thread(user: User, db: State, attempt_id: Text) -> List<Comment> {
  claim if db.is_valid() { succeeds == access.sees_attempt(db, user, attempt_id) }
  claim if succeeds {
    result.map(it => it.id) == db.thread(attempt_id).map(row => row.0)
  }

  claim if succeeds {
    every comment in result { is_as_saved(comment, db) }
  }

  access.thread(db, user, attempt_id).map(((id, saved)) => shown(db, user, id, saved))
}

export mutation add(
  user: User,
  edit db: State,
  edit tx: Tx,
  attempt_id: Text,
  times_rated: ShownResult,
  text: CommentText,
) {
  claim every id: Text {
    if (old db.comments).row(id) is none and db.comments.row(id) is some(added) {
      added.attempt_id == attempt_id and added.times_rated == Int(times_rated)
    }
  }

  attempt = access.attempt(db, user, attempt_id)
  if Int(times_rated) > attempt.times_rated {
    fail calls.invalid("This attempt hasn't had that result. Reload it, and try again.")
  }

  if db.comment_count(attempt_id) >= max_comments {
    fail calls.invalid("An attempt holds {max_comments} comments, and this one is full.")
  }

  origin = attempt.origin
  if origin.student_id == user.id
      and db.own_comment_count(origin.dish_id, user.id) >= max_own_comments {
    fail calls.invalid(
      "A notebook holds {max_own_comments} of your own comments. Delete one to make room."
    )
  }

  comment = state.Comment {
    attempt_id,
    author_id: user.id,
    text: Private(origin.student_id, text),
    written_at: tx.now,
    times_rated: Int(times_rated),
  }

  spec before = db
  db.comments.insert(tx.new_id(), comment)
  proof adds_at_most_one(before, db, attempt_id, origin.dish_id, user.id)
}

// A comment is on one attempt, so it only adds to one term of a notebook's count.
proof fn adds_at_most_one(before: State, after: State, id: Str, dish_id: Str, student_id: Str) {
  require identical(before.attempts, after.attempts)
  require after.own_comments_on(id) <= before.own_comments_on(id) + 1
  require every other: Text {
    other == id or after.own_comments_on(other) == before.own_comments_on(other)
  }

  claim after.own_comments_in(dish_id, student_id)
    <= before.own_comments_in(dish_id, student_id) + 1

  spec ids = before.attempt_ids(dish_id, student_id)
  if ids.find(Text(id)) is some(at) {
    sum_differs_at(ids, at, it => after.own_comments_on(it), it => before.own_comments_on(it))
  } else {
    sum_same(ids, it => after.own_comments_on(it), it => before.own_comments_on(it))
  }
}

// A comment never changes, so its id says all that its author saw.
export mutation delete(user: User, edit db: State, id: Text) {
  access.check_own_comment(db, user, id)
  db.comments.remove(id)
}
