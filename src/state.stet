// What the server saves, and the rules that it follows. Rows are held in memory, and each change is
// synced to a log on disk before the reply is sent.
part state_terms

import server/members
import server/private_rows { Private }
import server/saved_state
import server/store
import ../share/entry { Entry }
import ../share/recipe { Recipe, Stage }
import ./roles { Role }
import ./rule_checks

// A form shows the message that follows each `where`.
pub type UserName = Text
  where not it.is_blank() and it.char_count() <= 100, "Enter a name of up to 100 characters."

// `stage_changes` counts its openings and closings, so that a reopened dish isn't as it was before.
pub data Dish { recipe: Recipe, stage: Stage = :draft, stage_changes: Int = 0 }

// Where an attempt belongs and where it came from, which never changes. `source_id` is the attempt
// that it was copied from, or none for the teacher's starting recipe.
pub data Origin { dish_id: Text, student_id: Text, number: Int, source_id: Text? }

// What the student wrote is private, and only access.stet can look inside it. `times_rated`
// counts its fresh ratings, and not their corrections. It's 0 for a rating that's older than the
// count.
pub data Attempt { origin: Origin, entry: Private<Entry>, edited_at: Moment, times_rated: Int = 0 }
  where entry.owner == origin.student_id

pub data AttemptIndexes {
  dish: store.Index<Text>,
  notebook: store.Index<(Text, Text)>,  // by dish and student
  source: store.Index<Text>,
  rated: store.Index<Moment>,  // by when it was last edited
}

pub AttemptIndexes is store.Indexes<Text, Attempt> {
  fn add_keys(edit self, _id: Text, attempt: Attempt) {
    @dish.add(attempt.origin.dish_id)
    @notebook.add((attempt.origin.dish_id, attempt.origin.student_id))
    if attempt.origin.source_id is some(source_id) { @source.add(source_id) }
    if attempt.entry.read_for_index(@rated).is_cooked() { @rated.add(attempt.edited_at) }
  }
}

pub type CommentText = Text
  where not it.is_blank() and it.char_count() <= 2_000, "Write a comment of up to 2,000 characters."

// The text's owner is the student whose attempt it's on, whoever wrote it. Here `times_rated`
// counts nothing, but says which result its author's screen showed (see `comments.ShownResult`).
pub data Comment {
  attempt_id: Text,
  author_id: Text,
  text: Private<CommentText>,
  written_at: Moment,
  times_rated: Int = 0,
}

// Nobody but its student and the teachers can comment on an attempt.
pub fn Comment.is_from_teacher(self) -> Bool { @author_id != @text.owner }

// Whether a teacher sent this from a screen that showed its attempt's present result. A screen with
// no rating has a lower count than any result that follows it.
pub fn Comment.answers(self, rated: Attempt) -> Bool {
  @is_from_teacher() and @times_rated == rated.times_rated
}

pub data CommentIndexes {
  attempt: store.Index<Text>,
  own: store.Index<Text>,  // by attempt, those that its student wrote
  to_student: store.Index<Text>,
  to_teachers: store.Index<Moment>,
}

pub CommentIndexes is store.Indexes<Text, Comment> {
  fn add_keys(edit self, _id: Text, comment: Comment) {
    @attempt.add(comment.attempt_id)
    if comment.is_from_teacher() {
      @to_student.add(comment.text.owner)
    } else {
      @own.add(comment.attempt_id)
      @to_teachers.add(comment.written_at)
    }
  }
}

pub type State {
  // By user id. Show these to others. Only teachers are shown email addresses.
  pub names: store.Table<Text, UserName> = store.Table(),
  // By user id, how often someone has been invited, given a role, disabled or enabled.
  pub account_changes: store.Table<Text, Int> = store.Table(),
  pub dishes: store.Table<Text, Dish> = store.Table(),  // by id
  pub attempts: store.Table<Text, Attempt, store.InMemory, AttemptIndexes> = store.Table(),
  pub comments: store.Table<Text, Comment, store.InMemory, CommentIndexes> = store.Table(),
}

pub State is store.Tables

pub fn State.has_attempts(self, dish_id: Str) -> Bool {
  @attempts.count_by(it => it.dish, dish_id) > 0
}

pub fn State.has_copies(self, attempt_id: Str) -> Bool {
  @attempts.count_by(it => it.source, attempt_id) > 0
}

pub fn State.copy_ids(self, attempt_id: Str) -> List<Text> {
  claim every id: Text {
    result.has(id) == (@attempts.row(id)?.origin.source_id == attempt_id)
  }

  @attempts.all_with_key(it => it.source, attempt_id).keys()
}

pub fn State.attempt_count(self, dish_id: Str, student_id: Str) -> Int {
  @attempts.count_by(it => it.notebook, (dish_id, student_id))
}

pub fn State.comment_count(self, attempt_id: Str) -> Int {
  claim result == @thread_size(attempt_id)

  @comments.count_by(it => it.attempt, attempt_id)
}

pub fn State.attempt_ids(self, dish_id: Str, student_id: Str) -> List<Text> {
  @attempts.all_with_key(it => it.notebook, (dish_id, student_id)).keys()
}

// How many comments a student has written in their own notebook, over all of its attempts.
pub fn State.own_comment_count(self, dish_id: Str, student_id: Str) -> Int {
  claim result == @own_comments_in(dish_id, student_id)

  @attempt_ids(dish_id, student_id).sum(id => @comments.count_by(it => it.own, id))
}

pub const database = saved_state.Database<State>.new()

// Users sign in with an email address that they've shown is theirs. Their session is in a cookie.
pub const store_options: saved_state.Options = saved_state.Options {
  members: members.Options {
    token_transport: :cookie,
    names: :confirmed_emails,
    // So that an admin who leaves can be removed by another. Any admin can then demote or disable
    // the rest.
    top_role: Role.admin.rank(),
  },
}

pub State is saved_state.Stored {
  keeps_members = true
  keeps_jobs = true
  staff_role = Role.teacher.rank()  // The lowest rank for an export that takes `Staff`.

  // This runs after every change, whichever mutation, job or sign-up made it. If a rule is broken,
  // nothing is saved. Each `proved require` has `stet prove` show that no mutation can break one.
  fn rules(before: State, after: State, edit tx: saved_state.Tx) {
    // A new table won't compile until it's listed here, which is a reminder to give it a rule.
    State { names, account_changes, dishes, attempts: _, comments: _ } = after
    is_teacher = tx.role >= Role.teacher.rank()

    only_own_name = names.all_changes(before.names, (member_id, _, _) => member_id == tx.user_id)
    tx.guard_rule("only a teacher can set someone else's name", only_own_name or is_teacher)

    only_staff = account_changes.all_changes(before.account_changes, (_, _, _) => is_teacher)
    tx.guard_rule("only a teacher can record a change to an account", only_staff)

    only_teachers = dishes.all_changes(before.dishes, (_, _, _) => is_teacher)
    kept_dishes = tx.keeps_rule("only a teacher can change a dish", only_teachers)
    proved require kept_dishes

    kept_variables = tx.keeps_rule(
      "a dish that has attempts keeps its variables, and isn't deleted or hidden",
      rule_checks.dishes_in_use_stay(before, after),
    )
    proved require kept_variables

    kept_notebooks = tx.keeps_rule(
      "nobody changes someone else's notebook",
      rule_checks.attempts_are_own(before, after, tx.user_id),
    )
    proved require kept_notebooks

    kept_sources = tx.keeps_rule(
      "an attempt is a copy of the starting recipe, or of the same student's attempt at that dish",
      rule_checks.copies_are_own(before, after),
    )
    proved require kept_sources

    kept_origins = tx.keeps_rule(
      "an attempt's origin never changes, and one that's been copied isn't deleted",
      rule_checks.origins_stay(before, after),
    )
    proved require kept_origins

    kept_closed = tx.keeps_rule(
      "attempts only change while their dish is open",
      rule_checks.cooked_dishes_are_open(before, after),
    )
    proved require kept_closed

    kept_options = tx.keeps_rule(
      "an attempt has one of the teacher's options for each variable",
      rule_checks.choices_are_options(before, after),
    )
    proved require kept_options

    kept_commenters = tx.keeps_rule(
      "only a teacher or its student comments on an attempt, in their own name",
      rule_checks.commenters_belong(before, after, tx.user_id, is_teacher),
    )
    proved require kept_commenters

    kept_comments = tx.keeps_rule(
      "a comment isn't edited, and is only deleted by its author or with its attempt",
      rule_checks.comments_stay(before, after, tx.user_id),
    )
    proved require kept_comments

    kept_counts = tx.keeps_rule(
      "an attempt counts its fresh ratings",
      rule_checks.ratings_are_counted(before, after),
    )
    proved require kept_counts

    // This rule only follows if the rows were valid before, which `keeps_rule` has no way to say.
    // So the `if` does by hand what that does for the others. It leaves a change out of the proof
    // if it skips proofs, as the tests that break a rule on purpose do. No mutation does.
    is_unanswered = rule_checks.fresh_results_wait(before, after)
    tx.guard_rule("no comment from before a rating answers it", is_unanswered)
    if not tx.skips_proof {
      proved require if before.is_valid() { is_unanswered }
    }

    kept_names = tx.keeps_rule(
      "no two variables have the same name, and nor do two options of one",
      rule_checks.names_differ(before, after),
    )
    proved require kept_names

    kept_numbers = tx.keeps_rule(
      "an attempt's number is one more than the highest in its notebook",
      rule_checks.numbers_follow_on(before, after),
    )
    proved require kept_numbers

    kept_limits = tx.keeps_rule(
      "a notebook holds 100 attempts, and an attempt 200 comments",
      rule_checks.limits_hold(before, after),
    )
    proved require kept_limits

    kept_quota = tx.keeps_rule(
      "nobody adds a comment to their own notebook once it holds 200 of their own",
      rule_checks.own_comments_fit(before, after),
    )
    proved require kept_quota
  }

  // What has to be true of all the rows. These are proved and run after every change too, and a new
  // release only starts if the rows that it finds keep them.
  fn invariants(before: State, after: State, edit checks: saved_state.Checks) {
    kept_threads = checks.keeps_rule(
      "a comment's attempt exists, and is its owner's",
      rule_checks.comments_have_attempts(before, after),
    )
    proved require kept_threads

    kept_order = checks.keeps_rule(
      "no comment is on a rating that's still to come",
      rule_checks.comments_follow_ratings(before, after),
    )
    proved require kept_order

    kept_homes = checks.keeps_rule(
      "an attempt's dish exists, and isn't a draft",
      rule_checks.attempts_have_dishes(before, after),
    )
    proved require kept_homes

    proved require if before.is_valid() and checks.have_passed() { after.is_valid() }
  }
}
