// What's on the first screen: each dish with how far along it is, and what's new.
import calls { CallError }
import server/backend { User }
import server/members { Members }
import ../share/experiments
import ../share/recipe { Stage }
import ./access
import ./account
import ./comments { Comment }
import ./state { database, Dish, State }
import ./ticks

pub data ClassProgress { started: Int, finished: Int }

// `tested` is the user's own progress. Only a teacher gets the class's, and only while the dish is
// open, so that this screen doesn't get slower with each dish that the course has finished.
pub data DishCard {
  key id: Text,
  title: Text,
  goal: Text,
  stage: Stage,
  variable_names: List<Text>,
  tested: List<Bool>,
  has_started: Bool,
  class: ClassProgress?,
}

pub spec fn is_right(card: DishCard, db: State, accounts: Members, user: User) -> Bool {
  db.dishes.row(card.id) is some(dish)
    and (card.title, card.goal, card.stage) == (dish.recipe.title, dish.recipe.goal, dish.stage)
    and card.variable_names == dish.recipe.variables.map(it => it.name)
    and ticks.are_right(card.tested, db, card.id, user.id)
    and card.has_started == db.has_started(card.id, user.id)
    and (card.class is not none) == (access.teaches(user) and card.stage == :open)
    and if card.class is some(progress) { counts_the_class(progress, db, accounts, card.id) }
}

spec fn counts_the_class(
  progress: ClassProgress,
  db: State,
  accounts: Members,
  dish_id: Str,
) -> Bool {
  any class: List<Text> {
    db.is_class(accounts, dish_id, class)
      and progress.started == class.size
      and progress.finished == class.count(id => ticks.has_tested_all(db, dish_id, id))
  }
}

// A query that takes `db` can't read the accounts, so the two here fetch both.
export query dishes(user: User) -> List<DishCard> {
  claim before cards_for(reader, db, accounts) {
    identical(reader, user) and state.were_just_fetched(db, accounts)
  }

  claim if succeeds { last cards_for returned reply and identical(reply, result) }
  claim if fails {
    fails CallError(refusal) and any cards_for failed reason { identical(reason, refusal) }
  }

  cards_for(user, database.state(), database.members())
}

pub fn cards_for(user: User, db: State, accounts: Members) -> List<DishCard> {
  claim if db.names.has(user.id) and (db.cooks_have_names() or not access.teaches(user)) {
    succeeds
  }

  claim if succeeds {
    every card in result { is_right(card, db, accounts, user) }
  }

  claim if succeeds {
    result.map(it => it.id) == access.dishes_for(db, user).reversed().map(row => row.0)
  }

  access.dishes(db, user).map(((id, dish)) => card_for(db, accounts, user, id, dish))
}

fn card_for(db: State, accounts: Members, user: User, id: Str, dish: Dish) -> DishCard {
  proved require identical(db.dishes.row(id), some(dish))
  claim if db.names.has(user.id) and (db.cooks_have_names() or not access.teaches(user)) {
    succeeds
  }

  claim if succeeds { result.id == id and is_right(result, db, accounts, user) }

  DishCard {
    id,
    title: dish.recipe.title,
    goal: dish.recipe.goal,
    stage: dish.stage,
    variable_names: dish.recipe.variables.map(it => it.name),
    tested: tested_by(db, user, id, dish, user.id),
    has_started: not access.notebook(db, user, id, user.id).is_empty(),
    class: class_progress(db, accounts, user, id, dish),
  }
}

fn tested_by(db: State, user: User, dish_id: Str, dish: Dish, student_id: Str) -> List<Bool> {
  proved require identical(db.dishes.row(dish_id), some(dish))
  claim succeeds == (access.reads_for(user, student_id) and db.names.has(student_id))
  claim if succeeds { ticks.are_right(result, db, dish_id, student_id) }

  rows = access.notebook(db, user, dish_id, student_id)
  entries = rows.map(((_, it)) => access.unwrap(user, it.entry))
  prove identical(entries, db.written_in(dish_id, student_id))
  proof ticks.notebook_has_the_evidence(db, dish_id, student_id)
  experiments.tested(entries, dish.recipe.variables.size)
}

fn class_progress(
  db: State,
  accounts: Members,
  user: User,
  dish_id: Str,
  dish: Dish,
) -> ClassProgress? {
  proved require identical(db.dishes.row(dish_id), some(dish))
  claim if succeeds {
    (result is not none) == (access.teaches(user) and dish.stage == :open)
  }

  claim if succeeds and result is some(progress) {
    counts_the_class(progress, db, accounts, dish_id)
  }

  if not access.is_teacher(user) or dish.stage != :open { return none }
  class = access.cooks(db, accounts, user, dish_id)
  var finished = 0
  for student_id in class {
    if not tested_by(db, user, dish_id, dish, student_id).has(false) { finished += 1 }
  }

  ClassProgress { started: class.size, finished }
}

// Enough to name an attempt, and to link to it.
pub data AttemptLink { id: Text, number: Int, student_name: Text, dish_title: Text }

pub data NewComment { attempt: AttemptLink, comment: Comment }
pub data NewResult { attempt: AttemptLink, rating: Int, notes: Text }

// Each list has the newest first. `results` are those that no teacher has answered yet.
pub data News { comments: List<NewComment>, results: List<NewResult> }

const news_size = 8

export query news(user: User) -> News {
  claim before news_for(reader, db, accounts) {
    identical(reader, user) and state.were_just_fetched(db, accounts)
  }

  claim if succeeds { last news_for returned reply and identical(reply, result) }
  claim if fails {
    fails CallError(refusal) and any news_for failed reason { identical(reason, refusal) }
  }

  news_for(user, database.state(), database.members())
}

pub fn news_for(user: User, db: State, accounts: Members) -> News {
  claim if db.is_valid() { succeeds }
  claim if succeeds {
    every it in result.comments {
      db.comments.row(it.comment.id) is some(row)
        and access.is_written_to(user, row)
        and access.is_in_listed_notebook(accounts, user, row)
        and comments.is_as_saved(it.comment, db)
    }
  }

  claim if succeeds and not access.teaches(user) {
    any rows: List<(Text, state.Comment)> {
      access.are_newest(rows, db, user, 8)
        and result.comments.map(it => it.comment.id) == rows.map(row => row.0)
    }
  }

  claim if succeeds {
    every it in result.results {
      db.attempts.row(it.attempt.id) is some(row)
        and access.is_awaiting(db, accounts, user, it.attempt.id, row)
        and row.written().rating == it.rating
        and row.written().notes == it.notes
    }
  }

  latest = access.latest_comments(db, accounts, user, news_size)

  // Each comment is shown with a link to its attempt, which mustn't be refused.
  prove if db.is_valid() {
    every row in latest { access.sees_attempt(db, user, row.1.attempt_id) }
  }

  News {
    comments: latest.map(((id, saved)) => NewComment {
      attempt: link_to(db, user, saved.attempt_id),
      comment: comments.shown(db, user, id, saved),
    }),
    results: access.awaiting_comment(db, accounts, user, news_size).map(((id, saved)) => {
      entry = access.unwrap(user, saved.entry)
      rating = entry.rating else panic("only rated attempts are in that index")
      NewResult { attempt: link_to(db, user, id), rating, notes: entry.notes }
    }),
  }
}

fn link_to(db: State, user: User, attempt_id: Str) -> AttemptLink {
  claim if db.is_valid() and access.sees_attempt(db, user, attempt_id) { succeeds }

  origin = access.attempt(db, user, attempt_id).origin
  AttemptLink {
    id: attempt_id,
    number: origin.number,
    student_name: account.name_of(db, origin.student_id),
    dish_title: access.dish(db, user, origin.dish_id).recipe.title,
  }
}
