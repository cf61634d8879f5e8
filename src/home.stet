// The first screen's dishes, each with how far along it is. Its two lists are in home_news.stet.
part home_news

import calls { CallError }
import server/backend { User }
import server/members { Members }
import ../share/experiments
import ../share/recipe { Stage }
import ./access
import ./account
import ./comments
import ./state { Attempt, Comment, Dish, State, database }
import ./ticks

pub data ClassProgress { started: Int, finished: Int }

// `tested` is the user's own progress. Only a teacher gets the class's, and only while the dish is
// open, so that this screen doesn't get slower with each dish that the course has finished.
pub data DishCard {
  key id: Text,
  title: Text,
  goal: Text,
  stage: Stage,
  variable_names: List<Text>,
  tested: List<Bool>,
  has_started: Bool,
  class: ClassProgress?,
}

pub spec fn is_right(card: DishCard, db: State, accounts: Members, user: User) -> Bool {
  db.dishes.row(card.id) is some(dish)
    and (card.title, card.goal, card.stage) == (dish.recipe.title, dish.recipe.goal, dish.stage)
    and card.variable_names == dish.recipe.variables.map(it => it.name)
    and ticks.are_right(card.tested, db, card.id, user.id)
    and card.has_started == db.has_started(card.id, user.id)
    and (card.class is not none) == (access.teaches(user) and card.stage == :open)
    and if card.class is some(progress) { counts_the_class(progress, db, accounts, card.id) }
}

spec fn counts_the_class(
  progress: ClassProgress,
  db: State,
  accounts: Members,
  dish_id: Str,
) -> Bool {
  any class: List<Text> {
    db.is_class(accounts, dish_id, class)
      and progress.started == class.size
      and progress.finished == class.count(id => ticks.has_tested_all(db, dish_id, id))
  }
}

// A query that takes `db` can't read the accounts, so this one and `news` fetch both.
export query dishes(user: User) -> List<DishCard> {
  claim before cards_for(reader, db, accounts) {
    identical(reader, user) and state.were_just_fetched(db, accounts)
  }

  claim if succeeds { last cards_for returned reply and identical(reply, result) }
  claim if fails {
    fails CallError(refusal) and any cards_for failed reason { identical(reason, refusal) }
  }

  cards_for(user, database.state(), database.members())
}

pub fn cards_for(user: User, db: State, accounts: Members) -> List<DishCard> {
  claim if db.names.has(user.id) and (db.cooks_have_names() or not access.teaches(user)) {
    succeeds
  }

  claim if succeeds {
    every card in result { is_right(card, db, accounts, user) }
  }

  claim if succeeds {
    result.map(it => it.id) == access.dishes_for(db, user).reversed().map(row => row.0)
  }

  access.dishes(db, user).map(((id, dish)) => card_for(db, accounts, user, id, dish))
}

fn card_for(db: State, accounts: Members, user: User, id: Str, dish: Dish) -> DishCard {
  proved require identical(db.dishes.row(id), some(dish))
  claim if db.names.has(user.id) and (db.cooks_have_names() or not access.teaches(user)) {
    succeeds
  }

  claim if succeeds { result.id == id and is_right(result, db, accounts, user) }

  DishCard {
    id,
    title: dish.recipe.title,
    goal: dish.recipe.goal,
    stage: dish.stage,
    variable_names: dish.recipe.variables.map(it => it.name),
    tested: tested_by(db, user, id, dish, user.id),
    has_started: not access.notebook(db, user, id, user.id).is_empty(),
    class: class_progress(db, accounts, user, id, dish),
  }
}

fn tested_by(db: State, user: User, dish_id: Str, dish: Dish, student_id: Str) -> List<Bool> {
  proved require identical(db.dishes.row(dish_id), some(dish))
  claim succeeds == (access.reads_for(user, student_id) and db.names.has(student_id))
  claim if succeeds { ticks.are_right(result, db, dish_id, student_id) }

  rows = access.notebook(db, user, dish_id, student_id)
  entries = rows.map(((_, it)) => access.unwrap(user, it.entry))
  prove identical(entries, db.written_in(dish_id, student_id))
  proof ticks.notebook_has_the_evidence(db, dish_id, student_id)
  experiments.tested(entries, dish.recipe.variables.size)
}

fn class_progress(
  db: State,
  accounts: Members,
  user: User,
  dish_id: Str,
  dish: Dish,
) -> ClassProgress? {
  proved require identical(db.dishes.row(dish_id), some(dish))
  claim if succeeds {
    (result is not none) == (access.teaches(user) and dish.stage == :open)
  }

  claim if succeeds and result is some(progress) {
    counts_the_class(progress, db, accounts, dish_id)
  }

  if not access.is_teacher(user) or dish.stage != :open { return none }
  class = access.cooks(db, accounts, user, dish_id)
  var finished = 0
  for student_id in class {
    if not tested_by(db, user, dish_id, dish, student_id).has(false) { finished += 1 }
  }

  ClassProgress { started: class.size, finished }
}
