// The words that claims use for the saved rows. None of this is built into the server.
part of state

// Lets a claim say what's in an attempt or a comment. No code can call these, and the Reader always
// fits.
pub spec fn Attempt.written(self) -> Entry {
  @entry.read(private_rows.read_as(@entry.owner)) else Entry { choices: [] }
}

pub spec fn Comment.said(self) -> Text { @text.read(private_rows.read_as(@text.owner)) else "" }

// What claims mean by a notebook: every one of this student's attempts at this dish, in the order
// of their ids, which is oldest first. It uses no index, so a slip in `add_keys` breaks the proofs.
pub spec fn State.notebook(self, dish_id: Str, student_id: Str) -> List<(Text, Attempt)> {
  @attempts.entries()
    .filter(row => row.1.origin.dish_id == dish_id and row.1.origin.student_id == student_id)
}

pub spec fn State.written_in(self, dish_id: Str, student_id: Str) -> List<Entry> {
  @notebook(dish_id, student_id).map(row => row.1.written())
}

// Likewise every comment on an attempt, oldest first.
pub spec fn State.thread(self, attempt_id: Str) -> List<(Text, Comment)> {
  @comments.entries().filter(row => row.1.attempt_id == attempt_id)
}

// The store's `count_by` only promises to count this far (stet doc STORE-PROOFS), so the counts
// below stop there too, or they couldn't be proved equal to it. No table comes near it.
const max_count = 1 << 50

pub spec fn State.thread_size(self, attempt_id: Str) -> Int {
  min(@comments.rows_with(it => it.attempt, attempt_id).size(), max_count)
}

// How many comments a student has written on an attempt of theirs, and in a whole notebook.
pub spec fn State.own_comments_on(self, attempt_id: Str) -> Int {
  min(@comments.rows_with(it => it.own, attempt_id).size(), max_count)
}

pub spec fn State.own_comments_in(self, dish_id: Str, student_id: Str) -> Int {
  @attempt_ids(dish_id, student_id).sum(id => @own_comments_on(id))
}

// The number of the attempt with this id, if it's in this notebook.
pub spec fn State.number_in(self, dish_id: Str, student_id: Str, id: Str) -> Int? {
  origin = (try @attempts.row(id)).origin
  if origin.dish_id == dish_id and origin.student_id == student_id { origin.number } else { none }
}

pub spec fn State.has_started(self, dish_id: Str, student_id: Str) -> Bool {
  any id: Text { @number_in(dish_id, student_id, id) is not none }
}

// Whether these are just the people who have started a dish and aren't disabled, once each.
pub spec fn State.is_class(self, accounts: members.Members, dish_id: Str, ids: [Text]) -> Bool {
  (every id: Text {
    ids.has(id) == (@has_started(dish_id, id) and accounts.get(id)?.disabled != true)
  })
    and every i in 0..ids.size {
      every j in 0..i { ids[j] != ids[i] }
    }
}

// These are the rows and the accounts that the store last gave to this call.
pub spec fn were_just_fetched(db: State, accounts: members.Members) -> Bool {
  (last saved_state.Database<State>.state returned rows and identical(rows.value, db))
    and (last saved_state.Database<State>.members returned people
      and identical(people.value, accounts))
}

// Every account has a name. Nothing proves that, so the claims that need it say so.
pub spec fn State.cooks_have_names(self) -> Bool {
  every id: Text {
    if @attempts.row(id) is some(saved) { @names.row(saved.origin.student_id) is not none }
  }
}

// No row points to one that's missing, to one that its reader can't see, or to a later rating.
pub spec fn State.is_valid(self) -> Bool {
  (every id: Text {
    if @comments.row(id) is some(comment) {
      @attempts.row(comment.attempt_id) is some(attempt)
        and attempt.origin.student_id == comment.text.owner
        and comment.times_rated <= attempt.times_rated
    }
  })
    and every id: Text {
      if @attempts.row(id) is some(attempt) {
        @dishes.row(attempt.origin.dish_id) is some(dish) and dish.stage != :draft
      }
    }
}

pub proof fn new_state_is_valid() { claim State {}.is_valid() }
