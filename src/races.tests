// Generated calls, alone and at the same time, against a plain model of NOTES.md's rules. The
// store's rules would hold if every call were refused, so this says exactly which are accepted.
import calls { Edit, Seen }
import concurrency_check { Timing }
import tasks
import server/scenarios { TestClient }
import ../share/entry { Entry, Rating }
import ../share/recipe { crepes }
import ./account { joined, signed_in }
import ./attempts
import ./comments
import ./dishes { Dish }
import ./helpers/actions {
  copying, no_result, open_dish, plan, seen_attempt, seen_dish, seen_plans,
}
import ./helpers/fixtures { reversed_crepes }
import ./main { play }
import ./notebooks
import ./plans { Plan }

// Ann starts with two plans, the second a copy of the first. Nobody has started the spare dish.
type Person = ann | bo | tess
type Target = first | second

// Ann's own calls have cases of their own, so that most calls are ones that might succeed.
type Step =
  | copy_recipe(Person)
  | copy(Target)
  | rate(Target, Rating)
  | delete(Target)
  | clear_plans
  | comment(Person, Target)
  | set_open(Bool)
  | close_from_old_screen
  | start_spare
  | vary_spare
  | delete_spare
  | read_notebook

data Line { number: Int, source: Target?, rating: Rating? = none, comment_count: Int = 0 }
type Answer = accepted | refused | notebook(List<Line>)

// ## The model

type Spare = untouched | started | varied | deleted
data Row { target: Target?, line: Line }

data Model {
  is_open: Bool = true,
  has_been_closed: Bool = false,
  spare: Spare = :untouched,
  rows: List<Row> = [
    Row { target: :first, line: Line { number: 1, source: none } },
    Row { target: :second, line: Line { number: 2, source: :first } },
  ],
}

fn Model.answer(edit self, step: Step) -> Answer {
  if step is :read_notebook { return :notebook(@rows.map(it => it.line)) }
  if @accepts(step) { :accepted } else { :refused }
}

// A call that edits or deletes sends what it saw at the start, so it's refused if that has changed.
fn Model.accepts(edit self, step: Step) -> Bool {
  match step {
    :copy_recipe(person) => {
      if not @is_open { return false }
      if person == :ann { @add(none) }
    }
    :copy(target) => {
      if not @is_open or @position(target) is none { return false }
      @add(target)
    }
    :rate(target, rating) => {
      at = @position(target) else return false
      if not @is_open or @rows[at].line.rating is not none { return false }
      @rows[at].line.rating = rating
    }
    :delete(target) => {
      at = @position(target) else return false
      is_as_seen = @rows[at].line.rating is none and @rows[at].line.comment_count == 0
      is_copied = @rows.any(it => it.line.source == target)
      if not @is_open or not is_as_seen or is_copied { return false }
      _ = @rows.remove(at)
    }
    :clear_plans => {
      listed = @rows.filter(it => it.target is not none)
      is_as_seen =
        listed.size == 2 and listed.all(it => it.line.rating is none and it.line.comment_count == 0)
      is_copied_since = @rows.any(it => it.target is none and it.line.source is not none)
      if not @is_open or not is_as_seen or is_copied_since { return false }
      @rows.retain(it => it.target is none)
    }
    :comment(person, target) => {
      at = @position(target) else return false
      if person == :bo { return false }
      @rows[at].line.comment_count += 1
    }
    :set_open(is_open) => {
      if @is_open == is_open { return false }
      (@is_open, @has_been_closed) = (is_open, true)
    }
    :close_from_old_screen => {
      if @has_been_closed { return false }
      (@is_open, @has_been_closed) = (false, true)
    }
    :start_spare => {
      if @spare is :varied | :deleted { return false }
      @spare = :started
    }
    :vary_spare | :delete_spare => {
      if @spare != :untouched { return false }
      @spare = if step is :vary_spare { :varied } else { :deleted }
    }
    :read_notebook => {}
  }

  true
}

fn Model.position(self, target: Target) -> Size? { @rows.find_where(it => it.target == target) }

fn Model.add(edit self, source: Target?) {
  number = (@rows.last()?.line.number else 0) + 1
  @rows.push(Row { target: none, line: Line { number, source } })
}

// ## The server

data Course {
  people: List<TestClient>,
  dish: Dish,
  spare: Dish,
  targets: List<notebooks.Attempt>,
  listed: List<Plan>,
}

fn set_up() -> Course {
  (ann, bo, tess) = (joined("ann"), joined("bo"), signed_in("admin"))
  (dish_id, spare_id) = (open_dish(tess), open_dish(tess))
  first = plan(ann, dish_id, [0, 0, 1])
  second = plan(ann, dish_id, [1, 0, 1], source_id: first)
  targets = [first, second].map(id => seen_attempt(ann, id).value)
  (dish, spare) = (seen_dish(tess, dish_id).value, seen_dish(tess, spare_id).value)
  Course { people: [ann, bo, tess], dish, spare, targets, listed: seen_plans(ann, dish_id).value }
}

fn Course.answer(self, step: Step) -> Answer {
  (ann, tess) = (@people[Int(Person.ann)], @people[Int(Person.tess)])
  reply = match step {
    :copy_recipe(person) => @people[Int(person)].post_call(copying(@dish.id, [0, 0, 1]))
    :copy(target) =>
      ann.post_call(copying(@dish.id, [2, 0, 1], source_id: @targets[Int(target)].id))
    :rate(target, rating) => {
      seen = @targets[Int(target)]
      ann.post_call(Server.attempts.update(seen.id, Edit.of(seen.entry, Entry {
        ..seen.entry,
        rating,
      })))
    }
    :delete(target) => ann.post_call(Server.attempts.delete(Seen.of(@targets[Int(target)])))
    :clear_plans => ann.post_call(Server.plans.clear(@dish.id, Seen.of(@listed)))
    :comment(person, target) => @people[Int(person)].post_call(
      Server.comments.add(@targets[Int(target)].id, no_result, "Hello")
    )
    :set_open(is_open) => {
      latest = tess.send(Server.dishes.get(@dish.id)) catch e { panic("{e}") }
      seen = Dish { ..latest, stage: if is_open { :closed } else { :open } }
      tess.post_call(Server.dishes.set_open(Seen.of(seen), is_open))
    }
    :close_from_old_screen => tess.post_call(Server.dishes.set_open(Seen.of(@dish), false))
    :start_spare => ann.post_call(copying(@spare.id, [0, 0, 1]))
    :vary_spare =>
      tess.post_call(Server.dishes.update(@spare.id, Edit.of(crepes(), reversed_crepes())))
    :delete_spare => tess.post_call(Server.dishes.delete(Seen.of(@spare)))
    :read_notebook => return :notebook(@lines())
  }

  // A 500 would mean that a rule had to stop the change, since the mutation didn't.
  expect reply.status() < 500
  if reply.status() < 300 { :accepted } else { :refused }
}

fn Course.lines(self) -> List<Line> {
  notebook = @people[Int(Person.ann)].send(Server.notebooks.mine(@dish.id)) catch e { panic("{e}") }
  notebook.attempts.map(it => Line {
    number: it.number,
    source: Target.all.first_where(target => it.source_id == @targets[Int(target)].id),
    rating: it.entry.rating,
    comment_count: it.comment_count,
  })
}

type Steps = List<Step> where it.size <= 20

test "the server accepts just the calls that the model does" (steps: Steps) with scenarios {
  set_time_limit(5m)
  play(() => {
    course = set_up()
    var model = Model {}
    for step in steps + [:read_notebook] { expect course.answer(step) == model.answer(step) }
  })
}

test "calls that race get the answers that they would one at a time" (callers: [(Step, Step); 4])
    with scenarios {
  set_time_limit(5m)
  play(() => {
    course = set_up()
    pace = Timing { gaps: [0s, 0s, 1ms, 5ms] }
    var made = tasks.map(callers, ((one, two)) => {
      [one, two].map(step => concurrency_check.call(step, pace, it => course.answer(it)))
    })

    made.push([concurrency_check.call(Step.read_notebook, pace, it => course.answer(it))])
    history = concurrency_check.merge(made)
    expect history.all(call => call.result is not none)
    expect concurrency_check.find_violation(Model {}, history, (model, call) => {
      call.result == model.answer(call.request)
    }) is none
  })
}
