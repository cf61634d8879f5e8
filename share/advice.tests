import ./experiments { cooked }
import ./keeping { only_salt }
import ./recipe { crepes, variable }
import ./versions { salted }

test "the next step is to begin, to cook a plan, or to vary the best attempt" {
  (first, second, variables) = (cooked([0, 0], 7), cooked([1, 0], 4), crepes().variables[..2])
  expect next_step([], variables) == :begin
  expect next_step([first, Entry { choices: [1, 0] }], variables) == :cook(1)
  expect next_step([first, second], variables) == :vary(1, 0)
  expect next_step([first, second, cooked([1, 1], 7)], variables)
    == :try_option(Setting { variable: 0, option: 2 }, 2)
}

test "a full notebook is told so, unless it has a plan to cook or a recipe to keep" {
  padding = List.filled(96, cooked([0], 1))
  start = padding + salted([(1, 9), (1, 9), (0, 1)])
  expect next_step(start, only_salt()) == :try_option(Setting { variable: 0, option: 2 }, 97)
  expect next_step(start + salted([(0, 1)]), only_salt()) == :full
  expect next_step(start + salted([(2, 10)]), only_salt()) == :full
  expect next_step(start + salted([(2, 1)]), only_salt()) == :keep(97)
  expect next_step(start + [Entry { choices: [2] }], only_salt()) == :cook(99)
}

test "a variable moves to the wanted option, or else to its next, wrapping round" {
  heats = [none, some(Size(0)), some(1), some(2), some(3)].map(
    wanted => varied([0, 0, 2], crepes().variables, 2, wanted: wanted)[2]
  )
  expect heats == [0, 0, 1, 0, 0]
}

type OptionCount = Int where 2 <= it <= 6
type Shape = List<OptionCount> where 1 <= it.size <= 6
type History = List<([u8; 6], entry.Rating?)> where it.size <= 12
type Tastes = List<entry.Rating> where it.size >= 1

test "at any dish, and from any start, following the advice ends in a recipe to keep" (
  shape: Shape,
  history: History,
  tastes: Tastes,
) {
  variables = shape.map(count => variable(1, "Any", List.filled(count, "Option")))
  var entries = history.map(((picks, rating)) => Entry {
    choices: List.filled_by(shape.size, i => Size(Int(picks[i]) % shape[i])),
    rating,
  })

  for turn in 0..max_attempts {
    (rating, left) = (tastes[turn % tastes.size], experiments.untried(entries, variables))
    step = next_step(entries, variables)
    match step {
      :begin => entries.push(cooked(entry.starting_choices(variables), rating))
      :cook(plan) => entries[plan].rating = rating
      :vary(at, source) =>
        entries.push(cooked(varied(entries[source].choices, variables, at), rating))
      :try_option(it, source) => {
        choices = varied(entries[source].choices, variables, it.variable, wanted: it.option)
        entries.push(cooked(choices, rating))
        expect it == left[0] and not experiments.untried(entries, variables).has(it)
      }
      :cook_again(source) => entries.push(cooked(entries[source].choices, rating))
      :keep(_) | :full => break
    }

    if step is :vary(_, _) {
      expect experiments.untried(entries, variables).size < left.size
    }
  }

  expect keeping.summarize(entries, variables).recipe_to_keep() is not none
}

test "whatever a student has cooked, following the advice tests one more variable each time" (
  ratings: (entry.Rating, entry.Rating, entry.Rating, entry.Rating),
  changes_flour: Bool,
) {
  variables = crepes().variables
  var entries: List<Entry> = [
    cooked([0, 0, 1], ratings.0),
    cooked([2, if changes_flour { 1 } else { 0 }, 2], 5),
  ]
  for rating in [ratings.1, ratings.2, ratings.3] {
    :vary(variable, source) = next_step(entries, variables) else break
    entries.push(cooked(varied(entries[source].choices, variables, variable), rating))
    expect experiments.tested(entries, 3)[variable]
  }

  expect not experiments.tested(entries, 3).has(false)
}

test "a plan is compared with every attempt, and not just its source" {
  entries = [cooked([0, 0, 0], 5), Entry { choices: [1, 1, 0] }]
  expect forecast([], [0, 0, 0]) == :baseline
  expect forecast(entries, [1, 1, 0]) == :repeat(1)
  expect forecast(entries, [2, 2, 0]) == :muddle
  expect forecast(entries, [1, 0, 0])
    == :experiment([Partner { variable: 0, position: 0 }, Partner { variable: 1, position: 1 }])
}
