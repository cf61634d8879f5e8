import ./experiments { cooked }
import ./recipe { crepes }

test "the next step is to begin, to cook a plan, or to vary the best attempt" {
  (first, second) = (cooked([0, 0], 7), cooked([1, 0], 4))
  expect next_step([], 2) == :begin
  expect next_step([first, Entry { choices: [1, 0] }], 2) == :cook(1)
  expect next_step([first, second], 2) == :vary(1, 0)
  expect next_step([first, second, cooked([1, 1], 7)], 2) == :done(2)
}

test "whatever a student has cooked, following the advice tests one more variable each time" (
  ratings: (entry.Rating, entry.Rating, entry.Rating, entry.Rating),
  changes_flour: Bool,
) {
  variables = crepes().variables
  var entries: List<Entry> = [
    cooked([0, 0, 1], ratings.0),
    cooked([2, if changes_flour { 1 } else { 0 }, 2], 5),
  ]
  for rating in [ratings.1, ratings.2, ratings.3] {
    :vary(variable, source) = next_step(entries, 3) else break
    entries.push(cooked(varied(entries[source].choices, variables, variable), rating))
    expect experiments.tested(entries, 3)[variable]
  }

  expect next_step(entries, 3) is :done(_)
}

test "a plan is compared with every attempt, and not just its source" {
  entries = [cooked([0, 0, 0], 5), Entry { choices: [1, 1, 0] }]
  expect forecast([], [0, 0, 0]) == :baseline
  expect forecast(entries, [1, 1, 0]) == :repeat(1)
  expect forecast(entries, [2, 2, 0]) == :muddle
  expect forecast(entries, [1, 0, 0])
    == :experiment([Partner { variable: 0, position: 0 }, Partner { variable: 1, position: 1 }])
}
