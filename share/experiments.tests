import ./entry { Rating }
import ./recipe { crepes }

pub fn cooked(choices: List<Size>, rating: Rating) -> Entry { Entry { choices, rating } }

test "a rating is from 1 to 10" {
  number = each(0, 1, 10, 11)
  expect (Rating.of(number) is not none) == (number is 1 | 10)
}

test "one change is an experiment, and none or two aren't" {
  start = cooked([0, 0, 1], 5)
  expect find([start, cooked([0, 1, 1], 7)]) == [Experiment { variable: 1, earlier: 0, later: 1 }]
  expect find([start, cooked([0, 0, 1], 7)]).is_empty()
  expect find([start, cooked([1, 1, 1], 7)]).is_empty()
  expect find([start]).is_empty() and find([]).is_empty()
}

test "a plan doesn't count until it's rated, and a tie does" {
  (start, plan) = (cooked([0, 0], 5), Entry { choices: [1, 0] })
  expect tested([start, plan], 2) == [false, false] and tested([plan, start], 2) == [false, false]
  expect tested([start, Entry { ..plan, rating: 5 }], 2) == [true, false]
}

test "an attempt that changed two things is rescued by one that falls between" {
  entries = [cooked([0, 0, 1], 5), cooked([1, 1, 1], 8), cooked([1, 0, 1], 6)]
  expect find(entries) == [
    Experiment { variable: 0, earlier: 0, later: 2 },
    Experiment { variable: 1, earlier: 1, later: 2 },
  ]
  expect tested(entries, 3) == [true, true, false]
}

test "changing two things again and again tests neither" {
  entries = [cooked([0, 0], 5), cooked([1, 1], 6), cooked([2, 2], 7), cooked([0, 0], 4)]
  expect tested(entries, 2) == [false, false]
}

fn untried_crepes(entries: [Entry]) -> List<(Size, Size)> {
  untried(entries, crepes().variables).map(it => (it.variable, it.option))
}

test "an option is tried by either side of an experiment on it, and not by cooking it" {
  expect untried_crepes([]) == [(0, 0), (0, 1), (0, 2), (1, 0), (1, 1), (2, 0), (2, 1), (2, 2)]

  // Plain and Medium are in the one experiment, but it isn't on them. The last is only a plan.
  entries = [
    cooked([1, 0, 1], 5),
    cooked([0, 0, 1], 6),
    cooked([2, 1, 0], 9),
    Entry { choices: [2, 0, 1] },
  ]

  expect untried_crepes(entries) == [(0, 2), (1, 0), (1, 1), (2, 0), (2, 1), (2, 2)]
}
