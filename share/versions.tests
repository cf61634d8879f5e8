import ./entry { Rating }
import ./experiments { cooked }

// A notebook for a dish with one variable, from each attempt's option and rating.
pub fn salted(attempts: [(Size, Rating)]) -> List<Entry> {
  attempts.map(((salt, rating)) => cooked([salt], rating))
}

test "a notebook with no rating has no best version" {
  expect best([]) is none and best([Entry { choices: [0] }]) is none
}

test "a lucky rating is averaged with its repeats, and not with its plans" {
  entries = salted([(0, 9), (1, 7), (0, 4)]) + [Entry { choices: [1] }]
  expect best(entries) == Version { choices: [1], total: 7, count: 1, latest: 1 }
}

test "a tie goes to more ratings, and then to the latest rated attempt" {
  entries = salted([(0, 7), (0, 7), (1, 8), (1, 6), (2, 7)])
  expect best(entries) == Version { choices: [1], total: 14, count: 2, latest: 3 }
  expect best(entries + [Entry { choices: [0] }]) == best(entries)
  expect best(salted([(0, 7), (1, 8), (1, 6), (0, 7)]))?.latest == 3
}

test "22/3 beats 29/4, though both are shown as 7.3" {
  (none_added, pinch) = (salted([(0, 7), (0, 7), (0, 8)]), salted([(1, 8), (1, 6), (1, 8), (1, 7)]))
  expect best(none_added)?.tenths() == 73 and best(pinch)?.tenths() == 73
  expect best(none_added + pinch) == Version { choices: [0], total: 22, count: 3, latest: 2 }
}

test "a score is shown to the nearest tenth, with a half rounded up" {
  shown = [(7, 1), (20, 3), (22, 3), (147, 20), (734, 100), (1000, 100)].map(
    ((total, count)) => Version { choices: [], total, count, latest: 0 }.tenths()
  )
  expect shown == [70, 67, 73, 74, 73, 100]
}

type Salt = Int where 0 <= it <= 2
type CloseRating = Int where 6 <= it <= 8

test "the best version is the last when they're sorted by average, ratings and age" (
  attempts: List<(Salt, CloseRating?)>,
) {
  var rated = Map<Size, List<(Size, Int)>>()
  for at, (salt, rating) in attempts {
    if rating is some(given) { rated.get_or_insert(salt, []).push((at, given)) }
  }

  ranked = rated
    .map((_, own) => (F64(own.sum(it => it.1)) / F64(own.size), own.size, own[own.size - 1].0))
    .sorted()
  entries = attempts.map(((salt, rating)) => Entry { choices: [salt], rating })
  expect best(entries).map(it => (F64(it.total) / F64(it.count), Size(it.count), it.latest))
    == ranked.last()
}
