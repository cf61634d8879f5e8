import ./experiments { cooked }

test "a change and its reverse are both about the same two options" {
  // Option 2 wins by 3 when it's changed away from, and loses by 1 when it's changed to.
  entries = [cooked([2, 0], 8), cooked([0, 0], 5), cooked([0, 1], 7), cooked([2, 1], 6)]
  expect effects(entries)
      .map(it => (it.matchup.order(), it.changes.map(change => change.gain()), it.lead()))
    == [((0, 0, 2), [-3, -1], 2), ((1, 0, 1), [2, -2], 0)]
}

type Small = Int where 0 <= it <= 2

test "each lead is what comparing every two attempts gives" (
  attempts: List<(Small, Small, entry.Rating?)>,
) {
  entries = attempts.map(((a, b, rating)) => Entry { choices: [a, b], rating })
  var expected = Map<Matchup, Int>()
  for (a, b, rating) in attempts {
    for (other_a, other_b, other_rating) in attempts {
      (some(own), some(other)) = (rating, other_rating) else continue
      if a < other_a and b == other_b {
        expected.get_or_insert(Matchup { variable: 0, first: a, second: other_a }, 0) += other - own
      }

      if a == other_a and b < other_b {
        expected.get_or_insert(Matchup { variable: 1, first: b, second: other_b }, 0) += other - own
      }
    }
  }

  expect Map.of(effects(entries), it => (it.matchup, it.lead())) == expected
}

test "each split is what comparing every two attempts gives" (
  attempts: List<(Small, Small, entry.Rating)>,
) {
  entries = attempts.map(((a, b, rating)) => cooked([a, b], rating))
  for effect in effects(entries).filter(it => it.matchup.variable == 0) {
    var expected = Split { for_first: 0, ties: 0, for_second: 0 }
    for (a, b, rating) in attempts {
      for (other_a, other_b, other_rating) in attempts {
        if a != effect.matchup.first or other_a != effect.matchup.second or b != other_b {
          continue
        }

        if rating > other_rating { expected.for_first += 1 }
        if rating == other_rating { expected.ties += 1 }
        if rating < other_rating { expected.for_second += 1 }
      }
    }

    expect effect.split() == expected
  }
}

test "a tie beside a win isn't mixed, and two wins that cancel out are" {
  start = [cooked([0], 5), cooked([1], 7)]
  expect not effects(start + [cooked([1], 5)])[0].split().is_mixed()
  expect effects(start + [cooked([1], 3)])[0].split().is_mixed()
}
