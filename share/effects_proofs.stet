// What it means for one option to have beaten another, and the proof that `effects` says just that.
part of effects

// Whether an experiment is between these two options, whichever way round it was cooked.
pub spec fn is_between(entries: [Entry], experiment: Experiment, matchup: Matchup) -> Bool {
  one = entries[experiment.earlier].choices[experiment.variable]
  other = entries[experiment.later].choices[experiment.variable]
  experiment.variable == matchup.variable
    and matchup.first < matchup.second
    and ((one, other) == (matchup.first, matchup.second)
      or (other, one) == (matchup.first, matchup.second))
}

// The rating that an option got in an experiment.
spec fn rating_of(entries: [Entry], experiment: Experiment, option: Size) -> Int {
  (earlier, later) = (entries[experiment.earlier], entries[experiment.later])
  (if earlier.choices[experiment.variable] == option { earlier.rating } else { later.rating })
    else 0
}

pub spec fn between(entries: [Entry], matchup: Matchup) -> List<Experiment> {
  experiments.find(entries).filter(it => is_between(entries, it, matchup))
}

// How many more points the second option got than the first, in all the experiments between them.
pub spec fn margin(entries: [Entry], matchup: Matchup) -> Int {
  between(entries, matchup)
    .sum(it => rating_of(entries, it, matchup.second) - rating_of(entries, it, matchup.first))
}

spec fn sums_up(entries: [Entry], matchup: Matchup, group: [Change]) -> Bool {
  identical(group, changes(entries).filter(it => is_between(entries, it.experiment, matchup)))
    and group.size == between(entries, matchup).size
    and group.sum(it => if it.to_option == matchup.second { it.gain() } else { -it.gain() })
      == margin(entries, matchup)
}

proof fn group_is_right(entries: [Entry], matchup: Matchup) {
  spec all = changes(entries)
  spec group = all.filter(it => it.matchup() == matchup)
  claim sums_up(entries, matchup, group)

  filter_same(all, it => it.matchup() == matchup, it => is_between(entries, it.experiment, matchup))
  prove identical(group.map(it => it.experiment), between(entries, matchup))
}

// The harm to rule out is that an option is said to have won when the student never preferred it.
pub proof fn no_win_without_a_higher_rating(entries: [Entry], effect: Effect) {
  require effects(entries).has(effect)

  spec matchup = effect.matchup
  claim if effect.lead() > 0 {
    was_rated_above(entries, matchup.variable, matchup.second, matchup.first)
  }

  claim if effect.lead() < 0 {
    was_rated_above(entries, matchup.variable, matchup.first, matchup.second)
  }

  spec found = between(entries, matchup)
  prove effect.lead() == margin(entries, matchup)

  prove every it in found {
    if rating_of(entries, it, matchup.second) > rating_of(entries, it, matchup.first) {
      was_rated_above(entries, matchup.variable, matchup.second, matchup.first)
    }
  }

  prove every it in found {
    if rating_of(entries, it, matchup.second) < rating_of(entries, it, matchup.first) {
      was_rated_above(entries, matchup.variable, matchup.first, matchup.second)
    }
  }
}

spec fn was_rated_above(entries: [Entry], variable: Size, winner: Size, loser: Size) -> Bool {
  any better in entries {
    any worse in entries {
      experiments.differ_only_in(better.choices, worse.choices, variable)
        and better.choices[variable] == winner
        and worse.choices[variable] == loser
        and better.rating is some(high)
        and worse.rating is some(low)
        and high > low
    }
  }
}

// How many more points the second option got than the first, in one experiment.
spec fn gap_in(entries: [Entry], experiment: Experiment, matchup: Matchup) -> Int {
  rating_of(entries, experiment, matchup.second) - rating_of(entries, experiment, matchup.first)
}

// Each of the notebook's experiments between the two is counted once, for the one it rated higher.
pub proof fn splits_are_right(entries: [Entry], effect: Effect) {
  require effects(entries).has(effect)

  spec found = between(entries, effect.matchup)
  spec split = effect.split()
  claim split.for_first == found.count(it => gap_in(entries, it, effect.matchup) < 0)
  claim split.ties == found.count(it => gap_in(entries, it, effect.matchup) == 0)
  claim split.for_second == found.count(it => gap_in(entries, it, effect.matchup) > 0)

  prove identical(effect.changes.map(it => it.experiment), found) by {
    group_is_right(entries, effect.matchup)
  }

  prove every it in effect.changes {
    it.lead_of(effect.matchup.second) == gap_in(entries, it.experiment, effect.matchup)
  }
}
