// What a notebook's experiments say about each change.
import ./entry { Entry }
import ./experiments { Experiment }

// One experiment, with the options and the ratings on each side of it.
pub data Change {
  experiment: Experiment,
  from_option: Size,
  to_option: Size,
  from_rating: Int,
  to_rating: Int,
}

pub fn Change.gain(self) -> Int { @to_rating - @from_rating }

// What each of the notebook's experiments did.
pub fn changes(entries: [Entry]) -> List<Change> {
  claim result.map(it => it.experiment) == experiments.find(entries)
  claim every change in result {
    Experiment { variable, earlier, later } = change.experiment
    entries[earlier].choices[variable] == change.from_option
      and entries[later].choices[variable] == change.to_option
      and entries[earlier].rating == change.from_rating
      and entries[later].rating == change.to_rating
  }

  experiments.find(entries).map(experiment => {
    (earlier, later) = (entries[experiment.earlier], entries[experiment.later])
    Change {
      experiment,
      from_option: earlier.choices[experiment.variable],
      to_option: later.choices[experiment.variable],
      from_rating: earlier.rating else panic("an experiment's attempts are rated"),
      to_rating: later.rating else panic("an experiment's attempts are rated"),
    }
  })
}

// Two options of one variable. `first` is the one that the teacher lists first.
pub data Matchup { variable: Size, first: Size, second: Size }

pub fn Matchup.order(self) -> (Size, Size, Size) { (@variable, @first, @second) }

fn Change.matchup(self) -> Matchup {
  Matchup {
    variable: @experiment.variable,
    first: min(@from_option, @to_option),
    second: max(@from_option, @to_option),
  }
}

// All the experiments between two options, whichever way round they were cooked.
pub data Effect { matchup: Matchup, changes: List<Change> }

// How many points the second option is ahead by, over all of the experiments.
pub fn Effect.lead(self) -> Int {
  @changes.sum(it => if it.to_option == @matchup.second { it.gain() } else { -it.gain() })
}

// Whether an experiment is between these two options, whichever way round it was cooked.
pub spec fn is_between(entries: [Entry], experiment: Experiment, matchup: Matchup) -> Bool {
  one = entries[experiment.earlier].choices[experiment.variable]
  other = entries[experiment.later].choices[experiment.variable]
  experiment.variable == matchup.variable
    and matchup.first < matchup.second
    and ((one, other) == (matchup.first, matchup.second)
      or (other, one) == (matchup.first, matchup.second))
}

// The rating that an option got in an experiment.
spec fn rating_of(entries: [Entry], experiment: Experiment, option: Size) -> Int {
  (earlier, later) = (entries[experiment.earlier], entries[experiment.later])
  (if earlier.choices[experiment.variable] == option { earlier.rating } else { later.rating })
    else 0
}

pub spec fn between(entries: [Entry], matchup: Matchup) -> List<Experiment> {
  experiments.find(entries).filter(it => is_between(entries, it, matchup))
}

// How many more points the second option got than the first, in all the experiments between them.
pub spec fn margin(entries: [Entry], matchup: Matchup) -> Int {
  between(entries, matchup)
    .sum(it => rating_of(entries, it, matchup.second) - rating_of(entries, it, matchup.first))
}

// The notebook's experiments in groups, in the order of the teacher's variables and options.
pub fn effects(entries: [Entry]) -> List<Effect> {
  claim every effect in result {
    effect.changes
      == changes(entries).filter(it => is_between(entries, it.experiment, effect.matchup))
  }

  claim every effect in result { effect.lead() == margin(entries, effect.matchup) }
  claim every matchup: Matchup {
    result.any(it => it.matchup == matchup) == (between(entries, matchup).size > 0)
  }

  claim every i in 0..result.size {
    every j in 0..i { result[j].matchup != result[i].matchup }
  }

  all = changes(entries)
  groups = all.group_by(it => it.matchup())
  found = groups.map((matchup, grouped) => Effect { matchup, changes: grouped })
  prove every matchup: Matchup {
    sums_up(entries, matchup, all.filter(it => it.matchup() == matchup))
  } by {
    group_is_right(entries, matchup)
  }

  prove every effect in found {
    identical(effect.changes, all.filter(it => it.matchup() == effect.matchup))
  }

  prove every effect in found { sums_up(entries, effect.matchup, effect.changes) }
  prove every change in all { found.any(it => it.matchup == change.matchup()) }
  prove every matchup: Matchup {
    found.any(it => it.matchup == matchup) == (all.filter(it => it.matchup() == matchup).size > 0)
  }

  found.sorted_by(it => it.matchup.order())
}

spec fn sums_up(entries: [Entry], matchup: Matchup, group: [Change]) -> Bool {
  identical(group, changes(entries).filter(it => is_between(entries, it.experiment, matchup)))
    and group.size == between(entries, matchup).size
    and group.sum(it => if it.to_option == matchup.second { it.gain() } else { -it.gain() })
      == margin(entries, matchup)
}

proof fn group_is_right(entries: [Entry], matchup: Matchup) {
  spec all = changes(entries)
  spec group = all.filter(it => it.matchup() == matchup)
  claim sums_up(entries, matchup, group)

  prove every change in all { experiments.find(entries).has(change.experiment) }
  prove every change in all {
    (change.matchup() == matchup) == is_between(entries, change.experiment, matchup)
  }

  filter_same(all, it => it.matchup() == matchup, it => is_between(entries, it.experiment, matchup))
  prove identical(group.map(it => it.experiment), between(entries, matchup))
  prove every change in group {
    (if change.to_option == matchup.second { change.gain() } else { -change.gain() })
      == rating_of(entries, change.experiment, matchup.second)
        - rating_of(entries, change.experiment, matchup.first)
  }
}

// The harm to rule out is that an option is said to have won when the student never preferred it.
pub proof fn no_win_without_a_higher_rating(entries: [Entry], effect: Effect) {
  require effects(entries).has(effect)

  spec matchup = effect.matchup
  claim if effect.lead() > 0 {
    was_rated_above(entries, matchup.variable, matchup.second, matchup.first)
  }

  claim if effect.lead() < 0 {
    was_rated_above(entries, matchup.variable, matchup.first, matchup.second)
  }

  spec found = between(entries, matchup)
  prove effect.lead() == margin(entries, matchup)
  prove every it in found {
    is_between(entries, it, matchup)
      and experiments.is_experiment(entries, it.variable, it.earlier, it.later)
  }

  prove every it in found {
    if rating_of(entries, it, matchup.second) > rating_of(entries, it, matchup.first) {
      was_rated_above(entries, matchup.variable, matchup.second, matchup.first)
    }
  }

  prove every it in found {
    if rating_of(entries, it, matchup.second) < rating_of(entries, it, matchup.first) {
      was_rated_above(entries, matchup.variable, matchup.first, matchup.second)
    }
  }
}

spec fn was_rated_above(entries: [Entry], variable: Size, winner: Size, loser: Size) -> Bool {
  any better in entries {
    any worse in entries {
      experiments.differ_only_in(better.choices, worse.choices, variable)
        and better.choices[variable] == winner
        and worse.choices[variable] == loser
        and better.rating is some(high)
        and worse.rating is some(low)
        and high > low
    }
  }
}
