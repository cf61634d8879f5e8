// What a notebook's experiments say about each change.
part effects_proofs

import ./entry { Entry }
import ./experiments { Experiment }

// One experiment, with the options and the ratings on each side of it.
pub data Change {
  experiment: Experiment,
  from_option: Size,
  to_option: Size,
  from_rating: Int,
  to_rating: Int,
}

pub fn Change.gain(self) -> Int { @to_rating - @from_rating }

// How many points one of its two options is ahead by.
fn Change.lead_of(self, option: Size) -> Int {
  if @to_option == option { @gain() } else { -@gain() }
}

// What each of the notebook's experiments did.
pub fn changes(entries: [Entry]) -> List<Change> {
  claim result.map(it => it.experiment) == experiments.find(entries)
  claim every change in result {
    Experiment { variable, earlier, later } = change.experiment
    entries[earlier].choices[variable] == change.from_option
      and entries[later].choices[variable] == change.to_option
      and entries[earlier].rating == change.from_rating
      and entries[later].rating == change.to_rating
  }

  experiments.find(entries).map(experiment => {
    (earlier, later) = (entries[experiment.earlier], entries[experiment.later])
    Change {
      experiment,
      from_option: earlier.choices[experiment.variable],
      to_option: later.choices[experiment.variable],
      from_rating: earlier.rating else panic("an experiment's attempts are rated"),
      to_rating: later.rating else panic("an experiment's attempts are rated"),
    }
  })
}

// Two options of one variable. `first` is the one that the teacher lists first.
pub data Matchup { variable: Size, first: Size, second: Size }

pub fn Matchup.order(self) -> (Size, Size, Size) { (@variable, @first, @second) }

fn Change.matchup(self) -> Matchup {
  Matchup {
    variable: @experiment.variable,
    first: min(@from_option, @to_option),
    second: max(@from_option, @to_option),
  }
}

// All the experiments between two options, whichever way round they were cooked.
pub data Effect { matchup: Matchup, changes: List<Change> }

// How many points the second option is ahead by, over all of the experiments.
pub fn Effect.lead(self) -> Int { @changes.sum(it => it.lead_of(@matchup.second)) }

// How many of the experiments favor each option, and how many tie.
pub data Split { for_first: Int, ties: Int, for_second: Int }

pub fn Effect.split(self) -> Split {
  Split {
    for_first: @changes.count(it => it.lead_of(@matchup.second) < 0),
    ties: @changes.count(it => it.lead_of(@matchup.second) == 0),
    for_second: @changes.count(it => it.lead_of(@matchup.second) > 0),
  }
}

pub fn Split.is_mixed(self) -> Bool { @for_first > 0 and @for_second > 0 }

// The notebook's experiments in groups, in the order of the teacher's variables and options.
pub fn effects(entries: [Entry]) -> List<Effect> {
  claim every effect in result {
    effect.changes
      == changes(entries).filter(it => is_between(entries, it.experiment, effect.matchup))
  }

  claim every effect in result { effect.lead() == margin(entries, effect.matchup) }
  claim every matchup: Matchup {
    result.any(it => it.matchup == matchup) == (between(entries, matchup).size > 0)
  }

  claim every i in 0..result.size {
    every j in 0..i { result[j].matchup != result[i].matchup }
  }

  all = changes(entries)
  groups = all.group_by(it => it.matchup())
  found = groups.map((matchup, grouped) => Effect { matchup, changes: grouped })
  prove every matchup: Matchup {
    sums_up(entries, matchup, all.filter(it => it.matchup() == matchup))
  } by {
    group_is_right(entries, matchup)
  }

  prove every effect in found {
    identical(effect.changes, all.filter(it => it.matchup() == effect.matchup))
  }

  prove every effect in found { sums_up(entries, effect.matchup, effect.changes) }
  prove every change in all { found.any(it => it.matchup == change.matchup()) }
  prove every matchup: Matchup {
    found.any(it => it.matchup == matchup) == (all.filter(it => it.matchup() == matchup).size > 0)
  }

  found.sorted_by(it => it.matchup.order())
}
