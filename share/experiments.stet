// Finds the experiments in a notebook, which is one student's entries for one dish, oldest first.
// The server and the page both use this, so they can't disagree about what's been tested.
import ./entry { Entry }
import ./recipe { Variable }

// `earlier` and `later` are positions in the notebook, and `variable` is one in the dish.
pub data Experiment { variable: Size, earlier: Size, later: Size }

// The brief's rule, which the code below is proved to follow.
pub spec fn differ_only_in(a: [Size], b: [Size], variable: Int) -> Bool {
  a.size == b.size
    and 0 <= variable < a.size
    and a[variable] != b[variable]
    and every other in 0..a.size { other == variable or a[other] == b[other] }
}

pub spec fn is_experiment(entries: [Entry], variable: Int, earlier: Int, later: Int) -> Bool {
  0 <= earlier < later < entries.size
    and entries[earlier].rating is not none
    and entries[later].rating is not none
    and differ_only_in(entries[earlier].choices, entries[later].choices, variable)
}

// The one variable in which two sets of choices differ, or none if there are more or none.
pub fn only_difference(a: [Size], b: [Size]) -> Size? {
  claim every variable: Size { (result == variable) == differ_only_in(a, b, variable) }

  if a.size != b.size { return none }
  var found: Size? = none
  for variable in 0..a.size {
    invariant if found is some(first) { first < variable }
    invariant every seen in 0..variable { (a[seen] != b[seen]) == (found == seen) }

    if a[variable] == b[variable] { continue }
    if found is not none { return none }
    found = variable
  }

  found
}

fn variable_tested_by(a: Entry, b: Entry) -> Size? {
  if a.is_cooked() and b.is_cooked() { only_difference(a.choices, b.choices) } else { none }
}

// Every experiment, once each, in the order that their later attempts were started.
pub fn find(entries: [Entry]) -> List<Experiment> {
  claim every it: Experiment {
    result.has(it) == is_experiment(entries, it.variable, it.earlier, it.later)
  }

  claim has_no_repeats(result)

  var found = List<Experiment>()
  for later in 0..entries.size {
    invariant has_experiments_before(found, entries, later, 0)

    for earlier in 0..later {
      invariant has_experiments_before(found, entries, later, earlier)

      variable = variable_tested_by(entries[earlier], entries[later]) else continue
      found.push(Experiment { variable, earlier, later })
    }
  }

  found
}

// What `find` has found by the time that it comes to this pair.
spec fn has_experiments_before(
  found: [Experiment],
  entries: [Entry],
  later: Int,
  earlier: Int,
) -> Bool {
  has_no_repeats(found) and every it: Experiment {
    found.has(it)
      == (is_experiment(entries, it.variable, it.earlier, it.later)
        and (it.later < later or (it.later == later and it.earlier < earlier)))
  }
}

spec fn has_no_repeats(found: [Experiment]) -> Bool {
  every i in 0..found.size {
    every j in 0..i { found[j] != found[i] }
  }
}

// For each of the dish's variables, whether the student has tested it.
pub fn tested(entries: [Entry], variable_count: Size) -> List<Bool> {
  claim result.size == variable_count
  claim every variable in 0..variable_count {
    result[variable] == any later in 0..entries.size {
      any earlier in 0..later { is_experiment(entries, variable, earlier, later) }
    }
  }

  found = find(entries)
  List.filled_by(variable_count, variable => found.any(it => it.variable == variable))
}

// The harm to rule out is that a student is credited for something that they can't have learned.
pub proof fn no_credit_without_evidence(entries: [Entry], count: Size, a: Size, b: Size) {
  require a < count and b < count and a != b
  require entries.all(entry => entry.choices.size == count)

  // A variable hasn't been tested if another one changed whenever it did.
  spec is_confounded = every x in entries {
    every y in entries { x.choices[a] == y.choices[a] or x.choices[b] != y.choices[b] }
  }

  claim if is_confounded { not tested(entries, count)[a] }

  // Nor has anything, if they've cooked no more than one of their plans.
  claim every cooked: Size {
    if (every i in 0..entries.size { i == cooked or entries[i].rating is none }) {
      not tested(entries, count)[a]
    }
  }
}

// ## Options that have been tried

// An option is tried when it's on either side of an experiment on its variable.
pub spec fn is_tried(entries: [Entry], variable: Int, option: Int) -> Bool {
  any later in 0..entries.size {
    any earlier in 0..later {
      is_experiment(entries, variable, earlier, later)
        and (entries[earlier].choices[variable] == option
          or entries[later].choices[variable] == option)
    }
  }
}

// One option of one variable, by their positions.
pub data Setting { variable: Size, option: Size }

pub spec fn is_offered(variables: [Variable], variable: Int, option: Int) -> Bool {
  0 <= variable < variables.size and 0 <= option < variables[variable].options.size
}

pub spec fn comes_before(a: Setting, b: Setting) -> Bool {
  a.variable < b.variable or (a.variable == b.variable and a.option < b.option)
}

// Every option of the dish, in the teacher's order.
pub fn settings(variables: [Variable]) -> List<Setting> {
  claim every it: Setting {
    result.has(it) == is_offered(variables, it.variable, it.option)
  }

  claim result.strictly_sorted((a, b) => comes_before(a, b))

  var all = List<Setting>()
  for variable in 0..variables.size {
    for option in 0..variables[variable].options.size {
      invariant has_settings_before(all, variables, variable, option)

      all.push(Setting { variable, option })
    }
  }

  all
}

// What `settings` has listed by the time that it comes to this option.
spec fn has_settings_before(
  all: [Setting],
  variables: [Variable],
  variable: Int,
  option: Int,
) -> Bool {
  all.strictly_sorted((a, b) => comes_before(a, b)) and every it: Setting {
    all.has(it)
      == (is_offered(variables, it.variable, it.option)
        and (it.variable < variable or (it.variable == variable and it.option < option)))
  }
}

// These are just the options that the student hasn't tried, in the teacher's order.
pub spec fn are_untried(left: [Setting], entries: [Entry], variables: [Variable]) -> Bool {
  left.strictly_sorted((a, b) => comes_before(a, b)) and every it: Setting {
    left.has(it)
      == (is_offered(variables, it.variable, it.option)
        and not is_tried(entries, it.variable, it.option))
  }
}

pub fn untried(entries: [Entry], variables: [Variable]) -> List<Setting> {
  claim are_untried(result, entries, variables)

  found = find(entries)
  settings(variables).filter(setting => not found.any(it => tries(entries, it, setting)))
}

fn tries(entries: [Entry], experiment: Experiment, setting: Setting) -> Bool {
  Experiment { variable, earlier, later } = experiment
  variable == setting.variable
    and (entries[earlier].choices[variable] == setting.option
      or entries[later].choices[variable] == setting.option)
}
