// What each piece of advice means, and the proof that following it can't go on for ever.
part of advice

// When each step is given, with the rules' order spelled out.
spec fn is_due(step: NextStep, entries: [Entry], variables: [Variable]) -> Bool {
  summary = keeping.summarize(entries, variables)
  tested = experiments.tested(entries, variables.size)
  has_no_plan = entries.all(it => it.rating is not none)
  needs_more = has_no_plan and summary.recipe_to_keep() is none
  may_copy = needs_more and entries.size < 100
  match step {
    :begin => entries.is_empty()
    :cook(plan) => plan < entries.size and entries[plan].rating is none
    :vary(variable, source) =>
      may_copy and summary.best?.latest == source and tested.find(false) == variable
    :try_option(untried, source) => may_copy
      and summary.best?.latest == source
      and not tested.has(false)
      and summary.untried.first() == untried
    :cook_again(source) => may_copy
      and summary.best?.latest == source
      and summary.untried.is_empty()
      and summary.best?.count == 1
    :keep(source) => has_no_plan and summary.recipe_to_keep()?.latest == source
    :full => needs_more and entries.size >= 100
  }
}

// `next` is the notebook with one more attempt, which has these choices and any rating.
spec fn adds(entries: [Entry], next: [Entry], choices: [Size]) -> Bool {
  next.size == entries.size + 1
    and identical(next[..entries.size], entries)
    and next[entries.size].choices == choices
    and next[entries.size].rating is not none
}

// `next` is the notebook once the student has done as they were told, whatever rating they gave.
spec fn follows(step: NextStep, entries: [Entry], next: [Entry], variables: [Variable]) -> Bool {
  match step {
    :begin => adds(entries, next, entry.starting_choices(variables))
    :cook(plan) => plan < entries.size
      and next.size == entries.size
      and next[plan].rating is not none
      and identical(next, entries.with_item_at(plan, next[plan]))
    :vary(variable, source) => adds_change(entries, next, variables, source, variable, none)
    :try_option(untried, source) =>
      adds_change(entries, next, variables, source, untried.variable, untried.option)
    :cook_again(source) => source < entries.size and adds(entries, next, entries[source].choices)
    :keep(_) | :full => false
  }
}

spec fn adds_change(
  entries: [Entry],
  next: [Entry],
  variables: [Variable],
  source: Size,
  variable: Size,
  wanted: Size?,
) -> Bool {
  source < entries.size
    and variable < variables.size
    and entry.choices_fit(entries[source].choices, variables)
    and adds(entries, next, varied(entries[source].choices, variables, variable, wanted: wanted))
}

// The new attempt and the one that it copies are an experiment, and this option is on one side.
spec fn newly_tries(entries: [Entry], next: [Entry], source: Size, it: Setting) -> Bool {
  experiments.is_experiment(next, it.variable, source, entries.size)
    and (next[source].choices[it.variable] == it.option
      or next[entries.size].choices[it.variable] == it.option)
    and not experiments.is_tried(entries, it.variable, it.option)
}

// Each change that's suggested is an experiment that tries an untried option.
pub proof fn changes_try_something_new(entries: [Entry], next: [Entry], variables: [Variable]) {
  spec step = next_step(entries, variables)

  require follows(step, entries, next, variables)

  claim if step is :try_option(untried, source) { newly_tries(entries, next, source, untried) }
  claim if step is :vary(variable, source) {
    newly_tries(entries, next, source, Setting {
      variable,
      option: entries[source].choices[variable],
    })
  }
}

// The three things that can stand between a student and a recipe to keep. An empty notebook counts
// as having one attempt to cook.
spec fn to_cook(entries: [Entry]) -> Int {
  if entries.is_empty() { 1 } else { entries.count(it => it.rating is none) }
}

spec fn to_try(entries: [Entry], variables: [Variable]) -> Int {
  experiments.settings(variables)
    .count(it => not experiments.is_tried(entries, it.variable, it.option))
}

spec fn to_repeat(entries: [Entry]) -> Int {
  entries.count(it => versions.rating_count(entries, it.choices) == 1)
}

// Each step lowers one of those counts, and raises none that comes before it. None can go below 0,
// so the advice comes to `keep` or `full`, and would come to `keep` if a notebook had no limit.
pub proof fn advice_makes_progress(entries: [Entry], next: [Entry], variables: [Variable]) {
  spec step = next_step(entries, variables)

  require follows(step, entries, next, variables)

  claim to_cook(next) <= to_cook(entries)
  claim if to_cook(next) == to_cook(entries) {
    to_try(next, variables) < to_try(entries, variables)
      or (to_try(next, variables) == to_try(entries, variables)
        and to_repeat(next) < to_repeat(entries))
  }

  // Cooking leaves one less to cook, either change one less to try, and a repeat one less to
  // repeat.
  changes_try_something_new(entries, next, variables)
  if step is :vary(variable, source) {
    one_less_to_try(entries, next, variables, source, Setting {
      variable,
      option: entries[source].choices[variable],
    })
  }

  if step is :try_option(untried, source) {
    one_less_to_try(entries, next, variables, source, untried)
  }

  if step is :cook_again(source) { repeat_settles_one(entries, next, source) }
}

proof fn one_less_to_try(
  entries: [Entry],
  next: [Entry],
  variables: [Variable],
  source: Size,
  tried: Setting,
) {
  require next.size == entries.size + 1, identical(next[..entries.size], entries)
  require newly_tries(entries, next, source, tried),
    experiments.is_offered(variables, tried.variable, tried.option)
  claim to_try(next, variables) < to_try(entries, variables)
}

proof fn repeat_settles_one(entries: [Entry], next: [Entry], source: Size) {
  require source < entries.size, adds(entries, next, entries[source].choices)
  require versions.rating_count(entries, entries[source].choices) == 1
  claim to_repeat(next) < to_repeat(entries)

  spec repeated = entries[source].choices
  prove every it in next {
    versions.rating_count(next, it.choices)
      == versions.rating_count(entries, it.choices) + (if it.choices == repeated { 1 } else { 0 })
  }
}
