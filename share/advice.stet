// What a student might cook next, and what a plan would show them.
part advice_proofs

import ./entry { Entry, max_attempts }
import ./experiments { Setting }
import ./keeping
import ./recipe { Variable }
import ./versions

// The numbers are positions, in the notebook or among the dish's variables. `source` is the best
// version's latest rated attempt.
pub type NextStep =
  | begin
  | cook(plan: Size)
  | vary(variable: Size, source: Size)
  | try_option(untried: Setting, source: Size)
  | cook_again(source: Size)
  | keep(source: Size)
  | full

pub fn next_step(entries: [Entry], variables: [Variable]) -> NextStep {
  claim is_due(result, entries, variables)

  if entries.find_last_where(it => not it.is_cooked()) is some(plan) { return :cook(plan) }
  summary = keeping.summarize(entries, variables)
  source = summary.best?.latest else return :begin
  if summary.recipe_to_keep() is not none { return :keep(source) }
  if is_full(entries) { return :full }
  if experiments.tested(entries, variables.size).find(false) is some(variable) {
    return :vary(variable, source)
  }

  if summary.untried.first() is some(untried) { return :try_option(untried, source) }
  :cook_again(source)
}

pub fn is_full(entries: [Entry]) -> Bool { entries.size >= max_attempts }

// Changes one variable, so that the result is an experiment on it, with any `wanted` option on one
// side. It moves on to the next option unless another is wanted.
pub fn varied(
  choices: [Size],
  variables: [Variable],
  variable: Size,
  wanted: Size? = none,
) -> List<Size> {
  require entry.choices_fit(choices, variables) and variable < variables.size
  claim experiments.differ_only_in(choices, result, variable)
  claim entry.choices_fit(result, variables)
  claim if wanted is some(option) and option < variables[variable].options.size {
    choices[variable] == option or result[variable] == option
  }

  (current, count) = (choices[variable], variables[variable].options.size)
  var changed: List<Size> = choices
  changed[variable] = match wanted {
    some(option) if option != current and option < count => option
    else => (current + 1) % count
  }

  changed
}

// An attempt that differs from a plan in just this variable.
pub data Partner { variable: Size, position: Size }

pub type Forecast = baseline | experiment(List<Partner>) | repeat(position: Size) | muddle

// What an attempt with these choices would be, once it and the notebook's other plans are cooked.
pub fn forecast(entries: [Entry], choices: [Size]) -> Forecast {
  spec is_repeat = entries.any(it => it.choices == choices)
  spec has_partner = any other in entries {
    any variable: Size { experiments.differ_only_in(other.choices, choices, variable) }
  }

  claim (result is :baseline) == entries.is_empty()
  claim (result is :repeat(_)) == is_repeat
  claim (result is :experiment(_)) == (has_partner and not is_repeat)
  claim if result is :experiment(found) {
    every it: Partner {
      found.has(it)
        == (it.position < entries.size
          and experiments.differ_only_in(entries[it.position].choices, choices, it.variable))
    }
  }

  if entries.is_empty() { return :baseline }
  if entries.find_where(it => it.choices == choices) is some(same) { return :repeat(same) }

  var partners = List<Partner>()
  for position, other in entries {
    invariant every it: Partner {
      partners.has(it)
        == (it.position < position
          and experiments.differ_only_in(entries[it.position].choices, choices, it.variable))
    }

    variable = experiments.only_difference(other.choices, choices) else continue
    partners.push(Partner { variable, position })
  }

  if partners.is_empty() { :muddle } else { :experiment(partners) }
}
