// What a student might cook next, and what a plan would show them.
import ./entry { Entry }
import ./experiments
import ./recipe { Variable }
import ./versions

// The numbers are positions, in the notebook or among the dish's variables.
pub type NextStep = begin | cook(plan: Size) | vary(variable: Size, source: Size) | done(best: Size)

pub fn next_step(entries: [Entry], variable_count: Size) -> NextStep {
  if entries.find_last_where(it => not it.is_cooked()) is some(plan) { return :cook(plan) }
  source = versions.best(entries)?.latest else return :begin
  variable = experiments.tested(entries, variable_count).find(false) else return :done(source)
  :vary(variable, source)
}

// Moves one variable on to its next option, so that the result is an experiment on that variable.
pub fn varied(choices: [Size], variables: [Variable], variable: Size) -> List<Size> {
  require entry.choices_fit(choices, variables) and variable < variables.size
  claim experiments.differ_only_in(choices, result, variable)
  claim entry.choices_fit(result, variables)

  var changed: List<Size> = choices
  changed[variable] = (choices[variable] + 1) % variables[variable].options.size
  changed
}

// An attempt that differs from a plan in just this variable.
pub data Partner { variable: Size, position: Size }

pub type Forecast = baseline | experiment(List<Partner>) | repeat(position: Size) | muddle

// What an attempt with these choices would be, once it and the notebook's other plans are cooked.
pub fn forecast(entries: [Entry], choices: [Size]) -> Forecast {
  spec is_repeat = entries.any(it => it.choices == choices)
  spec has_partner = any other in entries {
    any variable: Size { experiments.differ_only_in(other.choices, choices, variable) }
  }

  claim (result is :baseline) == entries.is_empty()
  claim (result is :repeat(_)) == is_repeat
  claim (result is :experiment(_)) == (has_partner and not is_repeat)
  claim if result is :experiment(found) {
    every it: Partner {
      found.has(it)
        == (it.position < entries.size
          and experiments.differ_only_in(entries[it.position].choices, choices, it.variable))
    }
  }

  if entries.is_empty() { return :baseline }
  if entries.find_where(it => it.choices == choices) is some(same) { return :repeat(same) }

  var partners = List<Partner>()
  for position, other in entries {
    invariant every it: Partner {
      partners.has(it)
        == (it.position < position
          and experiments.differ_only_in(entries[it.position].choices, choices, it.variable))
    }

    variable = experiments.only_difference(other.choices, choices) else continue
    partners.push(Partner { variable, position })
  }

  if partners.is_empty() { :muddle } else { :experiment(partners) }
}
