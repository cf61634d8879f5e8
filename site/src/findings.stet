// What each change did: a notebook's experiments, under the variable that they test.
import locale
import ../../share/advice
import ../../share/effects { Change, Effect }
import ../../share/experiments
import ../../share/recipe { Variable }
import ../../share/versions
import ../../src/notebooks { Notebook }
import ./addresses { experiment_address }
import ./lookups { entries_of }
import ./progress { progress_text, untried_text }
import ./variable_card { VariableCard }

pub view Findings(notebook: Notebook) {
  live variables = notebook.dish.recipe.variables
  live entries = entries_of(notebook)
  live tested = experiments.tested(@entries, @variables.size)
  live untried = experiments.untried(@entries, @variables)
  live may_add = notebook.may_change and not advice.is_full(@entries)
  live found = effects.effects(@entries)

  <div class="part">
    <header>
      <hgroup>
        <h2>"What each change did"</h2>
        <p>"An experiment is two rated attempts that differ in one choice, and in nothing else."</p>
      </hgroup>
      <span class="badge progress" class.success={not @tested.has(false)}>
        {progress_text(@tested)}
      </span>
    </header>
    <div class="variable-cards">
      for i, variable in @variables key i {
        <VariableCard variable={variable} position={i} is_tested={@tested[i]}>
          for effect in @found.filter(it => it.matchup.variable == i) key effect.matchup.order() {
            <EffectSummary notebook={notebook} variable={variable} effect={effect}/>
          }
          if untried_text(variable, i, @untried) is some(options) {
            <p class="untried muted">"Untried: {options}"</p>
          }
          if not @tested[i] {
            if @may_add and versions.best(@entries)?.latest is some(best) {
              <a
                class="button small"
                href={experiment_address(notebook.dish.id, notebook.attempts[best].id, i)}
                aria-label="Test {variable.name}"
              >
                "Test it"
              </a>
            }
          }
        </VariableCard>
      }
    </div>
  </div>
}

// A verdict with more experiments than this has them folded away.
const max_unfolded = 3

view EffectSummary(notebook: Notebook, variable: Variable, effect: Effect) {
  var was_opened = false
  live split = effect.split()

  <div class="effect">
    <p class="verdict"><Verdict variable={variable} effect={effect}/></p>
    if @split.is_mixed() {
      <p class="mixed">
        <span class="badge warning">"Mixed"</span>
        <Favoring count={@split.for_first} option={variable.options[effect.matchup.first].label}/>
        <Favoring count={@split.for_second} option={variable.options[effect.matchup.second].label}/>
        " {@split.ties} tied"
      </p>
    }
    if effect.changes.size <= max_unfolded {
      <ChangeList notebook={notebook} changes={effect.changes}/>
    } else {
      // A full notebook can have thousands, so they're only drawn once they're asked for.
      <details on.toggle={@was_opened = true}>
        <summary>"{effect.changes.size.with_commas()} experiments"</summary>
        if @was_opened {
          <ChangeList notebook={notebook} changes={effect.changes}/>
        }
      </details>
    }
  </div>
}

view Favoring(count: Int, option: Str) {
  " {count.with_noun("favors", "favor")} " <bdi>{option}</bdi> ","
}

view ChangeList(notebook: Notebook, changes: [Change]) {
  <ul class="changes">
    for change in changes key (change.experiment.earlier, change.experiment.later) {
      <ChangeRow notebook={notebook} change={change}/>
    }
  </ul>
}

view Verdict(variable: Variable, effect: Effect) {
  first = variable.options[effect.matchup.first].label
  second = variable.options[effect.matchup.second].label
  (lead, count) = (effect.lead(), effect.changes.size)
  on_average = if count > 1 { " on average" } else { "" }

  if lead == 0 {
    <bdi>{first}</bdi> " tied with " <bdi>{second}</bdi> {on_average}
    return
  }

  (winner, loser) = if lead > 0 { (second, first) } else { (first, second) }
  margin = F64(lead.abs()) / F64(count)
  points = if margin < 0.1 { "a hair" } else { locale.number(margin, max_decimals: 1) }

  <bdi>{winner}</bdi> " beat " <bdi>{loser}</bdi> " by {points}{on_average}"
}

// One experiment: the change, the two attempts, and what it did to the rating.
view ChangeRow(notebook: Notebook, change: Change) {
  live variable = notebook.dish.recipe.variables[change.experiment.variable]
  live earlier = notebook.attempts[change.experiment.earlier]
  live later = notebook.attempts[change.experiment.later]
  live gain = change.gain()

  <li>
    <div>
      <p>
        <bdi>{@variable.options[change.from_option].label}</bdi>
        " → "
        <bdi>{@variable.options[change.to_option].label}</bdi>
      </p>
      <small class="muted">
        <a href="/attempts/{@earlier.id}">"Attempt {@earlier.number}"</a>
        " got {change.from_rating}, "
        <a href="/attempts/{@later.id}">"attempt {@later.number}"</a>
        " got {change.to_rating}"
      </small>
    </div>
    <span class="badge gain" class.success={@gain > 0} class.danger={@gain < 0}>
      if @gain > 0 { "+{@gain}" } else if @gain < 0 { "−{-@gain}" } else { "Same" }
    </span>
  </li>
}

// The experiments that one attempt is part of.
pub view AttemptFindings(notebook: Notebook, attempt_id: Text) {
  live own = effects.changes(entries_of(notebook)).filter(change => {
    [change.experiment.earlier, change.experiment.later].any(
      at => notebook.attempts[at].id == attempt_id
    )
  })

  <div class="part">
    <h2>"Its experiments"</h2>
    if @own.is_empty() {
      <p class="muted">"No other rated attempt differs from this one in just one choice."</p>
    }
    <div class="variable-cards">
      for i, variable in notebook.dish.recipe.variables key i {
        changes = @own.filter(it => it.experiment.variable == i)
        if changes.is_empty() { continue }
        <VariableCard variable={variable} position={i}>
          <ChangeList notebook={notebook} changes={changes}/>
        </VariableCard>
      }
    </div>
  </div>
}
