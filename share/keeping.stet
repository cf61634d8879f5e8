// Whether a notebook has a recipe to keep. Nothing about it is saved, so it follows every change.
import ./entry { Entry }
import ./experiments { Setting }
import ./recipe { Variable }
import ./versions { Version }

// How far a student has got. The untried options are in the teacher's order.
pub data Summary { best: Version?, untried: List<Setting> }

pub spec fn sums_up(summary: Summary, entries: [Entry], variables: [Variable]) -> Bool {
  (summary.best is none) == entries.all(it => it.rating is none)
    and (if summary.best is some(version) { versions.is_best(entries, version) })
    and experiments.are_untried(summary.untried, entries, variables)
}

pub fn summarize(entries: [Entry], variables: [Variable]) -> Summary {
  claim sums_up(result, entries, variables)

  Summary { best: versions.best(entries), untried: experiments.untried(entries, variables) }
}

// The best version, once every option is tried and that version has been rated twice.
pub fn Summary.recipe_to_keep(self) -> Version? {
  claim (result is none) == (@untried.size > 0 or (@best?.count else 0) < 2)
  claim result is none or result == @best

  best = try @best
  if @untried.is_empty() and best.count >= 2 { best } else { none }
}

// The harm to rule out is that a student takes home a fluke, or something that they've bettered.
pub proof fn no_recipe_without_evidence(summary: Summary, entries: [Entry], variables: [Variable]) {
  require sums_up(summary, entries, variables)

  claim if summary.recipe_to_keep() is some(kept) {
    entries.count(it => it.choices == kept.choices and it.rating is not none) >= 2
      and (every other in entries {
        other.rating is none or versions.score_gap(entries, kept.choices, other.choices) >= 0
      })
      and every variable in 0..variables.size {
        every option in 0..variables[variable].options.size {
          experiments.is_tried(entries, variable, option)
        }
      }
  }
}
