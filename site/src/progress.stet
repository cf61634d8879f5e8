// The words for how far a student has got.
import locale
import ../../share/experiments { Setting }
import ../../share/names { isolated }
import ../../share/recipe { Variable }

pub fn progress_text(tested: [Bool]) -> Text {
  if not tested.has(false) { return "Every variable tested" }
  "{tested.count(it => it)} of {tested.size} tested"
}

// Names the untried options of the variable that's at this position, if it has any.
pub fn untried_text(variable: Variable, position: Size, untried: [Setting]) -> Text? {
  own = untried.filter(it => it.variable == position)
  if own.is_empty() {
    none
  } else {
    locale.list(own.map(it => isolated(variable.options[it.option].label)))
  }
}
