// Dishes, notebooks and classes that several files' tests start from. Those tests' answers were
// worked out by hand from the numbers here.
import ../../share/recipe { Recipe, crepes }

// The crêpes, with a change to their variables.
pub fn reversed_crepes() -> Recipe {
  Recipe { ..crepes(), variables: crepes().variables.reversed() }
}
