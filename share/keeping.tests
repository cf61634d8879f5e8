import ./recipe { variable }
import ./versions { salted }

pub fn only_salt() -> List<Variable> { [variable(1, "Salt", ["None", "Pinch", "Spoon"])] }

fn kept(entries: [Entry]) -> List<Size>? {
  summarize(entries, only_salt()).recipe_to_keep()?.choices
}

test "there's no recipe to keep while an option is untried, or the best has one rating" {
  expect kept([]) is none
  expect kept(salted([(0, 9), (0, 9), (1, 5)])) is none
  expect kept(salted([(0, 9), (1, 5), (1, 5), (2, 5)])) is none
  expect kept(salted([(0, 9), (0, 9), (1, 5), (2, 5)])) == [0]
}

test "Cy keeps Pinch on a tie, and then None by a twelfth of a point" {
  at_first = salted([(0, 7), (0, 7), (1, 8), (1, 6), (2, 7)])
  expect kept(at_first) == [1]
  expect kept(at_first + salted([(0, 8), (1, 8), (1, 7)])) == [0]
}

type Salt = Int where 0 <= it <= 2

test "plans don't affect the recipe to keep, wherever they are in the notebook" (
  attempts: List<(Salt, entry.Rating?)>,
) {
  entries = attempts.map(((salt, rating)) => Entry { choices: [salt], rating })
  expect kept(entries) == kept(entries.filter(it => it.is_cooked()))
}
