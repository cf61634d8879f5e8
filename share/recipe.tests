// The recipe that the tests cook. It starts from no rest, plain flour and a medium pan.
pub fn crepes() -> Recipe {
  Recipe {
    title: "Crêpes",
    goal: "Lacy edges and a tender middle.",
    ingredients: "125 g flour\n2 eggs\n300 ml milk",
    method: "Whisk it all.\n\nRest the batter.\nCook thinly.",
    variables: [
      variable(1, "Resting time", ["No rest", "30 minutes", "Overnight"], start: 0),
      variable(2, "Flour", ["Plain", "Buckwheat"], start: 0),
      variable(3, "Pan heat", ["Low", "Medium", "High"], start: 1),
    ],
  }
}

pub fn variable(id: Int, name: Label, labels: [Label], start: Size = 0) -> Variable {
  options = List.filled_by(labels.size, i => Option { id: id * 10 + i, label: labels[i] })
  Variable { id, name, options, start_id: id * 10 + start }
}

test "a dish has 1 to 6 variables" {
  count = each(0..=7)
  variables = List.filled(count, crepes().variables[0])
  expect (Variables.of(variables) is not none) == (1 <= count <= 6)
}

test "a variable that was saved with a position starts from the same option" {
  (heat, start) = (crepes().variables[2], each(0..3))
  old_heat = VariableV1 { id: heat.id, name: heat.name, options: heat.options, start }
  upgraded = old_heat.upgraded()
  expect upgraded == Variable { ..heat, start_id: 30 + start } and upgraded.start() == start
}
