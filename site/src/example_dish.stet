// A dish that a teacher can start from, to see what a good one looks like.
import ../../share/recipe { Option, Recipe, Variable }

pub const example = Recipe {
  title: "Everyday crêpes",
  goal: "Thin enough to fold in four, with lacy edges and a tender middle.",
  ingredients: """
    125 g flour
    2 eggs
    300 ml whole milk
    30 g butter, melted, and more for the pan
    A pinch of salt
    """,
  method: """
    Whisk the flour, salt, eggs and half of the milk until smooth.
    Whisk in the rest of the milk and the butter, and rest the batter.
    Heat a 24 cm pan, and wipe it with butter.
    Swirl in a small ladleful. Turn it when the edges lift, and give it 20 seconds more.
    Taste the third crêpe, plain. The first two are for the pan.
    """,
  variables: [
    Variable {
      id: 10,
      name: "Resting time",
      options: [
        Option { id: 11, label: "No rest" },
        Option { id: 12, label: "30 minutes" },
        Option { id: 13, label: "Overnight" },
      ],
      start_id: 11,
    },
    Variable {
      id: 20,
      name: "Flour",
      options: [Option { id: 21, label: "Plain" }, Option { id: 22, label: "Buckwheat" }],
      start_id: 21,
    },
    Variable {
      id: 30,
      name: "Pan heat",
      options: [
        Option { id: 31, label: "Low" },
        Option { id: 32, label: "Medium" },
        Option { id: 33, label: "High" },
      ],
      start_id: 32,
    },
  ],
}
