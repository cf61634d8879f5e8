// What a student writes down about one attempt.
import ./recipe { Variable }

// Every pair in a notebook is compared, so one student mustn't be able to make that slow for all.
pub const max_attempts = 100

pub type Rating = Int where 1 <= it <= 10, "Rate it from 1 to 10."
pub type Notes = Text where it.char_count() <= 2_000, "Keep your notes to 2,000 characters."

// `choices` has the position of an option, for each of the dish's variables in order. An attempt
// with no rating is a plan that hasn't been cooked yet.
pub data Entry { choices: List<Size>, rating: Rating? = none, notes: Notes = "" }

pub fn Entry.is_cooked(self) -> Bool { @rating is not none }

// Whether there's one of the teacher's options for each variable, and nothing else.
pub fn choices_fit(choices: [Size], variables: [Variable]) -> Bool {
  claim result
    == (choices.size == variables.size
      and every i in 0..choices.size { choices[i] < variables[i].options.size })

  if choices.size != variables.size { return false }
  for i, choice in choices {
    if choice >= variables[i].options.size { return false }
  }

  true
}

pub fn starting_choices(variables: [Variable]) -> List<Size> {
  claim choices_fit(result, variables)
  claim every i in 0..variables.size { variables[i].options[result[i]].id == variables[i].start_id }

  variables.map(variable => variable.start())
}
