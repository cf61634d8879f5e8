// What a teacher sets: a recipe, and the few things in it that students may vary.
import bytes { Bytes }

// Students see a dish once it's open. When it's closed, their notebooks stay as they are.
pub type Stage = draft | open | closed

// Each variable has a color of its own on the page, and there are six colors.
pub const max_variables = 6
pub const max_options = 6

// A form shows the message that follows each `where`.
pub type Title = Text
  where not it.is_blank() and it.char_count() <= 80, "Name the dish, in up to 80 characters."

pub type Label = Text
  where not it.is_blank() and it.char_count() <= 40, "Enter a name of up to 40 characters."

pub type Goal = Text where it.char_count() <= 300, "Keep this to 300 characters."
pub type Passage = Text where it.char_count() <= 5_000, "Keep this to 5,000 characters."

// The ids tell the rows of the teacher's form apart, and match them with a colleague's changes.
pub data Option { key id: Int, label: Label }

// `start_id` is the option that the starting recipe uses. A position would point at another option
// once a colleague had removed an earlier one.
pub data Variable { key id: Int, name: Label, options: List<Option>, start_id: Int }
  where 2 <= options.size <= max_options and options.any(it => it.id == start_id),
    "Give a variable 2 to 6 options, and pick the one to start from."

// The position of the option that the starting recipe uses.
pub fn Variable.start(self) -> Size {
  claim result < @options.size and @options[result].id == @start_id

  @options.find_where(it => it.id == @start_id) else panic("a Variable has its starting option")
}

pub Variable is Bytes {
  version = 2
  fn upgrade(take old: VariableV1) -> Variable { old.upgraded() }
}

// A Variable as it was first saved, with the position of its starting option.
data VariableV1 { id: Int, name: Label, options: List<Option>, start: Size = 0 }
  where 2 <= options.size <= max_options and start < options.size

pub VariableV1 is Bytes

fn VariableV1.upgraded(self) -> Variable {
  Variable { id: @id, name: @name, options: @options, start_id: @options[@start].id }
}

pub type Variables = List<Variable>
  where 1 <= it.size <= max_variables, "Give the dish 1 to 6 things to vary."

// `goal` says what students rate their results by. The ingredients and the method have one item to
// a line.
pub data Recipe {
  title: Title,
  goal: Goal = "",
  ingredients: Passage = "",
  method: Passage = "",
  variables: Variables,
}
