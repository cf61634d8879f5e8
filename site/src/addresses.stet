// The addresses that take more than one id to write.
import ../../src/notebooks { Notebook }

pub fn notebook_address(notebook: Notebook) -> Href {
  if notebook.is_mine { return "/dishes/{notebook.dish.id}" }
  "/dishes/{notebook.dish.id}/class/{notebook.student_id}"
}

pub fn keep_address(dish_id: Str, student_id: Str) -> Href { "/dishes/{dish_id}/keep/{student_id}" }

// A new attempt's form, for a copy of this attempt or else of the starting recipe.
pub fn copy_address(dish_id: Str, source_id: Text? = none) -> Href {
  source = source_id else return "/dishes/{dish_id}/copy"
  "/dishes/{dish_id}/copy?source={source}"
}

// The same form with one variable changed, so that it tries `option` if that's given.
pub fn experiment_address(
  dish_id: Str,
  source_id: Str,
  variable: Size,
  option: Size? = none,
) -> Href {
  form = copy_address(dish_id, source_id: Text(source_id))
  wanted = option else return "{form}&vary={variable}"
  "{form}&vary={variable}&option={wanted}"
}
