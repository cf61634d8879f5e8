// Reading a dish's screens, and finding the way around them.
import test_tabs { BrowserTab, css }
import server/scenarios { TestClient }
import ../notebooks

// The options that are filled in on the screen, and any rating that's picked.
pub fn chosen(tab: BrowserTab) -> List<Text> { tab.texts(css(".chosen")) }

// The heading of the banner that says what to do next.
pub fn advice(tab: BrowserTab) -> Text { tab.texts(css(".next-step h2")).join("") }

// The text of each row of the screen's table.
pub fn table_rows(tab: BrowserTab) -> List<Text> { tab.texts(css("tbody tr:has(a)")) }

pub fn keep_address(student: TestClient, dish_id: Str) -> Text {
  "/dishes/{dish_id}/keep/{student.send(Server.notebooks.mine(dish_id)).student_id}"
}

// Opens a notebook, and then its list of plans to clear.
pub fn open_list(student: TestClient, dish_id: Str) -> BrowserTab {
  tab = student.open_tab("/dishes/{dish_id}")
  tab.click("Clear my plans")
  tab
}

// Starts a copy of the starting recipe from the notebook, and returns its heading.
pub fn start_next(tab: BrowserTab) -> List<Text> {
  for step in ["Copy the starting recipe", "Start this attempt"] { tab.click(step) }
  tab.texts(css("h1"))
}
