// Whatever the limits allow can be read, on a phone too. These tests run in Chromium.
import test_tabs { BrowserTab, css }
import server/scenarios { TestClient }
import ../share/recipe { Recipe, crepes }
import ./account { joined, signed_in }
import ./attempts { plan }
import ./dishes { open_dish }
import ./main { play }

with scenarios, test_tabs

// Copies the last attempt again and again, as the course tells a student to, and opens the newest.
fn open_line_of_copies(count: Size) -> BrowserTab {
  (dish_id, ann) = (open_dish(signed_in("admin")), joined("ann"))
  var id = plan(ann, dish_id, [0, 0, 1])
  for _ in 1..count { id = plan(ann, dish_id, [0, 0, 1], source_id: id) }
  ann.open_tab("/attempts/{id}")
}

// Scrolls to the end of the family tree, where the deepest rows are.
fn shows_whole_names(tab: BrowserTab) -> Bool {
  tab.scroll_by(css(".family-tree"), 0.0, 5000.0)
  tab.count(css(".family-tree .current")) == 1
    and not tab.overflows_horizontally(css(".family-tree, .family-tree .tree-label"))
}

test "the family tree names the fifteenth attempt in a line of copies" {
  play(() => { expect shows_whole_names(open_line_of_copies(15)) })
}

test "a link in a recipe doesn't push a phone's page sideways" {
  play(() => {
    method =
      "Watch https://video.example.com/watch?v=dQw4w9WgXcQ&list=PLx0sYbCqOb8TBPRdmBHs5Iftvv9TPboYG"
    id = open_dish(signed_in("admin"), opened: Recipe { ..crepes(), method })
    tab = joined("ann").open_tab("/dishes/{id}/recipe")
    tab.resize(390, 800)
    expect not tab.overflows_horizontally(css("html"))
  })
}
