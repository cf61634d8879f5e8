// A name in a right-to-left script is set apart from the English around it.
import calls { Edit, Seen }
import test_tabs { BrowserTab, css }
import server/scenarios { TestClient }
import ../share/entry { Entry, Rating }
import ../share/recipe { Recipe, variable }
import ./account { joined, signed_in }
import ./dishes { open_dish, seen_dish }
import ./main { play }
import ./attempts

with scenarios, test_tabs

const zaatar = "زعتر"
const sumac = "سماق"

fn start(student: TestClient, dish_id: Str, choices: List<Size>, rating: Rating?) -> Text {
  variables = seen_dish(student, dish_id).value.recipe.variables
  id = student.send(Server.attempts.add(dish_id, Seen.of(variables), none, choices))
  _ = student.send(
    Server.attempts.update(id, Edit.of(Entry { choices }, Entry { choices, rating }))
  )
  id
}

// Whether these names are each drawn in one piece, from left to right, on one line of an element.
fn are_in_order(tab: BrowserTab, within: Str, names: [Str]) -> Bool {
  boxes = names.map(name => tab.bounding_box(css("{within} bdi", text: name)))
  List.filled_by(boxes.size - 1, i => boxes[i].x + boxes[i].width < boxes[i + 1].x).all(it => it)
}

test "za'atar is drawn to the left of sumac, and sumac to the left of 1% and of its votes" {
  play(() => {
    (tess, ann) = (signed_in("admin"), joined("ann"))
    variables = [variable(1, "Spice", [zaatar, sumac]), variable(2, "Salt", ["1%", "2%"])]
    dish_id = open_dish(tess, opened: Recipe { title: "Flatbread", variables })
    _ = start(ann, dish_id, [0, 0], 4)
    second = start(ann, dish_id, [1, 0], 9)
    tab = ann.open_tab("/attempts/{second}")
    for screen in ["attempt", "notebook"] {
      if screen == "notebook" { tab.click("Flatbread") }
      expect tab.texts(css(".changes p, .gain")) == ["{zaatar} → {sumac}", "+5"]
      expect are_in_order(tab, ".changes", [zaatar, sumac])
    }

    expect are_in_order(tab, ".best", [sumac, "1%"])

    // A side's name is at its left end, so the count that follows is on the right.
    class = tess.open_tab("/dishes/{dish_id}/class")
    expect class.texts(css(".votes p > span")) == ["{zaatar}: 0", "{sumac}: 1"]
    expect class.bounding_boxes(css(".votes bdi")).map(it => it.x)
      == class.bounding_boxes(css(".votes p > span")).map(it => it.x)
  })
}
