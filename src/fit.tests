// Whatever the limits allow can be read, on a phone too. These tests run in Chromium.
import test_tabs { BrowserTab, css }
import server/scenarios { anonymous, checkpoint }
import ../share/entry { Entry, Notes, Rating, max_attempts }
import ../share/recipe { Label, Recipe, crepes, max_options, max_variables, variable }
import ./account { code_mailed_to, joined, signed_in }
import ./helpers/actions { comment_on, cook, correct, id_of, inviting, open_dish, plan, rename }
import ./helpers/screens { keep_address, open_list, start_next }
import ./main { play }
import ./reset

with scenarios, test_tabs

// Copies the last attempt again and again, as the course tells a student to, and opens the newest.
fn open_line_of_copies(count: Size) -> BrowserTab {
  (dish_id, ann) = (open_dish(signed_in("admin")), joined("ann"))
  var id = plan(ann, dish_id, [0, 0, 1])
  for _ in 1..count { id = plan(ann, dish_id, [0, 0, 1], source_id: id) }
  ann.open_tab("/attempts/{id}")
}

// Scrolls to the end of the family tree, where the deepest rows are.
fn shows_whole_names(tab: BrowserTab) -> Bool {
  tab.scroll_by(css(".family-tree"), 0.0, 5000.0)
  tab.count(css(".family-tree .current")) == 1
    and not tab.overflows_horizontally(css(".family-tree, .family-tree .tree-label"))
}

test "the family tree names the fifteenth attempt in a line of copies" {
  play(() => { expect shows_whole_names(open_line_of_copies(15)) })
}

test "a link in a recipe doesn't push a phone's page sideways" {
  play(() => {
    method =
      "Watch https://video.example.com/watch?v=dQw4w9WgXcQ&list=PLx0sYbCqOb8TBPRdmBHs5Iftvv9TPboYG"
    id = open_dish(signed_in("admin"), opened: Recipe { ..crepes(), method })
    tab = joined("ann").open_tab("/dishes/{id}/recipe")
    tab.resize(390, 800)
    expect not tab.overflows_horizontally(css("html"))
  })
}

// ## At the limits

const widths = [360, 800, 1280]

test "the family tree names every attempt, however long the line of copies" {
  set_time_limit(5m)
  play(() => {
    tab = open_line_of_copies(each(30, max_attempts))
    for width in widths {
      tab.resize(width, 800)
      expect shows_whole_names(tab)
    }
  })
}

// As long a word as a limit allows, which the number tells from the others.
fn word(size: Size, number: Size = 0) -> Text { "m".repeat(size - 1) + "{number}" }

fn widest_recipe() -> Recipe {
  labels = List.filled_by(max_options, i => Label(word(40, number: i)))
  Recipe {
    title: word(80),
    goal: word(300),
    ingredients: word(5_000),
    method: word(5_000),
    variables: List.filled_by(max_variables, i => variable(i + 1, labels[i], labels)),
  }
}

// The widest recipe's starting choices, with one variable changed to this option.
fn varying(variable: Size, option: Size) -> List<Size> {
  List.filled_by(max_variables, i => if i == variable { option } else { 0 })
}

const longest_notes: Notes = word(2_000)

test "no screen is wider than its window, though each text is one word as long as it may be" {
  set_time_limit(5m)
  play(() => {
    (tess, ann) = (signed_in("admin"), joined("ann"))
    for person in [tess, ann] { rename(person, word(100)) }
    dish_id = open_dish(tess, opened: widest_recipe())
    ids = [
      cook(ann, dish_id, varying(0, 0), 5, notes: longest_notes),
      cook(ann, dish_id, varying(0, 1), 6, notes: longest_notes),
      plan(ann, dish_id, varying(0, 2)),
    ]

    for author in [tess, ann] { comment_on(author, ids[0], word(2_000)) }
    dish: Text = "/dishes/{dish_id}"
    shared: List<Text> = [
      "/",
      "/account",
      dish,
      "{dish}/recipe",
      "{dish}/copy",
      keep_address(ann, dish_id),
    ] + ids.map(id => "/attempts/{id}")
    for_teachers: List<Text> = [
      "{dish}/class",
      "{dish}/class/{id_of(tess, "ann")}",
      "/edit-dish/{dish_id}",
      "/people",
    ]

    (reader, addresses) = each((ann, shared), (tess, shared + for_teachers))
    tab = reader.open_tab("/")
    tab.resize(widths[each(0..widths.size)], 800)
    too_wide = addresses.filter(address => {
      tab.visit(address)
      tab.overflows_horizontally(css("html"))
    })

    expect too_wide == []
  })
}

test "a long notebook, its recipe to keep and its class fit too, with the longest words" {
  set_time_limit(5m)
  play(() => {
    (tess, ann) = (signed_in("admin"), joined("ann"))
    rename(ann, word(100))
    dish_id = open_dish(tess, opened: widest_recipe())

    // Every verdict on the first option is mixed and folded, and one option is left to try.
    for rating in [Rating(1), 10, 10, 10] {
      _ = cook(ann, dish_id, varying(0, 0), rating, notes: longest_notes)
    }

    for i in 0..29 {
      _ = cook(ann, dish_id, varying(i / 5, i % 5 + 1), 5, notes: longest_notes)
    }

    tab = ann.open_tab("/dishes/{dish_id}")
    width = widths[each(0..widths.size)]
    tab.resize(width, 800)
    tab.click(css(".color-1 .effect:first-of-type summary"))
    expect tab.count(css(".mixed")) == 29 and tab.count(css("figure input")) == 6
    expect tab.has_text(css(".next-step"), "Next to try")
    expect not tab.overflows_horizontally(css("html, article, .best, figcaption"))

    _ = cook(ann, dish_id, varying(5, 5), 5, notes: longest_notes)
    tab.reload()
    expect not tab.overflows_horizontally(css("html"))
    tab.click("See your recipe")
    expect tab.count(css(".note")) == 4 and not tab.overflows_horizontally(css("html"))

    class = tess.open_tab("/dishes/{dish_id}/class")
    class.resize(width, 800)
    expect class.count(css(".used")) == 6 and not class.overflows_horizontally(css("html, article"))
  })
}

test "the longest address can be read in the class's table and atop its notebook" {
  play(() => {
    tess = signed_in("admin")
    dish_id = open_dish(tess)
    address: Text = "{word(64)}@{word(63)}.{word(63)}.{word(57)}.com"
    since = checkpoint()
    tess.send(inviting("ann", address, :student))
    anonymous().send(Server.reset.set_password(code_mailed_to(address, since), "a-password"))

    tab = tess.open_tab("/dishes/{dish_id}/class")
    tab.resize(widths[each(0..widths.size)], 800)
    expect tab.texts(css(".email")) == [address]
    expect not tab.overflows_horizontally(css("html, .email"))
    tab.click("ann")
    expect tab.is_visible(address) and not tab.overflows_horizontally(css("html"))
  })
}

// Whether all of this is within a window of that height, with no need to scroll.
fn is_in_view(tab: BrowserTab, target: Str, height: F64) -> Bool {
  box = tab.bounding_box(target)
  box.y >= 0.0 and box.y + box.height <= height
}

test "Ed can read all of his 99 plans on a phone, and reach both buttons" {
  set_time_limit(5m)
  play(() => {
    (dish_id, ed) = (open_dish(signed_in("admin")), joined("ed"))
    first = cook(ed, dish_id, [0, 0, 1], 5)
    for _ in 0..99 { _ = plan(ed, dish_id, [0, 0, 1], source_id: first) }
    tab = open_list(ed, dish_id)
    (width, height) = each((360, 640), (640, 360))
    tab.resize(width, height)
    expect tab.texts(css(".plans strong")) == List.filled_by(99, i => "Attempt {i + 2}")
    expect not tab.overflows_horizontally(css("html, dialog, .plans"))
    for (row, scroll) in [("first", 0.0), ("last", 20_000.0)] {
      tab.scroll_by(css(".plans"), 0.0, scroll)
      for target in [css(".plans li:{row}-child"), "Cancel", "Clear plans"] {
        expect is_in_view(tab, target, F64(height))
      }
    }

    tab.click("Clear plans")
    expect tab.is_visible("99 plans were cleared.") and start_next(tab) == ["Attempt 2"]
  })
}

// The page sends back the plans that it listed, and a control character is the longest to send.
test "a full notebook of plans fits a phone and is cleared, with the longest words and notes" {
  set_time_limit(5m)
  play(() => {
    (dish_id, ann) = (open_dish(signed_in("admin"), opened: widest_recipe()), joined("ann"))
    notes = each("🥖", "\u{1}").repeat(2_000)
    for _ in 0..max_attempts {
      correct(ann, plan(ann, dish_id, [0, 1, 2, 3, 4, 5]), was => Entry { ..was, notes })
    }

    tab = open_list(ann, dish_id)
    tab.resize(widths[0], 640)
    expect not tab.overflows_horizontally(css("html, dialog, .plans"))
    tab.click("Clear plans")
    expect tab.is_visible("100 plans were cleared.")
  })
}
