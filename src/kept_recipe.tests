// The recipe to keep, through the page. The answers here were worked out by hand.
import test_tabs { BrowserTab, css }
import server/scenarios { anonymous, kill, start, wait }
import ../share/entry { Entry }
import ./account { joined, signed_in }
import ./attempts
import ./helpers/actions { close_dish, cook_all, correct, open_dish, plan, rate, seen_attempt }
import ./helpers/fixtures { anns_attempts }
import ./helpers/screens { keep_address }
import ./main { play }

with scenarios, test_tabs

// The choices and the score, once the page has had time to follow a change.
fn kept(tab: BrowserTab) -> Text {
  wait(2s)
  tab.texts(css(".kept dd, .kept .score")).join(", ")
}

const anns_recipe = "30 minutes, Plain, Medium, 7.5/10 from 2 ratings"

test "the page has the recipe, and the notes of that version's rated attempts alone" {
  play(() => {
    (dish_id, ann) = (open_dish(signed_in("admin")), joined("ann"))
    _ = cook_all(ann, dish_id, anns_attempts)
    correct(ann, plan(ann, dish_id, [1, 0, 1]), was => Entry { ..was, notes: "Only a plan" })

    tab = ann.open_tab("/dishes/{dish_id}")
    tab.click("Recipe to keep")
    expect tab.texts(css("h1")) == ["Crêpes"] and kept(tab) == anns_recipe
    expect tab.texts(css(".kept dt")) == ["Resting time", "Flour", "Pan heat"]
    expect tab.texts(css(".ingredients li")) == ["125 g flour", "2 eggs", "300 ml milk"]
    expect tab.texts(css(".method li")) == ["Whisk it all.", "Rest the batter.", "Cook thinly."]
    expect tab.texts(css(".note")) == ["Attempt 2 Note 2", "Attempt 8 Note 8"]
  })
}

test "without a recipe to keep, its page says what's missing" {
  play(() => {
    (dish_id, ann) = (open_dish(signed_in("admin")), joined("ann"))
    tab = ann.open_tab(keep_address(ann, dish_id))
    expect tab.texts(css(".missing li")) == [
      "No attempt has been rated.",
      "Untried for Resting time: No rest, 30 minutes, and Overnight",
      "Untried for Flour: Plain and Buckwheat",
      "Untried for Pan heat: Low, Medium, and High",
    ]

    _ = cook_all(ann, dish_id, anns_attempts[..4])
    tab.click("Notebook")
    tab.click("What's missing for a recipe to keep")
    one_rating: Text = "The best version, 30 minutes · Plain · High, needs a second rating."
    expect tab.texts(css(".missing li"))
      == ["Untried for Resting time: Overnight", "Untried for Pan heat: Low", one_rating]

    _ = cook_all(ann, dish_id, anns_attempts[4..6])
    expect kept(tab) == "" and tab.texts(css(".missing li")) == [one_rating]
    expect not tab.is_visible("Print")
  })
}

test "a recipe to keep outlasts a plan, a restart and the dish's closing, but not a better rating" {
  play(() => {
    (tess, ann) = (signed_in("admin"), joined("ann"))
    dish_id = open_dish(tess)
    _ = cook_all(ann, dish_id, anns_attempts)
    tab = ann.open_tab(keep_address(ann, dish_id))
    ninth = plan(ann, dish_id, [2, 0, 1])
    expect kept(tab) == anns_recipe
    rate(ann, ninth, 9)
    expect kept(tab) == ""
    rate(ann, ninth, none)
    expect kept(tab) == anns_recipe

    kill()
    start([])
    tab.reload()
    expect kept(tab) == anns_recipe

    close_dish(tess, dish_id)
    anns_notebook = keep_address(ann, dish_id).replace("/keep/", "/class/")
    for reader in [ann.open_tab("/dishes/{dish_id}"), tess.open_tab(anns_notebook)] {
      reader.click("Recipe to keep")
      expect kept(reader) == anns_recipe
    }
  })
}

test "a recipe to keep follows a correction, and a deletion" {
  play(() => {
    (dish_id, ann) = (open_dish(signed_in("admin")), joined("ann"))
    ids = cook_all(ann, dish_id, anns_attempts)
    tab = ann.open_tab(keep_address(ann, dish_id))
    rate(ann, ids[6], 9)
    expect kept(tab) == "30 minutes, Plain, High, 8.5/10 from 2 ratings"
    correct(ann, ids[6], was => Entry { ..was, choices: [1, 0, 1] })
    expect kept(tab) == "30 minutes, Plain, Medium, 8/10 from 3 ratings"
    ann.send(Server.attempts.delete(seen_attempt(ann, ids[2])))
    expect kept(tab) == ""
    expect tab.texts(css(".missing li")) == ["Untried for Flour: Plain and Buckwheat"]
  })
}

test "another student is refused the page, whether or not there's a recipe, and so is a visitor" {
  play(() => {
    (dish_id, ann) = (open_dish(signed_in("admin")), joined("ann"))
    _ = cook_all(ann, dish_id, anns_attempts[..each(0, 8)])
    address = keep_address(ann, dish_id)
    expect joined("bo").open_tab(address).texts(css("h1"))
      == ["That notebook isn't one that you can open."]
    expect anonymous().open_tab(address).is_visible("Create an account")
  })
}

test "a recipe to keep prints without menus or buttons" {
  play(() => {
    (dish_id, ann) = (open_dish(signed_in("admin")), joined("ann"))
    _ = cook_all(ann, dish_id, anns_attempts)
    tab = ann.open_tab(keep_address(ann, dish_id))
    expect tab.is_visible("Print") and tab.is_visible("Sign out")
    tab.set_printing(true)
    expect tab.texts(css("a, button, nav")) == []
    expect kept(tab) == anns_recipe and tab.is_visible("Crêpes") and tab.is_visible("Note 8")
  })
}
