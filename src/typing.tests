// What someone has typed is theirs until they save it or cancel it.
import test_tabs { css }
import server/scenarios
import ./account { joined, signed_in }
import ./attempts { cook, plan }
import ./dishes { open_dish }
import ./main { play }

with scenarios, test_tabs

test "a student looks at an earlier attempt in the family tree, and their notes wait for them" {
  play(() => {
    (dish_id, ann) = (open_dish(signed_in("admin")), joined("ann"))
    first = cook(ann, dish_id, [0, 0, 1], 5)
    tab = ann.open_tab("/attempts/{plan(ann, dish_id, [1, 0, 1], source_id: first)}")
    tab.click("7")
    tab.type("Notes", "Lacier than the first")
    tab.click(css("[aria-level='2']"))
    tab.back()
    expect tab.value("Notes") == "Lacier than the first" and tab.is_checked("7")
  })
}
