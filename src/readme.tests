// The example in README.md, step by step. If this has to change, so does that.
import test_tabs { css, open_tab }
import server/scenarios
import ./account { join_by_form, sign_in_by_form }
import ./helpers/screens { advice, table_rows }
import ./main { play }

test "a newcomer sets the example dish, joins, and reads a verdict and the class"
    with scenarios, test_tabs {
  set_time_limit(2m)
  play(() => {
    teacher = open_tab("/")
    sign_in_by_form(teacher, "admin", "a-password")
    for step in ["Set a dish", "Fill in an example", "Save draft", "Open to students"] {
      teacher.click(step)
    }

    ann = open_tab("/", browser: "private")
    join_by_form(ann, "ann")
    for step in ["Everyday crêpes", "Start your first attempt", "Start this attempt", "5", "Save"] {
      ann.click(step)
    }

    for step in ["Copy and change one thing", "30 minutes", "Start this attempt", "7", "Save"] {
      ann.click(step)
    }

    ann.click("Everyday crêpes")
    expect ann.is_visible("1 of 3 tested") and advice(ann) == "Next to test: Flour"
    expect ann.texts(css("article.color-1 :is(p, small, .gain)")) == [
      "30 minutes beat No rest by 2",
      "No rest → 30 minutes",
      "Attempt 1 got 5, attempt 2 got 7",
      "+2",
      "Untried: Overnight",
    ]

    teacher.click("Class")
    expect table_rows(teacher)
      == ["ann ann@example.com 1 of 3 tested Tested Not yet Not yet 2 of 8 2 7 now"]
    expect teacher.texts(css(".votes p span")) == ["No rest: 0", "30 minutes: 1"]
  })
}
