import test_tabs { css }
import server/scenarios { TestClient, becomes_true }
import ./account { joined, signed_in }
import ./attempts
import ./helpers/actions {
  chatter, close_dish, comment_on, cook, no_result, open_dish, plan, seen_attempt,
}
import ./main { play }

with scenarios

test "a teacher comments, and the student sees it at once and replies" with test_tabs {
  play(() => {
    (tess, ann) = (signed_in("admin"), joined("ann"))
    address = "/attempts/{cook(ann, open_dish(tess), [0, 0, 1], 5)}"
    (teacher, student) = (tess.open_tab(address), ann.open_tab(address))
    teacher.type("Your comment", "Try resting it.")
    teacher.click("Send")
    expect becomes_true(2s, () => student.is_visible("Try resting it."))
    expect teacher.value("Your comment") == ""

    for text in ["Wil do", "Will do!"] {
      student.type("Your comment", text)
      student.click("Send")
    }

    student.click("Delete the comment “Wil do”")
    student.click("Delete it")
    expect student.texts(css(".bubble"))
      == ["Admin Teacher now Try resting it.", "ann now Delete Will do!"]
    student.click("Crêpes")
    expect student.is_visible("2 comments")
  })
}

test "another student can't read or add comments, and nobody deletes another's" {
  play(() => {
    (tess, ann, bo) = (signed_in("admin"), joined("ann"), joined("bo"))
    id = cook(ann, open_dish(tess), [0, 0, 1], 5)
    comment_on(tess, id, "Too thick")
    comment_on(ann, id, "Was it?")
    thread = ann.send(Server.comments.thread(id))

    expect bo.send(Server.comments.thread(id)) fails e and e.kind is :not_found
    expect bo.send(Server.comments.add(id, no_result, "Ha")) fails e and e.kind is :not_found
    expect bo.send(Server.comments.delete(thread[0].id)) fails e and e.kind is :not_found
    expect ann.send(Server.comments.delete(thread[0].id)) fails e and e.kind is :forbidden
    expect tess.send(Server.comments.delete(thread[1].id)) fails e and e.kind is :forbidden
  })
}

test "an attempt isn't deleted with a comment unread, and then takes its comments along" {
  play(() => {
    (tess, ann) = (signed_in("admin"), joined("ann"))
    id = cook(ann, open_dish(tess), [0, 0, 1], 5)
    seen = seen_attempt(ann, id)
    comment_on(tess, id, "Keep this one")
    comment_id = tess.send(Server.comments.thread(id))[0].id
    expect ann.send(Server.attempts.delete(seen)) fails e and e.code == "changed_elsewhere"

    ann.send(Server.attempts.delete(seen_attempt(ann, id)))
    expect tess.send(Server.comments.delete(comment_id)) fails e and e.kind is :not_found
    expect tess.send(Server.comments.add(id, no_result, "Hello?")) fails e and e.kind is :not_found
  })
}

test "comments go on after a dish is closed, up to 200" {
  play(() => {
    (tess, ann) = (signed_in("admin"), joined("ann"))
    dish_id = open_dish(tess)
    id = cook(ann, dish_id, [0, 0, 1], 5)
    close_dish(tess, dish_id)
    for _ in 0..200 { comment_on(ann, id, "One more thing") }
    expect ann.send(Server.comments.add(id, no_result, "And")) fails e
      and e.message.contains("is full")
  })
}

// ## A person's own comments in one notebook

const notebook_is_full = "A notebook holds 200 of your own comments. Delete one to make room."

fn is_turned_away(author: TestClient, attempt_id: Str) -> Bool {
  comment_on(author, attempt_id, "And") catch e {
    expect e.message == notebook_is_full
    return true
  }

  false
}

test "a notebook holds 200 of its student's own comments, over all of its attempts" {
  set_time_limit(2m)
  play(() => {
    (tess, ann) = (signed_in("admin"), joined("ann"))
    dish_id = open_dish(tess)
    ids = List.filled_by(3, _ => plan(ann, dish_id, [0, 0, 1]))
    chatter(ann, ids[0], 150)
    chatter(ann, ids[1], 50)
    for id in ids {
      expect is_turned_away(ann, id) and not is_turned_away(tess, id)
    }

    expect not is_turned_away(ann, plan(ann, open_dish(tess), [0, 0, 1]))

    ann.send(Server.comments.delete(ann.send(Server.comments.thread(ids[0]))[0].id))
    expect not is_turned_away(ann, ids[2])
    expect is_turned_away(ann, ids[2])

    ann.send(Server.attempts.delete(seen_attempt(ann, ids[1])))
    chatter(ann, ids[2], 50)
    expect is_turned_away(ann, ids[0])
  })
}

test "a comment that there's no room for stays in its form, with the limit" with test_tabs {
  set_time_limit(2m)
  play(() => {
    (dish_id, ann) = (open_dish(signed_in("admin")), joined("ann"))
    chatter(ann, plan(ann, dish_id, [0, 0, 1]), 200)
    tab = ann.open_tab("/attempts/{plan(ann, dish_id, [1, 0, 1])}")
    tab.type("Your comment", "Is it too thick?")
    tab.click("Send")
    expect tab.is_visible(notebook_is_full) and tab.value("Your comment") == "Is it too thick?"
  })
}
