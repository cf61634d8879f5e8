// Scenes run the real main on a simulated network, disk and clock.
// The ones here are about what happens between people, devices and a server that may fail.
import calls { Edit }
import tasks
import test_tabs { css }
import server/scenarios { becomes_true, kill, start, wait }
import ../share/entry { Entry }
import ../share/recipe { Recipe, crepes, variable }
import ./account { joined, signed_in }
import ./attempts
import ./classroom
import ./comments
import ./dishes
import ./helpers/actions {
  chatter, clearing, close_dish, comment_on, cook, copying, no_result, numbers, open_dish, plan,
  race, reopen_dish, seen_attempt, seen_dish, seen_person,
}
import ./helpers/fixtures { fill_class, plan_three, reversed_crepes }
import ./helpers/screens { chosen }
import ./notebooks
import ./people { invited }

// Starts the server and runs a scene. Put any settings that the server needs here, as in "LIMIT=5".
pub fn play(scene: fn()) {
  settings: [Str] = [
    "ADMIN_EMAIL=admin@example.com",
    "ADMIN_PASSWORD=a-password",
    "SMTP={scenarios.mail_relay_address("smtp")}",
    "MAIL_FROM=app@example.com",
    "SITE_URL=https://app.example",
  ]

  scenarios.run(main, settings: settings, scene)
}

// ## A bad network, and a server that stops

test "an attempt is started once, whatever the network does" with scenarios, test_tabs {
  play(() => {
    (dish_id, ann) = (open_dish(signed_in("admin")), joined("ann"))
    tab = ann.open_tab("/dishes/{dish_id}/copy")
    tab.set_network(each(:lost_request(1), :lost_reply(1), :repeat(5s)))
    tab.click("Start this attempt")
    wait(45s)
    expect ann.send(Server.notebooks.mine(dish_id)).attempts.size == 1
    expect tab.texts(css("h1")) == ["Attempt 1"]
  })
}

test "an attempt is saved once, even if the server crashes or its disk fails" with scenarios {
  play(() => {
    (dish_id, ann) = (open_dish(signed_in("admin")), joined("ann"))
    same_call = ann.with_header("idempotency-key", "first-attempt")
    _ = simulate(() => same_call.post_call(copying(dish_id, [0, 0, 1])))
    id = same_call.send(copying(dish_id, [0, 0, 1]))
    expect ann.send(Server.notebooks.mine(dish_id)).attempts.map(it => it.id) == [id]
  })
}

test "the class and its comments are the same after a restart" with scenarios {
  play(() => {
    tess = signed_in("admin")
    (dish_id, ann) = fill_class(tess)
    id = ann.send(Server.notebooks.mine(dish_id)).attempts[0].id
    comment_on(tess, id, "Good start")
    before = tess.send(Server.classroom.overview(dish_id))
    kill()
    start([])
    expect tess.send(Server.classroom.overview(dish_id)) == before
    expect ann.send(Server.comments.thread(id)).map(it => it.text) == ["Good start"]
  })
}

// ## Acting at once
// races.tests has generated races too.

test "a first attempt races a change of variables, and just one of them is saved" with scenarios {
  play(() => {
    (tess, ann) = (signed_in("admin"), joined("ann"))
    dish_id = open_dish(tess)
    varied = reversed_crepes()
    replies = race(2, i => {
      if i == 0 { return ann.post_call(copying(dish_id, [0, 0, 1])) }
      tess.post_call(Server.dishes.update(dish_id, Edit.of(crepes(), varied)))
    })

    expect replies.map(it => it.status()).sorted() == [200, 400]
    notebook = ann.send(Server.notebooks.mine(dish_id))
    expect notebook.attempts.is_empty() == (notebook.dish.recipe == varied)
  })
}

test "attempts that are started at once get different numbers, in each notebook" with scenarios {
  play(() => {
    (dish_id, students) = (open_dish(signed_in("admin")), [joined("ann"), joined("bo")])
    _ = race(6, i => students[i % 2].post_call(copying(dish_id, [0, 0, 1])))
    for student in students {
      expect student.send(Server.notebooks.mine(dish_id)).attempts.map(it => it.number) == [1, 2, 3]
    }
  })
}

test "a copy races its source's deletion, and is never left without it" with scenarios {
  play(() => {
    (dish_id, ann) = (open_dish(signed_in("admin")), joined("ann"))
    id = cook(ann, dish_id, [0, 0, 1], 5)
    seen = seen_attempt(ann, id)
    replies = race(2, i => {
      if i == 0 { return ann.post_call(Server.attempts.delete(seen)) }
      ann.post_call(copying(dish_id, [1, 0, 1], source_id: id))
    })

    is_copied = replies[1].status() == 200
    expect replies.map(it => it.status()) == (if is_copied { [400, 200] } else { [200, 404] })
    expect ann.send(Server.notebooks.mine(dish_id)).attempts.size == (if is_copied { 2 } else { 0 })
  })
}

test "clearing plans races a rating, a comment or a copy, and just one is saved" with scenarios {
  set_time_limit(5m)
  play(() => {
    (tess, ann) = (signed_in("admin"), joined("ann"))
    dish_id = open_dish(tess)
    id = plan_three(ann, dish_id)[3]
    (clear, rival) = (clearing(ann, dish_id), each(0..3))
    was = Entry { choices: [1, 0, 2] }
    replies = race(2, i => match (i, rival) {
      (0, _) => ann.post_call(clear)
      (_, 0) => ann.post_call(Server.attempts.update(id, Edit.of(was, Entry { ..was, rating: 8 })))
      (_, 1) => tess.post_call(Server.comments.add(id, no_result, "Do try this"))
      else => ann.post_call(copying(dish_id, [0, 0, 2], source_id: id))
    })

    is_cleared = replies[0].status() == 200
    expect replies.map(it => it.status()) == (if is_cleared { [200, 404] } else { [400, 200] })
    expect numbers(ann, dish_id).size == (if is_cleared { 2 } else if rival < 2 { 5 } else { 6 })
  })
}

test "comments on two attempts race for a notebook's last place, and one gets it" with scenarios {
  set_time_limit(5m)
  play(() => {
    (dish_id, ann) = (open_dish(signed_in("admin")), joined("ann"))
    ids = List.filled_by(2, _ => plan(ann, dish_id, [0, 0, 1]))
    chatter(ann, ids[0], 199)
    replies =
      tasks.map_index(4, i => ann.post_call(Server.comments.add(ids[i % 2], no_result, "Me first")))
    expect replies.map(it => it.status()).sorted() == [200, 400, 400, 400]
  })
}

// ## A screen that's out of date

test "a rating from a phone isn't overwritten by a laptop until the student says so"
    with scenarios, test_tabs {
  play(() => {
    (dish_id, ann) = (open_dish(signed_in("admin")), joined("ann"))
    id = plan(ann, dish_id, [0, 0, 1])
    laptop = ann.open_tab("/attempts/{id}")
    laptop.click("4")
    laptop.type("Notes", "Tore twice")
    from_phone = Entry { choices: [0, 0, 1], rating: 8 }
    _ = ann.send(Server.attempts.update(id, Edit.of(Entry { choices: [0, 0, 1] }, from_phone)))
    wait(2s)
    laptop.click("Save")
    expect seen_attempt(ann, id).value.entry == from_phone
    laptop.click("Keep mine")
    laptop.click("Save")
    expect seen_attempt(ann, id).value.entry
      == Entry { ..from_phone, rating: 4, notes: "Tore twice" }
  })
}

test "a rating that arrives after the dish has closed is refused, and says why"
    with scenarios, test_tabs {
  play(() => {
    (tess, ann) = (signed_in("admin"), joined("ann"))
    dish_id = open_dish(tess)
    id = plan(ann, dish_id, [0, 0, 1])
    tab = ann.open_tab("/attempts/{id}")
    tab.click("7")
    tab.set_network(:late_request(2s))
    tab.click("Save")
    close_dish(tess, dish_id)
    expect becomes_true(10s, () => tab.has_text(css("body"), "This dish has been closed"))
    expect seen_attempt(ann, id).value.entry.rating is none
  })
}

test "a Close that arrives late doesn't undo a newer Reopen" with scenarios, test_tabs {
  play(() => {
    tess = signed_in("admin")
    id = open_dish(tess)
    phone = tess.open_tab("/dishes/{id}/recipe")
    phone.set_network(:late_request(20s))
    phone.click("Close dish")
    phone.click("Close it")
    close_dish(tess, id)
    reopen_dish(tess, id)
    wait(1m)
    expect seen_dish(tess, id).value.stage == :open
  })
}

test "a student who is choosing is shown the teacher's new options first"
    with scenarios, test_tabs {
  play(() => {
    (tess, ann) = (signed_in("admin"), joined("ann"))
    dish_id = open_dish(tess)
    tab = ann.open_tab("/dishes/{dish_id}/copy")
    tab.click("Overnight")
    varied = Recipe { ..crepes(), variables: [variable(7, "Milk", ["Whole", "Oat"], start: 1)] }
    _ = tess.send(Server.dishes.update(dish_id, Edit.of(crepes(), varied)))
    wait(2s)
    expect chosen(tab) == ["Oat"]
    tab.click("Start this attempt")
    expect ann.send(Server.notebooks.mine(dish_id)).attempts.is_empty()
    tab.click("Start this attempt")
    expect ann.send(Server.notebooks.mine(dish_id)).attempts[0].entry.choices == [1]
  })
}

test "a teacher who is made a student loses the notebook that they had open"
    with scenarios, test_tabs {
  play(() => {
    (admin, (helper, helper_id)) = (signed_in("admin"), invited("bo", :teacher))
    id = cook(joined("ann"), open_dish(admin), [0, 0, 1], 2, notes: "Burnt")
    tab = helper.open_tab("/attempts/{id}")
    expect tab.is_visible("Burnt")
    admin.send(Server.people.set_role(seen_person(admin, helper_id), :student))
    expect becomes_true(40s, () => not tab.is_visible("Burnt"))
    expect helper.send(Server.comments.add(id, no_result, "Oh dear")) fails e
      and e.kind is :not_found
  })
}
