import calls { Edit, Seen }
import server/access_test { Customer }
import server/request_search
import server/scenarios { Reply, TestClient, anonymous }
import server/two_worlds
import ../share/entry { Entry }
import ../share/recipe { Recipe, crepes }
import ./account { joined, signed_in }
import ./attempts
import ./classroom
import ./comments
import ./dishes
import ./helpers/actions {
  clearing, close_dish, comment_on, cook, cook_all, copying, first_result, id_of, inviting,
  no_result, open_dish, plan, seen_attempt, seen_dish, seen_person, set_disabled,
}
import ./helpers/fixtures { anns_attempts, called_sarah }
import ./main { play }
import ./notebooks
import ./people { Standing, invited }
import ./plans { Plan }
import ./roles { Role }

// This fails if a user can see or change what's another's, or use what's only for staff. It finds
// each export by itself. The list has what's meant to be shared.
test "each route keeps users apart" with scenarios {
  set_time_limit(5m)
  access_test.run(play_with_leavers, set_up_users, [
    :shared("/_calls/account/join"),
    :shared("/_calls/reset/*"),
    // An open dish is for every student.
    :shared("/_calls/dishes/get"),
    :shared_input("/_calls/*", "dish_id"),
  ])
}

// Each of these only works once, so the test above may not get to try it.
test "a student can't withdraw an invitation, and a leaver can't delete an attempt" with scenarios {
  play(() => {
    (admin, ann, (leaver, _)) = (signed_in("admin"), joined("ann"), invited("bo", :teacher))
    admin.send(inviting("cy", "cy@example.com", :student))
    expect ann.send(Server.people.withdraw(seen_person(admin, id_of(admin, "cy")))) fails e
      and e.kind is :forbidden

    seen = seen_attempt(leaver, plan(leaver, open_dish(admin), [0, 0, 1]))
    set_disabled(admin, "bo", true)
    expect leaver.send(Server.attempts.delete(seen)) fails e and e.kind is :signed_out
  })
}

// The first test lets a `:shared` route send anything. This one plays a scene twice, changing only
// a secret, and fails if any route then sends an outsider something different. Those that follow do
// the same for each other thing that's hidden. The outsider is invited, so that the search also
// sees how a password is set.
test "only staff can tell what a member's email address is" with scenarios {
  set_time_limit(5m)
  two_worlds.run(play, worlds => {
    (admin, (bo, _)) = (signed_in("admin"), invited("bo"))
    dish_id = open_dish(admin)
    _ = worlds.secretly_either(
      owner: admin,
      outsiders: [bo, anonymous()],
      () => admin.post_call(inviting("Ann", "ann@example.com", :student)),
      () => admin.post_call(inviting("Ann", "amy@example.com", :student)),
    )
    pry(bo, dish_id, dish_id)
  })
}

// Signing in is left out, since the search would have her do that with the classmate's password.
test "a student can't tell the address of a classmate who has their name" with scenarios {
  set_time_limit(5m)
  two_worlds.run(
    play,
    worlds => {
      (tess, sarah) = (signed_in("admin"), called_sarah(invited("sarah.b").0))
      dish_id = open_dish(tess)
      started = worlds.secretly_either(
        owner: tess,
        outsiders: [sarah, anonymous()],
        () => called_sarah(invited("sarah.a").0).post_call(copying(dish_id, [0, 0, 1])),
        () => called_sarah(invited("sarah.c").0).post_call(copying(dish_id, [0, 0, 1])),
      )
      _ = tess.send(Server.classroom.overview(dish_id))
      pry(sarah, dish_id, id_in(started))
    },
    except: ["POST /_calls/account/sign_in"],
  )
}

// The search can't make up calls whose arguments have to agree, so an outsider sends those here.
// They work in their own notebook, and try `secret_id` in place of each id.
fn pry(outsider: TestClient, dish_id: Str, secret_id: Str) {
  own_id = cook(outsider, dish_id, [0, 0, 1], 5)
  seen = seen_attempt(outsider, own_id).value
  was = Entry { choices: [0, 0, 1] }
  _ = outsider.post_call(copying(secret_id, [0, 0, 1]))
  _ = outsider.post_call(copying(dish_id, [0, 0, 1], source_id: Text(secret_id)))
  _ = outsider.post_call(Server.attempts.update(secret_id, Edit.of(was, seen.entry)))
  _ = outsider.post_call(Server.attempts.delete(Seen.of(notebooks.Attempt {
    ..seen,
    id: secret_id,
  })))

  _ = plan(outsider, dish_id, [1, 0, 1])
  _ = outsider.send(clearing(outsider, dish_id))
  guess = notebooks.Attempt { ..seen, id: secret_id, entry: was }
  guessed: List<Plan> = [Plan { attempt: guess, last_comment_id: none }]
  for id in [dish_id, secret_id] {
    _ = outsider.post_call(Server.plans.clear(id, Seen.of(guessed)))
  }

  _ = outsider.post_call(Server.comments.add(secret_id, no_result, "Hello?"))
  _ = outsider.post_call(Server.comments.delete(secret_id))
  _ = outsider.post_call(Server.people.withdraw(Seen.of(Standing {
    id: secret_id,
    change_count: 1,
  })))

  comment_on(outsider, own_id, "How's this?")
}

// The reply to a call that adds a row is its id, in quotes.
fn id_in(reply: Reply) -> Text { reply.text_at("") }

test "a student can't tell what's in a draft" with scenarios {
  set_time_limit(5m)
  two_worlds.run(play, worlds => {
    (tess, bo) = (signed_in("admin"), invited("bo").0)
    dish_id = open_dish(tess)
    draft = worlds.secretly_either(
      owner: tess,
      outsiders: [bo, anonymous()],
      () => tess.post_call(Server.dishes.add(crepes())),
      () => tess.post_call(Server.dishes.add(Recipe { ..crepes(), title: "Blini" })),
    )
    pry(bo, dish_id, id_in(draft))
  })
}

test "a student can't tell that there's a draft" with scenarios {
  set_time_limit(5m)
  two_worlds.run(play, worlds => {
    (tess, bo) = (signed_in("admin"), invited("bo").0)
    dish_id = open_dish(tess)
    draft = worlds.secretly(
      owner: tess,
      outsiders: [bo, anonymous()],
      () => tess.post_call(Server.dishes.add(crepes())),
    )
    pry(bo, dish_id, id_in(draft))
  })
}

test "a student can't tell what's in another's notebook" with scenarios {
  set_time_limit(5m)
  two_worlds.run(play, worlds => {
    (dish_id, ann, bo) = (open_dish(signed_in("admin")), joined("ann"), invited("bo").0)
    _ = cook(bo, dish_id, [0, 0, 1], 5)
    id = plan(ann, dish_id, [0, 0, 1])
    was = Entry { choices: [0, 0, 1] }
    (flop, triumph) =
      (Entry { ..was, rating: 2, notes: "Burnt" }, Entry { choices: [1, 0, 1], rating: 9 })
    _ = worlds.secretly_either(
      owner: ann,
      outsiders: [bo, anonymous()],
      () => ann.post_call(Server.attempts.update(id, Edit.of(was, flop))),
      () => ann.post_call(Server.attempts.update(id, Edit.of(was, triumph))),
    )

    // An edit says what it expects to replace, so a refusal mustn't confirm a guess.
    _ = bo.post_call(Server.attempts.update(id, Edit.of(flop, was)))
    pry(bo, dish_id, id)
  })
}

test "a student can't tell whether another has a recipe to keep" with scenarios {
  set_time_limit(5m)
  two_worlds.run(play, worlds => {
    (dish_id, ann, bo) = (open_dish(signed_in("admin")), joined("ann"), invited("bo").0)
    _ = cook_all(ann, dish_id, anns_attempts[..7])
    (id, was) = (plan(ann, dish_id, [1, 0, 1]), Entry { choices: [1, 0, 1] })
    ann_id = ann.send(Server.notebooks.mine(dish_id)).student_id
    _ = worlds.secretly(
      owner: ann,
      outsiders: [bo, anonymous()],
      () => ann.post_call(Server.attempts.update(id, Edit.of(was, Entry { ..was, rating: 8 }))),
    )

    _ = bo.post_call(Server.notebooks.of_student(dish_id, ann_id))
    _ = bo.post_call(Server.classroom.overview(dish_id))
    pry(called_sarah(bo), dish_id, id)
  })
}

test "a student can't tell that another has started a dish" with scenarios {
  set_time_limit(5m)
  two_worlds.run(play, worlds => {
    (dish_id, ann, bo) = (open_dish(signed_in("admin")), joined("ann"), invited("bo").0)
    started = worlds.secretly(
      owner: ann,
      outsiders: [bo, anonymous()],
      () => ann.post_call(copying(dish_id, [0, 0, 1])),
    )
    pry(bo, dish_id, id_in(started))
  })
}

test "a student can't tell what the teacher said to another" with scenarios {
  set_time_limit(5m)
  two_worlds.run(play, worlds => {
    (tess, ann, bo) = (signed_in("admin"), joined("ann"), invited("bo").0)
    dish_id = open_dish(tess)
    (id, _) = (cook(ann, dish_id, [0, 0, 1], 5), cook(bo, dish_id, [0, 0, 1], 5))
    _ = worlds.secretly_either(
      owner: tess,
      outsiders: [bo],
      () => tess.post_call(Server.comments.add(id, first_result, "Lovely")),
      () => tess.post_call(Server.comments.add(id, first_result, "Try again")),
    )
    pry(bo, dish_id, id)
  })
}

// The secret is a deletion, so that the outsider has the comment's id to try in both worlds.
test "a student can't tell whether there's a comment on another's attempt" with scenarios {
  set_time_limit(5m)
  two_worlds.run(play, worlds => {
    (tess, ann, bo) = (signed_in("admin"), joined("ann"), invited("bo").0)
    dish_id = open_dish(tess)
    id = cook(ann, dish_id, [0, 0, 1], 5)
    comment_on(tess, id, "Lovely")
    comment_id = tess.send(Server.comments.thread(id))[0].id
    _ = worlds.secretly(
      owner: tess,
      outsiders: [bo],
      () => tess.post_call(Server.comments.delete(comment_id)),
    )
    for secret_id in [id, comment_id] { pry(bo, dish_id, secret_id) }
  })
}

// This sends thousands of made-up calls, and fails if one breaks a rule or gets a 500, which would
// mean that a mutation lacks a refusal of its own.
test "no call breaks a rule" (seed: request_search.Seed) with scenarios {
  set_time_limit(5m)
  request_search.run(play_with_leavers, seed, set_up_users)
}

const only_for_teachers = "/_calls/dishes/* except /_calls/dishes/get"

// List what a lower role may use after `except`, so that a route that's added later is refused too.
const only_for_admins = """
  /_calls/people/* except /_calls/people/list /_calls/people/invite /_calls/people/withdraw
  /_calls/people/set_disabled
  """

// The test copies the set-up's decisions onto other people, and one about a leaver would make the
// call that removes them stale. So leavers start with a count of changes that no such copy has.
fn play_with_leavers(scene: fn()) {
  play(() => {
    admin = signed_in("admin")
    for name in access_test.names {
      (_, id) = invited("left-{name}", :teacher)
      for role in [Role.student, :admin, :teacher] {
        admin.send(Server.people.set_role(seen_person(admin, id), role))
      }
    }

    scene()
  })
}

// This is called for each of two users, on one server. If the test can't make an export work, it
// prints a line to add here, and a release waits for that.
fn set_up_users(name: Str) -> Customer {
  // The search has to find this invitation and withdraw it by itself, since it can't replay a
  // withdrawal. It only finds one that's near the top of the list of people.
  admin = signed_in("admin")
  admin.send(inviting("unwanted-{name}", "unwanted-{name}@example.com", :student))

  (user, signed_out) = (joined(name), joined("old-{name}"))
  expect signed_out.post("/_calls/sign_out", "").status() == 204
  (clerk, _) = invited("clerk-{name}", :teacher)
  (leaver, leaver_id) = (signed_in("left-{name}"), id_of(admin, "left-{name}"))
  joined("new-{name}").send(Server.account.change_password("a-password", "another-password"))

  // In the other order, the access test notes that it has left giving a role untested.
  change_people(admin, name)
  use_every_feature(user, admin, name)
  Customer {
    people: [user],
    staff: [copy admin, copy clerk],  // They may see every user's data.
    staff_only: ["/_calls/people/*", "/_calls/classroom/*", only_for_teachers],
    refused: [(signed_out, "/_calls/account/my_name"), (clerk, only_for_admins)],
    leavers: [
      (leaver, admin.new_call(Server.people.set_disabled(seen_person(admin, leaver_id), true))),
    ],
  }
}

// This invitation is left open too, for the search to change.
fn change_people(admin: TestClient, name: Str) {
  admin.send(inviting("due-{name}", "due-{name}@example.com", :admin))
  id = id_of(admin, "due-{name}")
  for role in [Role.admin, :teacher] {
    admin.send(Server.people.set_role(seen_person(admin, id), role))
  }
}

// The test copies these calls, and looks for `name` in what other people are sent.
fn use_every_feature(student: TestClient, teacher: TestClient, name: Str) {
  closed_id = open_dish(teacher)
  close_dish(teacher, closed_id)
  teacher.send(Server.dishes.delete(seen_dish(teacher, open_dish(teacher))))
  dish_id = open_dish(teacher)
  reworded = Recipe { ..crepes(), goal: "Thin" }
  _ = teacher.send(Server.dishes.update(dish_id, Edit.of(crepes(), reworded)))
  first = cook(student, dish_id, [0, 0, 1], 5, notes: "{name} found it rubbery")
  _ = plan(student, dish_id, [0, 1, 1])
  _ = student.send(clearing(student, dish_id))
  _ = plan(student, dish_id, [1, 0, 1], source_id: first)
  student.send(Server.attempts.delete(seen_attempt(student, plan(student, dish_id, [2, 0, 1]))))
  comment_on(teacher, first, "Try resting it, {name}")
  for text in ["Oops", "Thanks, says {name}"] { comment_on(student, first, text) }
  student.send(Server.comments.delete(student.send(Server.comments.thread(first))[1].id))
}
