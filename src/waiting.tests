// Which results wait for a teacher's comment.
import calls { ExportCall }
import test_tabs { BrowserTab, css }
import server/scenarios { TestClient, kill, start, wait }
import ../share/entry { Entry, Rating }
import ./account { joined, signed_in }
import ./comments
import ./helpers/actions {
  comment_on, commenting, cook, correct, first_result, open_dish, plan, rate,
}
import ./home
import ./main { play }
import ./people { invited }

with scenarios

fn waiting_for(teacher: TestClient) -> List<Text> {
  teacher.send(Server.home.news()).results.map(it => it.attempt.id)
}

test "a comment on a plan doesn't answer its result" with test_tabs {
  play(() => {
    (tess, ann) = (signed_in("admin"), joined("ann"))
    id = plan(ann, open_dish(tess), [0, 0, 1])
    comment_on(tess, id, "Good luck")
    rate(ann, id, 3)
    expect tess.open_tab("/").texts(css(".results li")) == ["ann rated attempt 1: 3/10 Crêpes"]

    comment_on(ann, id, "What went wrong?")
    expect waiting_for(tess) == [id]
    comment_on(tess, id, "Try a rest")
    expect waiting_for(tess) == []
    tess.send(Server.comments.delete(tess.send(Server.comments.thread(id))[2].id))
    expect waiting_for(tess) == [id]
  })
}

test "a corrected result doesn't wait again, but one that's rated afresh does" {
  play(() => {
    (tess, ann) = (signed_in("admin"), joined("ann"))
    id = cook(ann, open_dish(tess), [0, 0, 1], 5)
    comment_on(tess, id, "Good start")
    correct(ann, id, was => Entry { ..was, rating: 6, notes: "Better cold" })
    expect waiting_for(tess) == []
    kill()
    start([])
    expect waiting_for(tess) == []

    rate(ann, id, none)
    rate(ann, id, 6)
    expect waiting_for(tess) == [id]
  })
}

// ## A comment that's held up

fn send_comment(tab: BrowserTab, text: Str) {
  tab.type("Your comment", text)
  tab.click("Send")
}

test "a comment that was sent on a plan doesn't answer the result that came before it arrived"
    with test_tabs {
  play(() => {
    (tess, ann) = (signed_in("admin"), joined("ann"))
    id = plan(ann, open_dish(tess), [0, 0, 1])
    tab = tess.open_tab("/attempts/{id}")
    tab.set_network(each(:offline, :late_request(5s), :lost_request(1), :lost_reply(1)))
    send_comment(tab, "Good plan, go ahead")
    rate(ann, id, 2)
    wait(5s)
    tab.set_network(:ok)
    wait(30s)
    expect tab.texts(css(".rating, .bubble p")) == ["2/10", "Good plan, go ahead"]
    expect waiting_for(tess) == [id]
    kill()
    start([])
    expect tess.open_tab("/").texts(css(".results li")) == ["ann rated attempt 1: 2/10 Crêpes"]

    send_comment(tab, "What went wrong?")
    expect waiting_for(tess) == []
  })
}

test "a comment that's held up answers a corrected result, but not one that's rated afresh"
    with test_tabs {
  play(() => {
    (tess, ann) = (signed_in("admin"), joined("ann"))
    id = cook(ann, open_dish(tess), [0, 0, 1], 2)
    tab = tess.open_tab("/attempts/{id}")
    tab.set_network(:late_request(5s))
    send_comment(tab, "What went wrong?")
    is_afresh = each(false, true)
    if is_afresh { rate(ann, id, none) }
    rate(ann, id, if is_afresh { 2 } else { 3 })
    wait(30s)
    expect tab.texts(css(".bubble p")) == ["What went wrong?"]
    expect waiting_for(tess).has(id) == is_afresh
  })
}

test "a comment can't answer a result that's still to come" {
  play(() => {
    tess = signed_in("admin")
    id = plan(joined("ann"), open_dish(tess), [0, 0, 1])
    expect tess.send(Server.comments.add(id, first_result, "Well done")) fails e
      and e.kind is :invalid
  })
}

test "a comment that was begun on a plan answers the result that's shown when it's sent"
    with test_tabs {
  play(() => {
    (tess, ann) = (signed_in("admin"), joined("ann"))
    id = plan(ann, open_dish(tess), [0, 0, 1])
    tab = tess.open_tab("/attempts/{id}")
    tab.type("Your comment", "How did it go?")
    rate(ann, id, 2)
    wait(2s)
    expect tab.is_visible("2/10")
    tab.click("Send")
    expect waiting_for(tess) == []
  })
}

// ## Any history, against a plain model

// Una is a teacher who keeps a notebook, so both the cook and the colleague may be a teacher.
type Person = ann | una | tess

type Event =
  | rate(Rating)
  | take_rating_back
  | correct_notes_and_choices
  | comment(Person)
  | hold_up_comment(Person)
  | deliver_comments
  | delete_oldest_comment
  | delete_newest_comment
  | restart

type History = List<Event> where it.size <= 16

// `saw_result` is whether its author's screen showed the result that the attempt has now.
data Remark { author: Person, saw_result: Bool }

test "a result waits just until another teacher comments having seen it" (history: History) {
  set_time_limit(5m)
  play(() => {
    people = [joined("ann"), invited("una", :teacher).0, signed_in("admin")]
    owner = each(Person.ann, Person.una)
    student = people[Int(owner)]
    id = plan(student, open_dish(people[Int(Person.tess)]), [0, 0, 1])
    var is_rated = false, remarks = List<Remark>()
    var held = List<(Remark, ExportCall<()>)>()
    for at, event in history {
      match event {
        :rate(rating) => {
          rate(student, id, rating)
          is_rated = true
        }
        :take_rating_back => {
          rate(student, id, none)
          is_rated = false
          for edit remark in remarks { remark.saw_result = false }
          for edit waiting in held { waiting.0.saw_result = false }
        }
        :correct_notes_and_choices =>
          correct(student, id, was => Entry { ..was, choices: [at % 3, 1, 1], notes: "{at}" })
        :comment(author) | :hold_up_comment(author) => {
          if author == :ann and owner != :ann { continue }
          remark = Remark { author, saw_result: is_rated }
          call = commenting(people[Int(author)], id, "Hello")
          if event is :hold_up_comment(_) {
            held.push((remark, call))
          } else {
            people[Int(author)].send(call)
            remarks.push(remark)
          }
        }
        :deliver_comments => {
          for (remark, call) in held {
            people[Int(remark.author)].send(call)
            remarks.push(remark)
          }

          held.clear()
        }
        :delete_oldest_comment | :delete_newest_comment => {
          if remarks.is_empty() { continue }
          position = if event is :delete_oldest_comment { 0 } else { remarks.size - 1 }
          comment_id = student.send(Server.comments.thread(id))[position].id
          people[Int(remarks.remove(position).author)].send(Server.comments.delete(comment_id))
        }
        :restart => {
          kill()
          start([])
        }
      }

      expect student.send(Server.comments.thread(id)).size == remarks.size
      waits = is_rated and not remarks.any(it => it.saw_result and it.author != owner)
      for reader in Person.all {
        expect waiting_for(people[Int(reader)]).has(id)
          == (waits and reader != owner and reader != :ann)
      }
    }
  })
}
