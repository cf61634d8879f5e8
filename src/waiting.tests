// Which results wait for a teacher's comment.
import test_tabs { css }
import server/scenarios { TestClient, kill, start }
import ../share/entry { Entry }
import ./account { joined, signed_in }
import ./attempts { cook, correct, plan, rate }
import ./comments
import ./dishes { open_dish }
import ./home
import ./main { play }

with scenarios

fn waiting_for(teacher: TestClient) -> List<Text> {
  teacher.send(Server.home.news()).results.map(it => it.attempt.id)
}

test "a comment on a plan doesn't answer its result" with test_tabs {
  play(() => {
    (tess, ann) = (signed_in("admin"), joined("ann"))
    id = plan(ann, open_dish(tess), [0, 0, 1])
    tess.send(Server.comments.add(id, "Good luck"))
    rate(ann, id, 3)
    expect tess.open_tab("/").texts(css(".results li")) == ["ann rated attempt 1: 3/10 Crêpes"]

    ann.send(Server.comments.add(id, "What went wrong?"))
    expect waiting_for(tess) == [id]
    tess.send(Server.comments.add(id, "Try a rest"))
    expect waiting_for(tess) == []
    tess.send(Server.comments.delete(tess.send(Server.comments.thread(id))[2].id))
    expect waiting_for(tess) == [id]
  })
}

test "a corrected result doesn't wait again, but one that's rated afresh does" {
  play(() => {
    (tess, ann) = (signed_in("admin"), joined("ann"))
    id = cook(ann, open_dish(tess), [0, 0, 1], 5)
    tess.send(Server.comments.add(id, "Good start"))
    correct(ann, id, was => Entry { ..was, rating: 6, notes: "Better cold" })
    expect waiting_for(tess) == []
    kill()
    start([])
    expect waiting_for(tess) == []

    rate(ann, id, none)
    rate(ann, id, 6)
    expect waiting_for(tess) == [id]
  })
}
