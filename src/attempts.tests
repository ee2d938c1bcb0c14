import tasks
import test_tabs { css }
import server/scenarios { TestClient }
import ../share/sketches { mesh }
import ../share/system { Design }
import ./authoring
import ./main { play }
import ./people
import ./samples
import ./testing/clients {
  all_bleeds, attempted, bl1, bl2, bl3, change_design, change_status, delete_exercise, invited,
  invited_with_id, opened, restart, saved_design, signed_in, version_of,
}

with scenarios

fn outcomes(client: TestClient, exercise_id: Str) -> List<(Text, Int, Outcome)> {
  listed = client.send(Server.attempts.at_exercise(exercise_id))
  listed.map(it => (it.trainee_name, it.id.number, it.outcome))
}

test "each plan is marked, and a trainee sees only their own" {
  play(() => {
    (admin, ann, bo) = (signed_in("admin"), invited("ann"), invited("bo"))
    id = opened(admin)
    first = attempted(ann, id, [2])
    _ = attempted(bo, id, [1])
    _ = attempted(ann, id, [3, 2, 3])

    expect outcomes(ann, id) == [("ann", 2, :passed), ("ann", 1, :unsafe)]
    expect outcomes(bo, id) == [("bo", 1, :supply_lost)]
    expect outcomes(admin, id)
      == [("ann", 2, :passed), ("bo", 1, :supply_lost), ("ann", 1, :unsafe)]
    expect ann.send(Server.attempts.at_exercise(id))[0].closed == [2, 3]
    expect admin.send(Server.attempts.one(first)).closed == [2]
    expect bo.send(Server.attempts.one(first)) fails e and e.kind is :not_found
  })
}

test "a plan can't close a valve that's stuck open, or that isn't there" {
  play(() => {
    (id, ann) = (opened(signed_in("admin"), samples.firewater()), invited("ann"))
    expect attempted(ann, id, [7, 8]) fails e
      and e.message == "V7 is stuck open, and can't be closed."
    expect attempted(ann, id, [99]) fails e
      and e.message == "One of those valves isn't in this system."
    expect outcomes(ann, id).is_empty()
  })
}

test "a plan's bleeds are saved with it, and it can't close a bleed or open anything else" {
  play(() => {
    (admin, ann) = (signed_in("admin"), invited("ann"))
    (id, single) = (opened(admin, samples.export_line()), opened(admin))
    expect attempted(ann, id, [2, bl1]) fails e
      and e.message == "BL1 is a bleed, so it's closed unless you open it."
    for (exercise, bleed) in [(copy id, 2), (copy id, 99), (single, 2)] {
      expect attempted(ann, exercise, [], [bleed]) fails e
        and e.message == "Only this system's bleeds can be opened."
    }

    saved = ann.send(Server.attempts.one(attempted(ann, id, [5, 4, 3, 2], [bl3, bl1, bl2, bl1])))
    expect (saved.id.number, saved.outcome, saved.standard) == (1, :passed, :double_block)
    expect saved.closed == [2, 3, 4, 5] and saved.bleeds == all_bleeds
  })
}

test "the first attempt locks the standard and the answer, which go with a copy" {
  play(() => {
    (admin, design) = (signed_in("admin"), samples.export_line())
    id = opened(admin, design)
    _ = attempted(invited("ann"), id, [])
    locked = "Someone has attempted this exercise"
    expect change_design(admin, id, it => { it.standard = :single_block }) fails e
      and e.message.starts_with(locked)
    expect change_design(admin, id, it => it.answer.closed.push(8)) fails e
      and e.message.starts_with(locked)
    copied = admin.send(Server.exercises.one(admin.send(Server.authoring.duplicate(id)))).design
    expect copied == Design { ..design, title: "Export line (copy)" }
  })
}

test "a trainee gets 100 attempts at each exercise, however many others have made" {
  set_time_limit(2m)
  play(() => {
    (admin, ann) = (signed_in("admin"), invited("ann"))
    (id, other) = (opened(admin), opened(admin))
    submit = Server.attempts.submit(version_of(ann, id), [2], "🔧".repeat(1_000))
    for _ in 0..100 { _ = ann.send(submit) }
    expect ann.send(submit) fails e
      and e.message == "You've used all 100 of your attempts at this exercise."
    expect outcomes(admin, id).size == 100
    expect attempted(ann, other, [2]).number == 1 and attempted(invited("bo"), id, [2]).number == 1
  })
}

test "only a trainee can attempt an exercise, and only while it's open" {
  play(() => {
    (admin, ann) = (signed_in("admin"), invited("ann"))
    id = opened(admin)
    submit = Server.attempts.submit(version_of(ann, id), [2, 3], "")
    expect admin.send(submit) fails e and e.kind is :forbidden
    change_status(admin, id, :draft)
    expect ann.send(submit) fails e and e.kind is :not_found
    change_status(admin, id, :closed)
    expect ann.send(submit) fails e
      and e.message == "This exercise has been closed, so it takes no more plans."
    change_status(admin, id, :open)
    expect ann.send(submit).number == 1
  })
}

test "an attempted exercise can be closed or copied, but not edited, hidden or deleted" {
  play(() => {
    (admin, ann) = (signed_in("admin"), invited("ann"))
    id = opened(admin)
    _ = attempted(ann, id, [])
    locked = "Someone has attempted this exercise"
    expect change_design(admin, id, it => { it.brief = "" }) fails e
      and e.message.starts_with(locked)
    expect change_status(admin, id, :draft) fails e and e.message.starts_with(locked)
    expect delete_exercise(admin, id) fails e and e.message.starts_with(locked)

    change_status(admin, id, :closed)
    expect change_design(admin, id, it => { it.brief = "" }) fails e
      and e.message.starts_with(locked)
    expect outcomes(ann, id) == [("ann", 1, :unsafe)]
    change_design(admin, admin.send(Server.authoring.duplicate(id)), it => { it.brief = "" })
  })
}

test "when an edit races with a first attempt, just one of them is saved" {
  play(() => {
    (admin, ann) = (signed_in("admin"), invited("ann"))
    (id, design) = (opened(admin), samples.cooling_water())
    save = Server.authoring.save(id, calls.Edit.of(design, samples.firewater()))
    submit = Server.attempts.submit(version_of(ann, id), [2, 3], "")
    saved_count = simulate(only: [], () => {
      replies =
        tasks.map_index(2, i => if i == 0 { admin.post_call(save) } else { ann.post_call(submit) })
      replies.count(reply => reply.status() == 200)
    })

    expect saved_count == 1
    is_unchanged = saved_design(ann, id) == design
    expect outcomes(ann, id).size == if is_unchanged { 1 } else { 0 }
  })
}

test "plans that arrive together are all kept, and numbered for each trainee" {
  play(() => {
    (admin, trainees) = (signed_in("admin"), [invited("ann"), invited("bo")])
    id = opened(admin)
    submit = Server.attempts.submit(version_of(admin, id), [2, 3], "")
    _ = simulate(only: [], () => tasks.map_index(4, i => trainees[i % 2].post_call(submit)))
    expect outcomes(admin, id).map(it => (it.0, it.1)).sorted()
      == [("ann", 1), ("ann", 2), ("bo", 1), ("bo", 2)]
  })
}

test "an attempt is saved once, even if the server crashes or its disk fails" {
  play(() => {
    (id, ann) = (opened(signed_in("admin")), invited("ann"))
    submit = Server.attempts.submit(version_of(ann, id), [2, 3], "")
    same_call = ann.with_header("idempotency-key", "first-plan")
    _ = simulate(() => same_call.post_call(submit))
    expect same_call.send(submit).number == 1
    restart()
    expect outcomes(ann, id) == [("ann", 1, :passed)]
  })
}

test "an instructor who's made a trainee stops seeing other people's attempts" {
  play(() => {
    (admin, (ines, ines_id)) = (signed_in("admin"), invited_with_id("ines", :instructor))
    id = opened(ines)
    anns = attempted(invited("ann"), id, [2])
    expect outcomes(ines, id).size == 1
    admin.send(Server.people.set_role(ines_id, :trainee))
    expect outcomes(ines, id).is_empty()
    expect ines.send(Server.attempts.one(anns)) fails e and e.kind is :not_found
  })
}

test "the largest system can be opened, attempted and traced" with test_tabs {
  play(() => {
    ann = invited("ann")
    id = opened(signed_in("admin"), Design { title: "Mesh", system: mesh(10, 6) })
    tab = ann.open_tab("/exercises/{id}")
    expect tab.count(css(".junction[transform]")) == 60 and tab.count(css(".checklist input")) == 90
    tab.click("Submit plan")
    expect tab.is_visible("The 12 shortest of the open routes")
      and tab.count(css(".routes li")) == 12
  })
}
