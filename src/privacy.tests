// Each test plays a scene twice, changing only a secret, and fails if any route then sends an
// outsider something different. Unlike the proofs in privacy.stet, these go through sign-in, and
// find new exports by themselves.
import test_tabs
import server/scenarios { TestClient, anonymous }
import server/two_worlds
import ./authoring
import ./main { play }
import ./samples
import ./testing/clients {
  all_bleeds, attempted, change_status, invited, invited_with_id, opened, signed_in, version_of,
}
import ./testing/screens { address_of }

with scenarios

test "a trainee can't tell that another has made an attempt" {
  set_time_limit(5m)
  two_worlds.run(play, worlds => {
    (id, (ann, anns_id), bo) = (opened(signed_in("admin")), invited_with_id("ann"), invited("bo"))
    submit = Server.attempts.submit(version_of(ann, id), [2], "Suction only")
    _ = worlds.secretly(owner: ann, outsiders: [bo, anonymous()], () => ann.post_call(submit))
    anns = AttemptId { exercise: id, trainee: anns_id, number: 1 }
    _ = bo.post_call(Server.attempts.one(anns))
    _ = bo.post_call(Server.comments.list(anns))
    _ = attempted(bo, id, [2, 3])
  })
}

test "a trainee can't tell whether another passed, or what their plan was" {
  set_time_limit(5m)
  two_worlds.run(play, worlds => {
    (id, (ann, anns_id), bo) = (opened(signed_in("admin")), invited_with_id("ann"), invited("bo"))
    seen = version_of(ann, id)
    _ = worlds.secretly_either(
      owner: ann,
      outsiders: [bo],
      () => ann.post_call(Server.attempts.submit(seen, [2, 3], "Both sides")),
      () => ann.post_call(Server.attempts.submit(seen, [2], "Suction only")),
    )

    anns = AttemptId { exercise: id, trainee: anns_id, number: 1 }
    _ = bo.post_call(Server.attempts.one(anns))
    _ = bo.post_call(Server.comments.list(anns))
  })
}

// Bo has an attempt at the same exercise, and a comment on it, so there are figures of his own for
// Ann's to get into.
data Scene { admin: TestClient, ann: TestClient, bo: TestClient, anns: AttemptId, comment_id: Text }

fn set_up_comments() -> Scene {
  (admin, ann, bo) = (signed_in("admin"), invited("ann"), invited("bo"))
  id = opened(admin)
  (anns, bos) = (attempted(ann, id, [2]), attempted(bo, id, [2]))
  for attempt in [copy anns, bos] { admin.send(Server.comments.add(attempt, "Look again.")) }
  comment_id = copy ann.send(Server.comments.list(anns))[0].id
  Scene { admin, ann, bo, anns, comment_id }
}

// These need several ids at once, which two_worlds may not put together.
fn Scene.pry(self) {
  _ = @bo.post_call(Server.attempts.one(@anns))
  _ = @bo.post_call(Server.comments.list(@anns))
  _ = @bo.post_call(Server.comments.mark_read(@anns, @comment_id))
  _ = @bo.post_call(Server.comments.delete(@anns, @comment_id))
}

// The secret is a deletion, so that Bo can ask for the comment by its id in both worlds.
test "a trainee can't tell whether another's attempt has a comment" {
  set_time_limit(5m)
  two_worlds.run(play, worlds => {
    scene = set_up_comments()
    delete = Server.comments.delete(scene.anns, scene.comment_id)
    _ = worlds.secretly(
      owner: scene.ann,
      outsiders: [scene.bo],
      () => scene.admin.post_call(delete),
    )
    scene.pry()
  })
}

test "a trainee can't tell whether another has read a comment" {
  set_time_limit(5m)
  two_worlds.run(play, worlds => {
    scene = set_up_comments()
    mark_read = Server.comments.mark_read(scene.anns, scene.comment_id)
    _ = worlds.secretly(
      owner: scene.ann,
      outsiders: [scene.bo],
      () => scene.ann.post_call(mark_read),
    )
    scene.pry()
  })
}

test "a trainee can't tell that there's a draft" {
  set_time_limit(5m)
  two_worlds.run(play, worlds => {
    (admin, bo) = (signed_in("admin"), invited("bo"))
    create = Server.authoring.create(samples.firewater())
    reply =
      worlds.secretly(owner: admin, outsiders: [bo, anonymous()], () => admin.post_call(create))
    id = reply.text_at("")
    expect id.size == 32
    _ = bo.post_call(Server.exercises.one(id))
    _ = bo.post_call(
      Server.attempts.submit(Seen.of(Version { id, revision: 1, status: :draft }), [7], "")
    )

    // Nor does a later exercise's id or number count it.
    _ = attempted(bo, opened(admin), [2])
  })
}

test "a trainee can't tell whether a missing number is a draft's or a deleted exercise's" {
  set_time_limit(5m)
  two_worlds.run(play, worlds => {
    (admin, bo) = (signed_in("admin"), invited("bo"))
    id = opened(admin)
    seen = version_of(admin, id)
    _ = worlds.secretly_either(
      owner: admin,
      outsiders: [bo],
      () => admin.post_call(Server.authoring.set_status(seen, :draft)),
      () => admin.post_call(Server.authoring.delete(seen)),
    )

    _ = bo.post_call(Server.exercises.one(id))
    _ = attempted(bo, opened(admin), [2])
  })
}

test "a trainee can't tell two answers apart if they keep the same equipment supplied" {
  set_time_limit(5m)
  two_worlds.run(play, worlds => {
    (admin, bo) = (signed_in("admin"), invited("bo"))

    // Each word of the scene is tried in each input, and the brief has too many.
    design = Design { ..samples.export_line(), brief: "" }
    var other = copy design
    other.answer.closed.push(8)
    reply = worlds.secretly_either(
      owner: admin,
      outsiders: [bo, anonymous()],
      () => admin.post_call(Server.authoring.create(design)),
      () => admin.post_call(Server.authoring.create(other)),
    )

    id = reply.text_at("")
    change_status(admin, id, :open)
    attempt = attempted(bo, id, [2, 3, 4, 6], all_bleeds)
    change_status(admin, id, :closed)
    _ = bo.post_call(Server.attempts.one(attempt))
    _ = bo.post_call(Server.comments.list(attempt))
  })
}

test "a trainee's page is sent the same about two exercises whose answers differ in that way"
    with test_tabs {
  play(() => {
    (admin, ann) = (signed_in("admin"), invited("ann"))
    var other = samples.export_line()
    other.answer.closed.push(8)
    ids = [opened(admin, samples.export_line()), opened(admin, other)]
    attempts = ids.map(id => attempted(ann, id, [2, 3, 4, 6], all_bleeds))
    for id in ids { change_status(admin, id, :closed) }

    sent = [0, 1].map(i => {
      attempt = attempts[i]
      replies = [
        ann.post_call(Server.exercises.one(attempt.exercise)),
        ann.post_call(Server.progress.at_exercise(attempt.exercise)),
        ann.post_call(Server.comments.list(attempt)),
      ]

      replies.map(
        reply => reply.body
          .replace(attempt.exercise, "ID")
          .replace("\"number\":{i + 1},", "NUMBER,")
      )
    })

    expect sent[0] == sent[1]
    cards =
      ann.send(Server.progress.cards()).map(it => (it.exercise.design, it.exercise.kept, it.tally))
    expect cards[0] == cards[1]
    expect cards[0].1.map(id => other.system.junction(id)?.name else "") == ["Fuel skid", "Meter"]
    screens = [0, 1].map(i => {
      screen = ann.open_tab(address_of(attempts[i])).screen()
      screen.replace(ids[i], "ID").replace("{i + 1}. Export line", "TITLE")
    })

    expect screens[0] == screens[1]
  })
}
