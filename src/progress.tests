import test_tabs { css }
import server/scenarios { TestClient }
import ./attempts
import ./authoring
import ./comments
import ./main { play }
import ./people
import ./samples
import ./trainees
import ./testing/clients { attempted, change_status, invited, invited_with_id, opened, signed_in }

with scenarios, test_tabs

// Returns the admin and Ann. There are three exercises and a draft, and Cy has attempted nothing.
fn set_up_class() -> (TestClient, TestClient) {
  (admin, ann, bo, _) = (signed_in("admin"), invited("ann"), invited("bo"), invited("cy"))
  (cooling, firewater) = (opened(admin), opened(admin, samples.firewater()))
  diesel = opened(admin, samples.diesel())
  _ = admin.send(Server.authoring.duplicate(cooling))
  for plan in [[2, 4], [2, 3], [1, 2]] { _ = attempted(ann, cooling, plan) }
  admin.send(Server.comments.add(attempted(ann, firewater, [8]), "Look at V7."))
  admin.send(Server.comments.add(attempted(bo, firewater, [6, 8, 11]), "Good."))
  _ = attempted(bo, diesel, [])
  change_status(admin, diesel, :closed)
  (admin, ann)
}

test "a trainee's cards show their own progress, and an instructor's the class's" {
  play(() => {
    (admin, ann) = set_up_class()
    tab = ann.open_tab("/")
    expect tab.is_visible("You've passed 1 of 3.")
    expect tab.texts(css(".standing > *")) == [
      "Passed", "3 attempts",
      "Not passed yet", "1 attempt", "1 new comment",
      "Closed", "Not tried",
    ]
    expect admin.open_tab("/").texts(css(".standing > *")) == [
      "Open", "1 tried, 1 passed",
      "Open", "2 tried, 1 passed",
      "Closed", "1 tried, 0 passed",
      "Draft", "No attempts",
    ]
  })
}

test "the class table shows each trainee's first pass, or else their latest attempt" {
  play(() => {
    (admin, ann) = set_up_class()
    _ = attempted(ann, ann.send(Server.progress.cards())[1].exercise.version.id, [1, 4])
    tab = admin.open_tab("/class")
    expect tab.texts(css("th")) == [
      "Trainee",
      "Passed",
      "1. Cooling water booster",
      "2. Firewater ring main",
      "3. Diesel transfer",
    ]
    expect tab.texts(css("td")) == [
      "ann ann@example.com",
      "1 of 3",
      "Passed · try 2",
      "Essential supply lost · try 2",
      "Not tried",
      "bo bo@example.com",
      "1 of 3",
      "Not tried",
      "Passed · try 1",
      "Pump still live · try 1",
      "cy cy@example.com",
      "0 of 3",
      "Not tried",
      "Not tried",
      "Not tried",
    ]

    tab.click("Passed · try 2")
    expect tab.is_visible("ann, attempt 2")
      and tab.texts(css(".other-attempts a")) == ["1", "2", "3"]
    tab.click("Attempt 3: Essential supply lost")
    expect tab.is_visible("Isolated, but essential supply is lost")
    expect ann.send(Server.trainees.class()) fails e and e.kind is :forbidden
  })
}

test "a trainee's attempts are listed for them and for instructors, and for nobody else" {
  play(() => {
    (admin, ann) = set_up_class()
    (desk, tab) = (admin.open_tab("/class"), ann.open_tab("/"))
    desk.click("bo")
    expect desk.is_visible("bo's attempts")
    expect desk.texts(css("td:first-child")) == ["3. Diesel transfer", "2. Firewater ring main"]

    tab.click("My attempts")
    expect tab.texts(css("td:nth-child(2)")) == ["1", "3", "2", "1"]
    tab.visit(desk.address())
    expect tab.texts(css("h1")) == ["There's no such trainee, or you can't see their attempts."]
  })
}

test "the class table leaves out someone who has been disabled, but their attempts stay" {
  play(() => {
    (admin, _) = set_up_class()
    ann_id = copy admin.send(Server.trainees.class()).trainees[0].id
    admin.send(Server.people.set_disabled(ann_id, true))
    expect admin.open_tab("/class").texts(css("td:first-child a")) == ["bo", "cy"]
    expect admin.send(Server.attempts.history(ann_id)).attempts.size == 4
  })
}

test "someone who's enabled again is back in the class table, and carries on counting" {
  play(() => {
    (admin, (ann, anns_id)) = (signed_in("admin"), invited_with_id("ann"))
    id = opened(admin)
    _ = attempted(ann, id, [2, 3])
    admin.send(Server.people.set_disabled(anns_id, true))
    expect admin.open_tab("/class")
      .is_visible("There are no trainees yet. Invite them under People.")

    admin.send(Server.people.set_disabled(anns_id, false))
    expect admin.open_tab("/class").texts(css("td"))
      == ["ann ann@example.com", "1 of 1", "Passed · try 1"]
    expect attempted(signed_in("ann"), id, [2]).number == 2
  })
}
