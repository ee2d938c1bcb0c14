import test_tabs { css }
import server/scenarios { TestClient }
import ./account { joined, signed_in }
import ./attempts { attempted }
import ./authoring { change_status, opened }
import ./comments
import ./main { play }
import ./samples

with scenarios, test_tabs

// Returns the admin and Ann. There are three exercises and a draft, and Cy has attempted nothing.
fn set_up_class() -> (TestClient, TestClient) {
  (admin, ann, bo, _) = (signed_in("admin"), joined("ann"), joined("bo"), joined("cy"))
  (cooling, firewater) = (opened(admin), opened(admin, samples.firewater()))
  diesel = opened(admin, samples.diesel())
  _ = admin.send(Server.authoring.duplicate(cooling))
  for plan in [[2, 4], [2, 3], [1, 2]] { _ = attempted(ann, cooling, plan) }
  admin.send(Server.comments.add(attempted(ann, firewater, [8]), "Look at V7."))
  admin.send(Server.comments.add(attempted(bo, firewater, [6, 8, 11]), "Good."))
  _ = attempted(bo, diesel, [])
  change_status(admin, diesel, :closed)
  (admin, ann)
}

test "a trainee's cards show their own progress, and an instructor's the class's" {
  play(() => {
    (admin, ann) = set_up_class()
    tab = ann.open_tab("/")
    expect tab.is_visible("You've passed 1 of 3.")
    expect tab.texts(css(".standing > *")) == [
      "Passed", "3 attempts",
      "Not passed yet", "1 attempt", "1 new comment",
      "Closed", "Not tried",
    ]
    expect admin.open_tab("/").texts(css(".standing > *")) == [
      "Open", "1 tried, 1 passed",
      "Open", "2 tried, 1 passed",
      "Closed", "1 tried, 0 passed",
      "Draft", "No attempts",
    ]
  })
}
