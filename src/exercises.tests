import test_tabs
import server/scenarios { anonymous }
import ./account { joined, signed_in }
import ./authoring
import ./main { play }

with scenarios

test "a draft is listed for instructors, and for nobody else" with test_tabs {
  play(() => {
    (admin, ann) = (signed_in("admin"), joined("ann"))
    _ = admin.send(Server.authoring.create(Design { title: "Cooling loop" }))
    expect admin.open_tab("/").is_visible("Cooling loop")
    expect ann.send(Server.exercises.list()).is_empty()
    expect anonymous().send(Server.exercises.list()) fails e and e.kind is :signed_out
  })
}
