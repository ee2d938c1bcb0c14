import test_tabs { css }
import server/scenarios { anonymous }
import ./main { play }
import ./progress
import ./testing/clients { drafted, invited, signed_in }

with scenarios

test "a draft is listed for instructors, and for nobody else" with test_tabs {
  play(() => {
    (admin, ann) = (signed_in("admin"), invited("ann"))
    _ = drafted(admin, Design { title: "Cooling loop" })
    expect admin.open_tab("/").is_visible("Cooling loop")
    expect ann.send(Server.progress.cards()).is_empty()
    expect anonymous().send(Server.progress.cards()) fails e and e.kind is :signed_out
  })
}

test "an instructor adds the samples, and each card says what's in its system" with test_tabs {
  play(() => {
    tab = signed_in("admin").open_tab("/")
    expect tab.has_text(css(".empty"), "There are no exercises yet.")
    tab.click("Add samples")
    expect tab.texts(css(".exercise-card h2"))
      == ["Cooling water booster", "Firewater ring main", "Diesel transfer", "Export line"]
    expect tab.texts(css(".size")) == [
      "7 valves · 1 source",
      "14 valves · 2 sources",
      "15 valves · 3 sources",
      "13 valves · 2 sources",
    ]
    tab.click("Add samples")
    expect tab.is_visible("You already have all of the samples.")
  })
}
