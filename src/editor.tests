// An instructor builds and edits an exercise on the page.
import test_tabs { css }
import server/scenarios
import ../share/system { Spot, System, Valve }
import ./main { play }
import ./samples
import ./testing/clients { drafted, invited, opened, saved_design, signed_in }
import ./testing/editor { editing, join, place, stuck_open }
import ./testing/screens { junction, problems_listed, valve }

with scenarios, test_tabs

test "an instructor builds an exercise from nothing, and a trainee passes it" {
  play(() => {
    tab = signed_in("admin").open_tab("/")
    tab.click("New exercise")
    tab.type("Title", "Air line")
    tab.click("Start building")
    tab.type("Brief", "Change the filter.")
    place(tab, "Source", 1, 1, "Tank")
    place(tab, "Pump", 3, 1, "Blower")
    place(tab, "Essential", 3, 2, "Alarm")
    join(tab, "Tank", "Blower")
    expect problems_listed(tab) == ["Join Alarm to a pressure source."]
    join(tab, "Blower", "Alarm")
    expect problems_listed(tab)
      == ["No plan can pass, since isolating the pump always cuts off Alarm."]
    join(tab, "Tank", "Alarm")
    tab.type("Tag", "XV-9")
    expect tab.is_visible("One plan that passes closes V1 and V2.")
    tab.click("Save")
    tab.click("Open to trainees")

    trainee = invited("ann").open_tab("/")
    trainee.click("1. Air line")
    expect trainee.is_visible("Change the filter.")
    expect trainee.texts(css(".checklist label"))
      == ["V1 Tank – Blower", "V2 Blower – Alarm", "XV-9 Alarm – Tank"]
    for tag in ["V1", "V2"] { trainee.click(valve(tag)) }
    trainee.click("Submit plan")
    expect trainee.is_visible("This plan passes")
  })
}

test "parts can be moved, changed and removed, and each step undone" {
  play(() => {
    admin = signed_in("admin")
    id = opened(admin)
    tab = admin.open_tab("/exercises/{id}")
    tab.click("Edit")
    tab.drag(junction("Deck wash"), "Column 6, row 4")
    tab.click(junction("Deck wash"))
    tab.click("Move left")
    tab.type("Kind", "essential")
    tab.click(valve("V7"))
    expect problems_listed(tab) == ["The pipes of V6 and V7 overlap."]
    tab.click("Bend the other way")
    tab.click(stuck_open)
    tab.click(junction("C"))
    tab.press("delete")
    expect tab.texts(css(".canvas .tag")) == ["V1", "V2", "V3", "V4"]
    tab.click("Undo")
    tab.click("Undo")
    tab.click("Redo")
    tab.click("Save")

    var expected = samples.cooling_water()
    expected.system.junctions[6].spot = Spot { column: 4, row: 3 }
    expected.system.junctions[6].kind = :essential
    expected.system.valves[6] = Valve { id: 7, tag: "V7", from: 7, to: 6, is_stuck_open: true }
    expect saved_design(admin, id) == expected
  })
}

test "Delete removes a part, Ctrl+Z and Ctrl+Shift+Z undo and redo, and Escape puts the tool down" {
  play(() => {
    admin = signed_in("admin")
    tab = editing(admin, drafted(admin))
    six: List<Text> = ["V1", "V2", "V3", "V4", "V5", "V6"]
    tab.click(junction("Deck wash"))
    tab.press("delete")
    expect tab.texts(css(".canvas .tag")) == six
    tab.click(junction("C"))
    tab.press("ctrl+z")
    expect tab.texts(css(".canvas .tag")) == six + ["V7"]
    tab.press("ctrl+shift+z")
    expect tab.texts(css(".canvas .tag")) == six

    tab.click("Valve")
    tab.click(junction("C"))
    tab.press("escape")
    expect tab.texts(css(".toolbox [aria-pressed=true]")) == ["Select"]
    expect tab.is_visible("Select a junction or a valve to change it.")
  })
}

// The sample's junctions are 1 to 7, so the rest are missing.
type End = Int where 1 <= it <= 10
type Ends = List<(End, End)> where it.size <= 4

test "any valve that a draft can hold can be removed by itself" (drawn: Ends) {
  set_time_limit(5m)
  play(() => {
    var design = samples.cooling_water()
    design.system.valves.clear()

    // A quick run draws few lists, so each ends with one end missing, then the other, then both.
    for i, (from, to) in drawn + [(1, 8), (8, 1), (8, 9)] {
      design.system.valves.push(Valve { id: i, tag: "V{i}", from, to })
    }

    admin = signed_in("admin")
    id = drafted(admin, design)
    tab = editing(admin, id)
    for it in design.system.valves {
      if tab.count(valve(it.tag)) == 1 {
        tab.press_in(valve(it.tag), "enter")
        tab.click("Remove")
      } else {
        tab.click("Remove {it.tag}")
      }
    }

    tab.click("Save")
    expect saved_design(admin, id).system == System { junctions: design.system.junctions }
  })
}

test "a trainee can't open the editor" {
  play(() => {
    tab = invited("ann").open_tab("/exercises/{opened(signed_in("admin"))}/edit")
    expect tab.count(css(".canvas")) == 0 and tab.is_visible("Go to the exercises")
  })
}
