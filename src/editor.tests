// An instructor builds and edits an exercise on the page.
import test_tabs { css }
import server/scenarios { TestClient, becomes_true, wait }
import ../share/sketches { mesh }
import ../share/system { Design, Junction, Spot, System, Valve, max_junctions, max_valves }
import ./authoring
import ./exercises { Status }
import ./main { play }
import ./progress
import ./samples
import ./testing/clients {
  attempted, change_design, change_status, delete_exercise, drafted, invited, opened, saved_design,
  signed_in,
}
import ./testing/editor { editing, is_in_editor, join, place, reload, rename, save, stuck_open }
import ./testing/screens { junction, problems_listed, valve }

with scenarios, test_tabs

test "an instructor builds an exercise from nothing, and a trainee passes it" {
  play(() => {
    tab = signed_in("admin").open_tab("/")
    tab.click("New exercise")
    tab.type("Title", "Air line")
    tab.click("Start building")
    tab.type("Brief", "Change the filter.")
    place(tab, "Source", 1, 1, "Tank")
    place(tab, "Pump", 3, 1, "Blower")
    place(tab, "Essential", 3, 2, "Alarm")
    join(tab, "Tank", "Blower")
    expect problems_listed(tab) == ["Join Alarm to a pressure source."]
    join(tab, "Blower", "Alarm")
    expect problems_listed(tab)
      == ["No plan can pass, since isolating the pump always cuts off Alarm."]
    join(tab, "Tank", "Alarm")
    tab.type("Tag", "XV-9")
    expect tab.is_visible("One plan that passes closes V1 and V2.")
    tab.click("Save")
    tab.click("Open to trainees")

    trainee = invited("ann").open_tab("/")
    trainee.click("1. Air line")
    expect trainee.is_visible("Change the filter.")
    expect trainee.texts(css(".checklist label"))
      == ["V1 Tank – Blower", "V2 Blower – Alarm", "XV-9 Alarm – Tank"]
    for tag in ["V1", "V2"] { trainee.click(valve(tag)) }
    trainee.click("Submit plan")
    expect trainee.is_visible("This plan passes")
  })
}

test "parts can be moved, changed and removed, and each step undone" {
  play(() => {
    admin = signed_in("admin")
    id = opened(admin)
    tab = admin.open_tab("/exercises/{id}")
    tab.click("Edit")
    tab.drag(junction("Deck wash"), "Column 6, row 4")
    tab.click(junction("Deck wash"))
    tab.click("Move left")
    tab.type("Kind", "essential")
    tab.click(valve("V7"))
    expect problems_listed(tab) == ["The pipes of V6 and V7 overlap."]
    tab.click("Bend the other way")
    tab.click(stuck_open)
    tab.click(junction("C"))
    tab.press("delete")
    expect tab.texts(css(".canvas .tag")) == ["V1", "V2", "V3", "V4"]
    tab.click("Undo")
    tab.click("Undo")
    tab.click("Redo")
    tab.click("Save")

    var expected = samples.cooling_water()
    expected.system.junctions[6].spot = Spot { column: 4, row: 3 }
    expected.system.junctions[6].kind = :essential
    expected.system.valves[6] = Valve { id: 7, tag: "V7", from: 7, to: 6, is_stuck_open: true }
    expect saved_design(admin, id) == expected
  })
}

test "unsaved work is asked about, outlasts a reload, and Cancel throws it away" {
  play(() => {
    admin = signed_in("admin")
    id = opened(admin)
    tab = editing(admin, id)
    place(tab, "Equipment", 1, 1, "Galley")
    tab.click("Class")
    expect tab.address() == "/exercises/{id}/edit"
    reload(tab)
    expect tab.count(junction("Galley")) == 1
    tab.click("Save")
    expect tab.has_text(css("body"), "can't be saved like this. Join Galley to a pressure source.")
    tab.click("Cancel")
    tab.click("Edit")
    expect tab.count(junction("Galley")) == 0 and saved_design(admin, id) == samples.cooling_water()
  })
}

test "a colleague's change is kept beside the editor's own" {
  play(() => {
    admin = signed_in("admin")
    id = opened(admin)
    tab = editing(admin, id)
    rename(tab, "A", "Inlet")
    change_design(admin, id, it => { it.system.valves[0].tag = "XV-1" })
    expect becomes_true(15s, () => tab.count(valve("XV-1")) == 1)
    expect tab.is_disabled("Undo")
    tab.click("Save")
    expect saved_design(admin, id).system.junctions[1].name == "A"
    tab.click("Save")
    system = saved_design(admin, id).system
    expect system.junctions[1].name == "Inlet" and system.valves[0].tag == "XV-1"
  })
}

test "a valve can be removed after a colleague has removed its junction" {
  play(() => {
    admin = signed_in("admin")
    id = opened(admin)
    tab = editing(admin, id)
    join(tab, "Deck wash", "Generator cooler")
    change_design(admin, id, it => {
      it.system.valves.truncate(6)
      it.system.junctions.truncate(6)
    })

    expect becomes_true(15s, () => tab.is_visible("V8 has lost a junction. Remove it."))
    wait(1s)
    tab.click("Remove V8")
    expect tab.is_visible("Ready for trainees")
  })
}

// The sample's junctions are 1 to 7, so the rest are missing.
type End = Int where 1 <= it <= 10
type Ends = List<(End, End)> where it.size <= 4

test "any valve that a draft can hold can be removed by itself" (drawn: Ends) {
  set_time_limit(5m)
  play(() => {
    var design = samples.cooling_water()
    design.system.valves.clear()

    // A quick run draws few lists, so each ends with one end missing, then the other, then both.
    for i, (from, to) in drawn + [(1, 8), (8, 1), (8, 9)] {
      design.system.valves.push(Valve { id: i, tag: "V{i}", from, to })
    }

    admin = signed_in("admin")
    id = drafted(admin, design)
    tab = editing(admin, id)
    for it in design.system.valves {
      if tab.count(valve(it.tag)) == 1 {
        tab.press_in(valve(it.tag), "enter")
        tab.click("Remove")
      } else {
        tab.click("Remove {it.tag}")
      }
    }

    tab.click("Save")
    expect saved_design(admin, id).system == System { junctions: design.system.junctions }
  })
}

// It has room for this many more junctions and valves, and nothing in its last row.
fn nearly_full(junctions: Int, valves: Int) -> Design {
  var system = mesh(10, 6)
  system.junctions.truncate(max_junctions - junctions)
  system.valves.truncate(max_valves - valves)
  Design { title: "Nearly full", system }
}

fn spare_junction(number: Int) -> Junction {
  spot = Spot { column: 9 - number, row: 6 }
  Junction { id: 100 + number, name: "Spare {number}", kind: :plain, spot }
}

test "the editor's work stays when a colleague takes the last junction" {
  play(() => {
    admin = signed_in("admin")
    id = drafted(admin, nearly_full(1, 0))
    tab = editing(admin, id)
    rename(tab, "J1", "Inlet")
    place(tab, "Equipment", 1, 7, "Galley")
    change_design(admin, id, it => it.system.junctions.push(spare_junction(0)))
    expect becomes_true(15s, () => tab.count(junction("Spare 0")) == 1)
    expect tab.count(junction("Inlet")) == 1 and tab.count(junction("Galley")) == 1
  })
}

type Count = Int where 0 <= it <= 2

test "two instructors' additions are all shown, and can be saved once they fit" (
  mine: Count,
  theirs: Count,
) {
  set_time_limit(5m)
  play(() => {
    (admin, are_valves) = (signed_in("admin"), each(false, true))
    id = drafted(admin, nearly_full(2, 2))
    tab = editing(admin, id)
    rename(tab, "J1", "Inlet")
    for i in 0..mine {
      if are_valves {
        join(tab, "J0", "J{20 + i}")
        tab.type("Tag", "Mine {i}")
      } else {
        place(tab, "Junction", i + 1, 7, "Mine {i}")
      }
    }

    change_design(admin, id, it => {
      it.title = "Theirs"
      for i in 0..theirs {
        if are_valves {
          it.system.valves.push(Valve { id: 100 + i, tag: "S{i}", from: 9, to: 30 + i })
        } else {
          it.system.junctions.push(spare_junction(i))
        }
      }
    })

    expect becomes_true(15s, () => tab.value("Title") == "Theirs")
    wait(1s)
    (part, limit) = if are_valves { ("valves", 90) } else { ("junctions", 60) }
    added = [0, 1].count(i => tab.is_visible("Mine {i}"))
    expect added == mine and tab.count(junction("Inlet")) == 1

    if mine + theirs > 2 {
      tab.click("Save")
      expect tab.has_text(css("body"), "A system can have up to {limit} {part}.")
      for i in 0..mine + theirs - 2 {
        tab.press_in(css(".canvas [aria-label='Mine {i}']"), "enter")
        tab.click("Remove")
      }
    }

    save(tab)
    system = saved_design(admin, id).system
    count = if are_valves { system.valves.size } else { system.junctions.size }
    expect count == limit - 2 + min(mine + theirs, 2) and system.junctions[1].name == "Inlet"
  })
}

test "if a trainee gets in first, the editor's work can be saved as a new draft" {
  play(() => {
    admin = signed_in("admin")
    id = opened(admin)
    tab = editing(admin, id)
    tab.type("Title", "Harder")
    _ = attempted(invited("ann"), id, [2])
    expect becomes_true(15s, () => tab.is_visible("Save as a new draft"))
    tab.click("Save as a new draft")
    expect tab.texts(css("h1, hgroup .badge")) == ["Harder", "Draft"]
    expect saved_design(admin, id) == samples.cooling_water()
  })
}

test "the editor's work stays when a colleague deletes the exercise" {
  play(() => {
    admin = signed_in("admin")
    id = drafted(admin, Design { title: "Air line" })
    tab = editing(admin, id)
    place(tab, "Source", 1, 1, "Tank")
    delete_exercise(admin, id)
    expect becomes_true(15s, () => tab.is_visible("Save as a new draft"))
    expect tab.count(junction("Tank")) == 1
    wait(1s)
    tab.click("Save as a new draft")
    expect tab.texts(css("h1, .drawing .name")) == ["Air line", "Tank"]
    tab.visit("/exercises/{id}/edit")
    expect tab.texts(css("h1")) == ["There's no such exercise. It may have been deleted."]
  })
}

// All that other people can do to an exercise.
type Event = rewritten | given_status(Status) | copied | tried | deleted
type Events = List<Event> where it.size <= 3

test "whatever happens to an exercise meanwhile, the editor's work can be saved" (events: Events) {
  set_time_limit(5m)
  play(() => {
    admin = signed_in("admin")
    id = opened(admin)
    tab = editing(admin, id)
    tab.click(junction("Deck wash"))
    tab.click("Move down")
    tab.type("Title", "Mine")
    for i, event in events {
      // Some are refused, such as a deletion after an attempt.
      make_happen(admin, id, event, i) catch _ { continue }
      wait(2s)
    }

    // After a colleague's change, the first press may only point that out.
    for _ in 0..2 {
      if is_in_editor(tab) { tab.click(css(".actions .primary")) }
    }

    designs = admin.send(Server.progress.cards()).map(it => it.exercise.design)
    mine = designs.filter(it => it.title == "Mine")
    expect mine.map(it => it.system.junctions[6].spot) == [Spot { column: 3, row: 4 }]
  })
}

fn make_happen(colleague: TestClient, id: Str, event: Event, number: Int) {
  match event {
    :rewritten => change_design(colleague, id, it => { it.brief = "Take {number}" })
    :given_status(status) => change_status(colleague, id, status)
    :copied => _ = colleague.send(Server.authoring.duplicate(id))
    :tried => _ = attempted(invited("trainee{number}"), id, [])
    :deleted => delete_exercise(colleague, id)
  }
}

test "a trainee can't open the editor" {
  play(() => {
    tab = invited("ann").open_tab("/exercises/{opened(signed_in("admin"))}/edit")
    expect tab.count(css(".canvas")) == 0 and tab.is_visible("Go to the exercises")
  })
}
