// An instructor builds and edits an exercise on the page.
import test_tabs { BrowserTab, css }
import server/scenarios { TestClient, becomes_true, wait }
import ../share/sketches { mesh }
import ../share/system { Design, Junction, Spot, System, Valve, max_junctions, max_valves }
import ./account { joined, signed_in }
import ./attempts { attempted }
import ./authoring { change_design, change_status, opened, version_of }
import ./main { play }
import ./planning { valve }
import ./samples
import ./exercises { Status }
import ./progress

with scenarios, test_tabs

pub fn junction(name: Str) -> Text { css(".junction[aria-label='{name}']") }

pub fn place(tab: BrowserTab, tool: Str, column: Int, row: Int, name: Str) {
  tab.click(css(".toolbox button", text: tool))
  tab.click("Column {column}, row {row}")
  tab.type("Name", name)
}

pub fn join(tab: BrowserTab, from: Str, to: Str) {
  tab.click("Valve")
  tab.click(junction(from))
  tab.click(junction(to))
}

pub fn saved(instructor: TestClient, id: Str) -> Design {
  instructor.send(Server.exercises.one(id)).design
}

test "an instructor builds an exercise from nothing, and a trainee passes it" {
  play(() => {
    tab = signed_in("admin").open_tab("/")
    tab.click("New exercise")
    tab.type("Title", "Air line")
    tab.click("Start building")
    tab.type("Brief", "Change the filter.")
    place(tab, "Source", 1, 1, "Tank")
    place(tab, "Pump", 3, 1, "Blower")
    place(tab, "Essential", 3, 2, "Alarm")
    join(tab, "Tank", "Blower")
    expect tab.texts(css(".problems li")) == ["Join Alarm to a pressure source."]
    join(tab, "Blower", "Alarm")
    expect tab.texts(css(".problems li"))
      == ["No plan can pass, since isolating the pump always cuts off Alarm."]
    join(tab, "Tank", "Alarm")
    tab.type("Tag", "XV-9")
    expect tab.is_visible("One plan that passes closes V1 and V2.")
    tab.click("Save")
    tab.click("Open to trainees")

    trainee = joined("ann").open_tab("/")
    trainee.click("1. Air line")
    expect trainee.is_visible("Change the filter.")
    expect trainee.texts(css(".checklist label"))
      == ["V1 Tank – Blower", "V2 Blower – Alarm", "XV-9 Alarm – Tank"]
    for tag in ["V1", "V2"] { trainee.click(valve(tag)) }
    trainee.click("Submit plan")
    expect trainee.is_visible("This plan passes")
  })
}

test "parts can be moved, changed and removed, and each step undone" {
  play(() => {
    admin = signed_in("admin")
    id = opened(admin)
    tab = admin.open_tab("/exercises/{id}")
    tab.click("Edit")
    tab.drag(junction("Deck wash"), "Column 6, row 4")
    tab.click(junction("Deck wash"))
    tab.click("Move left")
    tab.type("Kind", "essential")
    tab.click(valve("V7"))
    expect tab.texts(css(".problems li")) == ["The pipes of V6 and V7 overlap."]
    tab.click("Bend the other way")
    tab.click("Stuck open, so it can't be closed")
    tab.click(junction("C"))
    tab.press("delete")
    expect tab.texts(css(".canvas .tag")) == ["V1", "V2", "V3", "V4"]
    tab.click("Undo")
    tab.click("Undo")
    tab.click("Redo")
    tab.click("Save")

    var expected = samples.cooling_water()
    expected.system.junctions[6].spot = Spot { column: 4, row: 3 }
    expected.system.junctions[6].kind = :essential
    expected.system.valves[6] = Valve { id: 7, tag: "V7", from: 7, to: 6, is_stuck_open: true }
    expect saved(admin, id) == expected
  })
}

test "unsaved work is asked about, outlasts a reload, and Cancel throws it away" {
  play(() => {
    admin = signed_in("admin")
    id = opened(admin)
    tab = admin.open_tab("/exercises/{id}/edit")
    place(tab, "Equipment", 1, 1, "Galley")
    tab.click("Class")
    expect tab.address() == "/exercises/{id}/edit"
    tab.set_allowed(:dialogs, true)
    tab.reload()
    tab.set_allowed(:dialogs, false)
    expect tab.count(junction("Galley")) == 1
    tab.click("Save")
    expect tab.has_text(css("body"), "can't be saved like this. Join Galley to a pressure source.")
    tab.click("Cancel")
    tab.click("Edit")
    expect tab.count(junction("Galley")) == 0 and saved(admin, id) == samples.cooling_water()
  })
}

test "a colleague's change is kept beside the editor's own" {
  play(() => {
    admin = signed_in("admin")
    id = opened(admin)
    tab = admin.open_tab("/exercises/{id}/edit")
    tab.click(junction("A"))
    tab.type("Name", "Inlet")
    change_design(admin, id, it => { it.system.valves[0].tag = "XV-1" })
    expect becomes_true(15s, () => tab.count(valve("XV-1")) == 1)
    expect tab.is_disabled("Undo")
    tab.click("Save")
    expect saved(admin, id).system.junctions[1].name == "A"
    tab.click("Save")
    system = saved(admin, id).system
    expect system.junctions[1].name == "Inlet" and system.valves[0].tag == "XV-1"
  })
}

test "a valve can be removed after a colleague has removed its junction" {
  play(() => {
    admin = signed_in("admin")
    id = opened(admin)
    tab = admin.open_tab("/exercises/{id}/edit")
    join(tab, "Deck wash", "Generator cooler")
    change_design(admin, id, it => {
      it.system.valves.truncate(6)
      it.system.junctions.truncate(6)
    })

    expect becomes_true(15s, () => tab.is_visible("V8 has lost a junction. Remove it."))
    wait(1s)
    tab.click("Remove V8")
    expect tab.is_visible("Ready for trainees")
  })
}

// The sample's junctions are 1 to 7, so the rest are missing.
type End = Int where 1 <= it <= 10
type Ends = List<(End, End)> where it.size <= 4

test "any valve that a draft can hold can be removed by itself" (drawn: Ends) {
  set_time_limit(5m)
  play(() => {
    var design = samples.cooling_water()
    design.system.valves.clear()

    // A quick run draws few lists, so each ends with one end missing, then the other, then both.
    for i, (from, to) in drawn + [(1, 8), (8, 1), (8, 9)] {
      design.system.valves.push(Valve { id: i, tag: "V{i}", from, to })
    }

    admin = signed_in("admin")
    id = admin.send(Server.authoring.create(design))
    tab = admin.open_tab("/exercises/{id}/edit")
    for it in design.system.valves {
      if tab.count(valve(it.tag)) == 1 {
        tab.press_in(valve(it.tag), "enter")
        tab.click("Remove")
      } else {
        tab.click("Remove {it.tag}")
      }
    }

    tab.click("Save")
    expect saved(admin, id).system == System { junctions: design.system.junctions }
  })
}

// It has room for this many more junctions and valves, and nothing in its last row.
fn nearly_full(junctions: Int, valves: Int) -> Design {
  var system = mesh(10, 6)
  system.junctions.truncate(max_junctions - junctions)
  system.valves.truncate(max_valves - valves)
  Design { title: "Nearly full", system }
}

fn spare_junction(number: Int) -> Junction {
  spot = Spot { column: 9 - number, row: 6 }
  Junction { id: 100 + number, name: "Spare {number}", kind: :plain, spot }
}

test "the editor's work stays when a colleague takes the last junction" {
  play(() => {
    admin = signed_in("admin")
    id = admin.send(Server.authoring.create(nearly_full(1, 0)))
    tab = admin.open_tab("/exercises/{id}/edit")
    tab.click(junction("J1"))
    tab.type("Name", "Inlet")
    place(tab, "Equipment", 1, 7, "Galley")
    change_design(admin, id, it => it.system.junctions.push(spare_junction(0)))
    expect becomes_true(15s, () => tab.count(junction("Spare 0")) == 1)
    expect tab.count(junction("Inlet")) == 1 and tab.count(junction("Galley")) == 1
  })
}

type Count = Int where 0 <= it <= 2

test "two instructors' additions are all shown, and can be saved once they fit" (
  mine: Count,
  theirs: Count,
) {
  set_time_limit(5m)
  play(() => {
    (admin, are_valves) = (signed_in("admin"), each(false, true))
    id = admin.send(Server.authoring.create(nearly_full(2, 2)))
    tab = admin.open_tab("/exercises/{id}/edit")
    tab.click(junction("J1"))
    tab.type("Name", "Inlet")
    for i in 0..mine {
      if are_valves {
        join(tab, "J0", "J{20 + i}")
        tab.type("Tag", "Mine {i}")
      } else {
        place(tab, "Junction", i + 1, 7, "Mine {i}")
      }
    }

    change_design(admin, id, it => {
      it.title = "Theirs"
      for i in 0..theirs {
        if are_valves {
          it.system.valves.push(Valve { id: 100 + i, tag: "S{i}", from: 9, to: 30 + i })
        } else {
          it.system.junctions.push(spare_junction(i))
        }
      }
    })

    expect becomes_true(15s, () => tab.value("Title") == "Theirs")
    wait(1s)
    (part, limit) = if are_valves { ("valves", 90) } else { ("junctions", 60) }
    added = [0, 1].count(i => tab.is_visible("Mine {i}"))
    expect added == mine and tab.count(junction("Inlet")) == 1

    if mine + theirs > 2 {
      tab.click("Save")
      expect tab.has_text(css("body"), "A system can have up to {limit} {part}.")
      for i in 0..mine + theirs - 2 {
        tab.press_in(css(".canvas [aria-label='Mine {i}']"), "enter")
        tab.click("Remove")
      }
    }

    // The first press that could save only points out the colleague's change.
    tab.click("Save")
    tab.click("Save")
    system = saved(admin, id).system
    count = if are_valves { system.valves.size } else { system.junctions.size }
    expect count == limit - 2 + min(mine + theirs, 2) and system.junctions[1].name == "Inlet"
  })
}

test "if a trainee gets in first, the editor's work can be saved as a new draft" {
  play(() => {
    admin = signed_in("admin")
    id = opened(admin)
    tab = admin.open_tab("/exercises/{id}/edit")
    tab.type("Title", "Harder")
    _ = attempted(joined("ann"), id, [2])
    expect becomes_true(15s, () => tab.is_visible("Save as a new draft"))
    tab.click("Save as a new draft")
    expect tab.texts(css("h1, hgroup .badge")) == ["Harder", "Draft"]
    expect saved(admin, id) == samples.cooling_water()
  })
}

test "the editor's work stays when a colleague deletes the exercise" {
  play(() => {
    admin = signed_in("admin")
    id = admin.send(Server.authoring.create(Design { title: "Air line" }))
    tab = admin.open_tab("/exercises/{id}/edit")
    place(tab, "Source", 1, 1, "Tank")
    admin.send(Server.authoring.delete(version_of(admin, id)))
    expect becomes_true(15s, () => tab.is_visible("Save as a new draft"))
    expect tab.count(junction("Tank")) == 1
    wait(1s)
    tab.click("Save as a new draft")
    expect tab.texts(css("h1, .drawing .name")) == ["Air line", "Tank"]
    tab.visit("/exercises/{id}/edit")
    expect tab.texts(css("h1")) == ["There's no such exercise. It may have been deleted."]
  })
}

// All that other people can do to an exercise.
type Event = rewritten | given_status(Status) | copied | tried | deleted
type Events = List<Event> where it.size <= 3

test "whatever happens to an exercise meanwhile, the editor's work can be saved" (events: Events) {
  set_time_limit(5m)
  play(() => {
    admin = signed_in("admin")
    id = opened(admin)
    tab = admin.open_tab("/exercises/{id}/edit")
    tab.click(junction("Deck wash"))
    tab.click("Move down")
    tab.type("Title", "Mine")
    for i, event in events {
      // Some are refused, such as a deletion after an attempt.
      make_happen(admin, id, event, i) catch _ { continue }
      wait(2s)
    }

    // After a colleague's change, the first press may only point that out.
    for _ in 0..2 {
      if tab.address().ends_with("/edit") { tab.click(css(".actions .primary")) }
    }

    designs = admin.send(Server.progress.cards()).map(it => it.exercise.design)
    mine = designs.filter(it => it.title == "Mine")
    expect mine.map(it => it.system.junctions[6].spot) == [Spot { column: 3, row: 4 }]
  })
}

fn make_happen(colleague: TestClient, id: Str, event: Event, number: Int) {
  match event {
    :rewritten => change_design(colleague, id, it => { it.brief = "Take {number}" })
    :given_status(status) => change_status(colleague, id, status)
    :copied => _ = colleague.send(Server.authoring.duplicate(id))
    :tried => _ = attempted(joined("trainee{number}"), id, [])
    :deleted => colleague.send(Server.authoring.delete(version_of(colleague, id)))
  }
}

test "a trainee can't open the editor" {
  play(() => {
    tab = joined("ann").open_tab("/exercises/{opened(signed_in("admin"))}/edit")
    expect tab.count(css(".canvas")) == 0 and tab.is_visible("Go to the exercises")
  })
}
