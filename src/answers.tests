// An instructor gives the answer to a double block and bleed exercise, in the editor.
import test_tabs { BrowserTab, css }
import server/scenarios
import ../share/plans { Plan }
import ../share/sketches { mesh }
import ../share/system { Design }
import ./main { play }
import ./samples
import ./testing/clients {
  all_bleeds, attempted, bl1, bl3, drafted, invited, opened, saved_design, signed_in,
}
import ./testing/editor { editing, join, place, reload, remove, stuck_open }
import ./testing/screens {
  address_of, bleed, exercise_shown, junction, losses, needless, shared, ticks, valve,
}

with scenarios, test_tabs

fn result(tab: BrowserTab) -> List<Text> { tab.texts(css(".answer h2")) }

test "an instructor builds an exercise and its answer from nothing, and sees each result" {
  play(() => {
    tab = signed_in("admin").open_tab("/")
    tab.click("New exercise")
    tab.type("Title", "Gas line")
    tab.click("Start building")
    expect tab.value("Standard") == "single_block" and not tab.is_visible("Answer")
    tab.type("Standard", "double_block")
    expect result(tab).is_empty()
    place(tab, "Source", 1, 2, "Well")
    place(tab, "Junction", 2, 2, "Tee")
    place(tab, "Pump", 3, 2, "Blower")
    place(tab, "Vent", 2, 1, "Stack")
    place(tab, "Vent", 3, 1, "Drain")
    for (from, to) in [("Well", "Tee"), ("Tee", "Blower"), ("Tee", "Stack"), ("Drain", "Blower")] {
      join(tab, from, to)
    }

    expect result(tab) == ["Not safe to start work"]

    tab.click("Answer")
    steps: List<(Text, Text)> = [
      (valve("V2"), "Single barrier"),
      (bleed("BL1"), "Bleed under pressure"),
      ("V1 Well – Tee", "Not bled"),
      ("BL2 Drain – Blower", "This plan passes"),
    ]

    for (target, headline) in steps {
      expect not tab.is_visible("Ready for trainees")
      tab.click(target)
      expect result(tab) == [headline]
    }

    expect tab.is_visible("Ready for trainees")
    tab.click("Save")
    tab.click("Open to trainees")
    expect tab.texts(css("hgroup :is(.standard, .badge)")) == ["Double block and bleed", "Open"]
  })
}

test "in a copy, a valve that sticks leaves the answer, and another takes its place" {
  play(() => {
    (admin, ann) = (signed_in("admin"), invited("ann"))
    original = opened(admin, samples.export_line())
    _ = attempted(ann, original, [])
    tab = admin.open_tab("/exercises/{original}")
    tab.click("Make a copy")
    id = exercise_shown(tab)
    tab.click("Edit")
    tab.click(valve("V5"))
    tab.click(stuck_open)
    expect result(tab) == ["Bleed under pressure"]
      and tab.texts(css(".closed .tag")) == ["V2", "V3", "V4"]
    tab.click("Save")
    tab.click("Open to trainees")
    expect tab.has_text(css("body"), "isn't ready for trainees. The answer has to pass")

    tab.click("Edit")
    tab.click("Answer")
    tab.click(valve("V6"))
    tab.click("Save")
    tab.click("Open to trainees")
    marked = ann.open_tab(address_of(attempted(ann, id, [2, 3, 4, 6], all_bleeds)))
    expect marked.is_visible("This plan passes")
    expect losses(marked) == [needless, shared, "Sampler", "Meter", "Gauge"]
  })
}

test "a valve that drops out of the answer stays out, unless that's undone" {
  play(() => {
    admin = signed_in("admin")
    id = drafted(admin, samples.export_line())
    tab = editing(admin, id)
    tab.click(valve("V5"))
    for _ in 0..2 { tab.click(stuck_open) }
    for (name, kinds) in [("Vent 2", ["plain", "vent"]), ("A", ["vent", "plain"])] {
      tab.click(junction(name))
      for kind in kinds { tab.type("Kind", kind) }
    }

    remove(tab, valve("V3"))
    tab.click("Answer")
    expect ticks(tab) == (["V4"], ["BL1", "BL3"])
    tab.click(valve("V6"))
    for _ in 0..8 { tab.click("Undo") }
    expect ticks(tab) == (["V2", "V3", "V4", "V5"], ["BL1", "BL2", "BL3"])
    for _ in 0..8 { tab.click("Redo") }
    tab.click("Save")
    expect saved_design(admin, id).answer == Plan { closed: [4, 6], bleeds: [bl1, bl3] }
  })
}

test "an unsaved standard and answer outlast a reload, and the answer outlasts single block" {
  play(() => {
    admin = signed_in("admin")
    tab = editing(admin, drafted(admin, samples.export_line()))
    tab.click("Answer")
    tab.click(valve("V8"))
    tab.type("Standard", "single_block")
    expect result(tab).is_empty() and tab.count(css(".canvas")) == 1
    reload(tab)
    expect tab.has_text(css(".problems"), "A single block exercise can't have a vent.")
    tab.type("Standard", "double_block")
    tab.click("Answer")
    expect ticks(tab).0 == ["V2", "V3", "V4", "V5", "V8"]
  })
}

// The last junction of each row is a vent, and the pump is next to the last of those. The answer
// closes the pump's inlet and both of the source's valves, and opens two bleeds.
fn largest() -> Design {
  var system = mesh(10, 6)
  for row in 0..6 { system.junctions[row * 10 + 9].kind = :vent }
  system.junctions[58].kind = :pump
  Design {
    title: "Mesh",
    system,
    standard: :double_block,
    answer: Plan { closed: [0, 52, 54], bleeds: [44, 53] },
  }
}

test "the largest system can be answered, opened and attempted" {
  set_time_limit(2m)
  play(() => {
    (admin, ann) = (signed_in("admin"), invited("ann"))
    id = opened(admin, largest())
    tab = editing(admin, id)
    tab.click("Answer")
    expect result(tab) == ["This plan passes"]
      and tab.count(css(".drawing .pressure-mark.bled")) == 59
    tab.click("Clear")
    expect result(tab) == ["Not safe to start work"]
    marked = ann.open_tab(address_of(attempted(ann, id, [0, 52, 54], [53])))
    expect marked.is_visible("Not bled") and marked.texts(css(".at-fault .tag")) == ["V52"]
  })
}
