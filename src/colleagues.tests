// What becomes of Ines's unsaved work when her colleague, Omar, changes the same exercise.
import test_tabs { BrowserTab, css }
import server/scenarios { TestClient, becomes_true, wait }
import ../share/sketches { mesh }
import ../share/system { Design, Junction, Spot, System, Valve, max_junctions, max_valves }
import ./authoring
import ./exercises { Status }
import ./main { play }
import ./progress
import ./samples
import ./testing/clients {
  all_bleeds, attempted, change_design, change_status, delete_exercise, drafted, instructors,
  invited, opened, saved_design,
}
import ./testing/editor {
  Absence, away, editing, is_in_editor, join, leave, place, questions, reload, remove, rename, save,
}
import ./testing/screens {
  address_of, exercise_shown, junction, losses, needless, problems_listed, shared, valve,
}

with scenarios, test_tabs

fn add_galley(tab: BrowserTab, row: Int, source: Str) {
  place(tab, "Equipment", 1, row, "Galley")
  join(tab, "Galley", source)
  tab.type("Tag", "G1")
}

fn names(design: Design) -> List<Text> { design.system.junctions.map(it => it.name) }
fn tags(design: Design) -> List<Text> { design.system.valves.map(it => it.tag) }

fn only_design(instructor: TestClient) -> Design {
  cards = instructor.send(Server.progress.cards())
  expect cards.size == 1
  copy cards[0].exercise.design
}

// ## Changes that fit together

test "a colleague's change is kept beside the editor's own" {
  play(() => {
    (ines, omar) = instructors()
    id = opened(ines)
    tab = editing(ines, id)
    rename(tab, "A", "Inlet")
    change_design(omar, id, it => { it.system.valves[0].tag = "XV-1" })
    expect becomes_true(15s, () => tab.count(valve("XV-1")) == 1)
    expect tab.is_disabled("Undo")
    tab.click("Save")
    expect saved_design(ines, id).system.junctions[1].name == "A"
    tab.click("Save")
    system = saved_design(ines, id).system
    expect system.junctions[1].name == "Inlet" and system.valves[0].tag == "XV-1"
  })
}

test "if two instructors save at once, the later is stopped just once, and both are kept" {
  play(() => {
    (ines, omar) = instructors()
    id = drafted(ines)
    (hers, his) = (editing(ines, id), editing(omar, id))
    rename(hers, "A", "Inlet")
    rename(his, "B", "Outlet")
    hers.set_network(:late_request(1s))
    hers.click("Save")
    his.click("Save")
    wait(5s)
    expect hers.has_text(css(".form-error"), "this has changed since you opened it.")
    hers.click("Save")
    expect names(saved_design(ines, id))[1..4] == ["Inlet", "Booster pump", "Outlet"]
  })
}

test "after coming back to unsaved work, Undo leaves a colleague's new parts alone" {
  play(() => {
    (ines, omar) = instructors()
    id = drafted(ines)
    hers = editing(ines, id)
    add_galley(hers, 1, "Cooling header")
    leave(hers)

    his = editing(omar, id)
    place(his, "Essential", 6, 1, "Deluge")
    join(his, "Deluge", "B")
    his.type("Tag", "D1")
    save(his)

    hers.visit("/exercises/{id}/edit")
    rename(hers, "Deck wash", "Wash")
    hers.click("Save")
    hers.click("Undo")
    save(hers)
    expect names(saved_design(ines, id))[6..].sorted() == ["Deck wash", "Deluge", "Galley"]
    expect tags(saved_design(ines, id))[7..].sorted() == ["D1", "G1"]
  })
}

test "two junctions that they put on one spot are a problem, and not a question" {
  play(() => {
    (ines, omar) = instructors()
    id = drafted(ines)
    (hers, his) = (editing(ines, id), editing(omar, id))
    add_galley(hers, 1, "Cooling header")
    place(his, "Essential", 1, 1, "Deluge")
    save(his)
    expect becomes_true(15s, () => hers.count(junction("Deluge")) == 1)
    expect questions(hers).is_empty()
    expect problems_listed(hers)
      == ["Join Deluge to a pressure source.", "Deluge and Galley are on the same spot."]

    hers.click("Save")
    expect saved_design(ines, id).system.junctions.size == 8
    hers.click("Save")
    expect names(saved_design(ines, id))[7..] == ["Deluge", "Galley"]
  })
}

test "a valve can be removed after a colleague has removed its junction" {
  play(() => {
    (ines, omar) = instructors()
    id = opened(ines)
    tab = editing(ines, id)
    join(tab, "Deck wash", "Generator cooler")
    change_design(omar, id, it => {
      it.system.valves.truncate(6)
      it.system.junctions.truncate(6)
    })

    expect becomes_true(15s, () => tab.is_visible("V8 has lost a junction. Remove it."))
    wait(1s)
    tab.click("Remove V8")
    expect tab.is_visible("Ready for trainees")
  })
}

// ## The answer

test "coming back to unsaved work leaves a colleague's new valve in the answer" {
  play(() => {
    (ines, omar) = instructors()
    id = opened(ines, samples.export_line())
    hers = editing(ines, id)
    add_galley(hers, 3, "Separator")
    leave(hers)

    his = editing(omar, id)
    place(his, "Equipment", 7, 1, "Pig trap")
    join(his, "Pig trap", "D")
    his.type("Tag", "V11")
    his.click("Answer")
    his.click(valve("V11"))
    save(his)

    hers.visit("/exercises/{id}/edit")
    rename(hers, "Galley", "Mess")
    save(hers)
    design = saved_design(ines, id)
    expect names(design)[14..].sorted() == ["Mess", "Pig trap"]
    expect tags(design)[13..].sorted() == ["G1", "V11"]
    expect design.answer.closed.filter_map(it => design.system.valve(it)?.tag)
      == ["V2", "V3", "V4", "V5", "V11"]
    expect design.answer.bleeds == all_bleeds

    ann = invited("ann")
    marked = ann.open_tab(address_of(attempted(ann, id, design.answer.closed, all_bleeds)))
    expect marked.is_visible("This plan passes")
    expect losses(marked) == [needless, shared, "Sampler", "Gauge", "Pig trap"]
  })
}

test "a valve that a colleague makes stick drops out of the answer that's being edited" {
  play(() => {
    (ines, omar) = instructors()
    id = drafted(ines, samples.export_line())
    tab = editing(ines, id)
    tab.click("Answer")
    for tag in ["V8", "V9"] { tab.click(valve(tag)) }
    change_design(omar, id, it => { it.system.valves[7].is_stuck_open = true })
    expect becomes_true(15s, () => tab.count(css(".stuck")) == 1)
    expect tab.texts(css(".closed .tag")) == ["V2", "V3", "V4", "V5", "V9"]
    wait(1s)
    save(tab)
    expect saved_design(ines, id).answer.closed == [2, 3, 4, 5, 9]
  })
}

test "she's told if a valve that she put in the answer can't stay there" {
  play(() => {
    (ines, omar) = instructors()
    id = drafted(ines, samples.export_line())
    tab = editing(ines, id)
    tab.click("Answer")
    tab.click(valve("V8"))
    _ = away(ines, tab, :leaves, () => {
      change_design(omar, id, it => { it.system.valves[7].is_stuck_open = true })
    })

    expect tab.texts(css(".dropped span"))
      == ["With your changes and someone else's together, V8 can't be in the answer."]
    tab.click(css(".dropped button"))
    expect tab.count(css(".dropped")) == 0 and tab.stored_keys(:unsent).is_empty()
  })
}

// ## Changes that clash

test "nothing is saved while a question stands, even after a reload, and either answer holds" {
  play(() => {
    (ines, omar) = instructors()
    id = drafted(ines)
    tab = editing(ines, id)
    tab.type("Title", "Hers")
    _ = away(ines, tab, :leaves, () => change_design(omar, id, it => { it.title = "His" }))
    reload(tab)
    for _ in 0..2 { tab.click("Save") }
    expect tab.has_text(css(".form-error"), "Please choose what to keep, and try again.")
    expect saved_design(ines, id).title == "His"
    expect questions(tab)
      == ["Someone has changed the title to “His”, and you had changed that too."]

    (button, title) = each(("Keep mine", "Hers"), ("Use theirs", "His"))
    tab.click(button)
    expect tab.value("Title") == title and questions(tab).is_empty()
    tab.click("Save")
    expect saved_design(ines, id).title == title and tab.stored_keys(:unsent).is_empty()
  })
}

test "if a colleague removes a junction that was changed, the rest of the work is back" {
  play(() => {
    (ines, omar) = instructors()
    id = drafted(ines)
    hers = editing(ines, id)
    is_renamed = each(true, false)
    brief = if is_renamed { "New brief" } else { samples.cooling_water().brief }
    if is_renamed {
      rename(hers, "A", "Inlet")
      hers.type("Brief", brief)
    } else {
      hers.click(junction("A"))
      hers.click("Move down")
    }

    add_galley(hers, 1, "Cooling header")
    leave(hers)

    his = editing(omar, id)
    remove(his, junction("A"))
    save(his)

    hers.visit("/exercises/{id}/edit")
    expect hers.count(junction("Galley")) == 1 and hers.count(valve("G1")) == 1
    expect hers.value("Brief") == brief
    called = if is_renamed { "A (your “Inlet”)" } else { "A" }
    expect questions(hers) == ["Someone has removed junction {called}, which you had changed."]
    hers.click("Use theirs")
    save(hers)
    design = saved_design(ines, id)
    expect names(design)
      == ["Cooling header", "Booster pump", "B", "Generator cooler", "C", "Deck wash", "Galley"]
    expect tags(design) == ["V3", "V4", "V6", "V7", "G1"] and design.brief == brief
  })
}

test "a junction that she keeps comes back without its valves" {
  play(() => {
    (ines, omar) = instructors()
    id = drafted(ines)
    hers = editing(ines, id)
    rename(hers, "A", "Inlet")
    _ = away(ines, hers, :leaves, () => {
      his = editing(omar, id)
      remove(his, junction("A"))
      save(his)
    })

    hers.click("Keep mine")
    hers.click("Save")
    expect hers.texts(css(".form-error")) == [
      "That wasn't saved, because this has changed since you opened it. Please check it and try again.",
    ]
    hers.click("Save")
    design = saved_design(ines, id)
    expect names(design).has("Inlet") and tags(design) == ["V3", "V4", "V6", "V7"]
  })
}

test "an instructor is asked before their answer replaces a colleague's" {
  play(() => {
    (ines, omar) = instructors()
    id = drafted(ines, samples.export_line())
    tab = editing(ines, id)
    tab.click("Answer")
    tab.click(valve("V8"))
    change_design(omar, id, it => it.answer.closed.push(9))
    wait(5s)
    tab.click("Save")
    expect saved_design(ines, id).answer.closed == [2, 3, 4, 5, 9]
    tab.click("Keep mine")
    tab.click("Save")
    expect saved_design(ines, id).answer.closed == [2, 3, 4, 5, 8]
  })
}

test "Undo can't take back a colleague's change that she chose, or bring back what she discarded" {
  play(() => {
    (ines, omar) = instructors()
    id = drafted(ines)
    tab = editing(ines, id)
    rename(tab, "A", "Inlet")
    change_design(omar, id, it => { it.system.junctions[1].name = "Outlet" })
    _ = away(ines, tab, :reloads, () => {})
    for (before, after) in [("B", "Tee"), ("C", "Elbow")] { rename(tab, before, after) }
    tab.click("Undo")
    for button in each(["Use theirs"][..], ["Discard", "Discard them all"][..]) {
      tab.click(button)
    }

    expect tab.is_disabled("Undo") and tab.is_disabled("Redo")

    rename(tab, "Deck wash", "Wash")
    while tab.is_enabled("Undo") { tab.click("Undo") }
    save(tab)
    expect names(saved_design(ines, id)).has("Outlet")
      and names(saved_design(ines, id)).has("Deck wash")
  })
}

// ## Additions that don't all fit

// It has room for this many more junctions and valves, and nothing in its last row.
fn nearly_full(junctions: Int, valves: Int) -> Design {
  var system = mesh(10, 6)
  system.junctions.truncate(max_junctions - junctions)
  system.valves.truncate(max_valves - valves)
  Design { title: "Nearly full", system }
}

fn spare_junction(number: Int) -> Junction {
  spot = Spot { column: 9 - number, row: 6 }
  Junction { id: 100 + number, name: "Spare {number}", kind: :plain, spot }
}

fn expect_all_shown_and_saved(mine: Int, theirs: Int, are_valves: Bool) {
  play(() => {
    (ines, omar) = instructors()
    id = drafted(ines, nearly_full(2, 2))
    tab = editing(ines, id)
    rename(tab, "J1", "Inlet")
    for i in 0..mine {
      if are_valves {
        join(tab, "J0", "J{20 + i}")
        tab.type("Tag", "Mine {i}")
      } else {
        place(tab, "Junction", i + 1, 7, "Mine {i}")
      }
    }

    change_design(omar, id, it => {
      it.title = "Theirs"
      for i in 0..theirs {
        if are_valves {
          it.system.valves.push(Valve { id: 100 + i, tag: "S{i}", from: 9, to: 30 + i })
        } else {
          it.system.junctions.push(spare_junction(i))
        }
      }
    })

    expect becomes_true(15s, () => tab.value("Title") == "Theirs")
    wait(1s)
    (part, limit) = if are_valves { ("valves", 90) } else { ("junctions", 60) }
    added = [0, 1].count(i => tab.is_visible("Mine {i}"))
    expect added == mine and tab.count(junction("Inlet")) == 1

    if mine + theirs > 2 {
      tab.click("Save")
      expect tab.has_text(css("body"), "A system can have up to {limit} {part}.")
      for i in 0..mine + theirs - 2 {
        tab.press_in(css(".canvas [aria-label='Mine {i}']"), "enter")
        tab.click("Remove")
      }
    }

    save(tab)
    system = saved_design(ines, id).system
    count = if are_valves { system.valves.size } else { system.junctions.size }
    expect count == limit - 2 + min(mine + theirs, 2) and system.junctions[1].name == "Inlet"
  })
}

test "her work stays when a colleague takes the last junction" {
  expect_all_shown_and_saved(2, 1, are_valves: false)
}

type Count = Int where 0 <= it <= 2

test "two instructors' additions are all shown, and can be saved once they fit" (
  mine: Count,
  theirs: Count,
) {
  set_time_limit(5m)
  expect_all_shown_and_saved(mine, theirs, are_valves: each(false, true))
}

// ## Any steps, against a plain model

// Ines takes these on the Export line's Sampler and V8, and Omar on its Meter and V9.
type Step = add | rewrite | move | retag | rename | remove
type Steps = List<Step> where it.size <= 3

// Each once, in an order in which they can be taken. A quick run draws few lists, so all add parts.
fn in_order(steps: Steps) -> List<Step> { Step.all.filter(it => it == :add or steps.has(it)) }

fn take_on_page(tab: BrowserTab, step: Step) {
  tab.click("Select")
  match step {
    :add => add_galley(tab, 3, "Separator")
    :rewrite => tab.type("Brief", "Hers")
    :move => {
      tab.click(junction("Sampler"))
      tab.click("Move down")
    }
    :retag => {
      tab.click(valve("V8"))
      tab.type("Tag", "Hers")
    }
    :rename => rename(tab, "Sampler", "Hers")
    :remove =>
      remove(tab, junction(if tab.count(junction("Hers")) == 1 { "Hers" } else { "Sampler" }))
  }
}

fn take_plainly(edit design: Design, step: Step, is_hers: Bool) {
  (word, junction_id, valve_id) = if is_hers { ("Hers", 9, 8) } else { ("His", 10, 9) }
  var junctions = copy design.system.junctions, valves = copy design.system.valves
  match step {
    :add if is_hers => {
      junctions.push(Junction {
        id: 100,
        name: "Galley",
        kind: :equipment,
        spot: Spot { column: 0, row: 2 },
      })

      valves.push(Valve { id: 100, tag: "G1", from: 100, to: 1 })
    }
    :add => {
      junctions.push(Junction {
        id: 200,
        name: "Pig trap",
        kind: :equipment,
        spot: Spot { column: 6, row: 0 },
      })

      valves.push(Valve { id: 200, tag: "V11", from: 200, to: 6 })
      design.answer.closed.push(200)
    }
    :rewrite => if is_hers { design.brief = word } else { design.title = word }
    :move => for edit it in junctions {
      if it.id == junction_id { it.spot.row = 3 }
    }
    :retag => for edit it in valves {
      if it.id == valve_id { it.tag = word }
    }
    :rename => for edit it in junctions {
      if it.id == junction_id { it.name = word }
    }
    :remove => {
      junctions.retain(it => it.id != junction_id)
      valves.retain(it => it.id != valve_id)
    }
  }

  design.system = System { junctions, valves }
}

// Everything but the ids, which the page draws at random, and the order.
fn facts(design: Design) -> List<Text> {
  system = design.system
  of_junctions =
    system.junctions.map(it => "{it.name}: {it.kind.label}, {it.spot.column} {it.spot.row}")
  of_valves = system.valves.map(it => {
    ends = [it.from, it.to].filter_map(id => system.junction(id)?.name).sorted().join(" to ")
    is_ticked = design.answer.closed.has(it.id) or design.answer.bleeds.has(it.id)
    "{it.tag}: {ends}, stuck {it.is_stuck_open}, ticked {is_ticked}"
  })

  [design.title, design.brief, design.standard.label] + (of_junctions + of_valves).sorted()
}

fn expect_both_saved(hers: Steps, his: Steps, absence: Absence) {
  play(() => {
    (ines, omar) = instructors()
    var expected = samples.export_line()
    id = drafted(ines, expected)
    first = editing(ines, id)
    for step in in_order(hers) {
      take_on_page(first, step)
      take_plainly(edit expected, step, true)
    }

    for step in in_order(his) { take_plainly(edit expected, step, false) }
    tab = away(ines, first, absence, () => {
      for step in in_order(his) {
        change_design(omar, id, it => take_plainly(edit it, step, false))
      }
    })

    // One more step of hers, which is all that there is to undo or redo.
    rename(tab, "Gauge", "Dial")
    tab.click("Save")
    if is_in_editor(tab) {
      for button in ["Undo", "Redo", "Undo"] {
        while tab.is_enabled(button) { tab.click(button) }
      }

      rename(tab, "Gauge", "Dial")
      save(tab)
    }

    for edit it in expected.system.junctions {
      if it.name == "Gauge" { it.name = "Dial" }
    }

    expect facts(saved_design(ines, id)) == facts(expected)
  })
}

test "however she's been away, a save has all of her steps and all of her colleague's" {
  set_time_limit(2m)
  expect_both_saved([:rewrite, :move, :retag], [:rewrite, :rename], each(Absence.all))
}

test "and so it has whichever steps they took" (hers: Steps, his: Steps, absence: Absence) {
  set_time_limit(5m)
  expect_both_saved(hers, his, absence)
}

// ## An exercise that's emptied, deleted or attempted

const no_such_exercise = "There's no such exercise. It may have been deleted."

test "once a colleague has deleted the exercise, the work stays, even through a reload" {
  play(() => {
    (ines, omar) = instructors()
    sample = samples.cooling_water()
    id = drafted(ines, sample)
    hers = editing(ines, id)
    add_galley(hers, 1, "Cooling header")
    hers.type("Brief", "New brief")
    delete_exercise(omar, id)
    expect becomes_true(15s, () => hers.is_visible("Save as a new draft"))

    _ = away(ines, hers, each(Absence.stays, Absence.reloads), () => {})
    expect hers.count(junction("Galley")) == 1 and not hers.is_visible(no_such_exercise)
    hers.click("Save as a new draft")
    expect hers.texts(css("h1")) == [sample.title] and hers.is_visible("Galley")
    design = only_design(ines)
    expect design.title == sample.title and design.brief == "New brief"
    expect design.system.junctions[..7] == sample.system.junctions
      and names(design)[7..] == ["Galley"]
    expect design.system.valves[..7] == sample.system.valves and tags(design)[7..] == ["G1"]

    hers.visit("/exercises/{id}/edit")
    for tab in [hers, editing(omar, id)] { expect tab.texts(css("h1")) == [no_such_exercise] }
  })
}

test "a question that's unanswered at a deletion doesn't hold up the new draft, which has her side" {
  play(() => {
    (ines, omar) = instructors()
    id = drafted(ines)
    (hers, his) = (editing(ines, id), editing(omar, id))
    rename(hers, "A", "Inlet")
    rename(his, "A", "Suction")
    his.type("Brief", "His brief")
    save(his)
    expect becomes_true(15s, () => not questions(hers).is_empty())
    expect questions(hers) == [
      "Someone has changed the name of junction A (your “Inlet”) to “Suction”, and you had changed that too.",
    ]

    delete_exercise(omar, id)
    expect becomes_true(15s, () => hers.is_visible("Save as a new draft"))
    hers.click("Save as a new draft")
    copied = ines.send(Server.exercises.one(exercise_shown(hers)))
    expect copied.number is none and copied.design.brief == "His brief"
    expect names(copied.design).has("Inlet") and not names(copied.design).has("Suction")
  })
}

// What a colleague can do that leaves the work with nothing to go back on to.
type Blow = removes_everything | deletes_it | has_it_attempted

test "whatever she changed, and whatever becomes of it, she can still save her work" {
  set_time_limit(5m)
  play(() => {
    (ines, omar) = instructors()
    var expected = samples.export_line()
    id = opened(ines, expected)
    first = editing(ines, id)
    first.type("Title", "Harder")
    expected.title = "Harder"
    for step in Step.all.filter(it => it != :remove) {
      take_on_page(first, step)
      take_plainly(edit expected, step, true)
    }

    blow = each(Blow.all)
    tab = away(ines, first, each(Absence.all), () => match blow {
      :removes_everything => {
        change_status(omar, id, :draft)
        change_design(omar, id, it => { it.system = System {} })
      }
      :deletes_it => delete_exercise(omar, id)
      :has_it_attempted => _ = attempted(invited("ann"), id, [])
    })

    if blow == :removes_everything {
      expect questions(tab) == [
        "Someone has removed junction Sampler (your “Hers”), which you had changed.",
        "Someone has removed valve V8 (your “Hers”), which you had changed.",
      ]
      for _ in 0..2 {
        tab.click(css(".question:first-of-type button", text: "Keep mine"))
        wait(1s)
      }

      save(tab)
      design = saved_design(ines, id)
      expect names(design) == ["Hers", "Galley"] and tags(design) == ["Hers", "G1"]
      expect design.brief == "Hers" and design.system.junctions[0].spot.row == 3
    } else {
      tab.click("Save as a new draft")
      expect tab.texts(css("h1, hgroup .badge")) == ["Harder", "Draft"]
      expect facts(saved_design(ines, exercise_shown(tab))) == facts(expected)
      if blow == :has_it_attempted { expect saved_design(ines, id) == samples.export_line() }
    }
  })
}

// All that other people can do to an exercise.
type Event = rewritten | given_status(Status) | copied | tried | deleted
type Events = List<Event> where it.size <= 3

test "whatever happens to an exercise meanwhile, the editor's work can be saved" (events: Events) {
  set_time_limit(5m)
  play(() => {
    (ines, omar) = instructors()
    id = opened(ines)
    tab = editing(ines, id)
    tab.click(junction("Deck wash"))
    tab.click("Move down")
    tab.type("Title", "Mine")
    for i, event in events {
      // Some are refused, such as a deletion after an attempt.
      make_happen(omar, id, event, i) catch _ { continue }
      wait(2s)
    }

    // After a colleague's change, the first press may only point that out.
    for _ in 0..2 {
      if is_in_editor(tab) { tab.click(css(".actions .primary")) }
    }

    designs = ines.send(Server.progress.cards()).map(it => it.exercise.design)
    mine = designs.filter(it => it.title == "Mine")
    expect mine.map(it => it.system.junctions[6].spot) == [Spot { column: 3, row: 4 }]
  })
}

fn make_happen(colleague: TestClient, id: Str, event: Event, number: Int) {
  match event {
    :rewritten => change_design(colleague, id, it => { it.brief = "Take {number}" })
    :given_status(status) => change_status(colleague, id, status)
    :copied => _ = colleague.send(Server.authoring.duplicate(id))
    :tried => _ = attempted(invited("trainee{number}"), id, [])
    :deleted => delete_exercise(colleague, id)
  }
}
