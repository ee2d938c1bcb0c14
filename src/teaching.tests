// An instructor runs an exercise from its screen.
import test_tabs { css }
import server/scenarios { becomes_true }
import ../share/plans { Plan }
import ../share/system { Design }
import ./attempts
import ./main { play }
import ./samples
import ./testing/clients { attempted, drafted, invited, opened, signed_in }
import ./testing/screens { bleed, losses, needless, problems_listed, shared, valve, verdict }

with scenarios, test_tabs

test "the figures count trainees, and the table lists everyone's attempts" {
  play(() => {
    (admin, ann, bo, cy) = (signed_in("admin"), invited("ann"), invited("bo"), invited("cy"))
    (id, other) = (opened(admin), opened(admin, samples.diesel()))
    _ = attempted(invited("di"), other, [])
    for plan in [[2, 4], [2, 3], [2, 3]] { _ = attempted(ann, id, plan) }
    for plan in [[2, 3], [1, 2]] { _ = attempted(bo, id, plan) }
    tab = admin.open_tab("/exercises/{id}")
    for plan in [[3], [2]] { _ = attempted(cy, id, plan) }

    expect becomes_true(15s, () => tab.texts(css(".stats dd")) == ["3", "2", "1", "3 of 7"])
    expect tab.texts(css(".attempts td:first-child a"))
      == ["cy", "cy", "bo", "bo", "ann", "ann", "ann"]
    expect tab.texts(css(".attempts td:nth-child(2)")) == ["2", "1", "2", "1", "3", "2", "1"]
    tab.type("Search", "bo")
    expect becomes_true(
      5s,
      () => tab.texts(css(".attempts .badge")) == ["Essential supply lost", "Passed"],
    )
  })
}

test "an instructor tries plans without locking the exercise" {
  play(() => {
    admin = signed_in("admin")
    id = opened(admin, samples.diesel())
    tab = admin.open_tab("/exercises/{id}")
    expect tab.is_visible("Not safe to start work")
    tab.click("Show a solution")
    expect tab.is_visible("This plan passes")
    expect tab.texts(css(".valve.closed .tag")) == ["V7", "V9", "V10", "V12", "V15"]
    tab.click(valve("V10"))
    expect tab.texts(css(".routes li"))
      == ["Accumulator → V11 → Crane engine → V10 → D → V8 → Transfer pump"]
    expect admin.send(Server.attempts.at_exercise(id)).is_empty()
  })
}

test "opening all the valves in a trial shows every route again" {
  play(() => {
    ines = invited("ines", :instructor)
    tab = ines.open_tab("/exercises/{opened(ines)}")
    tab.click("Try a plan")
    tab.click("Show a solution")
    expect tab.texts(css(".valve.closed .tag")) == ["V2", "V3"]
      and tab.is_visible("This plan passes")
    tab.click("Open all valves")
    expect tab.count(css(".valve.closed")) == 0
    expect verdict(tab) == [
      "Not safe to start work",
      "Pressure can still reach Booster pump from Cooling header. All essential equipment stays supplied.",
    ]
    expect tab.texts(css(".routes li")) == [
      "Cooling header → V1 → A → V2 → Booster pump",
      "Cooling header → V1 → A → V5 → C → V6 → B → V3 → Booster pump",
    ]
  })
}

test "a trial has bleeds too, and can show the answer" {
  play(() => {
    admin = signed_in("admin")
    tab = admin.open_tab("/exercises/{opened(admin, samples.export_line())}")
    tab.click("Show the answer")
    expect tab.is_visible("This plan passes")
      and losses(tab) == [needless, shared, "Sampler", "Gauge"]
    expect tab.texts(css(".valve[aria-checked=true] .tag"))
      == ["V2", "V3", "V4", "V5", "BL1", "BL2", "BL3"]
    for target in [bleed("BL3"), valve("V9")] { tab.click(target) }
    expect tab.is_visible("Not bled") and tab.texts(css(".at-fault .tag")) == ["V4"]
    expect losses(tab) == [needless, "Meter", shared, "Sampler", "Gauge"]
    tab.click("Start again")
    expect tab.texts(css(".valve.closed .tag")) == ["BL1", "BL2", "BL3"]
  })
}

test "while a draft's answer fails, a trial just lists what's cut off" {
  play(() => {
    (admin, design) = (signed_in("admin"), Design { ..samples.export_line(), answer: Plan {} })
    tab = admin.open_tab("/exercises/{drafted(admin, design)}")
    expect problems_listed(tab) == ["The answer has to pass, but its result is “Pump still live”."]
    for tag in ["V2", "V3", "V4", "V6"] { tab.click(valve(tag)) }
    for tag in ["BL1", "BL2", "BL3"] { tab.click(bleed(tag)) }
    expect tab.is_visible("This plan passes") and tab.count(css(".needless")) == 0
    expect losses(tab) == ["Cut off", "Sampler", "Meter", "Gauge"]
  })
}

test "once there's an attempt, the exercise can only be closed or copied" {
  play(() => {
    (admin, ann) = (signed_in("admin"), invited("ann"))
    id = drafted(admin)
    tab = admin.open_tab("/exercises/{id}")
    tab.click("Open to trainees")
    expect tab.is_visible("Delete") and tab.is_visible("Back to draft")
    _ = attempted(ann, id, [2])
    expect becomes_true(
      15s,
      () => tab.texts(css(".actions > *")) == ["Make a copy", "Close exercise"],
    )
    expect tab.has_text(css("hgroup"), "Locked")
    tab.click("Close exercise")
    expect tab.texts(css("hgroup .badge")) == ["Closed"]
    expect ann.open_tab("/exercises/{id}").count(css(".actions, .stats")) == 0

    tab.click("Make a copy")
    expect tab.texts(css("h1")) == ["Cooling water booster (copy)"]
    tab.click("Delete")
    tab.click("Delete it")
    expect tab.address() == "/"
      and tab.texts(css(".exercise-card h2")) == ["1. Cooling water booster"]
  })
}

test "an unfinished draft says what it lacks, and can't be opened" {
  play(() => {
    admin = signed_in("admin")
    tab = admin.open_tab("/exercises/{drafted(admin, Design { title: "Empty" })}")
    expect problems_listed(tab) == ["Add a pressure source.", "Add the pump to be repaired."]
    tab.click("Open to trainees")
    expect tab.has_text(css("body"), "This exercise isn't ready for trainees.")
  })
}
