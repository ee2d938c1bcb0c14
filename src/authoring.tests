import server/scenarios { Reply, TestClient }
import ../share/plans { Plan }
import ../share/system { Valve }
import ./main { play }
import ./progress
import ./testing/clients {
  change_design, change_status, delete_exercise, drafted, invited, opened, saved_design, signed_in,
  version_of,
}

with scenarios

test "the samples are added once, and each can be opened" {
  play(() => {
    (admin, ann) = (signed_in("admin"), invited("ann"))
    expect admin.send(Server.authoring.add_samples()) == 4
    expect admin.send(Server.authoring.add_samples()) == 0
    for it in admin.send(Server.progress.cards()) {
      change_status(admin, it.exercise.version.id, :open)
    }

    expect ann.send(Server.progress.cards()).size == 4
  })
}

test "a draft may be unfinished, but then it can't be shown to trainees" {
  play(() => {
    admin = signed_in("admin")
    id = drafted(admin, Design { title: "Empty" })
    change_design(admin, id, design => { design.brief = "To do" })
    for status in [Status.open, Status.closed] {
      expect change_status(admin, id, status) fails e
        and e.message == "This exercise isn't ready for trainees. Add a pressure source."
    }
  })
}

test "the server refuses a system that has too many parts" {
  play(() => {
    junctions = List.filled_by(
      61,
      id => `{"id":ID,"name":"","kind":"plain","spot":{"column":0,"row":0}}`.replace("ID", "{id}"),
    )
    valves = List.filled_by(91, id => `{"id":ID,"tag":"","from":0,"to":1}`.replace("ID", "{id}"))
    admin = signed_in("admin")
    for (part, items) in [("junctions", junctions), ("valves", valves)] {
      expect post_system(admin, part, items[1..]).status() == 200
      expect post_system(admin, part, items).contains("can have up to {items.size - 1} {part}.")
    }

    expect admin.send(Server.progress.cards()).size == 2
  })
}

// A Design can't hold such a system, so this writes the request by hand.
fn post_system(instructor: TestClient, part: Str, items: [Text]) -> Reply {
  system = "\{\"{part}\":[{items.join(",")}]\}"
  instructor.post(
    "/_calls/authoring/create",
    "\{\"design\":\{\"title\":\"Big\",\"system\":{system}\}\}",
  )
}

test "an open exercise can be edited, but not so that no plan passes" {
  play(() => {
    admin = signed_in("admin")
    id = opened(admin)
    expect change_design(admin, id, it => { it.system.valves[1].is_stuck_open = true }) fails e
      and e.message.ends_with("always cuts off Generator cooler.")
    expect saved_design(admin, id) == samples.cooling_water()
    change_design(admin, id, design => { design.title = "Renamed" })
    expect saved_design(admin, id).title == "Renamed"
  })
}

test "an instructor can't overwrite, open or delete what a colleague has just changed" {
  play(() => {
    (admin, ines) = (signed_in("admin"), invited("ines", :instructor))
    design = samples.cooling_water()
    id = drafted(admin, design)
    seen = version_of(admin, id)
    change_design(ines, id, it => { it.title = "Hers" })

    overwrite = Edit.of(design, Design { ..design, title: "Mine" })
    expect admin.send(Server.authoring.save(id, overwrite)) fails e
      and e.code == "changed_elsewhere"
    expect admin.send(Server.authoring.set_status(seen, :open)) fails e
      and e.code == "changed_elsewhere"
    expect admin.send(Server.authoring.delete(seen)) fails e and e.code == "changed_elsewhere"
    delete_exercise(admin, id)
    expect ines.send(Server.progress.cards()).is_empty()
  })
}

test "a copy is a draft, which a trainee can't tell from nothing" {
  play(() => {
    (admin, ann) = (signed_in("admin"), invited("ann"))
    id = admin.send(Server.authoring.duplicate(opened(admin)))
    copied = admin.send(Server.exercises.one(id))
    expect copied.design.title == "Cooling water booster (copy)" and copied.version.status == :draft
    expect ann.post_call(Server.exercises.one(id)).body
      == ann.post_call(Server.exercises.one("none")).body
    expect ann.send(Server.exercises.one(id)) fails e and e.kind is :not_found
  })
}

test "a copy's title only says that it's a copy if there's room" {
  play(() => {
    (admin, (length, ending)) = (signed_in("admin"), each((73, " (copy)"), (74, "")))
    title = Title.of("x".repeat(length)) else panic("it fits")
    id = admin.send(Server.authoring.duplicate(drafted(admin, Design { title })))
    expect saved_design(admin, id).title == "{title}{ending}"
  })
}

test "a trainee can't change an exercise" {
  play(() => {
    (id, ann) = (opened(signed_in("admin")), invited("ann"))
    expect change_design(ann, id, design => { design.title = "Easy" }) fails e
      and e.kind is :forbidden
    expect change_status(ann, id, :closed) fails e and e.kind is :forbidden
    expect delete_exercise(ann, id) fails e and e.kind is :forbidden
    expect ann.send(Server.authoring.duplicate(id)) fails e and e.kind is :forbidden
    expect ann.send(Server.authoring.add_samples()) fails e and e.kind is :forbidden
  })
}

test "a valve that sticks drops out of the answer, which has to pass before the exercise opens" {
  play(() => {
    admin = signed_in("admin")
    id = opened(admin, samples.export_line())
    failure = "The answer has to pass, but its result is “Bleed under pressure”."
    expect change_design(admin, id, it => { it.system.valves[4].is_stuck_open = true }) fails e
      and e.message.ends_with(failure)
    expect change_design(admin, id, it => { it.answer.closed = [3, 4] }) fails e
      and e.message.ends_with(failure)

    copy_id = admin.send(Server.authoring.duplicate(id))
    change_design(admin, copy_id, it => { it.system.valves[4].is_stuck_open = true })
    expect saved_design(admin, copy_id).answer == Plan { closed: [2, 3, 4], bleeds: [11, 12, 13] }
    expect change_status(admin, copy_id, each(:open, :closed)) fails e
      and e.message.ends_with(failure)
    change_design(admin, copy_id, it => it.answer.closed.push(6))
    change_status(admin, copy_id, :open)
  })
}

test "a copy whose vents are wrong can be saved as a draft but not opened, and says why" {
  play(() => {
    admin = signed_in("admin")
    original = opened(admin, samples.export_line())
    ids = List.filled_by(3, _ => admin.send(Server.authoring.duplicate(original)))
    change_design(admin, ids[0], it => { it.standard = :single_block })
    change_design(admin, ids[1], it => { it.system.valves[10].is_stuck_open = true })
    change_design(admin, ids[2], it => it.system.valves.push(Valve {
      id: 14,
      tag: "V11",
      from: 12,
      to: 13,
    }))

    reasons = [
      "A single block exercise can't have a vent. Remove Vent 1, Vent 2, Vent 3, or change the standard.",
      "BL1 is a bleed, so it can't be stuck open.",
      "Vent 1 is a vent, so it needs exactly one valve.",
    ]

    for i, id in ids {
      expect change_status(admin, id, :open) fails e
        and e.message == "This exercise isn't ready for trainees. {reasons[i]}"
    }
  })
}

test "a trainee is sent the standard but not the answer, even one that's left over" {
  play(() => {
    (admin, ann) = (signed_in("admin"), invited("ann"))
    design = each(samples.export_line(), Design {
      ..samples.cooling_water(),
      answer: Plan { closed: [2, 3] },
    })

    (id, blank) = (opened(admin, design), Design { ..design, answer: Plan {} })
    expect saved_design(admin, id) == design
    expect saved_design(ann, id) == blank
    expect ann.send(Server.progress.cards()).map(it => it.exercise.design) == [blank]
  })
}
