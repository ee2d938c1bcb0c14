import ../../share/plans { Plan }
import ../../share/readiness { Readiness }

fn at(column: Column, row: Row) -> Spot { Spot { column, row } }

fn built(changes: [Change]) -> System {
  var system = System {}
  for change in changes { system = changed(system, change) }
  system
}

// A source, a junction and a pump in a row, with a valve between each two.
fn line() -> List<Change> {
  [
    :place(1, :source, at(0, 0)), :place(2, :plain, at(1, 0)), :place(3, :pump, at(2, 0)),
    :join(1, 1, 2), :join(2, 2, 3),
  ]
}

test "new parts get names that are free" {
  system = built(line() + [:remove(:valve(1)), :place(4, :plain, at(1, 1)), :join(3, 2, 4)])
  expect system.junctions.map(it => it.name) == ["Source 1", "A", "Pump 1", "B"]
  expect system.valves.map(it => it.tag) == ["V2", "V1"]
}

test "a name isn't free if another reads the same" {
  system = built(line() + [:rename(2, "A\u{200b}"), :place(4, :plain, at(1, 1))])
  expect system.junctions[3].name == "B"
}

test "a vent's valve is tagged as a bleed, whichever end is chosen first" {
  vents: List<Change> = [:place(4, :vent, at(1, 1)), :place(5, :vent, at(2, 1))]
  system = built(line() + vents + [:join(3, 2, 4), :join(4, 5, 3)])
  expect system.junctions[3..].map(it => it.name) == ["Vent 1", "Vent 2"]
  expect system.valves.map(it => it.tag) == ["V1", "V2", "BL1", "BL2"]
}

test "removing a junction removes its valves, and no others" {
  expect built(line() + [:remove(:junction(3))]).valves.map(it => it.tag) == ["V1"]
}

test "a new pipe bends away from what's already there" {
  system = built(line() + [:place(4, :equipment, at(2, 1)), :join(3, 1, 4)])
  expect Readiness.of(system, :single_block, Plan {}) == :ready
}

test "two junctions are joined only once" {
  expect built(line() + [:join(3, 2, 1)]) fails e and e.message == "V1 already joins those two."
}

test "a nudge jumps over other junctions, and stops at the edge" {
  system = built(line())
  expect next_free(system, at(0, 0), 1, 0) == at(3, 0)
  expect next_free(system, at(2, 0), -1, 0) is none
}

test "a full system refuses another junction" {
  var changes = List<Change>()
  for id in 0..61 { changes.push(:place(id, :plain, at(id % 10, id / 10))) }
  expect built(changes[..60]).junctions[59].name == "J60"
  expect built(changes) fails e and e.message == "A system can have up to 60 junctions."
}

type Small = Int where 0 <= it < 5

test "no changes leave a loose valve, or two junctions on a spot" (
  steps: List<(Small, Small, Small)>,
) {
  var system = System {}
  for new_id, (choice, a, b) in steps {
    ids = system.junctions.map(it => it.id)
    (first, second) = (ids.get(a) else -1, ids.get(b) else -1)
    change: Change = match choice {
      0 | 1 => :place(new_id, :plain, at(a, b))
      2 => :join(new_id, first, second)
      3 => :move(first, at(a, b))
      else => :remove(:junction(first))
    }

    system = changed(system, change) catch _ { continue }
    expect system.valves.all(
      it => system.junction(it.from) is not none and system.junction(it.to) is not none
    )
    expect Set.of(system.junctions.map(it => it.spot)).size == system.junctions.size
  }
}
