// Small systems for tests, and a slow, plain way to find their routes.
import ./system { Junction, Kind, Name, Spot, System, Valve, max_valves }

// Builds a system from words such as "S-A A=P". Each is a valve between two junctions, which is
// stuck open if it's written "=". The valves' ids count from 1. S and T are sources, P is the pump,
// E and F are essential equipment, X, Y and Z are other equipment, and U, V and W are vents.
pub fn sketch(words: Str) -> System {
  var letters = Set<u8>(), valves = List<Valve>()
  for i, word in words.split(' ').list() {
    letters.add(word[0])
    letters.add(word[2])
    (id, from, to) = (i + 1, Int(word[0]), Int(word[2]))
    valves.push(Valve { id, tag: "V{id}", from, to, is_stuck_open: word[1] == '=' })
  }

  var junctions = List<Junction>()
  for letter in letters {
    spot = Spot { column: junctions.size % 10, row: junctions.size / 10 }
    junctions.push(Junction {
      id: Int(letter),
      name: "{Char(letter)}",
      kind: kind_of(letter),
      spot,
    })
  }

  System { junctions, valves }
}

table kind_of(letter: u8) -> Kind {
  'S' or 'T' => :source
  'P'        => :pump
  'E' or 'F' => :essential
  'U'..='W'  => :vent
  'X'..='Z'  => :equipment
  else       => :plain
}

// A grid of junctions, with the source and the pump in opposite corners. If there aren't enough
// valves to join all of the neighbors, some of the upright ones in the last columns are left out.
pub fn mesh(columns: Int, rows: Int) -> System {
  var junctions = List<Junction>(), pairs = List<(Int, Int)>()
  count = columns * rows
  for id in 0..count {
    kind: Kind = if id == 0 { :source } else if id == count - 1 { :pump } else { :plain }
    junctions.push(Junction {
      id,
      name: "J{id}",
      kind,
      spot: Spot { column: id % columns, row: id / columns },
    })

    if id % columns > 0 { pairs.push((id - 1, id)) }
  }

  for column in 0..columns {
    for row in 1..rows {
      pairs.push(((row - 1) * columns + column, row * columns + column))
    }
  }

  var valves = List<Valve>()
  for id, (from, to) in pairs[..min(pairs.size, max_valves)] {
    valves.push(Valve { id, tag: "V{id}", from, to })
  }

  System { junctions, valves }
}

// A mesh of 4 by 4 from Well to Pump, in which V11 and V23 touch the pump. V24 to V30 are a line
// from there to a second source, Tank, which is longer than the mesh's shortest routes. V31 leads
// to Drain.
pub fn mesh_with_far_tank() -> System {
  var system = mesh(4, 4)
  system.junctions[0].name = "Well"
  system.junctions[15].name = "Pump"
  for id in 16..22 {
    add_branch(edit system, id - 1, "J{id}", :plain, Spot { column: id - 12, row: 3 })
  }

  add_branch(edit system, 21, "Tank", :source, Spot { column: 9, row: 4 })
  add_branch(edit system, 12, "Drain", :equipment, Spot { column: 0, row: 4 })
  system
}

fn add_branch(edit system: System, from: Int, name: Name, kind: Kind, spot: Spot) {
  (to, id) = (system.junctions.size, system.valves.size)
  system.junctions.push(Junction { id: to, name, kind, spot })
  system.valves.push(Valve { id, tag: "V{id}", from, to })
}

// Turns junctions' ids back into letters.
pub fn spelled(ids: [Int]) -> Text { ids.map(id => "{Char(u8(id))}").join("") }

// ## Generated systems

const drawn_letters = "STPEXYAB"

pub type LetterIndex = Int where 0 <= it < 8
pub type Setting = open | closed | stuck_open
pub data DrawnValve { from: LetterIndex, to: LetterIndex, setting: Setting }

// Returns a system that has the valves of `start` and more, and a plan for those others.
pub fn drawn_system(drawn: [DrawnValve], start: Str = "S-A B-P") -> (System, List<Int>) {
  var words = Text(start), shut = List<Int>(), count = start.split(' ').list().size
  for valve in drawn {
    (from, to) = (Char(drawn_letters[valve.from]), Char(drawn_letters[valve.to]))
    if from == to or count == 12 { continue }
    if ["{from}-{to}", "{to}-{from}"].any(pair => words.replace("=", "-").contains(pair)) {
      continue
    }

    words.add(" {from}{if valve.setting == :stuck_open { "=" } else { "-" }}{to}")
    count += 1
    if valve.setting == :closed { shut.push(count) }
  }

  (sketch(words), shut)
}

// Returns every open route from a source to `target` that passes no junction twice and no other
// source. It tries them all, and shares no code with the app.
pub fn every_route(system: System, shut: [Int], target: Int) -> List<List<Int>> {
  var found = List<List<Int>>(), unfinished: List<List<Int>> = [[target]]
  while unfinished.pop() is some(route) {
    if system.junctions.any(it => it.id == route[0] and it.kind == :source) {
      found.push(route)
      continue
    }

    for valve in system.valves {
      if shut.has(valve.id) and not valve.is_stuck_open { continue }
      for (near, far) in [(valve.from, valve.to), (valve.to, valve.from)] {
        if near == route[0] and not route.has(far) { unfinished.push([far] + route) }
      }
    }
  }

  found
}

// Returns the valves that any of those routes passes, in the system's order.
pub fn valves_along(system: System, routes: [List<Int>]) -> List<Valve> {
  var hops = Set<(Int, Int)>()
  for route in routes {
    for i in 1..route.size { hops.add((route[i - 1], route[i])) }
  }

  system.valves.filter(it => hops.has((it.from, it.to)) or hops.has((it.to, it.from)))
}

pub fn every_plan(system: System) -> List<List<Int>> {
  var plans: List<List<Int>> = [[]]
  for valve in system.valves { plans.append(plans.map(plan => plan + [valve.id])) }
  plans
}
