// The changes that the editor can make to a system.
import calls
import ../../share/labels { key_of }
import ../../share/readiness { pipe_problem }
import ../../share/system { Column, Junction, Kind, Name, Row, Spot, System, Tag, Valve }
import ./rough_design { check_junction_count, check_valve_count }

pub type Part = junction(Int) | valve(Int)

// Each begins with the id of the part that it adds or changes.
pub type Change =
  | place(Int, Kind, Spot)
  | move(Int, Spot)
  | rename(Int, Name)
  | set_kind(Int, Kind)
  | join(Int, Int, Int)  // The other two are the junctions.
  | retag(Int, Tag)
  | set_stuck(Int, Bool)
  | flip(Int)
  | remove(Part)

// Returns the system with the change made, or fails with a reason for the instructor.
pub fn changed(system: System, change: Change) -> System {
  System { junctions: old_junctions, valves: old_valves } = system
  var junctions = copy old_junctions, valves = copy old_valves
  match change {
    :place(id, kind, spot) => junctions.push(new_junction(system, id, kind, spot))
    :move(id, spot) => if is_free(system, spot) {
      update(edit junctions, it => it.id == id, it => { it.spot = spot })
    }
    :rename(id, name) => update(edit junctions, it => it.id == id, it => { it.name = name })
    :set_kind(id, kind) => update(edit junctions, it => it.id == id, it => { it.kind = kind })
    :join(id, from, to) => valves.push(new_valve(system, id, from, to))
    :retag(id, tag) => update(edit valves, it => it.id == id, it => { it.tag = tag })
    :set_stuck(id, is_stuck) =>
      update(edit valves, it => it.id == id, it => { it.is_stuck_open = is_stuck })
    :flip(id) => update(edit valves, it => it.id == id, it => { it = flipped(it) })
    :remove(:valve(id)) => valves.retain(it => it.id != id)
    :remove(:junction(id)) => {
      junctions.retain(it => it.id != id)
      valves.retain(it => it.other_end(id) is none)
    }
  }

  System { junctions, valves }
}

fn update<T>(edit parts: List<T>, is_wanted: fn(T) -> Bool, make_edit: fn(edit T)) {
  if parts.find_where(is_wanted) is some(i) { make_edit(edit parts[i]) }
}

pub fn is_free(system: System, spot: Spot) -> Bool {
  not system.junctions.any(it => it.spot == spot)
}

// Returns the nearest free spot in this direction, or none at the grid's edge.
pub fn next_free(system: System, from: Spot, across: Int, down: Int) -> Spot? {
  var spot = from
  while not is_free(system, spot) {
    spot = Spot { column: try Column.of(spot.column + across), row: try Row.of(spot.row + down) }
  }

  spot
}

fn new_junction(system: System, id: Int, kind: Kind, spot: Spot) -> Junction {
  check_junction_count(system.junctions.size + 1)
  if not is_free(system, spot) { fail calls.invalid("That spot is taken.") }
  name = first_unused(system.junctions.map(it => it.name), number => default_name(kind, number))
  Junction { id, name, kind, spot }
}

fn default_name(kind: Kind, number: Int) -> Text {
  match kind {
    :plain => if number <= 26 { "{Char(u8(Int('A') + number - 1))}" } else { "J{number}" }
    :source => "Source {number}"
    :pump => "Pump {number}"
    :essential | :equipment => "Equipment {number}"
    :vent => "Vent {number}"
  }
}

// The pipe bends whichever way keeps the drawing clear.
fn new_valve(system: System, id: Int, from: Int, to: Int) -> Valve {
  check_valve_count(system.valves.size + 1)
  if from == to or system.junction(from) is none or system.junction(to) is none {
    fail calls.invalid("Choose two junctions for the valve to join.")
  }

  if system.valves.first_where(it => it.other_end(from) == to) is some(other) {
    fail calls.invalid("{other.tag} already joins those two.")
  }

  var valve = Valve { id, tag: "", from, to }
  letters = if system.is_bleed(valve) { "BL" } else { "V" }
  valve.tag = first_unused(system.valves.map(it => it.tag), number => "{letters}{number}")
  if pipe_problem(system, valve, system.valves) is none { valve } else { flipped(valve) }
}

fn flipped(valve: Valve) -> Valve { Valve { ..valve, from: valve.to, to: valve.from } }

fn first_unused(used: [Text], label: fn(Int) -> Text) -> Text {
  keys = used.map(it => key_of(it))
  var number = 1
  while keys.has(key_of(label(number))) { number += 1 }
  label(number)
}
