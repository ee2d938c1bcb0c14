// Whether a plan passes. A plan is the ids of the valves that it closes.
import ./flow { has_route }
import ./system { Kind, System, Valve }

// A plan that leaves a route to the pump is unsafe, whatever else is wrong with it.
pub table Outcome | label: Str {
  passed          | "Passed"
  unsafe          | "Pump still live"
  supply_lost     | "Essential supply lost"
}

pub fn open_valves(system: System, closed: [Int]) -> List<Valve> {
  claim every valve: Valve {
    result.has(valve)
      == (system.valves.has(valve) and (valve.is_stuck_open or not closed.has(valve.id)))
  }

  system.valves.filter(valve => valve.is_stuck_open or not closed.has(valve.id))
}

// Returns the ids of the junctions that are under pressure once those valves are closed.
pub fn live_junctions(system: System, closed: [Int]) -> Set<Int> {
  claim every id: Int { result.has(id) == is_supplied(system, closed, id) }
  claim terminates
  claim never panics

  Set.of(flow.distances(open_valves(system, closed), system.ids_of(:source)).keys())
}

pub fn single_block_outcome(system: System, closed: [Int]) -> Outcome {
  claim (result == :passed)
    == (isolates_pump(system, closed) and supplies_essentials(system, closed))
  claim (result == :unsafe) == (not isolates_pump(system, closed))
  claim terminates
  claim never panics

  live = live_junctions(system, closed)
  if system.junctions.any(it => it.kind == :pump and live.has(it.id)) { return :unsafe }
  if system.junctions.any(it => it.kind == :essential and not live.has(it.id)) {
    return :supply_lost
  }

  :passed
}

// ## The spec's words

pub spec fn is_supplied(system: System, closed: [Int], junction: Int) -> Bool {
  has_route(open_valves(system, closed), system.ids_of(:source), junction)
}

pub spec fn isolates_pump(system: System, closed: [Int]) -> Bool {
  every it in system.junctions {
    if it.kind == :pump { not is_supplied(system, closed, it.id) }
  }
}

pub spec fn supplies_essentials(system: System, closed: [Int]) -> Bool {
  every it in system.junctions {
    if it.kind == :essential { is_supplied(system, closed, it.id) }
  }
}

// ## The harm that must never happen

// This is worded with no routes, in case they were defined wrongly. If a plan passes, a line can be
// drawn with all of the sources on one side and the pump on the other, and every valve that it
// crosses was ticked and really shuts.
pub proof fn a_pass_has_a_barrier(system: System, closed: [Int]) {
  require single_block_outcome(system, closed) == :passed
  claim every it in system.junctions {
    (if it.kind == :source { live_junctions(system, closed).has(it.id) })
      and (if it.kind == :pump { not live_junctions(system, closed).has(it.id) })
  }

  claim every valve in system.valves {
    if live_junctions(system, closed).has(valve.from)
        != live_junctions(system, closed).has(valve.to) {
      closed.has(valve.id) and not valve.is_stuck_open
    }
  }

  (open, sources) = (open_valves(system, closed), system.ids_of(:source))
  prove every id in sources { has_route(open, sources, id) } by {
    flow.start_has_route(open, sources, id)
  }

  // An open valve has pressure on both sides or on neither, whichever way it was drawn.
  prove every valve in open {
    has_route(open, sources, valve.from) == has_route(open, sources, valve.to)
  } by {
    if has_route(open, sources, valve.from) {
      flow.route_goes_on(open, sources, valve.from, valve.to)
    }

    // The same goes for the other direction.
    if has_route(open, sources, valve.to) {
      flow.route_goes_on(open, sources, valve.to, valve.from)
    }
  }
}
