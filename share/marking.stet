// Whether a plan passes.
import ./bleeding { Hazards, is_block, is_in_job, is_live_bleed, is_shut_in_pump, pressure_at }
import ./flow { Route, are_joined, has_route, is_route, leads_to }
import ./plans { Plan }
import ./system { Kind, Standard, System, Valve }

// A plan that leaves a route to the pump is `unsafe`, whatever else is wrong with it. The three
// that follow that are only for double block and bleed.
pub table Outcome | label: Str              | is_unsafe: Bool {
  passed          | "Passed"                | false
  unsafe          | "Pump still live"       | true
  live_bleed      | "Bleed under pressure"  | true
  single_barrier  | "Single barrier"        | true
  not_bled        | "Not bled"              | true
  supply_lost     | "Essential supply lost" | false
}

pub fn outcome(system: System, standard: Standard, plan: Plan) -> Outcome {
  claim (result == :unsafe) == (not isolates_pump(system, plan.shut_valves(system)))

  // Exercises from before there were vents are marked as they always were.
  claim if standard == :single_block and system.ids_of(:vent).is_empty() {
    result == single_block_outcome(system, plan.closed)
  }

  claim if standard == :double_block {
    result == first_that_applies(system, plan.shut_valves(system))
  }

  claim terminates
  claim never panics

  match standard {
    :single_block => single_block_outcome(system, plan.shut_valves(system))
    :double_block => double_block_outcome(system, plan.shut_valves(system))
  }
}

pub fn open_valves(system: System, shut: [Int]) -> List<Valve> {
  claim every valve: Valve {
    result.has(valve)
      == (system.valves.has(valve) and (valve.is_stuck_open or not shut.has(valve.id)))
  }

  system.valves.filter(valve => valve.is_stuck_open or not shut.has(valve.id))
}

// Returns the ids of the junctions that are under pressure while those valves are shut.
pub fn live_junctions(system: System, shut: [Int]) -> Set<Int> {
  claim every id: Int { result.has(id) == is_supplied(system, shut, id) }
  claim terminates
  claim never panics

  Set.of(flow.distances(open_valves(system, shut), system.ids_of(:source)).keys())
}

pub fn single_block_outcome(system: System, shut: [Int]) -> Outcome {
  claim (result == :passed) == (isolates_pump(system, shut) and supplies_essentials(system, shut))
  claim (result == :unsafe) == (not isolates_pump(system, shut))
  claim result is :passed | :unsafe | :supply_lost
  claim terminates
  claim never panics

  live = live_junctions(system, shut)
  if system.junctions.any(it => it.kind == :pump and live.has(it.id)) { return :unsafe }
  if system.junctions.any(it => it.kind == :essential and not live.has(it.id)) {
    return :supply_lost
  }

  :passed
}

fn double_block_outcome(system: System, shut: [Int]) -> Outcome {
  claim result == first_that_applies(system, shut)

  (as_single_block, hazards) = (single_block_outcome(system, shut), Hazards.of(system, shut))
  prove hazards.live_bleeds.is_empty() or is_live_bleed(system, shut, hazards.live_bleeds[0])
  prove hazards.live_blocks.is_empty() or is_block(system, shut, hazards.live_blocks[0], :live)
  prove hazards.shut_in_blocks.is_empty()
    or is_block(system, shut, hazards.shut_in_blocks[0], :shut_in)
  prove hazards.shut_in_pumps.is_empty() or is_shut_in_pump(system, shut, hazards.shut_in_pumps[0])
  if as_single_block == :unsafe { return :unsafe }
  if not hazards.live_bleeds.is_empty() { return :live_bleed }
  if not hazards.live_blocks.is_empty() { return :single_barrier }
  if not (hazards.shut_in_pumps.is_empty() and hazards.shut_in_blocks.is_empty()) {
    return :not_bled
  }

  as_single_block
}

// ## The spec's words

pub spec fn first_that_applies(system: System, shut: [Int]) -> Outcome {
  if not isolates_pump(system, shut) { return :unsafe }
  if (any it in system.valves { is_live_bleed(system, shut, it) }) { return :live_bleed }
  if (any it in system.valves { is_block(system, shut, it, :live) }) { return :single_barrier }
  if (any it in system.junctions { is_shut_in_pump(system, shut, it) }) { return :not_bled }
  if (any it in system.valves { is_block(system, shut, it, :shut_in) }) { return :not_bled }
  if supplies_essentials(system, shut) { :passed } else { :supply_lost }
}

pub spec fn is_supplied(system: System, shut: [Int], junction: Int) -> Bool {
  has_route(open_valves(system, shut), system.ids_of(:source), junction)
}

pub spec fn isolates_pump(system: System, shut: [Int]) -> Bool {
  every it in system.junctions {
    if it.kind == :pump { not is_supplied(system, shut, it.id) }
  }
}

pub spec fn supplies_essentials(system: System, shut: [Int]) -> Bool {
  every it in system.junctions {
    if it.kind == :essential { is_supplied(system, shut, it.id) }
  }
}

// ## The harm that must never happen

// This is worded with no routes, in case they were defined wrongly. If a plan passes, a line can be
// drawn with all of the sources on one side and the pump on the other, and every valve that it
// crosses was ticked and really shuts.
pub proof fn a_pass_has_a_barrier(system: System, shut: [Int]) {
  require single_block_outcome(system, shut) == :passed
  claim every it in system.junctions {
    (if it.kind == :source { live_junctions(system, shut).has(it.id) })
      and (if it.kind == :pump { not live_junctions(system, shut).has(it.id) })
  }

  claim every valve in system.valves {
    if live_junctions(system, shut).has(valve.from) != live_junctions(system, shut).has(valve.to) {
      shut.has(valve.id) and not valve.is_stuck_open
    }
  }

  (open, sources) = (open_valves(system, shut), system.ids_of(:source))
  prove every id in sources { has_route(open, sources, id) } by {
    flow.start_has_route(open, sources, id)
  }

  // An open valve has pressure on both sides or on neither, whichever way it was drawn.
  prove every valve in open {
    has_route(open, sources, valve.from) == has_route(open, sources, valve.to)
  } by {
    if has_route(open, sources, valve.from) {
      flow.route_goes_on(open, sources, valve.from, valve.to)
    }

    // The same goes for the other direction.
    if has_route(open, sources, valve.to) {
      flow.route_goes_on(open, sources, valve.to, valve.from)
    }
  }
}

// If a plan passes double block and bleed, the pump is bled, and every way to it from a source
// crosses two closed valves with a bled junction between them. A way may use any of the valves.
pub proof fn a_pass_has_two_barriers(system: System, plan: Plan, pump: Int, way: [Int]) {
  require outcome(system, :double_block, plan) == :passed and system.ids_of(:pump).has(pump)
  claim pressure_at(system, plan.shut_valves(system), pump) == :bled
  claim if is_route(system.valves, system.ids_of(:source), way) and way[way.size - 1] == pump {
    any second in 1..way.size {
      any first in 1..second {
        are_barriers(system, plan.shut_valves(system), way, first, second)
      }
    }
  }

  shut = plan.shut_valves(system)
  (open, sources, pumps) = (open_valves(system, shut), system.ids_of(:source), system.ids_of(:pump))
  if not (is_route(system.valves, sources, way) and way[way.size - 1] == pump) { return }
  flow.start_has_route(open, sources, way[0])
  flow.start_has_route(open, pumps, pump)

  // The way begins outside the job, so it enters that by a block. The block's far end is bled, so
  // the way has left what's live before that.
  job_is_dead(system, shut, way[0])
  second = flow.step_across(open, pumps, way, way.size - 1)
  job_is_dead(system, shut, way[second])
  prove pressure_at(system, shut, way[second - 1]) == :bled
  first = flow.step_across(open, sources, way, second - 1)
  prove are_barriers(system, shut, way, first, second)
}

// No open valve makes either of those two steps, and the junction before the second is bled.
// They're different valves, since only the first has a live end.
pub spec fn are_barriers(system: System, shut: [Int], way: [Int], first: Int, second: Int) -> Bool {
  0 < first < second < way.size
    and not are_joined(open_valves(system, shut), way[first - 1], way[first])
    and not are_joined(open_valves(system, shut), way[second - 1], way[second])
    and pressure_at(system, shut, way[first - 1]) == :live
    and pressure_at(system, shut, way[second - 1]) == :bled
    and pressure_at(system, shut, way[second]) != :live
}

// The pump can only be bled through a bleed, so a plan that opens none doesn't pass.
pub proof fn a_pass_opens_a_bleed(system: System, plan: Plan) {
  require not system.ids_of(:pump).is_empty()
  claim if outcome(system, :double_block, plan) == :passed {
    any it in system.valves {
      system.is_bleed(it) and (it.is_stuck_open or plan.bleeds.has(it.id))
    }
  }

  if outcome(system, :double_block, plan) != :passed { return }
  (open, vents, pump) =
    (open_valves(system, plan.shut_valves(system)), system.ids_of(:vent), system.ids_of(:pump)[0])
  a_pass_has_two_barriers(system, plan, pump, [])
  prove not vents.has(pump)
  prove every route: Route {
    if leads_to(open, vents, route, pump) {
      any it in open { system.is_bleed(it) }
    }
  } by {
    prove route.ids.size > 1 and are_joined(open, route.ids[0], route.ids[1])
  }
}

proof fn job_is_dead(system: System, shut: [Int], junction: Int) {
  require isolates_pump(system, shut)
  claim not (is_in_job(system, shut, junction) and is_supplied(system, shut, junction))

  (open, sources, pumps) = (open_valves(system, shut), system.ids_of(:source), system.ids_of(:pump))
  prove every route: Route {
    if leads_to(open, pumps, route, junction) { not has_route(open, sources, junction) }
  } by {
    if has_route(open, sources, junction) {
      step = flow.step_across(open, sources, route.ids, route.ids.size - 1)
      prove are_joined(open, route.ids[step - 1], route.ids[step])
    }
  }
}
