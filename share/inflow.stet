// All of the open routes to the pump at once. There can be millions, so this doesn't list them.
part inflow_proofs

import ./flow { Route, are_joined, has_route, leads_to }
import ./marking { open_valves }
import ./system { System, Valve }
import ./tracing {
  begins_a_route, is_direct_route, is_on_route, passes, unused_valves, without_detours,
}

// The valves that are on an open route, and the ids of the sources at which one begins.
pub data Inflow { valves: List<Valve>, sources: List<Int> }

pub fn Inflow.of(system: System, shut: [Int]) -> Inflow {
  claim every valve: Valve { result.valves.has(valve) == is_on_route(system, shut, valve) }

  claim every id: Int { result.sources.has(id) == begins_a_route(system, shut, id) }
  claim result.sources.all_distinct(id => id)
  claim terminates
  claim never panics

  sources = system.ids_of(:source)
  valves = valves_on_routes(open_valves(system, shut), sources, system.ids_of(:pump))
  prove every route: Route {
    if tracing.is_route_to_pump(system, shut, route.ids) {
      any it in valves { it.other_end(route.ids[0]) is not none }
    }
  } by {
    prove route.ids.size > 1 and are_joined(open_valves(system, shut), route.ids[0], route.ids[1])
    prove every it in open_valves(system, shut) {
      if it.other_end(route.ids[1]) == route.ids[0] { passes(route.ids, it) }
    }
  }

  Inflow { valves, sources: sources.filter(id => valves.any(it => it.other_end(id) is not none)) }
}

// Works back from the pump, and stops at the sources. A valve that leaves a route is on one itself
// if its far end has another way to a source. Otherwise it leads to a dead end, or to a loop whose
// only way out is the junction that it came in by.
fn valves_on_routes(open: [Valve], sources: [Int], pumps: [Int]) -> List<Valve> {
  claim every valve: Valve { result.has(valve) == is_passed(open, sources, pumps, valve) }

  var found = List<Valve>(), to_visit = pumps.list()
  while to_visit.pop() is some(junction) {
    invariant every valve in found { is_passed(open, sources, pumps, valve) }
    invariant every id in to_visit { pumps.has(id) or is_visited(open, sources, pumps, id) }
    invariant every id: Int {
      if is_reached(pumps, found, id) { to_visit.has(id) or is_done(open, sources, found, id) }
    }

    decreases valves_left(open, found) + to_visit.size

    if sources.has(junction) { continue }
    from_source = flow.distances(unused_valves(open, [junction]), sources)
    spec work = valves_left(open, found) + to_visit.size
    for at, valve in open {
      invariant every it in found { is_passed(open, sources, pumps, it) }
      invariant every id in to_visit { pumps.has(id) or is_visited(open, sources, pumps, id) }
      invariant every id: Int {
        if id != junction and is_reached(pumps, found, id) {
          to_visit.has(id) or is_done(open, sources, found, id)
        }
      }

      invariant every it in open[..at] {
        if feeds(open, sources, it, junction) { found.has(it) }
      }

      invariant valves_left(open, found) + to_visit.size <= work

      far = valve.other_end(junction) else continue
      if from_source.has(far) and not found.has(valve) {
        proof a_feed_is_on_a_route(open, sources, pumps, valve, junction, far)
        proof finding_leaves_fewer(open, found, valve)
        found.push(valve)
        to_visit.push(far)
      }
    }
  }

  prove every route: Route {
    if is_direct_route(open, sources, pumps, route.ids) {
      every valve in open {
        if passes(route.ids, valve) { found.has(valve) }
      }
    }
  } by {
    route_is_found(open, sources, pumps, found, route.ids)
  }

  found
}
