// All of the open routes to the pump at once. There can be millions, so this doesn't list them.
import ./flow { Route }
import ./marking { open_valves }
import ./system { System, Valve }
import ./tracing { is_on_route, is_route_to_pump, unused_valves }

// The valves that are on an open route, and the ids of the sources at which one begins.
pub data Inflow { valves: List<Valve>, sources: List<Int> }

pub fn Inflow.of(system: System, closed: [Int]) -> Inflow {
  sources = system.ids_of(:source)
  valves = valves_on_routes(open_valves(system, closed), sources, system.ids_of(:pump))
  Inflow { valves, sources: sources.filter(id => valves.any(it => it.other_end(id) is not none)) }
}

// Works back from the pump, and stops at the sources. A valve that leaves a route is on one itself
// if its far end has another way to a source. Otherwise it leads to a dead end, or to a loop whose
// only way out is the junction that it came in by.
fn valves_on_routes(open: [Valve], sources: [Int], pumps: [Int]) -> List<Valve> {
  var found = List<Valve>(), to_visit = pumps.list()
  while to_visit.pop() is some(junction) {
    if sources.has(junction) { continue }
    from_source = flow.distances(unused_valves(open, [junction]), sources)
    for valve in open {
      far = valve.other_end(junction) else continue
      if from_source.has(far) and not found.has(valve) {
        found.push(valve)
        to_visit.push(far)
      }
    }
  }

  found
}
