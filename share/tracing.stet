// The routes by which pressure still reaches the pump.
part tracing_proofs

import ./flow { Route, are_joined, has_route, is_route, leads_to }
import ./marking { isolates_pump, open_valves }
import ./system { System, Valve }

// A mesh of pipes can have millions of routes, so only the shortest are listed.
pub const max_routes = 12

// Each route is the ids of its junctions, from a source to the pump.
pub data Trace { routes: List<List<Int>>, has_more: Bool }

// The end of a route, and the number of valves on the shortest whole route that ends that way.
data Ending { ids: List<Int>, length: Int }

// Lists the open routes, shortest first. None passes a junction twice, or a second source.
pub fn trace(system: System, shut: [Int]) -> Trace {
  claim every route in result.routes { is_route_to_pump(system, shut, route) }

  // A trainee who leaves the pump live is always shown why.
  claim result.routes.is_empty() == isolates_pump(system, shut)

  // A route is only left out if the list is full, and then it says so.
  claim result.routes.size <= 12 and (if result.has_more { result.routes.size == 12 })
  claim every route: Route {
    if is_route_to_pump(system, shut, route.ids) { result.has_more or result.routes.has(route.ids) }
  }

  claim terminates
  claim never panics

  (open, sources, pumps) = (open_valves(system, shut), system.ids_of(:source), system.ids_of(:pump))
  var routes = List<List<Int>>()
  var endings = pumps.map(pump => Ending { ids: [pump], length: 0 })
  while not endings.is_empty() {
    invariant every it in endings { is_ending(open, sources, pumps, it.ids) }
    invariant every ids in routes { is_direct_route(open, sources, pumps, ids) }
    invariant routes.size <= max_routes
    invariant every route: Route {
      if is_direct_route(open, sources, pumps, route.ids) {
        routes.has(route.ids) or is_begun(endings, route.ids)
      }
    }

    decreases work_left(open, endings)

    // Of two that are as short, this takes the one that's nearer to being finished. Otherwise it
    // would begin all the routes of a mesh before it finished one.
    endings.sort_by(it => (it.length, -it.ids.size))
    ending = endings.remove(0)
    prove is_ending(open, sources, pumps, ending.ids)
    if not sources.has(ending.ids[0]) {
      longer = longer_endings(open, sources, ending.ids)
      prove every route: Route {
        if is_direct_route(open, sources, pumps, route.ids) and ends_with(route.ids, ending.ids) {
          is_begun(longer, route.ids)
        }
      } by {
        route_goes_back(open, sources, pumps, route, ending.ids)
        earlier = route.ids[route.ids.size - ending.ids.size - 1]
        prove every it in longer {
          if it.ids[0] == earlier { ends_with(route.ids, it.ids) }
        }
      }

      proof going_back_leaves_less_work(open, sources, pumps, ending, longer)
      endings.append(longer)
    } else if routes.size < max_routes {
      routes.push(ending.ids)
    } else {
      return Trace { routes, has_more: true }
    }
  }

  prove every pump in pumps {
    if has_route(open, sources, pump) { not routes.is_empty() }
  } by {
    a_route_can_be_direct(open, sources, pumps, pump)
  }

  prove if not routes.is_empty() { has_route(open, sources, routes[0][routes[0].size - 1]) } by {
    prove leads_to(open, sources, Route { ids: routes[0] }, routes[0][routes[0].size - 1])
  }

  Trace { routes, has_more: false }
}

// Returns each way to go one junction further back from which a source can still be reached.
fn longer_endings(open: [Valve], sources: [Int], ids: [Int]) -> List<Ending> {
  require ids.size > 0
  claim every it in result {
    it.ids.size > 0 and it.ids[1..] == ids and can_go_back_to(open, sources, ids, it.ids[0])
  }

  claim result.size <= open.size
  claim every earlier: Int {
    if can_go_back_to(open, sources, ids, earlier) {
      any it in result { it.ids[0] == earlier }
    }
  }

  from_source = flow.distances(unused_valves(open, ids), sources)
  var longer = List<Ending>()
  for at, valve in open {
    invariant every done in open[..at] {
      if done.other_end(ids[0]) is some(far) and from_source.has(far) {
        any it in longer { it.ids[0] == far }
      }
    }

    earlier = valve.other_end(ids[0]) else continue
    distance = from_source.get(earlier) else continue
    longer.push(Ending { ids: [earlier] + ids, length: distance + ids.size })
  }

  longer
}

pub fn unused_valves(open: [Valve], ids: [Int]) -> List<Valve> {
  open.filter(valve => not ids.has(valve.from) and not ids.has(valve.to))
}

// An open route from a source to the pump, which passes no junction twice and no second source.
pub spec fn is_route_to_pump(system: System, shut: [Int], ids: [Int]) -> Bool {
  is_direct_route(open_valves(system, shut), system.ids_of(:source), system.ids_of(:pump), ids)
}

// The valve is open, and one of those routes goes through it.
pub spec fn is_on_route(system: System, shut: [Int], valve: Valve) -> Bool {
  open_valves(system, shut).has(valve) and any route: Route {
    is_route_to_pump(system, shut, route.ids) and passes(route.ids, valve)
  }
}

pub spec fn begins_a_route(system: System, shut: [Int], source: Int) -> Bool {
  any route: Route {
    is_route_to_pump(system, shut, route.ids) and route.ids[0] == source
  }
}

pub spec fn passes(ids: [Int], valve: Valve) -> Bool {
  any i in 1..ids.size { valve.other_end(ids[i]) == ids[i - 1] }
}

pub spec fn is_direct_route(open: [Valve], sources: [Int], pumps: [Int], ids: [Int]) -> Bool {
  is_route(open, sources, ids) and pumps.has(ids[ids.size - 1]) and is_direct(sources, ids)
}

pub spec fn is_direct(sources: [Int], ids: [Int]) -> Bool {
  ids.all_distinct(id => id) and every i in 1..ids.size { not sources.has(ids[i]) }
}
