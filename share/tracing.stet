// The routes by which pressure still reaches the pump.
import ./flow { are_joined, is_route }
import ./marking { open_valves }
import ./system { System, Valve }

// A mesh of pipes can have millions of routes, so only the shortest are listed.
pub const max_routes = 12

// Each route is the ids of its junctions, from a source to the pump.
pub data Trace { routes: List<List<Int>>, has_more: Bool }

// The end of a route, and the number of valves on the shortest whole route that ends that way.
data Ending { ids: List<Int>, length: Int }

// Lists the open routes, shortest first. None passes a junction twice, or a second source.
pub fn trace(system: System, closed: [Int]) -> Trace {
  claim every route in result.routes {
    is_route(open_valves(system, closed), system.ids_of(:source), route)
      and system.ids_of(:pump).has(route[route.size - 1])
  }

  (open, sources, pumps) =
    (open_valves(system, closed), system.ids_of(:source), system.ids_of(:pump))
  var routes = List<List<Int>>()
  var endings = pumps.map(pump => Ending { ids: [pump], length: 0 })
  while not endings.is_empty() {
    invariant every it in endings { is_ending(open, pumps, it.ids) }

    // Of two that are as short, this takes the one that's nearer to being finished. Otherwise it
    // would begin all the routes of a mesh before it finished one.
    endings.sort_by(it => (it.length, -it.ids.size))
    ending = endings.remove(0)
    if not sources.has(ending.ids[0]) {
      endings.append(longer_endings(open, sources, ending.ids))
    } else if routes.size < max_routes {
      routes.push(ending.ids)
    } else {
      return Trace { routes, has_more: true }
    }
  }

  Trace { routes, has_more: false }
}

// Returns each way to go one junction further back from which a source can still be reached.
fn longer_endings(open: [Valve], sources: [Int], ids: [Int]) -> List<Ending> {
  require ids.size > 0
  claim every it in result {
    it.ids.size > 0 and it.ids[1..] == ids and are_joined(open, it.ids[0], ids[0])
  }

  unused = open.filter(valve => not ids.has(valve.from) and not ids.has(valve.to))
  from_source = flow.distances(unused, sources)
  var longer = List<Ending>()
  for valve in open {
    earlier = valve.other_end(ids[0]) else continue
    distance = from_source.get(earlier) else continue
    longer.push(Ending { ids: [earlier] + ids, length: distance + ids.size })
  }

  longer
}

spec fn is_ending(open: [Valve], pumps: [Int], ids: [Int]) -> Bool {
  ids.size > 0
    and pumps.has(ids[ids.size - 1])
    and every i in 1..ids.size { are_joined(open, ids[i - 1], ids[i]) }
}
