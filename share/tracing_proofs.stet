// What the proofs in tracing.stet rest on. None of it is built.
part of tracing

spec fn is_ending(open: [Valve], sources: [Int], pumps: [Int], ids: [Int]) -> Bool {
  ids.size > 0
    and pumps.has(ids[ids.size - 1])
    and is_direct(sources, ids)
    and every i in 1..ids.size { are_joined(open, ids[i - 1], ids[i]) }
}

spec fn can_go_back_to(open: [Valve], sources: [Int], ids: [Int], earlier: Int) -> Bool {
  are_joined(open, earlier, ids[0]) and has_route(unused_valves(open, ids), sources, earlier)
}

spec fn ends_with(route: [Int], ids: [Int]) -> Bool {
  ids.size <= route.size and route[route.size - ids.size..] == ids
}

spec fn is_begun(endings: [Ending], route: [Int]) -> Bool {
  any it in endings { ends_with(route, it.ids) }
}

// The rest of a direct route keeps clear of its ending, so the search finds its next junction back.
proof fn route_goes_back(open: [Valve], sources: [Int], pumps: [Int], route: Route, ids: [Int]) {
  require is_direct_route(open, sources, pumps, route.ids) and ends_with(route.ids, ids)
  require ids.size > 0 and not sources.has(ids[0])
  claim ids.size < route.ids.size
  claim can_go_back_to(open, sources, ids, route.ids[route.ids.size - ids.size - 1])

  rest = route.ids[..route.ids.size - ids.size]
  prove every id in rest { not ids.has(id) }
  prove leads_to(unused_valves(open, ids), sources, Route { ids: rest }, rest[rest.size - 1])
}

proof fn a_route_can_be_direct(open: [Valve], sources: [Int], pumps: [Int], pump: Int) {
  require has_route(open, sources, pump) and pumps.has(pump)
  claim any route: Route { is_direct_route(open, sources, pumps, route.ids) }

  prove every route: Route {
    if leads_to(open, sources, route, pump) {
      any direct: Route { is_direct_route(open, sources, pumps, direct.ids) }
    }
  } by {
    direct = Route { ids: without_detours(open, sources, route.ids) }
    prove is_direct_route(open, sources, pumps, direct.ids)
  }
}

// Cuts out each loop, and starts again at each source.
spec fn without_detours(open: [Valve], sources: [Int], ids: [Int]) -> [Int] {
  require is_route(open, sources, ids)
  decreases ids.size
  claim is_route(open, sources, result) and is_direct(sources, result)
  claim result[result.size - 1] == ids[ids.size - 1]

  last = ids[ids.size - 1]
  if sources.has(last) { return [last] }
  earlier = without_detours(open, sources, ids[..ids.size - 1])
  if earlier.find(last) is some(at) { earlier[..at + 1] } else { earlier + [last] }
}
