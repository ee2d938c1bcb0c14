// What the proofs in tracing.stet rest on. None of it is built.
part of tracing

spec fn is_ending(open: [Valve], sources: [Int], pumps: [Int], ids: [Int]) -> Bool {
  ids.size > 0
    and pumps.has(ids[ids.size - 1])
    and is_direct(sources, ids)
    and every i in 1..ids.size { are_joined(open, ids[i - 1], ids[i]) }
}

spec fn can_go_back_to(open: [Valve], sources: [Int], ids: [Int], earlier: Int) -> Bool {
  are_joined(open, earlier, ids[0]) and has_route(unused_valves(open, ids), sources, earlier)
}

spec fn ends_with(route: [Int], ids: [Int]) -> Bool {
  ids.size <= route.size and route[route.size - ids.size..] == ids
}

spec fn is_begun(endings: [Ending], route: [Int]) -> Bool {
  any it in endings { ends_with(route, it.ids) }
}

// The rest of a direct route keeps clear of its ending, so the search finds its next junction back.
proof fn route_goes_back(open: [Valve], sources: [Int], pumps: [Int], route: Route, ids: [Int]) {
  require is_direct_route(open, sources, pumps, route.ids) and ends_with(route.ids, ids)
  require ids.size > 0 and not sources.has(ids[0])
  claim ids.size < route.ids.size
  claim can_go_back_to(open, sources, ids, route.ids[route.ids.size - ids.size - 1])

  rest = route.ids[..route.ids.size - ids.size]
  prove every id in rest { not ids.has(id) }
  prove leads_to(unused_valves(open, ids), sources, Route { ids: rest }, rest[rest.size - 1])
}

proof fn a_route_can_be_direct(open: [Valve], sources: [Int], pumps: [Int], pump: Int) {
  require has_route(open, sources, pump) and pumps.has(pump)
  claim any route: Route { is_direct_route(open, sources, pumps, route.ids) }

  prove every route: Route {
    if leads_to(open, sources, route, pump) {
      any direct: Route { is_direct_route(open, sources, pumps, direct.ids) }
    }
  } by {
    direct = Route { ids: without_detours(open, sources, route.ids) }
    prove is_direct_route(open, sources, pumps, direct.ids)
  }
}

// Cuts out each loop, and starts again at each source.
pub spec fn without_detours(open: [Valve], sources: [Int], ids: [Int]) -> [Int] {
  require is_route(open, sources, ids)
  decreases ids.size
  claim is_route(open, sources, result) and is_direct(sources, result)
  claim result[result.size - 1] == ids[ids.size - 1]

  last = ids[ids.size - 1]
  if sources.has(last) { return [last] }
  earlier = without_detours(open, sources, ids[..ids.size - 1])
  if earlier.find(last) is some(at) { earlier[..at + 1] } else { earlier + [last] }
}

// ## Why the search ends

// An ending is replaced by at most one for each valve, and each of those has fewer valves to choose
// from. So this gets smaller, although it's far more than the search really takes.
spec fn work_left(open: [Valve], endings: [Ending]) -> Int { endings.sum(it => work_for(open, it)) }

spec fn work_for(open: [Valve], it: Ending) -> Int {
  claim result >= 1

  (open.size + 1).power(choices(open, it.ids))
}

// Counts the valves that touch nothing in an ending, apart from the junction that it has got back
// to.
spec fn choices(open: [Valve], ids: [Int]) -> Int { open.count(valve => is_choice(valve, ids)) }

spec fn is_choice(valve: Valve, ids: [Int]) -> Bool {
  every i in 1..ids.size { ids[i] != valve.from and ids[i] != valve.to }
}

proof fn going_back_leaves_less_work(
  open: [Valve],
  sources: [Int],
  pumps: [Int],
  ending: Ending,
  longer: [Ending],
) {
  require is_ending(open, sources, pumps, ending.ids) and longer.size <= open.size
  require every it in longer {
    is_ending(open, sources, pumps, it.ids) and it.ids[1..] == ending.ids
  }

  claim work_left(open, longer) < work_for(open, ending)

  if longer.is_empty() { return }
  (base, count) = (open.size + 1, choices(open, ending.ids))
  each_one = base.power(count - 1)
  prove every it in longer { count >= 1 and work_for(open, it) <= each_one } by {
    going_back_leaves_fewer_choices(open, it.ids, ending.ids)
    power_grows_with_exponent(base, choices(open, it.ids), count - 1)
  }

  sum_bounds(longer, it => work_for(open, it), 1, each_one)
}

proof fn going_back_leaves_fewer_choices(open: [Valve], longer: [Int], ids: [Int]) {
  require ids.size > 0 and longer.size > 0 and longer[1..] == ids
  require longer.all_distinct(id => id) and are_joined(open, longer[0], longer[1])
  claim 0 <= choices(open, longer) < choices(open, ids)

  // The valve that it went back through is no longer a choice.
  prove any valve in open { is_choice(valve, ids) and not is_choice(valve, longer) }
}
