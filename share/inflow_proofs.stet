// What the proofs in inflow.stet rest on. None of it is built.
part of inflow

spec fn is_passed(open: [Valve], sources: [Int], pumps: [Int], valve: Valve) -> Bool {
  open.has(valve) and any route: Route {
    is_direct_route(open, sources, pumps, route.ids) and passes(route.ids, valve)
  }
}

spec fn is_visited(open: [Valve], sources: [Int], pumps: [Int], junction: Int) -> Bool {
  any route: Route {
    is_direct_route(open, sources, pumps, route.ids) and route.ids.has(junction)
  }
}

// The valve's far end has a way to a source that keeps clear of the junction.
spec fn feeds(open: [Valve], sources: [Int], valve: Valve, junction: Int) -> Bool {
  valve.other_end(junction) is some(far)
    and has_route(unused_valves(open, [junction]), sources, far)
}

// ## Each valve that's found is on a route

proof fn a_feed_is_on_a_route(
  open: [Valve],
  sources: [Int],
  pumps: [Int],
  valve: Valve,
  junction: Int,
  far: Int,
) {
  require pumps.has(junction) or is_visited(open, sources, pumps, junction)
  require not sources.has(junction) and open.has(valve) and valve.other_end(junction) == far
  require has_route(unused_valves(open, [junction]), sources, far)
  claim is_passed(open, sources, pumps, valve) and is_visited(open, sources, pumps, far)

  unused = unused_valves(open, [junction])
  prove every way: Route {
    if leads_to(unused, sources, way, far) { is_passed(open, sources, pumps, valve) }
  } by {
    direct = without_detours(unused, sources, way.ids)
    prove every id in direct { id != junction }
    feed = direct + [junction]
    prove is_direct_route(open, sources, [junction], feed)
    if pumps.has(junction) {
      shows_passed(open, sources, pumps, valve, feed, feed.size - 1)
    } else {
      prove every route: Route {
        if is_direct_route(open, sources, pumps, route.ids) and route.ids.has(junction) {
          is_passed(open, sources, pumps, valve)
        }
      } by {
        reroute(open, sources, pumps, valve, route.ids, route.ids.find(junction) else never, feed)
      }
    }
  }
}

// A `feed` from a source ends at the route's junction `at`, by way of the valve. If it meets the
// route nowhere else, it's a new beginning for it. Otherwise its last stretch is a bypass.
proof fn reroute(
  open: [Valve],
  sources: [Int],
  pumps: [Int],
  valve: Valve,
  route: [Int],
  at: Int,
  feed: [Int],
) {
  require is_direct_route(open, sources, pumps, route) and 0 < at < route.size
  require is_direct_route(open, sources, [route[at]], feed) and feed.size > 1
  require open.has(valve) and valve.other_end(route[at]) == feed[feed.size - 2]
  claim is_passed(open, sources, pumps, valve)

  if feed[..feed.size - 1].find_last_where(id => route.has(id)) is some(last) {
    (stretch, met) = (feed[last..], route.find(feed[last]) else never)
    prove is_bypass(open, sources, route, stretch)
    if met < at {
      take_bypass(open, sources, pumps, valve, route, met, at, stretch, stretch.size - 1)
    } else {
      bypass_goes_both_ways(open, sources, route, stretch)
      take_bypass(open, sources, pumps, valve, route, at, met, stretch.reversed(), 1)
    }
  } else {
    shows_passed(open, sources, pumps, valve, feed + route[at + 1..], feed.size - 1)
  }
}

// It's open, and between its two ends it keeps clear of the route and of the sources.
spec fn is_bypass(open: [Valve], sources: [Int], route: [Int], ids: [Int]) -> Bool {
  ids.size > 1
    and ids.all_distinct(id => id)
    and (every i in 1..ids.size { are_joined(open, ids[i - 1], ids[i]) })
    and every i in 1..ids.size - 1 { not route.has(ids[i]) and not sources.has(ids[i]) }
}

proof fn bypass_goes_both_ways(open: [Valve], sources: [Int], route: [Int], ids: [Int]) {
  require is_bypass(open, sources, route, ids)
  claim is_bypass(open, sources, route, ids.reversed())
}

proof fn take_bypass(
  open: [Valve],
  sources: [Int],
  pumps: [Int],
  valve: Valve,
  route: [Int],
  from: Int,
  to: Int,
  bypass: [Int],
  step: Int,
) {
  require is_direct_route(open, sources, pumps, route) and 0 <= from < to < route.size
  require is_bypass(open, sources, route, bypass)
  require bypass[0] == route[from] and bypass[bypass.size - 1] == route[to]
  require open.has(valve) and 0 < step < bypass.size
  require valve.other_end(bypass[step]) == bypass[step - 1]
  claim is_passed(open, sources, pumps, valve)

  shows_passed(open, sources, pumps, valve, route[..from] + bypass + route[to + 1..], from + step)
}

proof fn shows_passed(
  open: [Valve],
  sources: [Int],
  pumps: [Int],
  valve: Valve,
  ids: [Int],
  step: Int,
) {
  require is_direct_route(open, sources, pumps, ids) and 0 < step < ids.size
  require open.has(valve) and valve.other_end(ids[step]) == ids[step - 1]
  claim is_passed(open, sources, pumps, valve)

  route = Route { ids }
  prove is_direct_route(open, sources, pumps, route.ids) and passes(route.ids, valve)
}

// ## Each valve on a route is found

spec fn is_reached(pumps: [Int], found: [Valve], junction: Int) -> Bool {
  pumps.has(junction) or any valve in found { valve.from == junction or valve.to == junction }
}

spec fn is_done(open: [Valve], sources: [Int], found: [Valve], junction: Int) -> Bool {
  sources.has(junction) or every valve in open {
    if feeds(open, sources, valve, junction) { found.has(valve) }
  }
}

// A route's last valve feeds the pump, so it's found, and then so is the one before that.
proof fn route_is_found(open: [Valve], sources: [Int], pumps: [Int], found: [Valve], ids: [Int]) {
  require every id: Int {
    if is_reached(pumps, found, id) { is_done(open, sources, found, id) }
  }

  require is_direct_route(open, sources, pumps, ids)
  claim every valve in open {
    if passes(ids, valve) { found.has(valve) }
  }

  decreases ids.size

  if ids.size == 1 { return }
  (rest, last) = (ids[..ids.size - 1], ids[ids.size - 1])
  far = rest[rest.size - 1]
  prove every id in rest { id != last }
  prove leads_to(unused_valves(open, [last]), sources, Route { ids: rest }, far)
  prove is_done(open, sources, found, last)
  prove every valve in open {
    if valve.other_end(last) == far { found.has(valve) }
  }

  route_is_found(open, sources, [far], found, rest)
}

// ## Why the search ends

spec fn valves_left(open: [Valve], found: [Valve]) -> Int { open.count(it => not found.has(it)) }

proof fn finding_leaves_fewer(open: [Valve], found: [Valve], valve: Valve) {
  require open.has(valve) and not found.has(valve)
  claim valves_left(open, found + [valve]) < valves_left(open, found)
}
