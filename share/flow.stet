// Where pressure can get to. Everything that the app says about a plan rests on `distances`.
import ./system { Valve }

// The ids of the junctions along a route. It may be of any length.
pub spec data Route { ids: List<Int> }

// The route begins at one of the `starts`, and an `open` valve joins each junction to the next.
pub spec fn is_route(open: [Valve], starts: [Int], ids: [Int]) -> Bool {
  ids.size > 0
    and starts.has(ids[0])
    and every i in 1..ids.size { are_joined(open, ids[i - 1], ids[i]) }
}

pub spec fn are_joined(open: [Valve], a: Int, b: Int) -> Bool {
  any valve in open {
    (valve.from == a and valve.to == b) or (valve.from == b and valve.to == a)
  }
}

pub spec fn leads_to(open: [Valve], starts: [Int], route: Route, junction: Int) -> Bool {
  is_route(open, starts, route.ids) and route.ids[route.ids.size - 1] == junction
}

pub spec fn has_route(open: [Valve], starts: [Int], junction: Int) -> Bool {
  any route: Route { leads_to(open, starts, route, junction) }
}

// Returns the junctions that the `open` valves join to any of the `starts`, each with the number of
// valves on the shortest route there.
pub fn distances(open: [Valve], starts: [Int]) -> Map<Int, Int> {
  claim every junction: Int { result.has(junction) == has_route(open, starts, junction) }
  claim every _, distance in result { 0 <= distance <= open.size }
  claim terminates
  claim never panics

  var reached = Map<Int, Int>()
  for start in starts {
    proof start_has_route(open, starts, start)
    reached[start] = 0
  }

  var distance = 0
  loop {
    // It only ever holds junctions that have a route.
    invariant every junction, _ in reached { has_route(open, starts, junction) }
    invariant 0 <= distance <= open.size - valves_ahead(open, reached)
    decreases valves_ahead(open, reached)

    next = just_beyond(open, reached)
    if next.is_empty() {
      // No open valve leads out of what's been reached, so no route from the starts does either.
      prove every junction: Int {
        if has_route(open, starts, junction) { reached.has(junction) }
      } by {
        no_route_leaves(open, starts, reached, junction)
      }

      return reached
    }

    distance += 1
    spec before = reached
    for at, junction in next {
      invariant every known, _ in before { reached.has(known) }
      invariant at == 0 or reached.has(next[0])

      proof routes_go_on(open, starts, before, junction)
      reached[junction] = distance
    }

    // This is why the loop ends.
    proof fewer_valves_ahead(open, before, reached, next[0])
  }
}

// Returns the junctions that haven't been reached, but are one open valve from one that has.
fn just_beyond(open: [Valve], reached: Map<Int, Int>) -> List<Int> {
  claim every junction in result {
    is_next_to(open, reached, junction) and not reached.has(junction)
  }

  claim if result.is_empty() { is_sealed(open, reached) }

  var found = List<Int>()
  for valve in open {
    if reached.has(valve.from) and not reached.has(valve.to) { found.push(valve.to) }
    if reached.has(valve.to) and not reached.has(valve.from) { found.push(valve.from) }
  }

  found
}

// ## Proofs

spec fn is_next_to(open: [Valve], reached: Map<Int, Int>, junction: Int) -> Bool {
  any valve in open {
    (reached.has(valve.from) and valve.to == junction)
      or (reached.has(valve.to) and valve.from == junction)
  }
}

// Counts the valves that have an end still to be reached.
spec fn valves_ahead(open: [Valve], reached: Map<Int, Int>) -> Int {
  open.count(valve => not (reached.has(valve.from) and reached.has(valve.to)))
}

spec fn is_sealed(open: [Valve], reached: Map<Int, Int>) -> Bool {
  every valve in open { reached.has(valve.from) == reached.has(valve.to) }
}

// Each round reaches the far end of some valve, so there are no more rounds than valves.
proof fn fewer_valves_ahead(
  open: [Valve],
  before: Map<Int, Int>,
  after: Map<Int, Int>,
  junction: Int,
) {
  require every known, _ in before { after.has(known) }
  require is_next_to(open, before, junction) and after.has(junction) and not before.has(junction)
  claim valves_ahead(open, after) < valves_ahead(open, before)
}

pub proof fn start_has_route(open: [Valve], starts: [Int], start: Int) {
  require starts.has(start)
  claim has_route(open, starts, start)

  prove leads_to(open, starts, Route { ids: [start] }, start)
}

// Whatever is next to a junction that has a route has one too.
pub proof fn route_goes_on(open: [Valve], starts: [Int], from: Int, to: Int) {
  require has_route(open, starts, from) and are_joined(open, from, to)
  claim has_route(open, starts, to)

  prove every route: Route {
    if leads_to(open, starts, route, from) { has_route(open, starts, to) }
  } by {
    prove leads_to(open, starts, Route { ids: route.ids + [to] }, to)
  }
}

// If just one of `ids[0]` and `ids[last]` has a route, this finds a step between them at which that
// changes. No open valve makes that step.
pub spec fn step_across(open: [Valve], starts: [Int], ids: [Int], last: Int) -> Int {
  require 0 <= last < ids.size
    and has_route(open, starts, ids[0]) != has_route(open, starts, ids[last])
  decreases last
  claim 0 < result <= last and not are_joined(open, ids[result - 1], ids[result])
  claim has_route(open, starts, ids[result - 1]) == has_route(open, starts, ids[0])
  claim has_route(open, starts, ids[result]) == has_route(open, starts, ids[last])

  (from, to) = (ids[last - 1], ids[last])
  if has_route(open, starts, from) == has_route(open, starts, to) {
    return step_across(open, starts, ids, last - 1)
  }

  proof joined_ends_agree(open, starts, from, to)
  last
}

proof fn joined_ends_agree(open: [Valve], starts: [Int], a: Int, b: Int) {
  claim if are_joined(open, a, b) { has_route(open, starts, a) == has_route(open, starts, b) }

  if are_joined(open, a, b) and has_route(open, starts, a) { route_goes_on(open, starts, a, b) }
  if are_joined(open, a, b) and has_route(open, starts, b) { route_goes_on(open, starts, b, a) }
}

proof fn routes_go_on(open: [Valve], starts: [Int], reached: Map<Int, Int>, junction: Int) {
  require every known, _ in reached { has_route(open, starts, known) }
  require is_next_to(open, reached, junction)
  claim has_route(open, starts, junction)

  prove every known: Int {
    if reached.has(known) and are_joined(open, known, junction) {
      has_route(open, starts, junction)
    }
  } by {
    route_goes_on(open, starts, known, junction)
  }
}

proof fn no_route_leaves(open: [Valve], starts: [Int], reached: Map<Int, Int>, junction: Int) {
  require is_sealed(open, reached) and every start in starts { reached.has(start) }
  require has_route(open, starts, junction)
  claim reached.has(junction)

  // A route starts inside, and each step along it stays inside.
  prove every route: Route {
    if leads_to(open, starts, route, junction) { reached.has(junction) }
  } by {
    prove every at in 0..route.ids.size { reached.has(route.ids[at]) }
  }
}
