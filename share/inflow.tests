import ./sketches {
  DrawnValve, drawn_system, every_plan, every_route, mesh, sketch, spelled, valves_along,
}

// Returns the ids of the valves, and the letters of the sources.
fn inflow_of(words: Str) -> (List<Int>, Text) {
  found = Inflow.of(sketch(words), [])
  (found.valves.map(it => it.id).sorted(), spelled(found.sources))
}

test "a dead end, a loop, or anything behind a source isn't on a route" {
  expect inflow_of("S-A A-P A-X P-Y") == ([1, 2], "S")
  expect inflow_of("S-P P-A A-B B-P") == ([1], "S")
  expect inflow_of("S-A A-T T-P") == ([3], "T")
}

test "a source that's reached two ways is given once" {
  expect inflow_of("S-A S-B A-P B-P T-A") == ([1, 2, 3, 4, 5], "ST")
}

test "the valves and the sources are those that trying every route finds" (
  drawn: List<DrawnValve>,
) {
  (system, shut) = drawn_system(drawn)
  expect_every_route(system, shut)
}

test "so are they for every plan on a dense system" {
  system = sketch("S-A S-B S-T T-A A-B A-X B-X A-P B=P X-P X-Y Y-B")
  for plan in every_plan(system) { expect_every_route(system, plan) }
}

fn expect_every_route(system: System, shut: [Int]) {
  (found, routes) = (Inflow.of(system, shut), every_route(system, shut, Int('P')))
  expect found.valves.sorted_by(it => it.id) == valves_along(system, routes)
  expect found.sources.sorted() == Set.of(routes.map(route => route[0])).keys().sorted()
}

test "every valve of a mesh with millions of routes is on one" {
  expect Inflow.of(mesh(7, 7), []).valves.size == 84
}
