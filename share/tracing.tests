import ./sketches { DrawnValve, drawn_system, every_plan, every_route, mesh, sketch, spelled }

fn routes_of(words: Str, shut: [Int]) -> List<Text> {
  trace(sketch(words), shut).routes.map(route => spelled(route))
}

test "every open route is listed, shortest first" {
  expect routes_of("S-A A-B B-P A-P T-P", []) == ["TP", "SAP", "SABP"]
  expect routes_of("S-A A-B B-P A-P T-P", [4, 5]) == ["SABP"]
  expect routes_of("S-A A-B B-P A-P T-P", [1, 5]).is_empty()
}

test "a dead end or a loop that's under pressure isn't a route" {
  expect routes_of("S-A A-P A-X A-B B-C C-A", []) == ["SAP"]
}

test "a route begins at the last source that it passes" {
  expect routes_of("S-T T-P", []) == ["TP"]
}

test "the routes are the shortest of those that trying them all finds" (drawn: List<DrawnValve>) {
  (system, shut) = drawn_system(drawn)
  expect_shortest_routes(system, shut)
}

// Unlike a generated system, this often has more routes than are listed.
test "so are they for every plan on a dense system" {
  system = sketch("S-A S-B S-X T-A A-B A-X B-X A-P B-P X-P")
  for plan in every_plan(system) { expect_shortest_routes(system, plan) }
}

fn expect_shortest_routes(system: System, shut: [Int]) {
  (found, all) = (trace(system, shut), every_route(system, shut, Int('P')))
  expect found.routes.all(route => all.has(route))
    and Set.of(found.routes).size == found.routes.size
  expect found.routes.map(it => it.size) == all.map(it => it.size).sorted()[..min(all.size, 12)]
  expect found.has_more == (all.size > 12)
}

test "a mesh with millions of routes gives the twelve shortest" {
  found = trace(mesh(7, 7), [])
  expect found.has_more and Set.of(found.routes).size == 12
  expect found.routes.all(route => route.size == 13)
}

// Generated systems seldom have this many routes.
test "it only says that there are more routes once there's a thirteenth" {
  // There are three ways from S to M, and four from there to the pump.
  twelve = "S-M S-A A-M S-B B-M M-P M-C C-P M-D D-P M-G G-P"
  (full, over) = (trace(sketch(twelve), []), trace(sketch("{twelve} T-P"), []))
  expect Set.of(full.routes).size == 12 and not full.has_more
  expect Set.of(over.routes).size == 12 and over.has_more
}
