// Which equipment a plan cuts off, and whether it had to.
import ./flow { Route, are_joined, has_route, is_route, leads_to }
import ./marking { is_supplied, isolates_pump, live_junctions, open_valves }
import ./system { Design, Junction, System, Valve }

// What a plan's losses are compared with.
pub type Yardstick =
  | best_plan                // under single block
  | answer(kept: List<Int>)  // under double block and bleed, from `kept_by_answer`
  | nothing                  // while a draft's answer fails

// Equipment is cut off needlessly if the yardstick keeps it supplied. The `rest` is cut off too.
pub data Losses { yardstick: Yardstick, needless: List<Junction>, rest: List<Junction> }

pub fn losses(system: System, shut: [Int], yardstick: Yardstick) -> Losses {
  claim result.yardstick == yardstick
  claim every it: Junction {
    result.needless.has(it) == (is_cut_off(system, shut, it) and yardstick.keeps(system, it.id))
  }

  claim every it: Junction {
    result.rest.has(it) == (is_cut_off(system, shut, it) and not result.needless.has(it))
  }

  claim terminates
  claim never panics

  lost = cut_off(system, shut)
  kept: Set<Int> = match yardstick {
    :best_plan => live_junctions(system, tightest_plan(system))
    :answer(ids) => Set.of(ids)
    :nothing => Set()
  }

  Losses {
    yardstick,
    needless: lost.filter(it => kept.has(it.id)),
    rest: lost.filter(it => not kept.has(it.id)),
  }
}

fn cut_off(system: System, shut: [Int]) -> List<Junction> {
  live = live_junctions(system, shut)
  system.junctions.filter(it => it.kind is :essential | :equipment and not live.has(it.id))
}

// The ids of the equipment that the answer keeps supplied, which is all that a trainee is told of
// it. Other junctions, or the order in which pressure reaches them, would give more away.
pub fn kept_by_answer(design: Design) -> List<Int> {
  claim identical(
    result,
    design.system.junctions.filter(it => is_kept(design, it)).map(it => it.id),
  )
  claim terminates
  claim never panics

  if design.standard == :single_block { return [] }
  live = live_junctions(design.system, design.answer.shut_valves(design.system))
  design.system.junctions
    .filter(it => it.kind is :essential | :equipment and live.has(it.id))
    .map(it => it.id)
}

// Closes the nearest working valve on every side of the pump. No plan does better, as
// `tightest_plan_is_best` shows, so an exercise can be passed only if this passes it.
pub fn tightest_plan(system: System) -> List<Int> {
  claim every valve in system.valves {
    result.has(valve.id) == (is_in_zone(system, valve.from) != is_in_zone(system, valve.to))
  }

  claim terminates
  claim never panics

  zone = flow.distances(stuck_valves(system), system.ids_of(:pump))
  system.valves.filter(valve => zone.has(valve.from) != zone.has(valve.to)).map(valve => valve.id)
}

fn stuck_valves(system: System) -> List<Valve> {
  system.valves.filter(valve => valve.is_stuck_open)
}

// ## Proofs

spec fn is_cut_off(system: System, shut: [Int], it: Junction) -> Bool {
  system.junctions.has(it)
    and it.kind is :essential | :equipment
    and not is_supplied(system, shut, it.id)
}

spec fn Yardstick.keeps(self, system: System, junction: Int) -> Bool {
  match self {
    :best_plan => is_supplied(system, tightest_plan(system), junction)
    :answer(kept) => kept.has(junction)
    :nothing => false
  }
}

pub spec fn is_kept(design: Design, it: Junction) -> Bool {
  design.standard == :double_block
    and it.kind is :essential | :equipment
    and is_supplied(design.system, design.answer.shut_valves(design.system), it.id)
}

// The zone is the pump, and whatever no valve can part from it.
spec fn is_in_zone(system: System, junction: Int) -> Bool {
  has_route(stuck_valves(system), system.ids_of(:pump), junction)
}

// If any plan isolates the pump, so does the tightest, and it supplies all that the other does.
pub proof fn tightest_plan_is_best(system: System, other: [Int], junction: Int) {
  require isolates_pump(system, other)
  claim isolates_pump(system, tightest_plan(system))
  claim if is_supplied(system, other, junction) {
    is_supplied(system, tightest_plan(system), junction)
  }

  prove every id: Int {
    if is_in_zone(system, id) { not is_supplied(system, other, id) }
  } by {
    zone_is_dead(system, other, id)
  }

  prove every id in system.ids_of(:source) { not is_in_zone(system, id) } by {
    flow.start_has_route(open_valves(system, other), system.ids_of(:source), id)
  }

  prove every id in system.ids_of(:pump) { not is_supplied(system, tightest_plan(system), id) } by {
    zone_is_sealed(system, id)
  }

  prove every route: Route {
    if leads_to(open_valves(system, other), system.ids_of(:source), route, junction) {
      is_supplied(system, tightest_plan(system), junction)
    }
  } by {
    route_stays_open(system, other, route.ids, route.ids.size - 1)
  }
}

// So an instructor who's told that no plan can pass hasn't been refused a fair exercise.
pub proof fn tightest_plan_passes_if_any_does(system: System, other: [Int]) {
  require marking.single_block_outcome(system, other) == :passed
  claim marking.single_block_outcome(system, tightest_plan(system)) == :passed

  tightest_plan_is_best(system, other, 0)
  prove every it in system.junctions {
    if it.kind == :essential { is_supplied(system, tightest_plan(system), it.id) }
  } by {
    tightest_plan_is_best(system, other, it.id)
  }
}

proof fn zone_is_dead(system: System, shut: [Int], junction: Int) {
  require isolates_pump(system, shut) and is_in_zone(system, junction)
  claim not is_supplied(system, shut, junction)

  prove every route: Route {
    if leads_to(stuck_valves(system), system.ids_of(:pump), route, junction) {
      not is_supplied(system, shut, junction)
    }
  } by {
    stuck_route_is_dead(system, shut, route.ids, route.ids.size - 1)
  }
}

proof fn stuck_route_is_dead(system: System, shut: [Int], ids: [Int], at: Int) {
  require isolates_pump(system, shut)
  require is_route(stuck_valves(system), system.ids_of(:pump), ids) and 0 <= at < ids.size
  claim not is_supplied(system, shut, ids[at])

  if at == 0 { return }
  stuck_route_is_dead(system, shut, ids, at - 1)
  if is_supplied(system, shut, ids[at]) {
    flow.route_goes_on(open_valves(system, shut), system.ids_of(:source), ids[at], ids[at - 1])
  }
}

proof fn zone_is_sealed(system: System, junction: Int) {
  require every id in system.ids_of(:source) { not is_in_zone(system, id) }
  require is_in_zone(system, junction)
  claim not is_supplied(system, tightest_plan(system), junction)

  open = open_valves(system, tightest_plan(system))

  // No open valve crosses the edge of the zone, so no route from a source can get in.
  prove every valve in open {
    is_in_zone(system, valve.from) == is_in_zone(system, valve.to)
  } by {
    if valve.is_stuck_open and is_in_zone(system, valve.from) {
      flow.route_goes_on(stuck_valves(system), system.ids_of(:pump), valve.from, valve.to)
    }

    if valve.is_stuck_open and is_in_zone(system, valve.to) {
      flow.route_goes_on(stuck_valves(system), system.ids_of(:pump), valve.to, valve.from)
    }
  }
}

proof fn route_stays_open(system: System, other: [Int], ids: [Int], at: Int) {
  require every id: Int {
    if is_in_zone(system, id) { not is_supplied(system, other, id) }
  }

  require is_route(open_valves(system, other), system.ids_of(:source), ids) and 0 <= at < ids.size
  claim is_supplied(system, other, ids[at]) and is_supplied(system, tightest_plan(system), ids[at])

  sources = system.ids_of(:source)
  (open, open_in_tightest) =
    (open_valves(system, other), open_valves(system, tightest_plan(system)))
  if at == 0 {
    flow.start_has_route(open, sources, ids[0])
  } else {
    route_stays_open(system, other, ids, at - 1)
    flow.route_goes_on(open, sources, ids[at - 1], ids[at])
    flow.route_goes_on(open_in_tightest, sources, ids[at - 1], ids[at])
  }
}
