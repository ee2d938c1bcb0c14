// What a plan does to a system, ready to be drawn and listed.
import ../../share/bleeding { Hazards, Pressure, Pressures }
import ../../share/flow { are_joined }
import ../../share/inflow { Inflow }
import ../../share/marking { Outcome }
import ../../share/plans { Plan }
import ../../share/supply { Losses, Yardstick }
import ../../share/system { Junction, Standard, System, Valve }
import ../../share/tracing { Trace }

// One valve on a route, and the junction that the pressure goes on to.
pub data Step { valve: Valve, to: Int }
pub data Route { source: Int, steps: List<Step> }

pub data Findings {
  standard: Standard,
  outcome: Outcome,
  pressures: Pressures,
  routes: List<Route>,
  has_more_routes: Bool,
  inflow: Inflow,  // by every open route, and not just those in `routes`
  losses: Losses,
  hazards: Hazards,  // empty under single block
}

// `kept` is the equipment that the instructor's answer keeps supplied, if there's one that passes.
pub fn Findings.of(
  system: System,
  standard: Standard,
  plan: Plan,
  kept: List<Int>? = none,
) -> Findings {
  spec shut = plan.shut_valves(system)

  // The verdict and the routes that are shown beside it never disagree.
  claim result.routes.is_empty() == (result.outcome != :unsafe)
  claim result.standard == standard and result.outcome == marking.outcome(system, standard, plan)
  claim every route in result.routes { shows_a_way_in(system, shut, route) }

  // Unless one route has been chosen, a pipe is traced exactly when it's on an open route.
  claim every valve: Valve {
    result.traced_valves(none).has(valve) == tracing.is_on_route(system, shut, valve)
  }

  // The verdict is given each source at which one begins, once.
  claim every id: Int {
    result.inflow.sources.has(id) == tracing.begins_a_route(system, shut, id)
  }

  claim result.inflow.sources.all_distinct(id => id)

  // What's proved in share/ of the routes, the pressure and the losses reaches the page whole.
  claim result.lists(tracing.trace(system, shut))
  claim every id: Int { result.is_live(id) == marking.is_supplied(system, shut, id) }
  claim identical(result.losses, supply.losses(system, shut, yardstick_for(standard, kept)))
  claim if standard == :double_block { result.hazards.are_those_of(system, shut) }
  claim if standard == :double_block {
    every id: Int {
      result.pressure_mark(id) == bleeding.pressure_at(system, shut, id)
    }
  }

  // Each of the results that only double block and bleed has comes with all of its causes, and
  // there's always at least one.
  claim every it: Valve {
    result.valves_at_fault().has(it)
      == ((result.outcome == :live_bleed and bleeding.is_live_bleed(system, shut, it))
        or (result.outcome == :single_barrier and bleeding.is_block(system, shut, it, :live))
        or (result.outcome == :not_bled and bleeding.is_block(system, shut, it, :shut_in)))
  }

  claim every it: Junction {
    result.pumps_at_fault().has(it)
      == (result.outcome == :not_bled and bleeding.is_shut_in_pump(system, shut, it))
  }

  claim (result.outcome is :live_bleed | :single_barrier | :not_bled)
    == (not result.valves_at_fault().is_empty() or not result.pumps_at_fault().is_empty())
  claim terminates
  claim never panics

  shut = plan.shut_valves(system)
  (trace, open) = (tracing.trace(system, shut), marking.open_valves(system, shut))
  Findings {
    standard,
    outcome: marking.outcome(system, standard, plan),
    pressures: Pressures.of(system, shut),
    routes: trace.routes.map(ids => route_through(open, ids)),
    has_more_routes: trace.has_more,
    inflow: Inflow.of(system, shut),
    losses: supply.losses(system, shut, yardstick_for(standard, kept)),
    hazards: if standard == :double_block { Hazards.of(system, shut) } else { Hazards {} },
  }
}

fn yardstick_for(standard: Standard, kept: List<Int>?) -> Yardstick {
  claim (result == :best_plan) == (standard == :single_block)
  claim if standard == :double_block and kept is some(ids) { result == :answer(ids) }
  claim if standard == :double_block and kept is none { result == :nothing }

  if standard == :single_block { return :best_plan }
  :answer(kept else return :nothing)
}

pub fn Findings.is_live(self, junction: Int) -> Bool { @pressures.at(junction) == :live }

// The mark that a junction gets in the drawing. Single block has none, since it only asks what's
// live.
pub fn Findings.pressure_mark(self, junction: Int) -> Pressure? {
  if @standard == :double_block { @pressures.at(junction) } else { none }
}

// These two are all that causes the result, which the verdict names and the drawing marks.
pub fn Findings.valves_at_fault(self) -> List<Valve> {
  match @outcome {
    :live_bleed => @hazards.live_bleeds
    :single_barrier => @hazards.live_blocks
    :not_bled => @hazards.shut_in_blocks
    :passed | :unsafe | :supply_lost => []
  }
}

pub fn Findings.pumps_at_fault(self) -> List<Junction> {
  if @outcome == :not_bled { @hazards.shut_in_pumps } else { [] }
}

// The valves whose pipes the drawing traces.
pub fn Findings.traced_valves(self, picked_route: Int?) -> List<Valve> {
  if picked_route is some(i) and @routes.get(i) is some(route) {
    return route.steps.map(step => step.valve)
  }

  @inflow.valves
}

// The steps of the route that's been chosen, or else of all those in the list.
pub fn Findings.listed_steps(self, picked_route: Int?) -> List<Step> {
  if picked_route is some(i) and @routes.get(i) is some(route) { return route.steps }
  @routes.flat_map(route => route.steps)
}

fn route_through(open: [Valve], ids: [Int]) -> Route {
  proved require ids.size > 0 and every i in 1..ids.size { are_joined(open, ids[i - 1], ids[i]) }
  claim result.source == ids[0] and result.steps.size == ids.size - 1
  claim every i, step in result.steps {
    open.has(step.valve) and step.valve.other_end(ids[i]) == step.to and step.to == ids[i + 1]
  }

  var steps = List<Step>()
  for i in 1..ids.size {
    valve = open.first_where(it => it.other_end(ids[i - 1]) == ids[i])
      else panic("a traced route is open")
    steps.push(Step { valve, to: ids[i] })
  }

  Route { source: ids[0], steps }
}

// Someone who follows the route from its source, valve by valve, gets to the pump and meets nothing
// that's shut.
spec fn shows_a_way_in(system: System, shut: [Int], route: Route) -> Bool {
  system.ids_of(:source).has(route.source)
    and system.ids_of(:pump).has(route.junction_after(route.steps.size))
    and every i, step in route.steps {
      system.valves.has(step.valve)
        and (step.valve.is_stuck_open or not shut.has(step.valve.id))
        and step.valve.other_end(route.junction_after(i)) == step.to
    }
}

spec fn Findings.lists(self, trace: Trace) -> Bool {
  @has_more_routes == trace.has_more
    and @routes.size == trace.routes.size
    and every i, route in @routes { route.follows(trace.routes[i]) }
}

spec fn Route.follows(self, ids: [Int]) -> Bool {
  ids.size == @steps.size + 1 and every i, id in ids { @junction_after(i) == id }
}

spec fn Route.junction_after(self, step_count: Int) -> Int {
  if step_count == 0 { @source } else { @steps[step_count - 1].to }
}
