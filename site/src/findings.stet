// What a plan does to a system, ready to be drawn and listed.
import ../../share/marking { Outcome }
import ../../share/supply { Losses }
import ../../share/system { System, Valve }
import ../../share/tracing

// One valve on a route, and the junction that the pressure goes on to.
pub data Step { valve: Valve, to: Int }
pub data Route { source: Int, steps: List<Step> }

pub data Findings {
  outcome: Outcome,
  live: Set<Int>,
  routes: List<Route>,
  has_more_routes: Bool,
  losses: Losses,
}

pub fn Findings.of(system: System, closed: [Int]) -> Findings {
  (trace, open) = (tracing.trace(system, closed), marking.open_valves(system, closed))
  Findings {
    outcome: marking.outcome(system, closed),
    live: marking.live_junctions(system, closed),
    routes: trace.routes.map(ids => route_through(open, ids)),
    has_more_routes: trace.has_more,
    losses: supply.losses(system, closed),
  }
}

fn route_through(open: [Valve], ids: [Int]) -> Route {
  var steps = List<Step>()
  for i in 1..ids.size {
    valve = open.first_where(it => it.other_end(ids[i - 1]) == ids[i])
      else panic("a traced route is open")
    steps.push(Step { valve, to: ids[i] })
  }

  Route { source: ids[0], steps }
}

pub fn name_of(system: System, junction: Int) -> Text { system.junction(junction)?.name else "" }

// Joins names as in "A, B and C".
pub fn in_words(names: [Text]) -> Text {
  last = names.last() else return ""
  if names.size == 1 { last } else { "{names[..names.size - 1].join(", ")} and {last}" }
}

expect in_words(["V1"]) == "V1" and in_words(["V1", "V2", "V3"]) == "V1, V2 and V3"
