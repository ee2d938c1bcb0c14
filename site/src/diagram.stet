// Drawings of a whole system.
import extra/zoomable { Zoomable }
import ../../share/courses { course_of }
import ../../share/system { Junction, System }
import ./findings { Findings, Step }
import ./geometry { fitted_to, halves }
import ./legend { Legend }
import ./symbols { JunctionSymbol, PipeRun, ValveSymbol }

// With `findings`, it shows where the pressure is, and traces the routes to the pump, or just
// `picked_route`.
pub view Diagram(
  system: System,
  closed: [Int],
  findings: Findings? = none,
  picked_route: Int? = none,
) {
  <figure class="card diagram">
    <Zoomable label="Pipe system" most={4.0}>
      <svg class="drawing" viewBox={fitted_to(system)}>
        <Pipes system={system} live={findings?.live} traced={traced_steps(findings, picked_route)}/>
        for valve in system.valves {
          course = course_of(system, valve) else continue
          <ValveSymbol valve={valve} course={course} is_closed={closed.has(valve.id)}/>
        }
        for junction in system.junctions {
          <JunctionSymbol system={system} junction={junction} class={standing(findings, junction)}/>
        }
      </svg>
    </Zoomable>
    <Legend system={system} shows_pressure={findings is not none}/>
  </figure>
}

fn traced_steps(findings: Findings?, picked_route: Int?) -> List<Step> {
  found = findings else return []
  if picked_route is some(i) and found.routes.get(i) is some(route) { return route.steps }
  found.routes.flat_map(route => route.steps)
}

fn standing(findings: Findings?, junction: Junction) -> Literal {
  found = findings else return "unmarked"
  if found.live.has(junction.id) { return "live" }
  if found.losses.needless.has(junction) { "needless" } else { "dead" }
}

// Each half of a pipe has the pressure of the junction that it touches.
pub view Pipes(system: System, live: Set<Int>? = none, traced: [Step] = []) {
  for valve in system.valves {
    course = course_of(system, valve) else continue
    (first, second) = halves(course)
    step = traced.first_where(it => it.valve.id == valve.id)
    <g
      class.traced={step is not none}
      class.backward={step?.to == valve.from}
      data-valve={valve.tag}
    >
      <PipeRun points={first} class={pressure_at(live, valve.from)}/>
      <PipeRun points={second} class={pressure_at(live, valve.to)}/>
    </g>
  }
}

fn pressure_at(live: Set<Int>?, junction: Int) -> Literal {
  known = live else return "unmarked"
  if known.has(junction) { "live" } else { "dead" }
}

// A small picture, which shows only the system's shape.
pub view Thumbnail(system: System) {
  <svg class="drawing thumbnail" viewBox={fitted_to(system)} aria-hidden="true">
    <Pipes system={system}/>
    for valve in system.valves {
      course = course_of(system, valve) else continue
      <ValveSymbol valve={valve} course={course} is_closed={false}/>
    }
    for junction in system.junctions { <JunctionSymbol system={system} junction={junction}/> }
  </svg>
}
