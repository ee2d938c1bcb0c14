// Drawings of a whole system.
import extra/zoomable { Zoomable }
import ../../share/courses { Course, course_of }
import ../../share/plans { Plan }
import ../../share/system { Junction, System, Valve }
import ./findings { Findings }
import ./geometry { fitted_to, halves, writing_of }
import ./legend { Legend }
import ./symbols { JunctionSymbol, PipeRun, ValveSymbol }

// With `findings`, it shows where the pressure is, and traces the routes to the pump, or just
// `picked_route`.
pub view Diagram(
  system: System,
  plan: Plan = Plan {},
  findings: Findings? = none,
  picked_route: Int? = none,
  is_tickable: Bool = false,
  on.change: Plan,
) {
  live shut = plan.shut_valves(system)
  live at_fault = findings?.valves_at_fault() else []

  <figure class="card diagram">
    <Zoomable label="Pipe system" most={4.0}>
      <svg class="drawing" viewBox={fitted_to(system, writing_of(system))}>
        <Pipes system={system} findings={findings} picked_route={picked_route}/>
        for valve in system.valves {
          course = course_of(system, valve) else continue
          if is_tickable and not valve.is_stuck_open {
            <TickableValve
              valve={valve}
              course={course}
              is_closed={@shut.has(valve.id)}
              is_at_fault={@at_fault.has(valve)}
              is_bleed={system.is_bleed(valve)}
              on.toggle={on.change(plan.toggled(system, valve.id))}
            />
          } else {
            <ValveSymbol
              valve={valve}
              course={course}
              is_closed={@shut.has(valve.id)}
              class.at-fault={@at_fault.has(valve)}
            />
          }
        }
        for junction in system.junctions {
          <JunctionSymbol
            system={system}
            junction={junction}
            pressure={findings?.pressure_mark(junction.id)}
            class={junction_class(findings, junction)}
            class.at-fault={findings?.pumps_at_fault().has(junction) == true}
          />
        }
      </svg>
    </Zoomable>
    <Legend system={system} findings={findings}/>
  </figure>
}

// A tick closes a valve, but opens a bleed.
view TickableValve(
  valve: Valve,
  course: Course,
  is_closed: Bool,
  is_at_fault: Bool,
  is_bleed: Bool,
  on.toggle,
) {
  <ValveSymbol
    valve={valve}
    course={course}
    is_closed={is_closed}
    class.at-fault={is_at_fault}
    role="checkbox"
    tabindex="0"
    aria-label={if is_bleed { "Open {valve.tag}" } else { valve.tag }}
    aria-checked={is_closed != is_bleed}
    on.click={on.toggle()}
    on.keydown.space.prevent={on.toggle()}
    // Otherwise a second click, which opens the valve again, would also zoom the drawing.
    on.pointerdown={event.stop_propagation()}
  />
}

fn junction_class(findings: Findings?, junction: Junction) -> Literal {
  if findings?.losses.needless.has(junction) == true { return "needless" }
  pressure_class(findings, junction.id)
}

fn pressure_class(findings: Findings?, junction: Int) -> Literal {
  found = findings else return "unmarked"
  if found.pressure_mark(junction) is some(pressure) { return pressure.name }
  if found.is_live(junction) { "live" } else { "dead" }
}

// Each half of a pipe has the pressure of the junction that it touches. A traced pipe only has a
// direction if it's on a listed route.
pub view Pipes(system: System, findings: Findings? = none, picked_route: Int? = none) {
  live traced = findings?.traced_valves(picked_route) else []
  live steps = findings?.listed_steps(picked_route) else []

  for valve in system.valves {
    course = course_of(system, valve) else continue
    (first, second) = halves(course)
    step = @steps.first_where(it => it.valve.id == valve.id)
    <g
      class.traced={@traced.has(valve)}
      class.forward={step?.to == valve.to}
      class.backward={step?.to == valve.from}
      data-valve={valve.tag}
    >
      <PipeRun points={first} class={pressure_class(findings, valve.from)}/>
      <PipeRun points={second} class={pressure_class(findings, valve.to)}/>
    </g>
  }
}

// A picture with no controls and no key. A thumbnail has no writing either.
pub view Picture(
  system: System,
  plan: Plan = Plan {},
  findings: Findings? = none,
  is_thumbnail: Bool = false,
) {
  live shut = plan.shut_valves(system)

  <svg
    class="drawing"
    class.thumbnail={is_thumbnail}
    viewBox={fitted_to(system, if is_thumbnail { [] } else { writing_of(system) })}
    aria-hidden="true"
  >
    <Pipes system={system} findings={findings}/>
    for valve in system.valves {
      course = course_of(system, valve) else continue
      <ValveSymbol valve={valve} course={course} is_closed={@shut.has(valve.id)}/>
    }
    for junction in system.junctions {
      <JunctionSymbol
        system={system}
        junction={junction}
        class={junction_class(findings, junction)}
      />
    }
  </svg>
}
