// A drawing of a whole system.
import ../../share/courses { course_of }
import ../../share/system { System }
import ./geometry { fitted_to, halves }
import ./symbols { JunctionSymbol, PipeRun, ValveSymbol }

pub view Pipes(system: System) {
  for valve in system.valves {
    course = course_of(system, valve) else continue
    (first, second) = halves(course)
    <PipeRun points={first}/>
    <PipeRun points={second}/>
  }
}

// A small picture, which shows only the system's shape.
pub view Thumbnail(system: System) {
  <svg class="drawing thumbnail" viewBox={fitted_to(system)} aria-hidden="true">
    <Pipes system={system}/>
    for valve in system.valves {
      course = course_of(system, valve) else continue
      <ValveSymbol valve={valve} course={course} is_closed={false}/>
    }
    for junction in system.junctions { <JunctionSymbol system={system} junction={junction}/> }
  </svg>
}
