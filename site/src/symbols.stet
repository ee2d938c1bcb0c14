// The symbols of a drawing. As on a real piping diagram, a closed valve is filled in.
import icons { Icon }
import ../../share/bleeding { Pressure }
import ../../share/courses { Course, Point }
import ../../share/system { Junction, Kind, System, Valve }
import ./geometry {
  beside_name_x, free_side, name_lines, placed_at, polyline, stuck_remark, upright_remark_x,
  upright_tag_x,
}

// The casing is the color of the paper, so that a pipe seems to pass over one that it crosses.
pub view PipeRun(points: [Point], ...g) {
  <g class="pipe" ...>
    <polyline class="casing" points={polyline(points)}/>
    <polyline class="bore" points={polyline(points)}/>
  </g>
}

pub view ValveSymbol(valve: Valve, course: Course, is_closed: Bool, ...g) {
  live is_upright = course.is_valve_upright()

  <g
    class="valve"
    class.closed={is_closed}
    class.stuck={valve.is_stuck_open}
    transform={placed_at(course.valve_point())}
    ...
  >
    <circle class="target" r="27"/>
    <g transform={if @is_upright { "rotate(90)" }}>
      <Bowtie/>
    </g>
    <text
      class="tag"
      class.upright={@is_upright}
      x={if @is_upright { upright_tag_x } else { 0 }}
      y={if @is_upright { 5 } else { 32 }}
    >
      {valve.tag}
    </text>
    if valve.is_stuck_open {
      <text
        class="remark"
        class.upright={@is_upright}
        x={if @is_upright { upright_remark_x } else { 0 }}
        y={if @is_upright { 4 } else { -19 }}
      >
        {stuck_remark}
      </text>
    }
  </g>
}

pub view Bowtie() { <path class="bowtie" d="M-16,-11 L16,11 V-11 L-16,11 Z"/> }

pub view JunctionSymbol(system: System, junction: Junction, pressure: Pressure? = none, ...g) {
  live side = free_side(system, junction)
  live lines = name_lines(junction.name)
  live reach = if junction.kind == :plain { 8 } else { 24 }
  live top = if @side == :below { @reach + 23 } else { 6 - @reach - 17 * @lines.size }

  <g
    class="junction kind-{junction.kind.name}"
    transform={placed_at(Point.of(junction.spot))}
    data-pressure={pressure?.label}
    ...
  >
    <circle class="target" r="32"/>
    <Shape kind={junction.kind}/>
    if pressure is some(known) {
      <g transform={if junction.kind != :plain { "translate(-23 -20)" }}>
        <PressureMark pressure={known}/>
      </g>
    }
    for i, line in @lines key i {
      <text
        class="name {@side.name}"
        x={if @side == :beside { beside_name_x } else { 0 }}
        y={@top + 17 * i}
      >
        {line}
      </text>
    }
  </g>
}

// Its shape says as much as its color.
pub view PressureMark(pressure: Pressure) {
  <g class="pressure-mark {pressure.name}" role="img" aria-label={pressure.label}>
    match pressure {
      :live => <path d="M0,-13 L12,9 H-12 Z"/>
      :bled => <circle r="8"/>
      :shut_in => <rect x="-9" y="-9" width="18" height="18"/>
    }
  </g>
}

pub view Shape(kind: Kind) {
  match kind {
    :plain => <circle class="body" r="7"/>
    :source | :pump => <circle class="body" r="24"/>
    :essential | :equipment => <rect class="body" x="-24" y="-22" width="48" height="44" rx="7"/>
    :vent => <path class="body" d="M0,-25 L25,0 L0,25 L-25,0 Z"/>
  }
  <g class="glyph" transform="translate(-13 -13)">
    match kind {
      :plain => {}
      :source => <Icon name={icons.gauge}/>
      :pump => <Icon name={icons.wrench}/>
      :essential => <Icon name={icons.shield_check}/>
      :equipment => <Icon name={icons.cog}/>
      :vent => <Icon name={icons.wind}/>
    }
  </g>
}
