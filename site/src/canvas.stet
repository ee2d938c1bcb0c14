// The editor's grid, and the tools that decide what a click on it does.
import icons { Icon }
import ../../share/courses { Point, course_of }
import ../../share/system { Kind, Spot, System }
import ./building { Change, Part, is_free }
import ./diagram { Pipes }
import ./geometry { far_corner, grid_up_to, placed_at, writing_of }
import ./legend { KindIcon, Swatch }
import ./symbols { Bowtie, JunctionSymbol, ValveSymbol }

// With `answer`, a marked drawing takes the grid's place.
pub type Tool = select | place(Kind) | join | answer

pub view Toolbox(edit tool: Tool, has_answer: Bool) {
  <div class="toolbox" role="group" aria-label="Tools">
    <ToolButton tool={:select} chosen={edit @tool}>
      <Icon name={icons.mouse_pointer_2}/>"Select"
    </ToolButton>
    <ToolButton tool={:join} chosen={edit @tool}><Swatch><Bowtie/></Swatch>"Valve"</ToolButton>
    for kind in Kind.all {
      <ToolButton tool={:place(kind)} chosen={edit @tool}>
        <KindIcon kind={kind}/>{tool_name(kind)}
      </ToolButton>
    }
    if has_answer {
      <ToolButton tool={:answer} chosen={edit @tool}>
        <Icon name={icons.list_checks}/>"Answer"
      </ToolButton>
    }
  </div>
}

table tool_name(kind: Kind) -> Str {
  :plain     => "Junction"
  :source    => "Source"
  :pump      => "Pump"
  :essential => "Essential"
  :equipment => "Equipment"
  :vent      => "Vent"
}

view ToolButton(tool: Tool, edit chosen: Tool, children: view()) {
  <button type="button" class="ghost" aria-pressed={@chosen == tool} on.click={@chosen = tool}>
    children()
  </button>
}

pub view Canvas(system: System, shut: [Int], tool: Tool, edit selected: Part?, on.change: Change) {
  var held: Int? = none     // The junction that's being dragged.
  var joining: Int? = none  // The first of the two junctions that a new valve will join.
  live corner = far_corner(system)

  task start_over {
    restart on tool

    @joining = none
  }

  fn press_spot(spot: Spot) {
    @joining = none
    @selected = none
    if tool is :place(kind) {
      id = new_id()
      on.change(:place(id, kind, spot))
      @selected = :junction(id)
    }
  }

  fn press_junction(id: Int) {
    if tool != :join {
      @selected = :junction(id)
    } else if @joining.take() is some(first) {
      if first == id { return }
      valve_id = new_id()
      on.change(:join(valve_id, first, id))
      @selected = :valve(valve_id)
    } else {
      @joining = id
      @selected = :junction(id)
    }
  }

  <svg
    class="drawing canvas"
    class.placing={tool is :place(_) or @held is not none}
    viewBox={grid_up_to(@corner, writing_of(system))}
    on.pointerup={@held = none}
    on.pointerleave={@held = none}
  >
    for spot in free_spots(system, @corner) key spot.row * 100 + spot.column {
      <g
        class="spot"
        transform={placed_at(Point.of(spot))}
        role="button"
        tabindex={if tool is :place(_) { 0 } else { -1 }}
        aria-label="Column {spot.column + 1}, row {spot.row + 1}"
        on.click={press_spot(spot)}
        on.keydown.enter={press_spot(spot)}
        on.pointerup={if @held is some(id) { on.change(:move(id, spot)) }}
      >
        <circle class="target" r="44"/>
        <circle class="dot" r="3"/>
      </g>
    }
    <Pipes system={system}/>
    for valve in system.valves {
      course = course_of(system, valve) else continue
      <ValveSymbol
        valve={valve}
        course={course}
        is_closed={shut.has(valve.id)}
        role="button"
        tabindex="0"
        aria-label={valve.tag}
        aria-pressed={@selected == :valve(valve.id)}
        on.click={@selected = :valve(valve.id)}
        on.keydown.enter={@selected = :valve(valve.id)}
      />
    }
    for junction in system.junctions {
      <JunctionSymbol
        system={system}
        junction={junction}
        role="button"
        tabindex="0"
        aria-label={junction.name}
        aria-pressed={@selected == :junction(junction.id)}
        on.pointerdown={if event.button == 0 { @held = junction.id }}
        on.click={press_junction(junction.id)}
        on.keydown.enter={press_junction(junction.id)}
      />
    }
  </svg>
  <p class="legend" role="status">{hint(tool, @joining is not none)}</p>
}

pub table hint(tool: Tool, has_first: Bool) -> Str {
  :select   | _     => "Click a junction or a valve to change it. Drag a junction to move it."
  :place(_) | _     => "Click a free spot to put one there. The grid grows as you fill it."
  :join     | false => "Click the first of the two junctions that the valve joins."
  :join     | true  => "Now click the second junction."
  :answer   | _     => "Click the valves that your answer closes, and the bleeds that it opens."
}

fn free_spots(system: System, corner: Spot) -> List<Spot> {
  var spots = List<Spot>()
  for row in 0..=corner.row {
    for column in 0..=corner.column { spots.push(Spot { column, row }) }
  }

  spots.filter(spot => is_free(system, spot))
}

// Ids are random so that two instructors' additions can be merged, and so that a trainee's tick
// can't pass from a valve that's removed to one that's added.
fn new_id() -> Int { Random.below(1 << 50) }
