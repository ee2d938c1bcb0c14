// The fields for the junction or the valve that's selected in the editor.
import icons { Icon }
import ../../share/system { Junction, Kind, System, Valve, max_name_length, max_tag_length }
import ./building { Change, Part, next_free }

pub view Inspector(system: System, selected: Part?, on.change: Change) {
  if selected is some(:junction(id)) and system.junction(id) is some(junction) {
    <JunctionFields key={id} system={system} junction={junction} on.change={on.change(value)}/>
  } else if selected is some(:valve(id)) and system.valve(id) is some(valve) {
    <ValveFields key={id} system={system} valve={valve} on.change={on.change(value)}/>
  } else {
    <section><p class="muted">"Select a junction or a valve to change it."</p></section>
  }
}

table Direction | columns: Int | rows: Int {
  left          | -1           | 0
  up            | 0            | -1
  down          | 0            | 1
  right         | 1            | 0
}

view JunctionFields(system: System, junction: Junction, on.change: Change) {
  <section>
    <label>
      "Name"
      <input
        value={junction.name}
        maxlength={max_name_length}
        on.input={on.change(:rename(junction.id, value))}
      />
    </label>
    <label>
      "Kind"
      <select value={junction.kind} on.change={on.change(:set_kind(junction.id, value))}>
        for kind in Kind.all { <option value={kind.name}>{kind.label}</option> }
      </select>
    </label>
    <div class="row part-buttons">
      for direction in Direction.all {
        spot = next_free(system, junction.spot, direction.columns, direction.rows)
        <button
          class="icon small nudge-{direction.name}"
          aria-label="Move {direction.name}"
          disabled={spot is none}
          on.click={if spot is some(to) { on.change(:move(junction.id, to)) }}
        >
          <Icon name={icons.arrow_up}/>
        </button>
      }
      <button class="small end" on.click={on.change(:remove(:junction(junction.id)))}>
        "Remove"
      </button>
    </div>
  </section>
}

view ValveFields(system: System, valve: Valve, on.change: Change) {
  <section>
    <label>
      "Tag"
      <input
        value={valve.tag}
        maxlength={max_tag_length}
        on.input={on.change(:retag(valve.id, value))}
      />
    </label>
    <p class="muted">"Joins {system.name_of(valve.from)} and {system.name_of(valve.to)}."</p>
    <label>
      <input
        type="checkbox"
        checked={valve.is_stuck_open}
        on.change={on.change(:set_stuck(valve.id, checked))}
      />
      "Stuck open, so it can't be closed"
    </label>
    <div class="row part-buttons">
      <button class="small" on.click={on.change(:flip(valve.id))}>"Bend the other way"</button>
      <button class="small end" on.click={on.change(:remove(:valve(valve.id)))}>"Remove"</button>
    </div>
  </section>
}
