// A plan as lists to tick: the valves to close, and any bleeds to open.
import ../../share/plans { Plan }
import ../../share/system { System, Valve }

pub view Checklists(system: System, plan: Plan, on.change: Plan) {
  live bleeds = system.valves.filter(it => system.is_bleed(it))

  <Checklist
    class="valves-to-close"
    heading="Valves to close"
    clear_label="Clear"
    system={system}
    valves={system.valves.filter(it => not @bleeds.has(it))}
    ticked={plan.closed}
    on.toggle={on.change(plan.toggled(system, value))}
    on.clear={on.change(Plan { ..plan, closed: [] })}
  />
  if not @bleeds.is_empty() {
    <Checklist
      class="bleeds-to-open"
      heading="Bleeds to open"
      clear_label="Clear bleeds"
      system={system}
      valves={@bleeds}
      ticked={plan.bleeds}
      on.toggle={on.change(plan.toggled(system, value))}
      on.clear={on.change(Plan { ..plan, bleeds: [] })}
    />
  }
}

view Checklist(
  heading: Str,
  clear_label: Str,
  system: System,
  valves: [Valve],
  ticked: [Int],
  on.toggle: Int,
  on.clear,
  ...section,
) {
  <section ...>
    <div class="row">
      <h2>{heading}</h2>
      <span class="muted tick-count">"{ticked.size} ticked"</span>
      <button
        type="button"
        class="ghost small end"
        aria-label={clear_label}
        disabled={ticked.is_empty()}
        on.click={on.clear()}
      >
        "Clear"
      </button>
    </div>
    <div class="checklist">
      for valve in valves.sorted_by(it => (it.tag.size, it.tag[..])) {
        <ValveBox
          system={system}
          valve={valve}
          is_ticked={ticked.has(valve.id)}
          on.toggle={on.toggle(valve.id)}
        />
      }
    </div>
  </section>
}

// Enter on a form's checkbox submits the form, so this one belongs to none, wherever it's drawn.
view ValveBox(system: System, valve: Valve, is_ticked: Bool, on.toggle) {
  <label>
    <input
      type="checkbox"
      form=""
      checked={is_ticked}
      disabled={valve.is_stuck_open}
      on.change={on.toggle()}
    />
    <b>{valve.tag}</b>
    <span class="muted">
      " {system.name_of(valve.from)} – {system.name_of(valve.to)}"
      if valve.is_stuck_open { " · Stuck open" }
    </span>
  </label>
}
