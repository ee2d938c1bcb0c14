// Where a trainee chooses valves, on the drawing or in the list beside it.
import calls
import drafts
import editing { Draft }
import router
import ../../share/system { System, Valve }
import ../../src/attempts { AttemptId, Reasoning }
import ../../src/exercises { Exercise }
import ./attempt_screen { address_of }
import ./diagram { Diagram }
import ./findings { name_of }

data Plan { ticked: List<Int> = [], reasoning: Reasoning = "" }

// It shows nothing of what a plan would do until that's been submitted.
pub view Planner(exercise: Exercise, first_ticks: List<Int>) {
  var draft = Draft<Plan>.blank().preset((edit plan) => plan.ticked.set(first_ticks))
  live system = exercise.design.system
  live closed = closable(@system, @draft.ticked.value() else panic("any ids fit"))
  live decision = calls.deciding_on(exercise.version)

  fn toggle_valve(id: Int) {
    var ticked = copy @closed
    toggle(edit ticked, id)
    @draft.ticked.set(ticked)
  }

  fn submit(plan: Plan) -> AttemptId {
    await Server.attempts.submit(@decision.seen, @closed, plan.reasoning)
  }

  <form
    class="workspace"
    edits={edit @draft}
    key={exercise.version.id}
    on.submit={
      id = await submit(form)
      form.reset()
      router.push(address_of(id))
    }
  >
    <Diagram system={@system} closed={@closed} is_tickable={true} on.toggle={toggle_valve(value)}/>
    <aside class="card panel">
      <Checklist
        system={@system}
        closed={@closed}
        on.toggle={toggle_valve(value)}
        on.clear={@draft.ticked.set([])}
      />
      <label>
        "Your reasoning (optional)"
        <textarea
          value={edit @draft.reasoning}
          placeholder="Tell your instructor why you chose these valves."
        ></textarea>
      </label>
      <drafts.Autosave name="plan"/>
      <button class="primary">"Submit plan"</button>
    </aside>
  </form>
}

// Until someone has attempted an exercise, an instructor can remove a valve that's been ticked, or
// make it stick.
pub fn closable(system: System, ticked: [Int]) -> List<Int> {
  ticked.filter(id => system.valve(id)?.is_stuck_open == false)
}

pub fn toggle(edit ticked: List<Int>, valve_id: Int) {
  if ticked.has(valve_id) { ticked.retain(id => id != valve_id) } else { ticked.push(valve_id) }
}

view Checklist(system: System, closed: [Int], on.toggle: Int, on.clear) {
  <section>
    <div class="row">
      <h2>"Valves to close"</h2>
      <span class="muted tick-count">"{closed.size} ticked"</span>
      <button
        type="button"
        class="ghost small end"
        disabled={closed.is_empty()}
        on.click={on.clear()}
      >
        "Clear"
      </button>
    </div>
    <div class="checklist">
      for valve in system.valves.sorted_by(it => (it.tag.size, it.tag[..])) {
        <ValveBox
          system={system}
          valve={valve}
          is_closed={closed.has(valve.id)}
          on.toggle={on.toggle(valve.id)}
        />
      }
    </div>
  </section>
}

view ValveBox(system: System, valve: Valve, is_closed: Bool, on.toggle) {
  <label>
    <input
      type="checkbox"
      checked={is_closed}
      disabled={valve.is_stuck_open}
      on.change={on.toggle()}
    />
    <b>{valve.tag}</b>
    <span class="muted">
      if valve.is_stuck_open {
        " Stuck open"
      } else {
        " {name_of(system, valve.from)} – {name_of(system, valve.to)}"
      }
    </span>
  </label>
}
