// Where a trainee chooses valves and bleeds, on the drawing or in the lists beside it.
import calls
import drafts
import editing { Draft }
import router
import ../../share/plans { Plan }
import ../../src/attempts { AttemptId, Reasoning }
import ../../src/exercises { Exercise }
import ./attempt_screen { address_of }
import ./checklists { Checklists }
import ./diagram { Diagram }

// Browsers keep unsubmitted plans under these names. `ticked` is the valves to close.
data Entries { ticked: List<Int> = [], bleeds: List<Int> = [], reasoning: Reasoning = "" }

// It shows nothing of what a plan would do until that's been submitted.
pub view Planner(exercise: Exercise, first_ticks: Plan) {
  var draft = Draft<Entries>.blank().preset((edit entries) => {
    entries.ticked.set(first_ticks.closed)
    entries.bleeds.set(first_ticks.bleeds)
  })

  live system = exercise.design.system

  // Until someone has attempted an exercise, an instructor can change a valve that's been ticked.
  live plan = Plan {
    closed: @draft.ticked.value() else panic("any ids fit"),
    bleeds: @draft.bleeds.value() else panic("any ids fit"),
  }.within(@system)

  live decision = calls.deciding_on(exercise.version)

  fn change(next: Plan) {
    @draft.ticked.set(next.closed)
    @draft.bleeds.set(next.bleeds)
  }

  fn submit(entries: Entries) -> AttemptId {
    await Server.attempts.submit(@decision.seen, @plan.closed, entries.reasoning, @plan.bleeds)
  }

  <form
    class="workspace"
    edits={edit @draft}
    key={exercise.version.id}
    on.submit={
      id = await submit(form)
      form.reset()
      router.push(address_of(id))
    }
  >
    <Diagram system={@system} plan={@plan} is_tickable={true} on.change={change(value)}/>
    <aside class="card panel">
      <Checklists system={@system} plan={@plan} on.change={change(value)}/>
      <label>
        "Your reasoning (optional)"
        <textarea
          value={edit @draft.reasoning}
          placeholder="Tell your instructor why you chose these valves."
        ></textarea>
      </label>
      <drafts.Autosave name="plan"/>
      <button class="primary">"Submit plan"</button>
    </aside>
  </form>
}
