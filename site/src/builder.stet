// Builds a system and its answer: the tools, the grid, the selected part's fields, and what's still
// wrong.
import icons { Icon }
import widgets/shortcuts
import ../../share/courses { course_of }
import ../../share/plans { Plan }
import ../../share/readiness { missing_parts }
import ../../share/system { Standard, System }
import ./building { Change, Part }
import ./canvas { Canvas, Tool, Toolbox, hint }
import ./checklists { Checklists }
import ./diagram { Diagram }
import ./findings { Findings }
import ./inspector { Inspector }
import ./readiness_notes { ReadinessNote }
import ./report { Verdict }
import ./rough_design { RoughDesign }
import ./undo_history { undo_history }

type Command = undo | redo | remove | deselect

const commands: List<shortcuts.Command<Command>> = [
  shortcuts.Command { id: Command.undo, label: "Undo", keys: "mod+z" },
  shortcuts.Command { id: Command.redo, label: "Redo", keys: "mod+shift+z" },
  shortcuts.Command { id: Command.remove, label: "Remove", keys: "delete" },
  shortcuts.Command { id: Command.deselect, label: "Put the tool down", keys: "escape" },
]

// `revision` is that of the saved exercise.
pub view Builder(design: RoughDesign, revision: Int, on.change: RoughDesign) {
  live history = undo_history(design, revision)

  // A colleague's save puts the tool down, and leaves nothing selected.
  <Workbench
    key={revision}
    system={design.system}
    standard={design.standard}
    answer={design.answer}
    history={@history}
    on.change={on.change(value)}
  />
}

view Workbench(
  system: System,
  standard: Standard,
  answer: Plan,
  history: undo_history,
  on.change: RoughDesign,
) {
  var tool: Tool = if system.junctions.is_empty() { :place(:source) } else { :select }
  var selected: Part? = none
  var listener = shortcuts.Listener()
  live has_answer = standard == :double_block
  live is_answering = @has_answer and @tool == :answer

  // The answer's result means nothing until there's a source and a pump.
  live found = if @has_answer and missing_parts(system).is_empty() {
    some(Findings.of(system, standard, answer))
  } else {
    none
  }

  task put_answer_down {
    restart on standard

    if @tool == :answer { @tool = :select }
  }

  fn make(change: Change) {
    next = building.changed(system, change)
    show(history.step_to(next, answer.within(next), typing_target(change)))
  }

  fn set_answer(next: Plan) { show(history.step_to(system, next.within(system), none)) }

  fn show(next: RoughDesign?) {
    if next is some(design) { on.change(design) }
  }

  fn run(command: Command) {
    history.end_typing()
    match command {
      :undo => show(history.step_back())
      :redo => show(history.step_forward())
      :remove => if not @is_answering and @selected is some(part) { make(:remove(part)) }
      :deselect => (@tool, @selected) = (:select, none)
    }
  }

  <div
    class="workspace"
    on.keydown={if @listener.press(event, commands) is some(command) { run(command) }}
  >
    <div class="card diagram">
      <div class="row tool-bar">
        <Toolbox tool={edit @tool} has_answer={@has_answer}/>
        <button
          class="ghost icon end"
          aria-label="Undo"
          disabled={not history.can_undo}
          on.click={run(:undo)}
        >
          <Icon name={icons.undo_2}/>
        </button>
        <button
          class="ghost icon"
          aria-label="Redo"
          disabled={not history.can_redo}
          on.click={run(:redo)}
        >
          <Icon name={icons.redo_2}/>
        </button>
      </div>
      if @is_answering {
        <Diagram
          system={system}
          plan={answer}
          findings={@found}
          is_tickable={true}
          on.change={set_answer(value)}
        />
        <p class="legend" role="status">{hint(:answer, false)}</p>
      } else {
        shown = if @has_answer { answer } else { Plan {} }
        <Canvas
          system={system}
          shut={shown.shut_valves(system)}
          tool={@tool}
          selected={edit @selected}
          on.change={make(value)}
        />
      }
    </div>
    <aside class="card panel">
      if not @is_answering {
        <Inspector system={system} selected={@selected} on.change={make(value)}/>
      }
      if @found is some(found) {
        <section class="answer">
          <h3>"Your answer"</h3>
          <Verdict system={system} findings={found}/>
          if not @is_answering {
            <p class="muted">"To change it, choose Answer in the tools."</p>
          }
        </section>
      }
      if @is_answering {
        <Checklists system={system} plan={answer} on.change={set_answer(value)}/>
      }
      <ReadinessNote system={system} standard={standard} answer={answer}/>
      <LooseValves system={system} on.change={make(value)}/>
    </aside>
  </div>
}

fn typing_target(change: Change) -> Part? {
  match change {
    :rename(id, _) => :junction(id)
    :retag(id, _) => :valve(id)
    else => none
  }
}

// If one instructor removes a junction while another joins a valve to it, the valve is left with
// nowhere to be drawn, and so can't be selected.
view LooseValves(system: System, on.change: Change) {
  for valve in system.valves if course_of(system, valve) is none {
    <button class="small" on.click={on.change(:remove(:valve(valve.id)))}>
      "Remove {valve.tag}"
    </button>
  }
}
