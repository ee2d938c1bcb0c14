// Builds a system: the tools, the grid, the selected part's fields, and what's still wrong.
import icons { Icon }
import extra/undo
import widgets/shortcuts
import ../../share/courses { course_of }
import ../../share/problems
import ../../share/supply
import ../../share/system { System }
import ./building { Change, Part }
import ./canvas { Canvas, Tool, Toolbox }
import ./findings { in_words }
import ./inspector { Inspector }
import ./teaching { ProblemList }

type Command = undo | redo | remove | deselect

const commands: List<shortcuts.Command<Command>> = [
  shortcuts.Command { id: Command.undo, label: "Undo", keys: "mod+z" },
  shortcuts.Command { id: Command.redo, label: "Redo", keys: "mod+shift+z" },
  shortcuts.Command { id: Command.remove, label: "Remove", keys: "delete" },
  shortcuts.Command { id: Command.deselect, label: "Put the tool down", keys: "escape" },
]

pub view Builder(system: System, on.change: System) {
  var tool: Tool = if system.junctions.is_empty() { :place(:source) } else { :select }
  var selected: Part? = none
  var history = undo.History<System>.new()
  var last_typed_in: Part? = none
  var listener = shortcuts.Listener()

  fn make(change: Change) {
    next = building.changed(system, change)
    if next == system { return }

    // All the letters of a name are undone together.
    typed_in = typing_target(change)
    if typed_in is none or typed_in != @last_typed_in { @history.record(system) }
    @last_typed_in = typed_in
    on.change(next)
  }

  fn run(command: Command) {
    var restored = copy system
    @last_typed_in = none
    match command {
      :undo => if @history.undo(edit restored) { on.change(restored) }
      :redo => if @history.redo(edit restored) { on.change(restored) }
      :remove => if @selected is some(part) { make(:remove(part)) }
      :deselect => (@tool, @selected) = (:select, none)
    }
  }

  <div
    class="workspace"
    on.keydown={if @listener.press(event, commands) is some(command) { run(command) }}
  >
    <div class="card diagram">
      <div class="row tool-bar">
        <Toolbox tool={edit @tool}/>
        <button
          class="ghost icon end"
          aria-label="Undo"
          disabled={not @history.can_undo()}
          on.click={run(:undo)}
        >
          <Icon name={icons.undo_2}/>
        </button>
        <button
          class="ghost icon"
          aria-label="Redo"
          disabled={not @history.can_redo()}
          on.click={run(:redo)}
        >
          <Icon name={icons.redo_2}/>
        </button>
      </div>
      <Canvas system={system} tool={@tool} selected={edit @selected} on.change={make(value)}/>
    </div>
    <aside class="card panel">
      <Inspector system={system} selected={@selected} on.change={make(value)}/>
      <Readiness system={system}/>
      <LooseValves system={system} on.change={make(value)}/>
    </aside>
  </div>
}

fn typing_target(change: Change) -> Part? {
  match change {
    :rename(id, _) => :junction(id)
    :retag(id, _) => :valve(id)
    else => none
  }
}

view Readiness(system: System) {
  live unfinished = problems.problems(system)

  if @unfinished.is_empty() {
    tags = supply.tightest_plan(system).filter_map(id => system.valve(id)?.tag)
    <section class="ready">
      <h3 class="status success">"Ready for trainees"</h3>
      <p>"One plan that passes closes {in_words(tags)}."</p>
    </section>
  } else {
    <ProblemList problems={@unfinished}/>
  }
}

// If one instructor removes a junction while another joins a valve to it, the valve is left with
// nowhere to be drawn, and so can't be selected.
view LooseValves(system: System, on.change: Change) {
  for valve in system.valves if course_of(system, valve) is none {
    <button class="small" on.click={on.change(:remove(:valve(valve.id)))}>
      "Remove {valve.tag}"
    </button>
  }
}
