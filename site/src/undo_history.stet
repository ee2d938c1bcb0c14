// Undo and Redo in the editor, which only ever cover the instructor's own steps.
import extra/undo
import ../../share/plans { Plan }
import ../../share/system { System }
import ./building { Part }
import ./rough_design { RoughDesign }

// A step is of the system and the answer together, since a change to one can drop a valve from the
// other. Each function returns the design to show next, or none if there's nothing to do.
pub helper undo_history(design: RoughDesign, revision: Int) {
  var steps = undo.History<(System, Plan)>.new()
  var last_made: (System, Plan, Int)? = none
  var last_typed_in: Part? = none
  live shown = (design.system, design.answer, revision)
  pub live can_undo = @steps.can_undo()
  pub live can_redo = @steps.can_redo()

  // Undo would also take back any change that wasn't made here. A colleague's save counts even if
  // nothing looks different, since they may have saved the very step that Undo would take back.
  task start_afresh {
    restart on @shown

    if @shown != @last_made {
      @steps.clear()
      @last_typed_in = none
    }
  }

  // All the letters that are typed in one part's name or tag are undone together.
  pub fn step_to(system: System, answer: Plan, typed_in: Part?) -> RoughDesign? {
    if system == design.system and answer == design.answer { return none }
    if typed_in is none or typed_in != @last_typed_in {
      @steps.record((design.system, design.answer))
    }

    @last_typed_in = typed_in
    made(system, answer)
  }

  pub fn end_typing() { @last_typed_in = none }

  pub fn step_back() -> RoughDesign? {
    var step = (design.system, design.answer)
    if @steps.undo(edit step) { made(step.0, step.1) } else { none }
  }

  pub fn step_forward() -> RoughDesign? {
    var step = (design.system, design.answer)
    if @steps.redo(edit step) { made(step.0, step.1) } else { none }
  }

  fn made(system: System, answer: Plan) -> RoughDesign {
    @last_made = (system, answer, revision)
    RoughDesign { ..design, system, answer }
  }
}
