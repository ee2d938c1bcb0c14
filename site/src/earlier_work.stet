// Takes over unsaved work from an earlier release, which kept it as a draft of the design.
import drafts
import editing { Draft }
import form_state
import ../../share/system { Design }
import ./rough_design { RoughDesign }
import ./unsaved { UnsavedWork }

pub fn has_earlier_work() -> Bool { drafts.exists("design") }

// The form has no fields, and is only there for Autosave to put the draft back in.
pub view EarlierWork(id: Text, saved: Design, on.found: UnsavedWork) {
  // allow(unchecked-edit): This form saves nothing.
  var draft = Draft.of(saved)

  task hand_over {
    run while form_state.is_dirty("earlier-work")

    system = @draft.system.value() else panic("any merge of two systems is a system")
    found = RoughDesign {
      title: @draft.title.text(),
      brief: @draft.brief.text(),
      standard: @draft.standard.value() else panic("one is always chosen"),
      system,
      answer: (@draft.answer.value() else panic("any ids fit")).within(system),
    }

    on.found(UnsavedWork.with_unknown_base(saved, found))
    for it in drafts.all {
      if it.place == "/exercises/{id}/edit#design" and it.status == :restored { drafts.discard(it) }
    }
  }

  <form id="earlier-work" edits={edit @draft} key={id}>
    <drafts.Autosave name="design"/>
    // Once the work has been handed over, this view isn't drawn.
    <p class="alert warning">
      "That work is from before the app was updated, and none of it has been put back."
    </p>
  </form>
}
