// The two ways to save the editor's work. Each is called with the editor's `form`, which checks the
// title and the brief, and puts any message at its field. A form always passes its draft as well,
// and `_draft` is only there to take that, since `work` is the same thing already read.
import calls { CallError, Edit }
import ../../share/system { Brief, Design, Title }
import ../../src/authoring
import ./unsaved { UnsavedWork }

// Returns the new draft's id.
pub fn save_as_new(work: UnsavedWork, _draft: Text, title: Title, brief: Brief) -> Text {
  await Server.authoring.create(work.mine.checked(title, brief))
}

// Returns what it saved, or none if a colleague's change has to be pointed out first.
pub fn save_over(id: Text, work: UnsavedWork, _draft: Text, title: Title, brief: Brief) -> Design? {
  design = work.mine.checked(title, brief)
  if work.has_news or not work.questions.is_empty() { return none }
  _ = await Server.authoring.save(id, Edit.of(work.base, design)) catch e {
    if e.code == "changed_elsewhere" { return none }
    fail e
  }

  design
}

pub fn news_refusal(work: UnsavedWork) -> CallError {
  advice = if work.questions.is_empty() { "check it" } else { "choose what to keep," }
  calls.invalid(
    "That wasn't saved, because this has changed since you opened it. Please {advice} and try again."
  )
}
