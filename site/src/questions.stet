// Asks about the changes that clash with a colleague's, and names any tick that couldn't be kept.
import ./unsaved { UnsavedWork }
import ./wording { in_words }

pub view Questions(work: UnsavedWork, on.change: UnsavedWork) {
  for question in work.questions key question.detail {
    <p class="alert warning row question">
      <span>{question.text}</span>
      <button class="small" on.click={on.change(work.keeping_mine(question.detail))}>
        "Keep mine"
      </button>
      <button class="small" on.click={on.change(work.using_theirs(question.detail))}>
        "Use theirs"
      </button>
    </p>
  }
  if not work.dropped.is_empty() {
    <p class="alert warning row dropped">
      <span>
        "With your changes and someone else's together, {in_words(work.dropped)} can't be in the answer."
      </span>
      <button class="small" on.click={on.change(UnsavedWork { ..work, dropped: [] })}>
        "Dismiss"
      </button>
    </p>
  }
}
