// The instructor's buttons for an exercise.
import calls
import icons { Icon }
import router
import widgets/dialog
import widgets/toasts
import ../../src/authoring
import ../../src/exercises { Exercise, Status }
import ./titles { numbered_title }

pub view ExerciseActions(exercise: Exercise, is_attempted: Bool) {
  live version = exercise.version
  live decision = calls.deciding_on(@version)

  fn change_status(status: Status) { await Server.authoring.set_status(@decision.seen, status) }

  fn duplicate() {
    id = await Server.authoring.duplicate(@version.id)
    router.push("/exercises/{id}")
    toasts.show("This is the copy. It's a draft, which you can edit.")
  }

  fn delete() {
    question = "Delete “{numbered_title(exercise)}”?"
    if await dialog.confirm(
      question,
      "This can't be undone.",
      accept: "Delete it",
      is_destructive: true,
    ) {
      await Server.authoring.delete(@decision.seen)
      router.push("/")
    }
  }

  <div class="row actions">
    if not is_attempted {
      <button class="ghost" on.click={await delete()}><Icon name={icons.trash_2}/>"Delete"</button>
    }
    <button class="ghost" on.click={await duplicate()}>
      <Icon name={icons.files}/>"Make a copy"
    </button>
    if not is_attempted {
      <a class="button" href="/exercises/{@version.id}/edit"><Icon name={icons.pencil}/>"Edit"</a>
    }
    if @version.status != :draft and not is_attempted {
      <button on.click={await change_status(:draft)}>"Back to draft"</button>
    }
    if @version.status == :open {
      <button on.click={await change_status(:closed)}>"Close exercise"</button>
    } else {
      <button class="primary" on.click={await change_status(:open)}>"Open to trainees"</button>
    }
  </div>
}
