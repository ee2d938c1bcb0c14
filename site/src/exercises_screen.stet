// The first screen, which has a card for each exercise.
import icons { Icon }
import router
import widgets/dialog
import widgets/toasts
import ../../src/account
import ../../src/authoring
import ../../src/exercises { Exercise }
import ./badges { StatusBadge }
import ./diagram { Thumbnail }
import ./layout { Field, Shell }

view ExercisesScreen() at "/" in Shell {
  live listed = await Server.exercises.list()
  live is_instructor = await Server.account.is_instructor()

  <main class="flow">
    <header>
      <hgroup>
        <h1>"Exercises"</h1>
        if @is_instructor {
          <p>"Build a pipe system, open it to your trainees, and see how they'd isolate it."</p>
        }
      </hgroup>
      if @is_instructor { <AddButtons/> }
    </header>
    if @listed.is_empty() {
      <p class="empty">
        if @is_instructor {
          "There are no exercises yet. Build one, or add the samples to start from."
        } else {
          "Your instructor hasn't opened any exercises yet."
        }
      </p>
    }
    <ul class="exercise-cards">
      for exercise in @listed key exercise.version.id {
        <ExerciseCard exercise={exercise} is_instructor={@is_instructor}/>
      }
    </ul>
  </main>
}

view AddButtons() {
  var is_naming = false

  <div class="row">
    <button
      on.click={
        added = await Server.authoring.add_samples()
        toasts.show(
          if added == 0 {
            "You already have all of the samples."
          } else {
            "Added {added.with_noun("draft", "drafts")}. Trainees see an exercise once you open it."
          }
        )
      }
    >
      "Add samples"
    </button>
    <button class="primary" on.click={@is_naming = true}>
      <Icon name={icons.plus}/>"New exercise"
    </button>
  </div>
  if @is_naming { <NewExercise on.close={@is_naming = false}/> }
}

view NewExercise(on.close) {
  <dialog.Dialog aria-label="New exercise" on.close={on.close()}>
    <form
      on.submit={
        id = await Server.authoring.create(form)
        router.push("/exercises/{id}/edit")
      }
    >
      <h2>"New exercise"</h2>
      <Field label="Title" name="title" required autofocus autocomplete="off"/>
      <footer>
        <button type="button" on.click={on.close()}>"Cancel"</button>
        <button class="primary">"Start building"</button>
      </footer>
    </form>
  </dialog.Dialog>
}

view ExerciseCard(exercise: Exercise, is_instructor: Bool) {
  live system = exercise.design.system

  <li class="card exercise-card">
    <Thumbnail system={@system}/>
    <div>
      <h2><a href="/exercises/{exercise.version.id}">{exercise.design.title}</a></h2>
      <p class="muted size">
        "{@system.valves.size.with_noun("valve", "valves")} · "
        {@system.ids_of(:source).size.with_noun("source", "sources")}
      </p>
      <p class="row standing">
        if is_instructor or exercise.version.status == :closed {
          <StatusBadge status={exercise.version.status}/>
        }
      </p>
    </div>
  </li>
}
