// The first screen, which has a card for each exercise.
import icons { Icon }
import router
import widgets/dialog
import widgets/toasts
import ../../src/account
import ../../src/authoring
import ../../src/progress { Card, Tally }
import ./badges { StatusBadge }
import ./diagram { Picture }
import ./layout { Field, Shell }
import ./titles { numbered_title }

view ExercisesScreen() at "/" in Shell {
  live cards = await Server.progress.cards()
  live is_instructor = await Server.account.is_instructor()

  <main class="flow">
    <header>
      <hgroup>
        <h1>"Exercises"</h1>
        if @is_instructor {
          <p>"Build a pipe system, open it to your trainees, and see how they'd isolate it."</p>
        } else if not @cards.is_empty() {
          <p>"You've passed {@cards.count(card => card.tally.passed > 0)} of {@cards.size}."</p>
        }
      </hgroup>
      if @is_instructor { <AddButtons/> }
    </header>
    if @cards.is_empty() {
      <p class="empty">
        if @is_instructor {
          "There are no exercises yet. Build one, or add the samples to start from."
        } else {
          "Your instructor hasn't opened any exercises yet."
        }
      </p>
    }
    <ul class="exercise-cards">
      for card in @cards key card.exercise.version.id {
        <ExerciseCard card={card} is_instructor={@is_instructor}/>
      }
    </ul>
  </main>
}

view AddButtons() {
  var is_naming = false

  <div class="row">
    <button
      on.click={
        added = await Server.authoring.add_samples()
        toasts.show(
          if added == 0 {
            "You already have all of the samples."
          } else {
            "Added {added.with_noun("draft", "drafts")}. Trainees see an exercise once you open it."
          }
        )
      }
    >
      "Add samples"
    </button>
    <button class="primary" on.click={@is_naming = true}>
      <Icon name={icons.plus}/>"New exercise"
    </button>
  </div>
  if @is_naming { <NewExercise on.close={@is_naming = false}/> }
}

view NewExercise(on.close) {
  <dialog.Dialog aria-label="New exercise" on.close={on.close()}>
    <form
      on.submit={
        id = await Server.authoring.create(form)
        router.push("/exercises/{id}/edit")
      }
    >
      <h2>"New exercise"</h2>
      <Field label="Title" name="title" required autofocus autocomplete="off"/>
      <footer>
        <button type="button" on.click={on.close()}>"Cancel"</button>
        <button class="primary">"Start building"</button>
      </footer>
    </form>
  </dialog.Dialog>
}

view ExerciseCard(card: Card, is_instructor: Bool) {
  live design = card.exercise.design
  live version = card.exercise.version

  <li class="card exercise-card">
    <Picture system={@design.system} is_thumbnail={true}/>
    <div>
      <h2><a href="/exercises/{@version.id}">{numbered_title(card.exercise)}</a></h2>
      <p class="standard">{@design.standard.label}</p>
      <p class="muted size">
        "{@design.system.valves.size.with_noun("valve", "valves")} · "
        {@design.system.ids_of(:source).size.with_noun("source", "sources")}
      </p>
      <p class="row standing">
        if is_instructor or @version.status == :closed { <StatusBadge status={@version.status}/> }
        if is_instructor {
          <ClassStanding tally={card.tally}/>
        } else {
          <OwnStanding tally={card.tally}/>
        }
      </p>
    </div>
  </li>
}

view ClassStanding(tally: Tally) {
  <span class="muted">
    if tally.trainees == 0 {
      "No attempts"
    } else {
      "{tally.trainees} tried, {tally.passed} passed"
    }
  </span>
}

view OwnStanding(tally: Tally) {
  if tally.attempts == 0 {
    <span class="badge">"Not tried"</span>
  } else {
    if tally.passed > 0 {
      <span class="badge success">"Passed"</span>
    } else {
      <span class="badge warning">"Not passed yet"</span>
    }
    <span class="muted">{tally.attempts.with_noun("attempt", "attempts")}</span>
  }
  if tally.unread_comments > 0 {
    <span class="badge primary end">
      {tally.unread_comments.with_noun("new comment", "new comments")}
    </span>
  }
}
