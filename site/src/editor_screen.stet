// Where an instructor writes an exercise.
import drafts
import editing { Draft }
import form_state
import router
import ../../share/system { Standard }
import ../../src/authoring
import ../../src/exercises { Exercise }
import ./builder { Builder }
import ./layout { BackLink, DeadEnd, Field, Shell }
import ./titles { numbered_title }

view EditorScreen(id: Text) at "/exercises/{id}/edit" in Shell {
  live saved = await Server.authoring.to_edit(id)
  live is_attempted = await Server.authoring.is_attempted(id)

  // If a colleague deletes the exercise, the editor carries on from this.
  var last_seen = @saved
  live latest = if @saved is none { @last_seen } else { @saved }

  task remember {
    restart on @saved

    if @saved is not none { @last_seen = @saved }
  }

  if @latest is some(exercise) {
    <Editor id={id} exercise={exercise} is_attempted={@is_attempted} is_deleted={@saved is none}/>
  } else {
    <DeadEnd message="There's no such exercise. It may have been deleted."/>
  }
}

view Editor(id: Text, exercise: Exercise, is_attempted: Bool, is_deleted: Bool) {
  live needs_new_draft = is_attempted or is_deleted
  var draft = Draft.of(exercise.design)

  task warn_of_unsaved_work {
    run while form_state.is_dirty("design")

    await router.ask_before_leaving(
      "Trainees won't see your changes until you save them. Leave anyway?"
    )
  }

  <title>"Edit {numbered_title(exercise)}"</title>
  <main class="flow">
    <header>
      <hgroup>
        <BackLink href="/exercises/{id}">{numbered_title(exercise)}</BackLink>
        <h1>"Edit the exercise"</h1>
      </hgroup>
      <div class="row actions">
        <button
          form="design"
          type="button"
          class="ghost"
          on.click={
            @draft.set(exercise.design)
            router.push("/exercises/{id}")
          }
        >
          "Cancel"
        </button>
        <button form="design" class="primary">
          if @needs_new_draft { "Save as a new draft" } else { "Save" }
        </button>
      </div>
    </header>
    if is_deleted {
      <p class="alert warning">
        "Someone has deleted this exercise. You can save your work as a new draft."
      </p>
    } else if is_attempted {
      <p class="alert warning">
        "Someone has attempted this exercise, so it can't be edited. You can save your changes as a new draft."
      </p>
    }
    <form
      id="design"
      class="design-fields"
      edits={edit @draft}
      key={id}
      on.submit={
        if @needs_new_draft {
          // allow(unchecked-edit): This adds a draft, and replaces nothing.
          copy_id = await Server.authoring.create(form)
          router.push("/exercises/{copy_id}")
        } else {
          await Server.authoring.save(id, form)
          router.push("/exercises/{id}")
        }
      }
    >
      <Field label="Title" value={edit @draft.title} required/>
      <label>
        "Standard"
        <select value={edit @draft.standard}>
          for standard in Standard.all { <option value={standard.name}>{standard.label}</option> }
        </select>
      </label>
      <div>
        <label>
          "Brief"
          <textarea
            value={edit @draft.brief}
            placeholder="What's the job, and what else is going on?"
          ></textarea>
        </label>
      </div>
      <drafts.Autosave name="design"/>
    </form>
    // It starts over if a colleague saves a change, since Undo would otherwise take that back too.
    <Builder
      key={exercise.version.revision}
      system={@draft.system.value() else panic("any merge of two systems is a system")}
      standard={@draft.standard.value() else panic("one is always chosen")}
      answer={@draft.answer.value() else panic("any ids fit")}
      on.change={
        @draft.system.set(value.system)
        @draft.answer.set(value.answer)
      }
    />
  </main>
}
