// Where an instructor writes an exercise.
import calls { Edit }
import drafts
import editing { Draft }
import form_state
import json
import router
import ../../share/system { Brief, Design, Standard, Title, max_junctions, max_valves }
import ../../src/authoring
import ../../src/exercises { Exercise }
import ./builder { Builder }
import ./earlier_work { EarlierWork, has_earlier_work }
import ./layout { BackLink, Field, Shell }
import ./rough_design { RoughDesign }
import ./titles { numbered }
import ./unsaved { UnsavedWork }
import ./wording { in_words }

view EditorScreen(id: Text) at "/exercises/{id}/edit" in Shell {
  live saved = await Server.authoring.to_edit(id)
  live is_attempted = await Server.authoring.is_attempted(id)
  live needs_new_draft = @is_attempted or @saved is none

  // If a colleague deletes the exercise, the editor carries on from this.
  var last_seen = @saved
  live latest = if @saved is none { @last_seen } else { @saved }

  // The work is one text, and blank while there's none. Autosave would refuse to put back a draft
  // of the design if one of its rows had gone, and would keep only what had changed.
  var draft = Draft<Text>.blank()
  live stored = json.try_decode<UnsavedWork>(@draft.text())
  live work = resumed(@stored, @latest)
  var is_copied = false  // If so, it's about to give way to the new draft's screen.

  task remember {
    restart on @saved

    if @saved is not none { @last_seen = @saved }
  }

  // What's stored follows each colleague's change, so that nothing is asked twice.
  task keep_up {
    restart on @work

    if @work is some(it) { keep(it) }
  }

  task warn_of_unsaved_work {
    run while form_state.is_dirty("design")

    await router.ask_before_leaving(
      "Trainees won't see your changes until you save them. Leave anyway?"
    )
  }

  fn keep(next: UnsavedWork) {
    @draft.set(if next.is_empty() { "" } else { json.encode(next) })
  }

  fn change(mine: RoughDesign) { keep(current().changed_to(mine)) }

  fn current() -> UnsavedWork {
    @work else panic("its controls are only drawn while there's work")
  }

  // These two are given the form, which checks the title and the brief.
  fn save_copy(title: Title, brief: Brief, _draft: Text) -> Text {
    await Server.authoring.create(design_of(title, brief, current().mine))
  }

  // Returns what's still unsaved, since the drawing can be changed while this waits.
  fn save(title: Title, brief: Brief, _draft: Text) -> UnsavedWork {
    sent = current()
    design = design_of(title, brief, sent.mine)
    if sent.has_news or not sent.questions.is_empty() { stop_for_news() }
    _ = await Server.authoring.save(id, Edit.of(sent.base, design)) catch e {
      if e.code == "changed_elsewhere" { stop_for_news() }
      fail e
    }

    if current().base == design {
      UnsavedWork.of(design).changed_to(current().mine)
    } else {
      current()
    }
  }

  fn stop_for_news() {
    keep(UnsavedWork { ..current(), has_news: false })
    advice = if current().questions.is_empty() { "check it" } else { "choose what to keep," }
    fail calls.invalid(
      "That wasn't saved, because this has changed since you opened it. Please {advice} and try again."
    )
  }

  <main class="flow" class.narrow={@work is none}>
    if @work is some(work) {
      name = numbered(@latest?.number, work.base.title)
      <title>"Edit {name}"</title>
      <header>
        <hgroup>
          <BackLink href="/exercises/{id}">{name}</BackLink>
          <h1>"Edit the exercise"</h1>
        </hgroup>
        <div class="row actions">
          <button
            form="design"
            type="button"
            class="ghost"
            on.click={
              @draft.set("")
              router.push("/exercises/{id}")
            }
          >
            "Cancel"
          </button>
          <button form="design" class="primary">
            if @needs_new_draft { "Save as a new draft" } else { "Save" }
          </button>
        </div>
      </header>
      if @saved is none {
        <p class="alert warning">
          "Someone has deleted this exercise. You can save your work as a new draft."
        </p>
      } else if @is_attempted {
        <p class="alert warning">
          "Someone has attempted this exercise, so it can't be edited. You can save your changes as a new draft."
        </p>
      }
    } else if not @is_copied {
      <h1>"There's no such exercise. It may have been deleted."</h1>
      <a href="/">"Go to the exercises"</a>
    }
    <form
      id="design"
      class="design-fields"
      edits={edit @draft}
      key={id}
      on.submit={
        if @needs_new_draft {
          copy_id = await save_copy(form)
          @is_copied = true
          form.reset()
          router.push("/exercises/{copy_id}")
        } else {
          rest = await save(form)
          form.reset()
          keep(rest)
          router.push("/exercises/{id}")
        }
      }
    >
      if @work?.mine is some(mine) {
        <Field
          label="Title"
          name="title"
          form-value={mine.title}
          value={mine.title}
          on.input={change(RoughDesign { ..mine, title: value })}
          required
        />
        <label>
          "Standard"
          <select value={mine.standard} on.change={change(RoughDesign { ..mine, standard: value })}>
            for standard in Standard.all { <option value={standard.name}>{standard.label}</option> }
          </select>
        </label>
        <div>
          <label>
            "Brief"
            <textarea
              name="brief"
              form-value={mine.brief}
              value={mine.brief}
              on.input={change(RoughDesign { ..mine, brief: value })}
              placeholder="What's the job, and what else is going on?"
            ></textarea>
          </label>
        </div>
      }
      <drafts.Autosave name="work"/>
    </form>
    if @stored is none and not @draft.text().is_empty() {
      <p class="alert warning">
        "Your unsaved work couldn't be read, so none of it has been put back."
      </p>
    }
    if @work is some(work) {
      if work.is_empty() and has_earlier_work() {
        <EarlierWork id={id} saved={work.base} on.found={keep(value)}/>
      }
      <Questions work={work} on.change={keep(value)}/>
      <Builder
        design={work.mine}
        revision={@latest?.version.revision else 0}
        on.change={change(value)}
      />
    }
  </main>
}

// Returns none if there's neither an exercise nor any work on it.
fn resumed(stored: UnsavedWork?, latest: Exercise?) -> UnsavedWork? {
  saved = latest?.design else return stored
  stored?.on_top_of(saved) else UnsavedWork.of(saved)
}

fn design_of(title: Title, brief: Brief, mine: RoughDesign) -> Design {
  if mine.system.junctions.size > max_junctions {
    fail calls.invalid("A system can have up to {max_junctions} junctions.")
  }

  if mine.system.valves.size > max_valves {
    fail calls.invalid("A system can have up to {max_valves} valves.")
  }

  Design { title, brief, system: mine.system, standard: mine.standard, answer: mine.answer }
}

view Questions(work: UnsavedWork, on.change: UnsavedWork) {
  for question in work.questions key question.detail {
    <p class="alert warning row question">
      <span>{question.text}</span>
      <button class="small" on.click={on.change(work.keeping_mine(question.detail))}>
        "Keep mine"
      </button>
      <button class="small" on.click={on.change(work.using_theirs(question.detail))}>
        "Use theirs"
      </button>
    </p>
  }
  if not work.dropped.is_empty() {
    <p class="alert warning row dropped">
      <span>
        "With your changes and someone else's together, {in_words(work.dropped)} can't be in the answer."
      </span>
      <button class="small" on.click={on.change(UnsavedWork { ..work, dropped: [] })}>
        "Dismiss"
      </button>
    </p>
  }
}
