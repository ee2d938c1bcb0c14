// Where an instructor writes an exercise.
import drafts
import editing { Draft }
import form_state
import router
import ../../share/system { Standard }
import ../../src/authoring
import ./builder { Builder }
import ./earlier_work { EarlierWork, has_earlier_work }
import ./kept_work { KeptWork, text_to_keep }
import ./layout { BackLink, DeadEnd, Field, Shell }
import ./overtaken { Obstacle, last_known }
import ./questions { Questions }
import ./rough_design { RoughDesign }
import ./saving { news_refusal, save_as_new, save_over }
import ./titles { numbered }
import ./unsaved { UnsavedWork }

// It holds the work, and hands it to the parts that draw and save it. The queries and the draft
// have to be in one view, since a save reads both again as soon as it's answered.
view EditorScreen(id: Text) at "/exercises/{id}/edit" in Shell {
  live saved = await Server.authoring.to_edit(id)
  live is_attempted = await Server.authoring.is_attempted(id)
  live obstacle = Obstacle.of(@saved, @is_attempted)
  live known = last_known(@saved)

  var draft = Draft<Text>.blank()
  live kept = KeptWork.read(@draft.text(), @known.exercise?.design)
  var is_copied = false  // If so, it's about to give way to the new draft's screen.

  // What's stored follows each colleague's change, so that nothing is asked twice.
  task keep_up {
    restart on @kept.work

    if @kept.work is some(work) { keep(work) }
  }

  task warn_of_unsaved_work {
    run while form_state.is_dirty("design")

    await router.ask_before_leaving(
      "Trainees won't see your changes until you save them. Leave anyway?"
    )
  }

  fn keep(work: UnsavedWork) { @draft.set(text_to_keep(work)) }

  fn current() -> UnsavedWork {
    @kept.work else panic("its controls are only drawn while there's work")
  }

  fn change(mine: RoughDesign) { keep(current().changed_to(mine)) }

  fn point_out_news() {
    keep(UnsavedWork { ..current(), has_news: false })
    fail news_refusal(current())
  }

  <main class="flow" class.narrow={@kept.work is none}>
    if @kept.work is some(work) {
      name = numbered(@known.exercise?.number, work.base.title)
      <Heading id={id} name={name} obstacle={@obstacle} on.cancel={@draft.set("")}/>
    } else if not @is_copied {
      <DeadEnd message="There's no such exercise. It may have been deleted."/>
    }

    // It's drawn even with no work, since its Autosave is what brings that back.
    <form
      id="design"
      class="design-fields"
      edits={edit @draft}
      key={id}
      on.submit={
        if @obstacle is none {
          design = await save_over(id, current(), form) else return point_out_news()
          rest = current().after_saving(design)
          form.reset()
          keep(rest)
          router.push("/exercises/{id}")
        } else {
          copy_id = await save_as_new(current(), form)
          @is_copied = true
          form.reset()
          router.push("/exercises/{copy_id}")
        }
      }
    >
      if @kept.work?.mine is some(mine) {
        <DesignFields design={mine} on.change={change(value)}/>
      }
      <drafts.Autosave name="work"/>
    </form>
    if @kept.is_unreadable {
      <p class="alert warning">
        "Your unsaved work couldn't be read, so none of it has been put back."
      </p>
    }
    if @kept.work is some(work) {
      if work.is_empty() and has_earlier_work() {
        <EarlierWork id={id} saved={work.base} on.found={keep(value)}/>
      }
      <Questions work={work} on.change={keep(value)}/>
      <Builder
        design={work.mine}
        revision={@known.exercise?.version.revision else 0}
        on.change={change(value)}
      />
    }
  </main>
}

// Its buttons belong to the form below it.
view Heading(id: Text, name: Str, obstacle: Obstacle?, on.cancel) {
  <title>"Edit {name}"</title>
  <header>
    <hgroup>
      <BackLink href="/exercises/{id}">{name}</BackLink>
      <h1>"Edit the exercise"</h1>
    </hgroup>
    <div class="row actions">
      <button
        form="design"
        type="button"
        class="ghost"
        on.click={
          on.cancel()
          router.push("/exercises/{id}")
        }
      >
        "Cancel"
      </button>
      <button form="design" class="primary">
        if obstacle is none { "Save" } else { "Save as a new draft" }
      </button>
    </div>
  </header>
  if obstacle is some(it) { <p class="alert warning">{it.warning()}</p> }
}

view DesignFields(design: RoughDesign, on.change: RoughDesign) {
  <Field
    label="Title"
    name="title"
    form-value={design.title}
    value={design.title}
    on.input={on.change(RoughDesign { ..design, title: value })}
    required
  />
  <label>
    "Standard"
    <select
      value={design.standard}
      on.change={on.change(RoughDesign { ..design, standard: value })}
    >
      for standard in Standard.all { <option value={standard.name}>{standard.label}</option> }
    </select>
  </label>
  <div>
    <label>
      "Brief"
      <textarea
        name="brief"
        form-value={design.brief}
        value={design.brief}
        on.input={on.change(RoughDesign { ..design, brief: value })}
        placeholder="What's the job, and what else is going on?"
      ></textarea>
    </label>
  </div>
}
