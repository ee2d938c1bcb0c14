// One exercise, which a trainee attempts and an instructor runs.
import ../../share/plans { Plan }
import ../../share/system { Design, Kind, System }
import ../../src/account
import ../../src/attempts { Attempt }
import ../../src/exercises { Exercise, Status }
import ../../src/progress
import ./attempt_screen { plan_of }
import ./attempt_table { AttemptTable }
import ./badges { StatusBadge }
import ./diagram { Diagram }
import ./exercise_actions { ExerciseActions }
import ./layout { BackLink, Shell }
import ./legend { KindIcon }
import ./planner { Planner }
import ./teaching { Teaching }
import ./titles { numbered_title }
import ./wording { in_words }

// `revise` is the number of the trainee's earlier attempt whose valves and bleeds start out ticked.
view ExerciseScreen(id: Text, revise: Int? = none) at "/exercises/{id}" in Shell {
  live exercise = await Server.exercises.one(id)
  live attempts = await Server.attempts.at_exercise(id)
  live emails = await Server.account.emails()
  live tally = await Server.progress.at_exercise(id)
  live is_instructor = await Server.account.is_instructor()
  live is_attempted = not @attempts.is_empty()

  <title>{numbered_title(@exercise)}</title>
  <main class="flow">
    <header>
      <hgroup>
        <BackLink href="/">"Exercises"</BackLink>
        <h1>{numbered_title(@exercise)}</h1>
        <p class="standard">{@exercise.design.standard.label}</p>
        if @is_instructor {
          <Standing status={@exercise.version.status} is_attempted={@is_attempted}/>
        }
      </hgroup>
      if @is_instructor {
        <ExerciseActions exercise={@exercise} is_attempted={@is_attempted}/>
      }
    </header>
    <Job design={@exercise.design}/>
    if @is_instructor {
      <Teaching exercise={@exercise} attempts={@attempts} emails={@emails} tally={@tally}/>
    } else {
      <Practice exercise={@exercise} attempts={@attempts} revise={revise}/>
    }
  </main>
}

view Standing(status: Status, is_attempted: Bool) {
  <p class="row standing">
    <StatusBadge status={status}/>
    if is_attempted {
      "Locked, since it has been attempted. To change it, make a copy."
    } else if status == :draft {
      "Trainees can't see this yet."
    } else {
      "It can be edited until someone attempts it."
    }
  </p>
}

view Job(design: Design) {
  <div class="job">
    if not design.brief.is_blank() { <p class="written">{design.brief}</p> }
    <ul>
      <Aim system={design.system} kind={:pump} verb="Isolate"/>
      <Aim system={design.system} kind={:essential} verb="Keep supplied"/>
    </ul>
  </div>
}

view Aim(system: System, kind: Kind, verb: Str) {
  live names = system.ids_of(kind).map(id => system.name_of(id))

  if not @names.is_empty() {
    <li><KindIcon kind={kind}/><span>"{verb}: " <b>{in_words(@names)}</b></span></li>
  }
}

view Practice(exercise: Exercise, attempts: List<Attempt>, revise: Int?) {
  if exercise.version.status == :open {
    earlier = if attempts.first_where(it => it.id.number == revise) is some(it) {
      plan_of(it)
    } else {
      Plan {}
    }
    <Planner exercise={exercise} first_ticks={earlier} key={revise else 0}/>
  } else {
    <p class="alert">"This exercise has been closed, so it takes no more plans."</p>
    <Diagram system={exercise.design.system}/>
  }
  if not attempts.is_empty() {
    <section>
      <h2>"Your attempts"</h2>
      <AttemptTable attempts={attempts} by={:number}/>
    </section>
  }
}
