// One attempt: the plan, and what it would have done.
import widgets/relative_time { RelativeTime }
import ../../share/plans { Plan }
import ../../share/system { System }
import ../../src/account
import ../../src/attempts { Attempt, AttemptId }
import ../../src/comments
import ../../src/exercises
import ./badges { tone }
import ./comment_list { CommentList }
import ./diagram { Diagram }
import ./findings { Findings }
import ./layout { BackLink, Shell }
import ./report { LossList, RouteList, Verdict }
import ./titles { numbered_title }

pub fn address_of(id: AttemptId) -> Href {
  "/exercises/{id.exercise}/attempts/{id.trainee}/{id.number}"
}

pub fn plan_of(attempt: Attempt) -> Plan { Plan { closed: attempt.closed, bleeds: attempt.bleeds } }

view AttemptScreen(
  exercise_id: Text,
  trainee: Text,
  number: Int,
) at "/exercises/{exercise_id}/attempts/{trainee}/{number}" in Shell {
  live attempt = await Server.attempts.one(AttemptId { exercise: exercise_id, trainee, number })
  live comments = await Server.comments.list(AttemptId { exercise: exercise_id, trainee, number })
  live history = await Server.attempts.history(trainee)
  live email = await Server.account.email_of(trainee)
  live exercise = await Server.exercises.one(exercise_id)
  live is_instructor = await Server.account.is_instructor()
  live system = @exercise.design.system
  live found = Findings.of(@system, @attempt.standard, plan_of(@attempt), kept: @exercise.kept)
  var picked_route: Int? = none

  <title>"{numbered_title(@exercise)}, attempt {number}"</title>
  <main class="flow">
    <header>
      <hgroup>
        <BackLink href="/exercises/{exercise_id}">{numbered_title(@exercise)}</BackLink>
        <h1>"{@attempt.trainee_name}, attempt {number}"</h1>
        if @email is some(email) { <p class="email">{email}</p> }
        <p>
          <span class="standard">{@attempt.standard.label}</span>
          " · Submitted "
          <RelativeTime at={@attempt.submitted} is_past={true}/>
          if not @comments.is_empty() {
            " · "
            <a href="#comments">{@comments.size.with_noun("comment", "comments")}</a>
          }
        </p>
      </hgroup>
      <OtherAttempts current={@attempt.id} history={@history.attempts}/>
      if not @is_instructor and @exercise.version.status == :open {
        <a
          class="button"
          class.primary={@attempt.outcome != :passed}
          href="/exercises/{exercise_id}?revise={number}"
        >
          "Revise this plan"
        </a>
      }
    </header>
    <Verdict system={@system} findings={@found}/>
    <div class="workspace">
      <Diagram
        system={@system}
        plan={plan_of(@attempt)}
        findings={@found}
        picked_route={@picked_route}
      />
      <aside class="card panel">
        <RouteList system={@system} findings={@found} picked={edit @picked_route}/>
        <LossList findings={@found}/>
        <PlanSummary system={@system} attempt={@attempt}/>
      </aside>
      <CommentList attempt={@attempt.id} comments={@comments} is_instructor={@is_instructor}/>
    </div>
  </main>
}

view OtherAttempts(current: AttemptId, history: List<Attempt>) {
  live at_exercise =
    history.filter(it => it.id.exercise == current.exercise).sorted_by(it => it.id.number)

  if @at_exercise.size > 1 {
    <nav class="other-attempts" aria-label="Attempts at this exercise">
      <span class="muted">"Attempts"</span>
      for it in @at_exercise key it.id.number {
        <a
          class="badge {tone(it.outcome)}"
          href={address_of(it.id)}
          aria-label="Attempt {it.id.number}: {it.outcome.label}"
          aria-current={if it.id == current { "page" }}
        >
          "{it.id.number}"
        </a>
      }
    </nav>
  }
}

view PlanSummary(system: System, attempt: Attempt) {
  <Tags heading="Valves closed" system={system} ids={attempt.closed}/>
  if attempt.standard == :double_block {
    <Tags heading="Bleeds opened" system={system} ids={attempt.bleeds}/>
  }
  if not attempt.reasoning.is_blank() {
    <section><h3>"Reasoning"</h3><p class="written">{attempt.reasoning}</p></section>
  }
}

view Tags(heading: Str, system: System, ids: [Int]) {
  <section class="plan-summary">
    <h3>{heading}</h3>
    if ids.is_empty() { <p class="muted">"None."</p> }
    <ul class="chips">
      for valve in system.valves if ids.has(valve.id) {
        <li class="badge">{valve.tag}</li>
      }
    </ul>
  </section>
}
