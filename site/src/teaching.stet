// What an instructor sees of an exercise: everyone's attempts, and a drawing to try plans on.
import widgets/tabs
import ../../share/plans { Plan }
import ../../share/readiness { Readiness, solution }
import ../../src/attempts { Attempt }
import ../../src/exercises { Exercise }
import ../../src/progress { Tally }
import ./attempt_table { AttemptTable }
import ./diagram { Diagram }
import ./findings { Findings }
import ./readiness_notes { ProblemList }
import ./report { LossList, RouteList, Verdict }

table Tab  | label: Str {
  attempts | "Attempts"
  trial    | "Try a plan"
}

pub view Teaching(
  exercise: Exercise,
  attempts: List<Attempt>,
  emails: Map<Text, Text>,
  tally: Tally,
) {
  var tab: Tab = if attempts.is_empty() { :trial } else { :attempts }

  <tabs.Tabs
    id="teaching"
    aria-label="Views"
    items={Tab.all}
    selected={@tab}
    on.select={@tab = value}
  >
    view label(it) { {it.label} }
  </tabs.Tabs>
  <tabs.Panel id="teaching" class="stack">
    match @tab {
      :attempts => <Results attempts={attempts} emails={emails} tally={tally}/>
      :trial => <Trial exercise={exercise}/>
    }
  </tabs.Panel>
}

view Results(attempts: List<Attempt>, emails: Map<Text, Text>, tally: Tally) {
  if attempts.is_empty() {
    <p class="empty">"Nobody has attempted this yet."</p>
  } else {
    <dl class="stats">
      <div><dt>"Trainees who've tried"</dt><dd>"{tally.trainees}"</dd></div>
      <div><dt>"Have passed"</dt><dd>"{tally.passed}"</dd></div>
      <div><dt>"Passed first time"</dt><dd>"{tally.passed_first_time}"</dd></div>
      <div><dt>"Unsafe plans"</dt><dd>"{tally.unsafe} of {tally.attempts}"</dd></div>
    </dl>
    <AttemptTable attempts={attempts} by={:trainee} emails={emails}/>
  }
}

// Nothing here is saved, so it doesn't lock the exercise.
view Trial(exercise: Exercise) {
  live readiness = readiness_of(exercise)

  if @readiness is :unfinished(problems) {
    <div class="workspace">
      <Diagram system={exercise.design.system}/>
      <aside class="card panel"><ProblemList problems={problems}/></aside>
    </div>
  } else {
    <LivePlan exercise={exercise} readiness={@readiness}/>
  }
}

// Only a draft is judged. Any other was ready when it was opened, even if the rules for names have
// got stricter since.
fn readiness_of(exercise: Exercise) -> Readiness {
  design = exercise.design
  if exercise.version.status != :draft { return :ready }
  Readiness.of(design.system, design.standard, design.answer)
}

view LivePlan(exercise: Exercise, readiness: Readiness) {
  var ticked = Plan {}
  var picked_route: Int? = none
  live system = exercise.design.system
  live standard = exercise.design.standard
  live has_bleeds = @standard == :double_block
  live plan = @ticked.within(@system)

  // Losses aren't compared with an answer that fails.
  live kept: List<Int>? = if readiness == :ready { copy exercise.kept } else { none }
  live found = Findings.of(@system, @standard, @plan, kept: @kept)

  task forget_route {
    restart on @plan

    @picked_route = none
  }

  <div class="workspace">
    <Diagram
      system={@system}
      plan={@plan}
      findings={@found}
      picked_route={@picked_route}
      is_tickable={true}
      on.change={@ticked = value}
    />
    <aside class="card panel">
      <section>
        <Verdict system={@system} findings={@found}/>
        <p class="muted">
          "Click valves to close them"
          if @has_bleeds { ", and bleeds to open them" }
          ". Nothing is saved."
        </p>
        <div class="row">
          <button
            class="small"
            on.click={@ticked = solution(@system, @standard, exercise.design.answer)}
          >
            if @has_bleeds { "Show the answer" } else { "Show a solution" }
          </button>
          <button class="small ghost" on.click={@ticked = Plan {}}>
            if @has_bleeds { "Start again" } else { "Open all valves" }
          </button>
        </div>
      </section>
      <RouteList system={@system} findings={@found} picked={edit @picked_route}/>
      <LossList findings={@found}/>
      if readiness != :ready { <ProblemList problems={readiness.problems()}/> }
    </aside>
  </div>
}
