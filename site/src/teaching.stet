// What an instructor sees of an exercise: everyone's attempts, and a drawing to try plans on.
import widgets/tabs
import ../../share/plans { Plan }
import ../../share/problems
import ../../share/system { Design }
import ../../src/attempts { Attempt }
import ../../src/exercises { Exercise }
import ../../src/progress { Tally }
import ./attempt_table { AttemptTable }
import ./diagram { Diagram }
import ./findings { Findings }
import ./report { LossList, RouteList, Verdict }

table Tab  | label: Str {
  attempts | "Attempts"
  trial    | "Try a plan"
}

pub view Teaching(
  exercise: Exercise,
  attempts: List<Attempt>,
  emails: Map<Text, Text>,
  tally: Tally,
) {
  var tab: Tab = if attempts.is_empty() { :trial } else { :attempts }

  <tabs.Tabs
    id="teaching"
    aria-label="Views"
    items={Tab.all}
    selected={@tab}
    on.select={@tab = value}
  >
    view label(it) { {it.label} }
  </tabs.Tabs>
  <tabs.Panel id="teaching" class="stack">
    match @tab {
      :attempts => <Results attempts={attempts} emails={emails} tally={tally}/>
      :trial => <Trial
        design={exercise.design}
        kept={exercise.kept}
        is_draft={exercise.version.status == :draft}
      />
    }
  </tabs.Panel>
}

view Results(attempts: List<Attempt>, emails: Map<Text, Text>, tally: Tally) {
  if attempts.is_empty() {
    <p class="empty">"Nobody has attempted this yet."</p>
  } else {
    <dl class="stats">
      <div><dt>"Trainees who've tried"</dt><dd>"{tally.trainees}"</dd></div>
      <div><dt>"Have passed"</dt><dd>"{tally.passed}"</dd></div>
      <div><dt>"Passed first time"</dt><dd>"{tally.passed_first_time}"</dd></div>
      <div><dt>"Unsafe plans"</dt><dd>"{tally.unsafe} of {tally.attempts}"</dd></div>
    </dl>
    <AttemptTable attempts={attempts} by={:trainee} emails={emails}/>
  }
}

// Nothing here is saved, so it doesn't lock the exercise.
view Trial(design: Design, kept: List<Int>, is_draft: Bool) {
  // Any other was ready when it was opened, though an earlier release asked less of its names.
  live unfinished: List<Text> = if is_draft {
    problems.problems(design.system, design.standard, design.answer)
  } else {
    []
  }

  // If it's only the answer that's wrong, plans can still be tried, but not compared with that.
  if @unfinished.is_empty() or problems.system_problems(design.system, design.standard).is_empty() {
    <LivePlan
      design={design}
      kept={if @unfinished.is_empty() { copy kept } else { none }}
      unfinished={@unfinished}
    />
  } else {
    <div class="workspace">
      <Diagram system={design.system}/>
      <aside class="card panel"><ProblemList problems={@unfinished}/></aside>
    </div>
  }
}

pub view ProblemList(problems: [Text]) {
  <section class="problems">
    <h3>"Before trainees can use this"</h3>
    <ul>
      for i, problem in problems key i { <li>{problem}</li> }
    </ul>
  </section>
}

view LivePlan(design: Design, kept: List<Int>?, unfinished: [Text]) {
  var ticked = Plan {}
  var picked_route: Int? = none
  live system = design.system
  live plan = @ticked.within(@system)
  live found = Findings.of(@system, design.standard, @plan, kept: kept)
  live has_bleeds = design.standard == :double_block

  task forget_route {
    restart on @plan

    @picked_route = none
  }

  <div class="workspace">
    <Diagram
      system={@system}
      plan={@plan}
      findings={@found}
      picked_route={@picked_route}
      is_tickable={true}
      on.change={@ticked = value}
    />
    <aside class="card panel">
      <section>
        <Verdict system={@system} findings={@found}/>
        <p class="muted">
          "Click valves to close them"
          if @has_bleeds { ", and bleeds to open them" }
          ". Nothing is saved."
        </p>
        <div class="row">
          <button class="small" on.click={@ticked = problems.solution(design)}>
            if @has_bleeds { "Show the answer" } else { "Show a solution" }
          </button>
          <button class="small ghost" on.click={@ticked = Plan {}}>
            if @has_bleeds { "Start again" } else { "Open all valves" }
          </button>
        </div>
      </section>
      <RouteList system={@system} findings={@found} picked={edit @picked_route}/>
      <LossList findings={@found}/>
      if not unfinished.is_empty() { <ProblemList problems={unfinished}/> }
    </aside>
  </div>
}
