// Tells an instructor whether trainees can be set an exercise.
import ../../share/plans { Plan }
import ../../share/readiness { Readiness, solution }
import ../../share/system { Standard, System }
import ./wording { in_words }

pub view ReadinessNote(system: System, standard: Standard, answer: Plan) {
  live readiness = Readiness.of(system, standard, answer)

  if @readiness == :ready {
    <section class="ready">
      <h3 class="status success">"Ready for trainees"</h3>
      if standard == :single_block {
        tags = system.tags_of(solution(system, standard, answer).closed)
        <p>"One plan that passes closes {in_words(tags)}."</p>
      }
    </section>
  } else {
    <ProblemList problems={@readiness.problems()}/>
  }
}

pub view ProblemList(problems: [Text]) {
  <section class="problems">
    <h3>"Before trainees can use this"</h3>
    <ul>
      for i, problem in problems key i { <li>{problem}</li> }
    </ul>
  </section>
}
