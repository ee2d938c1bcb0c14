// The first screen, which lists the exercises.
import ../../src/exercises
import ./layout { Shell }

view ExercisesScreen() at "/" in Shell {
  live listed = await Server.exercises.list()

  <main class="flow">
    <h1>"Exercises"</h1>
    if @listed.is_empty() { <p class="empty">"There are no exercises yet."</p> }
    <ul class="list">
      for exercise in @listed key exercise.version.id { <li>{exercise.design.title}</li> }
    </ul>
  </main>
}
