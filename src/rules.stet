// The tests behind `State.rules`. Each compares the State before a change with the State after it.
import server/private_rows
import ../share/marking
import ../share/problems
import ./state { State }

pub fn leaves_exercises_alone(before: State, after: State) -> Bool {
  after.exercises.all_changes(before.exercises, (_, _, _) => false)
}

pub fn shows_only_ready_exercises(before: State, after: State) -> Bool {
  after.exercises.all_new_values(
    before.exercises,
    exercise => (exercise.status, exercise.design.system),
    ((status, system)) => status == :draft or problems.is_ready(system),
  )
}

pub fn keeps_attempted_exercises(before: State, after: State) -> Bool {
  after.exercises.all_changes(before.exercises, (id, old_exercise, new_exercise) => {
    previous = old_exercise else return true
    if after.attempts.count_under(id) == 0 { return true }
    new_exercise is some(kept) and kept.design == previous.design and kept.status != :draft
  })
}

pub fn keeps_attempts(before: State, after: State) -> Bool {
  after.attempts.all_old_rows(before.attempts, _ => false)
}

// `trainee_id` is none if the change isn't a trainee's.
pub fn adds_only_own_attempts(before: State, after: State, trainee_id: Text?) -> Bool {
  after.attempts.all_changes(before.attempts, (key, _, added) => {
    key.1 == trainee_id
      and added?.owner == trainee_id
      and before.exercises.get(key.0)?.status == :open
  })
}

pub fn marks_attempts_rightly(before: State, after: State) -> Bool {
  after.attempts.all_changes(before.attempts, (key, _, added) => {
    stored = added else return true
    attempt = stored.read(private_rows.read_as(stored.owner)) else return false
    exercise = after.exercises.get(key.0) else return false
    attempt.outcome == marking.outcome(exercise.design.system, attempt.closed)
  })
}
