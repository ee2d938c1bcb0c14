// Who may see what. Queries and mutations get their rows from these functions, and don't test the
// user themselves. An export that takes `Staff` is only for instructors and admins.

import calls
import server/backend { Staff, User }
import ./roles { Role }
import ./state { Exercise, State }

pub fn is_instructor(user: User) -> Bool { user.role >= Role.instructor.rank() }

fn may_see(user: User, saved: Exercise) -> Bool { saved.status != :draft or is_instructor(user) }

// Returns the exercises that `user` may see, with their ids, oldest first.
pub fn exercises(db: State, user: User) -> List<(Text, Exercise)> {
  db.exercises.all().to_list().filter(((_, saved)) => may_see(user, saved))
}

const no_exercise = "There's no such exercise. It may have been withdrawn."

pub fn exercise(db: State, user: User, id: Str) -> Exercise {
  if db.exercises.get(id) is some(saved) and may_see(user, saved) { return saved }
  fail calls.not_found(no_exercise)
}

// The instructors share all of the exercises.
pub fn exercise_to_manage(db: State, _: Staff, id: Str) -> Exercise {
  db.exercises.get(id) else fail calls.not_found(no_exercise)
}
