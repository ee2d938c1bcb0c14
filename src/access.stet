// Who may see what. Queries and mutations get their rows from these functions, and don't test the
// user themselves. An export that takes `Staff` is only for instructors and admins.

import server/backend { User }
import ./roles { Role }
import ./state { Exercise, State }

pub fn is_instructor(user: User) -> Bool { user.role >= Role.instructor.rank() }

fn may_see(user: User, saved: Exercise) -> Bool { saved.status != :draft or is_instructor(user) }

// Returns the exercises that `user` may see, with their ids, oldest first.
pub fn exercises(db: State, user: User) -> List<(Text, Exercise)> {
  db.exercises.all().to_list().filter(((_, saved)) => may_see(user, saved))
}
