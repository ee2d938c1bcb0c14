// How far trainees have got. Every figure counts only the attempts that the user may see.
import server/backend { User }
import ./access
import ./exercises { Exercise }
import ./state { AttemptKey, State }

pub data Tally {
  attempts: Int,
  unsafe: Int,
  unread_comments: Int,
  trainees: Int,  // who have tried
  passed: Int,    // of those trainees
  passed_first_time: Int,
}

pub fn tally_of(db: State, user: User, exercise_id: Str) -> Tally {
  made = access.attempts_at(db, user, exercise_id)
  passes = made.filter(((_, it)) => it.outcome == :passed).map(((key, _)) => key)
  Tally {
    attempts: made.size,
    unsafe: made.count(((_, it)) => it.outcome.is_unsafe),
    unread_comments: made.map(((key, _)) => unread_count(db, user, key)).sum(),
    trainees: Set.of(made.map(((key, _)) => key.1)).size,
    passed: Set.of(passes.map(key => key.1)).size,
    passed_first_time: passes.count(key => key.2 == 1),
  }
}

fn unread_count(db: State, user: User, key: AttemptKey) -> Int {
  access.comments_on(db, user, key).count(((_, it)) => not it.is_read)
}

export query at_exercise(user: User, db: State, exercise_id: Text) -> Tally {
  tally_of(db, user, exercise_id)
}

pub data Card { exercise: Exercise, tally: Tally }

// They're in order of number. Drafts that have none come last, oldest first.
export query cards(user: User, db: State) -> List<Card> {
  oldest_first = access.exercises(db, user).map(((id, saved)) => Card {
    exercise: Exercise.of(db, user, id, saved),
    tally: tally_of(db, user, id),
  })

  oldest_first.sorted_by(card => card.exercise.number else Int.max_value())
}
