// Who may see what. Queries and mutations get their rows from these functions, and don't test the
// user themselves. An export that takes `Staff` is only for instructors and admins. Those
// that guard a change go by its `tx`, as `State.rules` does, so that the rules can be proved.
part access_walks

import calls
import server/backend { Staff, Tx, User }
import server/members { Member }
import server/private_rows { Private }
import ../share/plans { Plan }
import ../share/system { Design }
import ./roles { Role }
import ./state { Attempt, AttemptKey, Comment, CommentKey, Exercise, State }

pub fn is_instructor(user: User) -> Bool { user.role >= Role.instructor.rank() }

// ## Email addresses

// A member's `name` is the address that they sign in with.
pub fn email(user: User, member: Member) -> Text? {
  if is_instructor(user) { member.name } else { none }
}

// ## Exercises

fn may_see(user: User, saved: Exercise) -> Bool { saved.status != :draft or is_instructor(user) }

// Returns the exercises that `user` may see, with their ids, oldest first.
pub fn exercises(db: State, user: User) -> List<(Text, Exercise)> {
  claim identical(result, exercise_entries(db, user))

  db.exercises.all().to_list().filter(((_, saved)) => may_see(user, saved))
}

const no_exercise = "There's no such exercise. It may have been withdrawn."

pub fn exercise(db: State, user: User, id: Str) -> Exercise {
  if db.exercises.get(id) is some(saved) and may_see(user, saved) { return saved }
  fail calls.not_found(no_exercise)
}

// A design has to go through this before it's sent. A trainee's has a blank in place of the answer.
pub fn design(user: User, saved: Exercise) -> Design {
  if is_instructor(user) { saved.design } else { Design { ..saved.design, answer: Plan {} } }
}

// The instructors share all of the exercises.
pub fn exercise_to_manage(db: State, _: Staff, id: Str) -> Exercise {
  db.exercises.get(id) else fail calls.not_found(no_exercise)
}

// Instructors try plans in the page, which saves nothing and so doesn't lock the exercise.
pub fn exercise_to_attempt(db: State, tx: Tx, user: User, id: Str) -> Exercise {
  if tx.role >= Role.instructor.rank() { fail calls.forbidden("Only trainees can submit plans.") }
  saved = exercise(db, user, id)
  if saved.status != :open {
    fail calls.forbidden("This exercise has been closed, so it takes no more plans.")
  }

  saved
}

// ## Attempts

// Looks inside a trainee's row, if it's the user's own or the user is an instructor.
pub fn readable<T>(user: User, stored: Private<T>) -> read T? {
  from stored

  claim (result is not none) == (stored.owner == user.id or user.role >= Role.instructor.rank())

  stored.read(private_rows.read_as(if is_instructor(user) { stored.owner } else { user.id }))
}

const no_attempt = "There's no such attempt, or it isn't yours."

// Someone else's attempt gets the same answer as one that was never made.
pub fn attempt(db: State, user: User, key: AttemptKey) -> Attempt {
  if db.attempts.get(key) is some(stored) and readable(user, stored) is some(saved) { return saved }
  fail calls.not_found(no_attempt)
}

// An instructor gets everyone's attempts at the exercise, and a trainee their own.
pub fn attempts_at(db: State, user: User, exercise_id: Str) -> List<(AttemptKey, Attempt)> {
  if not is_instructor(user) { return attempts_by(db, user, exercise_id, user.id) }
  only_readable(user, db.attempts.all().under(exercise_id).to_list())
}

// Gives the oldest first.
pub fn attempts_by(
  db: State,
  user: User,
  exercise_id: Str,
  trainee_id: Str,
) -> List<(AttemptKey, Attempt)> {
  only_readable(user, attempt_rows(db, exercise_id, trainee_id))
}

// Gives their attempts at every exercise.
pub fn all_attempts_by(db: State, user: User, trainee_id: Str) -> List<(AttemptKey, Attempt)> {
  claim every (key, _) in result { key.1 == trainee_id and db.attempts.row(key) is not none }

  only_readable(user, all_attempt_rows(db, exercise_ids(db, user), trainee_id))
}

pub fn trainee_name(db: State, user: User, trainee_id: Str) -> Text {
  if (trainee_id == user.id or is_instructor(user)) and db.names.get(trainee_id) is some(name) {
    return name
  }

  fail calls.not_found("There's no such trainee, or you can't see their attempts.")
}

fn only_readable<K: Copy + Owned, T: Copy + Owned>(
  user: User,
  rows: [(K, Private<T>)],
) -> List<(K, T)> {
  rows.filter_map(((key, stored)) => (copy key, copy try readable(user, stored)))
}

// ## Comments

// Returns them with their ids, oldest first.
pub fn comments_on(db: State, user: User, key: AttemptKey) -> List<(Text, Comment)> {
  rows = only_readable(user, comment_rows(db, key))
  rows.map(((comment_key, saved)) => (comment_key.3, saved))
}

fn comment(db: State, user: User, key: CommentKey) -> Comment? {
  stored = try db.comments.get(key)
  readable(user, stored)
}

pub fn may_delete_comment(user: User, saved: Comment) -> Bool { saved.author_id == user.id }

pub fn check_may_delete_comment(db: State, tx: Tx, user: User, key: CommentKey) {
  saved = comment(db, user, key)
    else fail calls.not_found("There's no such comment. It may have been deleted.")
  if saved.author_id != tx.user_id {
    fail calls.forbidden("Only the instructor who wrote a comment can delete it.")
  }
}

// Returns a comment on one of the user's own attempts, or none if it has been deleted.
pub fn comment_received(db: State, tx: Tx, user: User, key: CommentKey) -> Comment? {
  if key.1 != tx.user_id { fail calls.not_found(no_attempt) }
  if db.comments.get(key)?.owner != tx.user_id { return none }
  comment(db, user, key)
}
