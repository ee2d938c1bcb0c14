// The tests behind `State.rules` and `State.invariants`. Each compares the State before a change
// with the State after it.
import server/private_rows { Private }
import ../share/marking
import ../share/readiness { Readiness }
import ./state { Comment, State, max_attempts }

pub fn leaves_exercises_alone(before: State, after: State) -> Bool {
  after.exercises.all_changes(before.exercises, (_, _, _) => false)
}

// Closing and reopening aren't tested, since an earlier release asked less of names and tags.
pub fn shows_only_ready_exercises(before: State, after: State) -> Bool {
  after.exercises.all_new_values(
    before.exercises,
    exercise => (exercise.status == :draft, exercise.design),
    ((is_draft, design)) => is_draft
      or Readiness.of(design.system, design.standard, design.answer) == :ready,
  )
}

pub fn saves_only_possible_answers(before: State, after: State) -> Bool {
  after.exercises.all_new_values(
    before.exercises,
    exercise => exercise.design,
    design => design.answer.is_possible(design.system),
  )
}

pub fn keeps_attempted_exercises(before: State, after: State) -> Bool {
  after.exercises.all_changes(before.exercises, (id, old_exercise, new_exercise) => {
    previous = old_exercise else return true
    if after.attempts.count_under(id) == 0 { return true }
    new_exercise is some(kept) and kept.design == previous.design and kept.status != :draft
  })
}

// A revision that went back could be given to a second design later.
pub fn revises_changed_designs(before: State, after: State) -> Bool {
  after.exercises.all_changes(before.exercises, (_, old_exercise, new_exercise) => {
    (previous, edited) = (old_exercise else return true, new_exercise else return true)
    edited.revision > previous.revision
      or (edited.revision == previous.revision and edited.design == previous.design)
  })
}

// This isn't an invariant, so a release still starts on exercises from before there were numbers.
pub fn shows_only_numbered_exercises(before: State, after: State) -> Bool {
  after.exercises.all_changes(before.exercises, (id, _, _) => {
    is_published(before, id) or not is_published(after, id) or after.numbers.has(id)
  })
}

pub fn keeps_numbers(before: State, after: State) -> Bool {
  after.numbers.all_old_rows(before.numbers, _ => false)
}

// No two rows have the same number, so if none has one beyond their count, there's no gap.
pub fn gives_out_numbers_in_turn(before: State, after: State) -> Bool {
  after.numbers.all_changes(before.numbers, (id, _, added) => {
    number = added else return true
    before.numbers.size() < number <= after.numbers.size() and is_published(after, id)
  })
}

pub fn keeps_attempts(before: State, after: State) -> Bool {
  after.attempts.all_old_rows(before.attempts, _ => false)
}

// `trainee_id` is none if the change isn't a trainee's.
pub fn adds_only_own_attempts(before: State, after: State, trainee_id: Text?) -> Bool {
  after.attempts.all_changes(before.attempts, (key, _, added) => {
    key.1 == trainee_id
      and added?.owner == trainee_id
      and before.exercises.get(key.0)?.status == :open
  })
}

// This isn't an invariant, so a release still starts on attempts that were made under a higher
// limit.
pub fn limits_attempts(before: State, after: State) -> Bool {
  after.attempts.all_changes(before.attempts, (key, _, added) => {
    added is none or after.attempts.count_under((key.0, key.1)) <= max_attempts
  })
}

// No two attempts have the same key, so if none has a number beyond their count, there's no gap.
pub fn numbers_attempts_in_turn(before: State, after: State) -> Bool {
  after.attempts.all_changes(before.attempts, (key, _, added) => {
    added is none or 1 <= key.2 <= after.attempts.count_under((key.0, key.1))
  })
}

pub fn saves_only_possible_plans(before: State, after: State) -> Bool {
  after.attempts.all_changes(before.attempts, (key, _, added) => {
    attempt = contents(added else return true)
    exercise = after.exercises.get(key.0) else return false
    attempt.plan().is_possible(exercise.design.system)
  })
}

pub fn marks_attempts_rightly(before: State, after: State) -> Bool {
  after.attempts.all_changes(before.attempts, (key, _, added) => {
    attempt = contents(added else return true)
    exercise = after.exercises.get(key.0) else return false
    attempt.outcome
      == marking.outcome(exercise.design.system, exercise.design.standard, attempt.plan())
  })
}

pub fn files_rows_under_their_owners(before: State, after: State) -> Bool {
  after.attempts.all_changes(before.attempts, (key, _, row) => row is none or row?.owner == key.1)
    and after.comments.all_changes(
      before.comments,
      (key, _, row) => row is none or row?.owner == key.1,
    )
}

pub fn keeps_attempts_off_drafts(before: State, after: State) -> Bool {
  are_at_published = after.attempts.all_changes(before.attempts, (key, _, row) => {
    row is none or is_published(after, key.0)
  })

  are_at_published and after.exercises.all_changes(before.exercises, (id, _, _) => {
    is_withdrawn = is_published(before, id) and not is_published(after, id)
    not is_withdrawn or after.attempts.count_under(id) == 0
  })
}

fn is_published(db: State, id: Str) -> Bool {
  db.exercises.read(id, it => it.status != :draft) == true
}

pub fn adds_only_own_comments(
  before: State,
  after: State,
  user_id: Str,
  is_instructor: Bool,
) -> Bool {
  after.comments.all_changes(before.comments, (key, old_row, new_row) => {
    if old_row is not none { return true }
    added = new_row else return true
    is_instructor
      and contents(added).author_id == user_id
      and added.owner == key.1
      and after.attempts.has((key.0, key.1, key.2))
  })
}

// All that can happen to a comment is that its author deletes it, or its trainee reads it.
pub fn keeps_comments(before: State, after: State, user_id: Str) -> Bool {
  after.comments.all_changes(before.comments, (_, old_row, new_row) => {
    previous = old_row else return true
    edited = new_row else return contents(previous).author_id == user_id
    previous.owner == user_id
      and edited.owner == user_id
      and contents(edited) == Comment { ..contents(previous), is_read: true }
  })
}

// The rules may look inside any row, since they only answer yes or no.
fn contents<T>(stored: Private<T>) -> read T {
  from stored

  stored.read(private_rows.read_as(stored.owner)) else never
}
