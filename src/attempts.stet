// Submitting a plan, and reading the attempts that the user may see.
import calls { Seen }
import server/backend { Now, Tx, User }
import server/private_rows { Private }
import ../share/marking { Outcome }
import ../share/plans { Plan }
import ../share/system { Standard, System, max_valves }
import ./access
import ./account
import ./exercises { Version }
import ./numbering
import ./roles { Role }
import ./state { AttemptKey, State, max_attempts }

pub type Reasoning = state.Reasoning

// The ids of the valves that a trainee has ticked.
pub type Ticks = List<Int> where it.size <= max_valves, "That's more valves than a system can have."

// A trainee's attempts at each exercise are numbered from 1, so an id says nothing of anyone
// else's.
pub data AttemptId { exercise: Text, trainee: Text, number: Int }

pub fn AttemptId.key(self) -> AttemptKey { (@exercise, @trainee, @number) }

pub data Attempt {
  id: AttemptId,
  exercise_number: Int,
  exercise_title: Text,
  standard: Standard,
  trainee_name: Text,
  closed: List<Int>,
  bleeds: List<Int>,
  reasoning: Text,
  outcome: Outcome,
  submitted: Moment,
  comment_count: Int,
  unread_count: Int,  // of the comments, by the trainee
}

export mutation submit(
  user: User,
  edit db: State,
  edit tx: Tx,
  seen: Seen<Version>,
  closed: Ticks,
  reasoning: Reasoning = "",
  bleeds: Ticks = [],
) -> AttemptId {
  // A plan is only marked against the revision that the trainee saw.
  claim if succeeds {
    result.exercise == seen.value.id
      and (old db).exercises.row(result.exercise)?.revision == seen.value.revision
  }

  // A trainee's plan is always taken if it's for an open exercise as it stands, and they have
  // an attempt left.
  claim succeeds
    == (tx.role < Role.instructor.rank()
      and (old db).exercises.row(seen.value.id) is some(saved)
      and saved.status == :open
      and seen.value == Version.of(seen.value.id, saved)
      and Plan { closed, bleeds }.is_possible(saved.design.system)
      and (old db).attempts.count_under((seen.value.id, tx.user_id)) < max_attempts)

  // What's saved is just what they ticked, with each valve once.
  claim if succeeds {
    db.attempts.row(result.key()) is some(stored)
      and stored.read(private_rows.read_as(tx.user_id)) is some(saved)
      and saved.reasoning == reasoning
      and saved.closed.all_distinct(id => id)
      and saved.bleeds.all_distinct(id => id)
      and every id: Int {
        saved.closed.has(id) == closed.has(id) and saved.bleeds.has(id) == bleeds.has(id)
      }
  }

  exercise_id = seen.value.id
  exercise = access.exercise_to_attempt(db, tx, user, exercise_id)
  seen.check_unchanged(
    Version.of(exercise_id, exercise),
    "Your instructor has just changed this exercise. Check your plan against it, and submit again.",
  )

  number = db.attempts.count_under((exercise_id, tx.user_id)) + 1
  if number > max_attempts {
    fail calls.forbidden("You've used all {max_attempts} of your attempts at this exercise.")
  }

  system = exercise.design.system
  plan = checked_plan(system, Plan { closed, bleeds })
  outcome = marking.outcome(system, exercise.design.standard, plan)
  attempt = state.Attempt {
    closed: plan.closed,
    bleeds: plan.bleeds,
    reasoning,
    outcome,
    submitted: tx.now,
  }

  db.attempts.insert((exercise_id, tx.user_id, number), Private(tx.user_id, attempt))
  AttemptId { exercise: exercise_id, trainee: tx.user_id, number }
}

// Returns each of the valves once, in the system's order.
fn checked_plan(system: System, ticked: Plan) -> Plan {
  claim succeeds == ticked.is_possible(system)
  claim if succeeds { result.is_possible(system) }
  claim if succeeds {
    result.closed.all_distinct(id => id)
      and result.bleeds.all_distinct(id => id)
      and every id: Int {
        result.closed.has(id) == ticked.closed.has(id)
          and result.bleeds.has(id) == ticked.bleeds.has(id)
      }
  }

  for id in ticked.closed {
    valve = system.valve(id) else fail calls.invalid("One of those valves isn't in this system.")
    if valve.is_stuck_open {
      fail calls.invalid("{valve.tag} is stuck open, and can't be closed.")
    }

    if system.is_bleed(valve) {
      fail calls.invalid("{valve.tag} is a bleed, so it's closed unless you open it.")
    }
  }

  if not ticked.bleeds.all(id => system.can_open(id)) {
    fail calls.invalid("Only this system's bleeds can be opened.")
  }

  ticked.within(system)
}

export query one(user: User, db: State, id: AttemptId) -> Attempt {
  shown(db, user, id.key(), access.attempt(db, user, id.key()))
}

// An instructor gets everyone's attempts, and a trainee their own.
export query at_exercise(user: User, db: State, exercise_id: Text) -> List<Attempt> {
  newest_first(db, user, access.attempts_at(db, user, exercise_id))
}

pub data History { name: Text, attempts: List<Attempt> }

// Gives a trainee's attempts at every exercise. With no id, they're the user's own.
export query history(user: User, db: State, trainee_id: Text?) -> History {
  id = trainee_id else user.id
  name = access.trainee_name(db, user, id)
  rows = access.all_attempts_by(db, user, id)
  History { name, attempts: newest_first(db, user, rows) }
}

pub fn newest_first(db: State, user: User, rows: [(AttemptKey, state.Attempt)]) -> List<Attempt> {
  rows.map(((key, saved)) => shown(db, user, key, saved)).sorted_by(it => it.submitted).reversed()
}

pub fn shown(db: State, user: User, key: AttemptKey, saved: state.Attempt) -> Attempt {
  (exercise, trainee, number) = key
  comments = access.comments_on(db, user, key)
  (exercise_title, standard) = db.exercises.read(
    exercise,
    it => (copy it.design.title, it.design.standard),
  ) else panic("an attempted exercise stays")
  Attempt {
    id: AttemptId { exercise, trainee, number },
    exercise_number: numbering.published_number(db, exercise),
    exercise_title,
    standard,
    trainee_name: account.name_of(db, trainee),
    closed: saved.closed,
    bleeds: saved.bleeds,
    reasoning: saved.reasoning,
    outcome: saved.outcome,
    submitted: saved.submitted,
    comment_count: comments.size,
    unread_count: comments.count(((_, comment)) => not comment.is_read),
  }
}
