// What the server saves, and the rules that it follows. Rows are held in memory, and each change is
// synced to a log on disk before the reply is sent.
import server/members
import server/private_rows { Private }
import server/saved_state
import server/store
import ../share/marking { Outcome }
import ../share/plans { Plan }
import ../share/system { Design }
import ./roles { Role }
import ./rules

// A form shows the message that follows each `where`.
pub type UserName = Text
  where not it.is_blank() and it.char_count() <= 100, "Enter a name of up to 100 characters."

// Trainees can't see a draft, and can only attempt an exercise while it's open.
pub type Status = draft | open | closed

// `revision` goes up whenever the design changes, as `State.rules` insists.
pub data Exercise { design: Design, status: Status = :draft, revision: Int = 1 }

pub type Reasoning = Text where it.char_count() <= 1_000, "Keep your reasoning to 1,000 characters."

// The exercise's id, the trainee's id, and which of their attempts at it this is.
pub type AttemptKey = (Text, Text, Int)

// For each trainee at each exercise. Attempts are never deleted, and an instructor's screens read
// them all, so with no limit one account could make those too large to load.
pub const max_attempts = 100

// `closed` has the ids of the valves that the plan closes, and `bleeds` of those that it opens.
pub data Attempt {
  closed: List<Int>,
  bleeds: List<Int> = [],
  reasoning: Reasoning,
  outcome: Outcome,
  submitted: Moment,
}

pub fn Attempt.plan(self) -> Plan { Plan { closed: @closed, bleeds: @bleeds } }

pub type CommentText = Text
  where not it.is_blank() and it.char_count() <= 2_000, "Write a comment of up to 2,000 characters."

// The attempt's key, and then the comment's id.
pub type CommentKey = (Text, Text, Int, Text)

pub data Comment { author_id: Text, text: CommentText, written: Moment, is_read: Bool = false }

pub type State {
  // By user id. Show these to trainees, and not email addresses.
  pub names: store.Table<Text, UserName> = store.Table(),
  pub exercises: store.Table<Text, Exercise> = store.Table(),  // by id

  // Each exercise's number, by its id. A row outlasts its exercise, so that no number is used
  // twice.
  pub numbers: store.Table<Text, Int, store.InMemory, NumberIndexes> = store.Table(),

  // An attempt, and each comment on it, is owned by the trainee who made it.
  pub attempts: store.Table<AttemptKey, Private<Attempt>> = store.Table(),
  pub comments: store.Table<CommentKey, Private<Comment>> = store.Table(),
}

pub State is store.Tables

// The store refuses to save a number that another exercise has.
pub data NumberIndexes { number: store.Index<Int> }

pub NumberIndexes is store.Indexes<Text, Int> {
  fn add_keys(edit self, _id: Text, number: Int) { @number.add_unique(number) }
}

pub fn State.is_attempted(self, exercise_id: Str) -> Bool { @attempts.count_under(exercise_id) > 0 }

// What privacy.stet takes for granted. `invariants` proves it of every State that's served.
pub spec fn State.is_valid(self) -> Bool {
  (every key: AttemptKey {
    if @attempts.row(key) is some(row) { row.owner == key.1 and @published(key.0) is not none }
  })
    and (every key: CommentKey {
      if @comments.row(key) is some(row) { row.owner == key.1 }
    })
}

pub spec fn State.published(self, id: Text) -> Exercise? {
  if @exercises.row(id) is some(saved) and saved.status != :draft { saved } else { none }
}

pub proof fn new_state_is_valid() { claim State {}.is_valid() }

pub const database = saved_state.Database<State>.new()

// Users sign in with an email address that they've shown is theirs. Their session is in a cookie.
pub const store_options: saved_state.Options = saved_state.Options {
  members: members.Options {
    token_transport: :cookie,
    names: :confirmed_emails,
    // So that an admin who leaves can be removed by another. Any admin can then demote or disable
    // the rest.
    top_role: Role.admin.rank(),
  },
}

pub State is saved_state.Stored {
  keeps_members = true
  keeps_jobs = true
  staff_role = Role.instructor.rank()  // The lowest rank for an export that takes `Staff`.

  // This runs after every change, whichever mutation or job made it. If a rule is broken,
  // nothing is saved. state.tests breaks each of them on purpose.
  fn rules(before: State, after: State, edit tx: saved_state.Tx) {
    State { names, exercises: _, numbers: _, attempts: _, comments: _ } = after
    is_instructor = tx.role >= Role.instructor.rank()

    only_own_name = names.all_changes(before.names, (member_id, _, _) => member_id == tx.user_id)
    tx.guard_rule("only an instructor can set someone else's name", only_own_name or is_instructor)

    by_instructor = is_instructor or rules.leaves_exercises_alone(before, after)
    kept_by_instructor = tx.keeps_rule("only an instructor can change an exercise", by_instructor)
    proved require kept_by_instructor

    are_ready = rules.shows_only_ready_exercises(before, after)
    kept_ready = tx.keeps_rule("trainees only see exercises that can be passed", are_ready)
    proved require kept_ready

    are_possible = rules.saves_only_possible_answers(before, after)
    kept_possible = tx.keeps_rule("an answer only works valves that can be worked", are_possible)
    proved require kept_possible

    are_locked = rules.keeps_attempted_exercises(before, after)
    kept_locked = tx.keeps_rule("an attempted exercise isn't edited, hidden or deleted", are_locked)
    proved require kept_locked

    are_revised = rules.revises_changed_designs(before, after)
    kept_revised = tx.keeps_rule("a changed design has a later revision", are_revised)
    proved require kept_revised

    have_numbers = rules.shows_only_numbered_exercises(before, after)
    kept_have_numbers = tx.keeps_rule("trainees only see exercises that have numbers", have_numbers)
    proved require kept_have_numbers

    are_fixed = rules.keeps_numbers(before, after)
    kept_fixed = tx.keeps_rule("an exercise's number is never changed or freed", are_fixed)
    proved require kept_fixed

    are_next = rules.gives_out_numbers_in_turn(before, after)
    kept_next = tx.keeps_rule("a new number is the next, and doesn't go to a draft", are_next)
    proved require kept_next

    are_final = rules.keeps_attempts(before, after)
    kept_final = tx.keeps_rule("an attempt is never changed or deleted", are_final)
    proved require kept_final

    trainee_id = if is_instructor { none } else { some(tx.user_id) }
    are_own = rules.adds_only_own_attempts(before, after, trainee_id)
    kept_own = tx.keeps_rule("an attempt is a trainee's own, at an open exercise", are_own)
    proved require kept_own

    are_limited = rules.limits_attempts(before, after)
    kept_limited = tx.keeps_rule("a trainee's attempts at an exercise are limited", are_limited)
    proved require kept_limited

    are_signed = rules.adds_only_own_comments(before, after, tx.user_id, is_instructor)
    kept_signed = tx.keeps_rule("a comment is an instructor's own, on a real attempt", are_signed)
    proved require kept_signed

    are_kept = rules.keeps_comments(before, after, tx.user_id)
    kept_comments = tx.keeps_rule("nobody rewords a comment, or deletes another's", are_kept)
    proved require kept_comments
  }

  // These run after every change too. A release also tests all of the saved attempts against them
  // as it starts, so one that would mark an old plan differently doesn't start.
  fn invariants(before: State, after: State, edit checks: saved_state.Checks) {
    are_numbered = rules.numbers_attempts_in_turn(before, after)
    kept_numbered =
      checks.keeps_rule("a trainee's attempts are numbered with no gaps", are_numbered)
    proved require kept_numbered

    are_possible = rules.saves_only_possible_plans(before, after)
    kept_possible =
      checks.keeps_rule("a plan only works valves and bleeds of its own system", are_possible)
    proved require kept_possible

    are_marked = rules.marks_attempts_rightly(before, after)
    kept_marked = checks.keeps_rule("an attempt has the result that its plan earns", are_marked)
    proved require kept_marked

    are_owned = rules.files_rows_under_their_owners(before, after)
    kept_owned = checks.keeps_rule("an attempt or a comment is filed under its owner", are_owned)
    proved require kept_owned

    are_published = rules.keeps_attempts_off_drafts(before, after)
    kept_published = checks.keeps_rule("an attempt's exercise is open or closed", are_published)
    proved require kept_published

    proved require if before.is_valid() and checks.have_passed() { after.is_valid() }
  }
}
