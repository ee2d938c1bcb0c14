// What the server saves, and the rules that it follows. Rows are held in memory, and each change is
// synced to a log on disk before the reply is sent.
import server/members
import server/saved_state
import server/store
import ../share/problems
import ../share/system { Design }
import ./roles { Role }

// A form shows the message that follows each `where`.
pub type UserName = Text
  where not it.is_blank() and it.char_count() <= 100, "Enter a name of up to 100 characters."

// Trainees can't see a draft, and can only attempt an exercise while it's open.
pub type Status = draft | open | closed

// `revision` goes up whenever the design changes.
pub data Exercise { design: Design, status: Status = :draft, revision: Int = 1 }

pub type State {
  // By user id. Show these to others, and not email addresses.
  pub names: store.Table<Text, UserName> = store.Table(),
  pub exercises: store.Table<Text, Exercise> = store.Table(),  // by id
}

pub State is store.Tables

pub const database = saved_state.Database<State>.new()

// Users sign in with an email address that they've shown is theirs. Their session is in a cookie.
pub const store_options: saved_state.Options = saved_state.Options {
  members: members.Options {
    token_transport: :cookie,
    names: :confirmed_emails,
    // So that an admin who leaves can be removed by another. Any admin can then demote or disable
    // the rest, so say that in your README.
    top_role: Role.admin.rank(),
  },
}

pub State is saved_state.Stored {
  keeps_members = true
  keeps_jobs = true
  staff_role = Role.instructor.rank()  // The lowest rank for an export that takes `Staff`.

  // This runs after every change, whichever mutation, job or sign-up made it. If a rule is broken,
  // nothing is saved. state.tests breaks each of them on purpose.
  fn rules(before: State, after: State, edit tx: saved_state.Tx) {
    State { names, exercises } = after
    is_instructor = tx.role >= Role.instructor.rank()

    only_own_name = names.all_changes(before.names, (member_id, _, _) => member_id == tx.user_id)
    tx.guard_rule("only an instructor can set someone else's name", only_own_name or is_instructor)

    by_instructor = is_instructor or exercises.all_changes(before.exercises, (_, _, _) => false)
    kept_by_instructor = tx.keeps_rule("only an instructor can change an exercise", by_instructor)
    proved require kept_by_instructor

    can_be_passed = exercises.all_new_values(
      before.exercises,
      exercise => (exercise.status, exercise.design.system),
      ((status, system)) => status == :draft or problems.is_ready(system),
    )
    kept_can_be_passed =
      tx.keeps_rule("trainees only see exercises that can be passed", can_be_passed)
    proved require kept_can_be_passed
  }
}
