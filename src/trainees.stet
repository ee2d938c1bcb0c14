// The instructors' table of how each trainee is doing at each exercise.
import server/backend { Staff, User }
import ../share/marking { Outcome }
import ./access
import ./account
import ./attempts { AttemptId }
import ./numbering
import ./roles
import ./state { database, State }

pub data Heading { key exercise: Text, number: Int, title: Text }

// It describes the trainee's first pass, or if they have none, their latest attempt.
pub data Standing { attempt: AttemptId, outcome: Outcome }

pub data Trainee { key id: Text, name: Text, email: Text, standings: List<Standing> }
pub data Class { exercises: List<Heading>, trainees: List<Trainee> }

// It leaves out drafts, and accounts that have been disabled.
export query class(staff: Staff) -> Class {
  (user, db) = (User.of_staff(staff), database.state())
  shown = access.exercises(db, user).filter(((_, saved)) => saved.status != :draft)
  headings = shown
    .map(((id, saved)) => Heading {
      exercise: id,
      number: numbering.published_number(db, id),
      title: saved.design.title,
    })
    .sorted_by(it => it.number)
  members = database.members().list().items
  trainees = members
    .filter(it => roles.with_rank(it.role) == :trainee and not it.disabled)
    .map(member => Trainee {
      id: member.id,
      name: account.name_of(db, member.id),
      email: member.name,
      standings: headings.filter_map(heading => standing(db, user, heading.exercise, member.id)),
    })

  Class { exercises: headings, trainees }
}

fn standing(db: State, user: User, exercise: Str, trainee: Str) -> Standing? {
  made = access.attempts_by(db, user, exercise, trainee)
  position = made.find_where(((_, it)) => it.outcome == :passed) else (made.size - 1)
  (key, saved) = try made.get(position)
  Standing { attempt: AttemptId { exercise, trainee, number: key.2 }, outcome: saved.outcome }
}
