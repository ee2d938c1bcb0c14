// Reading an exercise. authoring.stet changes them, and progress.stet lists them.
import server/backend { User }
import ../share/plans { Plan }
import ../share/supply
import ../share/system { Design }
import ./access
import ./roles { Role }
import ./state { State }

pub type Status = state.Status

// Which exercise someone was looking at, and how it stood. The page sends this back with a
// decision, which is refused if the exercise has changed since.
pub data Version { id: Text, revision: Int, status: Status }

pub fn Version.of(id: Str, saved: state.Exercise) -> Version {
  Version { id, revision: saved.revision, status: saved.status }
}

// `number` is none for a draft that trainees have never seen. `kept` has the ids of the equipment
// that the instructor's answer keeps supplied.
pub data Exercise { version: Version, number: Int?, design: Design, kept: List<Int> }

pub fn Exercise.of(db: State, user: User, id: Str, saved: state.Exercise) -> Exercise {
  Exercise {
    version: Version.of(id, saved),
    number: db.numbers.get(id),
    design: access.design(user, saved),
    kept: supply.kept_by_answer(saved.design),
  }
}

export query one(user: User, db: State, id: Text) -> Exercise {
  // The revision that the page sends back with a plan is the one of the design that it drew.
  claim if succeeds {
    db.exercises.row(id) is some(saved)
      and result.design == Design { ..saved.design, answer: result.design.answer }
      and result.design.answer
        == (if user.role < Role.instructor.rank() { Plan {} } else { saved.design.answer })
      and result.number == db.numbers.row(id)
      and result.kept == supply.kept_by_answer(saved.design)
      and result.version == Version { id, revision: saved.revision, status: saved.status }
  }

  Exercise.of(db, user, id, access.exercise(db, user, id))
}
