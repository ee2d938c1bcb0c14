// Reading an exercise. authoring.stet changes them, and progress.stet lists them.
import server/backend { User }
import ../share/system { Design }
import ./access
import ./state { State }

pub type Status = state.Status

// Which exercise someone was looking at, and how it stood. The page sends this back with a
// decision, which is refused if the exercise has changed since.
pub data Version { id: Text, revision: Int, status: Status }

pub fn Version.of(id: Str, saved: state.Exercise) -> Version {
  Version { id, revision: saved.revision, status: saved.status }
}

pub data Exercise { version: Version, design: Design }

pub fn Exercise.of(id: Str, saved: state.Exercise) -> Exercise {
  Exercise { version: Version.of(id, saved), design: saved.design }
}

export query one(user: User, db: State, id: Text) -> Exercise {
  // The revision that the page sends back with a plan is the one of the design that it drew.
  claim if succeeds {
    db.exercises.row(id) is some(saved)
      and result.design == saved.design
      and result.version == Version { id, revision: saved.revision, status: saved.status }
  }

  Exercise.of(id, access.exercise(db, user, id))
}
