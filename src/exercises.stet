// Reading the exercises. authoring.stet changes them.
import server/backend { User }
import ../share/system { Design }
import ./access
import ./state { State }

pub type Status = state.Status

pub data Exercise { key id: Text, design: Design, status: Status, revision: Int }

pub fn shown(id: Str, saved: state.Exercise) -> Exercise {
  Exercise { id, design: saved.design, status: saved.status, revision: saved.revision }
}

export query list(user: User, db: State) -> List<Exercise> {
  access.exercises(db, user).map(((id, saved)) => shown(id, saved))
}
