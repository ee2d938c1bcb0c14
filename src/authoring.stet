// What instructors do to exercises.
import server/backend { Staff, Tx }
import ../share/system { Design }
import ./state { Exercise, State }

// Adds a draft, and returns its id.
export mutation create(_: Staff, edit db: State, edit tx: Tx, design: Design) -> Text {
  id = tx.new_id()
  db.exercises.insert(id, Exercise { design })
  id
}
