// Gives exercises their numbers. One gets its number when trainees can first see it, since a number
// that went to a draft would leave a gap that told them of it.
import ./state { State }

// Does nothing if the exercise already has one.
pub fn give_number(edit db: State, id: Text) {
  if not db.numbers.has(id) { db.numbers.insert(id, db.numbers.size() + 1) }
}
