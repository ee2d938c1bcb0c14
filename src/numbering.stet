// Gives exercises their numbers. One gets its number when trainees can first see it, since a number
// that went to a draft would leave a gap that told them of it.
import ./state { State }

// For an exercise that's open or closed.
pub fn published_number(db: State, id: Str) -> Int {
  db.numbers.get(id) else panic("trainees only see exercises that have numbers")
}

// Does nothing if the exercise already has one.
pub fn give_number(edit db: State, id: Text) {
  if not db.numbers.has(id) { db.numbers.insert(id, db.numbers.size() + 1) }
}

// The server calls this as it starts, for exercises that were saved before there were numbers. Ids
// sort in the order in which they were made.
pub fn number_earlier_exercises(edit db: State) {
  for id in db.exercises.all().keys() {
    if db.exercises.read(id, it => it.status != :draft) == true { give_number(edit db, id) }
  }
}
