// Gives exercises their numbers. One gets its number when trainees can first see it, since a number
// that went to a draft would leave a gap that told them of it.
import ./state { State }

// For an exercise that's open or closed.
pub fn published_number(db: State, id: Str) -> Int {
  db.numbers.get(id) else panic("trainees only see exercises that have numbers")
}

// Does nothing if the exercise already has one.
pub fn give_number(edit db: State, id: Text) {
  claim db.numbers.row(id) == ((old db).numbers.row(id) else ((old db).numbers.size() + 1))
  claim if are_distinct(old db) { are_distinct(db) }

  if not db.numbers.has(id) { db.numbers.insert(id, db.numbers.size() + 1) }
}

// The server calls this as it starts, for exercises that were saved before there were numbers. Ids
// sort in the order in which they were made.
pub fn number_earlier_exercises(edit db: State) {
  claim every id: Text {
    if db.published(id) is not none { db.numbers.row(id) is not none }
  }

  claim if are_distinct(old db) { are_distinct(db) }

  for id in db.exercises.all().keys() {
    invariant db.numbers.size() >= (old db).numbers.size()
    invariant every other: Text {
      if db.numbers.row(other) is some(number) and (old db).numbers.row(other) is none {
        (old db).numbers.size() < number <= db.numbers.size() and db.published(other) is not none
      }
    }

    if db.exercises.read(id, it => it.status != :draft) == true { give_number(edit db, id) }
  }
}

// No two exercises have the same number, counting those that have been deleted, and none has a
// number that's still to be given out.
spec fn are_distinct(db: State) -> Bool {
  every id: Text {
    if db.numbers.row(id) is some(number) {
      1 <= number <= db.numbers.size()
        and every other: Text { other == id or db.numbers.row(other) != number }
    }
  }
}
