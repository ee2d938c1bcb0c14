// What instructors do to exercises.
import calls { Edit, Seen }
import server/backend { Staff, Tx, User }
import ../share/readiness { Readiness }
import ../share/system { Design, Title }
import ./access
import ./exercises { Version }
import ./numbering
import ./samples
import ./state { Exercise, State, Status }

// Gives none once it has been deleted. A refusal would take the editor off the screen, with its
// unsaved work.
export query to_edit(staff: Staff, db: State, id: Text) -> exercises.Exercise? {
  if not db.exercises.has(id) { return none }
  exercises.Exercise.of(db, User.of_staff(staff), id, access.exercise_to_manage(db, staff, id))
}

export query is_attempted(_: Staff, db: State, id: Text) -> Bool { db.is_attempted(id) }

// Adds a draft, and returns its id.
export mutation create(_: Staff, edit db: State, edit tx: Tx, design: Design) -> Text {
  add_draft(edit db, edit tx, design)
}

// Adds a draft that has the same design as another exercise, and returns its id.
export mutation duplicate(staff: Staff, edit db: State, edit tx: Tx, id: Text) -> Text {
  design = access.exercise_to_manage(db, staff, id).design
  title = Title.of("{design.title} (copy)") else design.title
  add_draft(edit db, edit tx, Design { ..design, title })
}

// Adds the samples as drafts, apart from any whose title is taken. Returns how many it added.
export mutation add_samples(_: Staff, edit db: State, edit tx: Tx) -> Int {
  titles = db.exercises.all().map(row => row.value().design.title)
  missing = samples.all().filter(sample => not titles.has(sample.title))
  for sample in missing {
    invariant only_adds_drafts(old db, db)

    _ = add_draft(edit db, edit tx, sample)
  }

  missing.size
}

export mutation save(staff: Staff, edit db: State, id: Text, change: Edit<Design>) -> Design {
  saved = access.exercise_to_manage(db, staff, id)
  check_not_attempted(db, id, "edited. Make a copy to change it")
  design = with_possible_answer(change.over(saved.design))
  if design == saved.design { return design }
  if saved.status != :draft {
    check_ready(design, "Trainees can see this exercise, so it can't be saved like this.")
  }

  db.exercises.put(id, Exercise { ..saved, design, revision: saved.revision + 1 })
  design
}

export mutation set_status(staff: Staff, edit db: State, seen: Seen<Version>, status: Status) {
  id = seen.value.id
  saved = access.exercise_to_manage(db, staff, id)
  seen.check_unchanged(Version.of(id, saved))
  if status == :draft {
    check_not_attempted(db, id, "hidden. Close it instead")
  } else {
    if saved.status == :draft {
      check_ready(saved.design, "This exercise isn't ready for trainees.")
    }

    numbering.give_number(edit db, id)
  }

  db.exercises.put(id, Exercise { ..saved, status })
}

export mutation delete(staff: Staff, edit db: State, seen: Seen<Version>) {
  id = seen.value.id
  saved = access.exercise_to_manage(db, staff, id)
  seen.check_unchanged(Version.of(id, saved))
  check_not_attempted(db, id, "deleted. Close it instead")
  db.exercises.remove(id)
}

fn add_draft(edit db: State, edit tx: Tx, design: Design) -> Text {
  id = tx.new_id()
  db.exercises.insert(id, Exercise { design: with_possible_answer(design) })
  id
}

spec fn only_adds_drafts(before: State, after: State) -> Bool {
  every id: Text {
    identical(after.exercises.row(id), before.exercises.row(id))
      or (before.exercises.row(id) is none
        and after.exercises.row(id) is some(added)
        and added.status == :draft
        and added.design.answer.is_possible(added.design.system))
  }
}

// The editor does this too, but a colleague's change to the system may have been merged in since.
fn with_possible_answer(design: Design) -> Design {
  Design { ..design, answer: design.answer.within(design.system) }
}

fn check_not_attempted(db: State, id: Str, ending: Str) {
  if db.is_attempted(id) {
    fail calls.forbidden("Someone has attempted this exercise, so it can't be {ending}.")
  }
}

fn check_ready(design: Design, refusal: Str) {
  readiness = Readiness.of(design.system, design.standard, design.answer)
  if readiness != :ready { fail calls.invalid("{refusal} {readiness.problems()[0]}") }
}
