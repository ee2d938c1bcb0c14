// These tests break each rule in `State.rules` and `State.invariants` on purpose. The mutations
// never do, so nothing else would notice if a rule were weakened or removed.
import ../share/plans { Plan }
import ./samples

// Ines and Ivan are instructors, and everyone else is a trainee.
fn role_of(user_id: Str) -> Role {
  if user_id is "ines" | "ivan" { :instructor } else { :trainee }
}

fn sample_state() -> State {
  var sample = State {}
  sample.exercises.insert("draft", Exercise { design: Design { title: "Unfinished" } })
  for id in ["open", "tried"] { sample.exercises.insert(id, cooling(:open)) }
  sample.exercises.insert("closed", cooling(:closed))
  sample.exercises.insert("stuck", Exercise { design: samples.firewater(), status: :open })
  sample.exercises.insert("bleeds", Exercise { design: samples.export_line(), status: :open })
  for i, id in ["open", "tried", "closed", "stuck", "bleeds"] { sample.numbers.insert(id, i + 1) }
  sample.attempts.insert(("tried", "ann", 1), attempt_by("ann"))
  sample.comments.insert(("tried", "ann", 1, "a"), comment_by("ines"))
  sample
}

fn comment_by(
  author_id: Str,
  owner: Str = "ann",
  text: CommentText = "Good",
  is_read: Bool = false,
) -> Private<Comment> {
  Private(owner, Comment { author_id, text, written: Moment.epoch(), is_read })
}

fn cooling(status: Status) -> Exercise { Exercise { design: samples.cooling_water(), status } }

// It can take the place of any exercise in `sample_state`.
fn revised(design: Design, status: Status) -> Exercise { Exercise { design, status, revision: 2 } }

// The plan is one that passes.
fn attempt_by(
  owner: Str,
  outcome: Outcome = :passed,
  closed: List<Int> = [2, 3],
  bleeds: List<Int> = [],
) -> Private<Attempt> {
  Private(owner, Attempt { closed, bleeds, reasoning: "", outcome, submitted: Moment.epoch() })
}

// Returns the name of the rule that stops `user_id` from making this edit, or none if they may.
fn broken_rule(user_id: Str, make_edit: fn(edit State)) -> Text? {
  before = sample_state()
  var after = copy before
  var tx = saved_state.fake_tx(user_id, Moment.epoch(), role_of(user_id).rank())
  make_edit(edit after)
  saved_state.run_rules(before, after, edit tx)
  tx.broken_rule.map(error => "{error.text()}")
}

test "only an instructor can set someone else's name" {
  expect broken_rule(each("ann", "ines"), db => db.names.put("ann", "Ann")) is none
  expect broken_rule("bo", db => db.names.put("ann", "Ann"))
    == "only an instructor can set someone else's name"
}

test "only an instructor can change an exercise" {
  rule = "only an instructor can change an exercise"
  (id, other) = (each("draft", "new"), revised(Design { title: "Other" }, :draft))
  expect broken_rule("ines", db => db.exercises.put(id, other)) is none
  expect broken_rule("ann", db => db.exercises.put(id, other)) == rule
  expect broken_rule("ann", db => db.exercises.remove("draft")) == rule
}

test "trainees only see exercises that can be passed" {
  status = each(Status.open, Status.closed)
  expect broken_rule("ines", db => publish(edit db, "draft", 6, status)) is none

  expect broken_rule("ines", db => {
    _ = db.exercises.update("draft", it => { it.status = status })
  }) == "trainees only see exercises that can be passed"
}

test "nor one whose answer doesn't pass" {
  var design = samples.export_line()
  design.answer.bleeds = []
  expect broken_rule("ines", db => db.exercises.put("bleeds", revised(design, :draft))) is none
  expect broken_rule("ines", db => db.exercises.put("bleeds", revised(design, :open)))
    == "trainees only see exercises that can be passed"
}

test "an answer only works valves that can be worked" {
  answer = each(Plan { closed: [11] }, Plan { bleeds: [2] }, Plan { closed: [14] })
  design = Design { ..samples.export_line(), answer }
  expect broken_rule("ines", db => db.exercises.put("draft", revised(design, :draft)))
    == "an answer only works valves that can be worked"
}

test "an attempted exercise isn't edited, hidden or deleted" {
  rule = "an attempted exercise isn't edited, hidden or deleted"
  other = revised(samples.diesel(), :open)
  expect broken_rule("ines", db => db.exercises.put("open", other)) is none
  expect broken_rule("ines", db => db.exercises.put("tried", cooling(:closed))) is none
  expect broken_rule("ines", db => db.exercises.put("tried", other)) == rule
  expect broken_rule("ines", db => db.exercises.put("tried", cooling(:draft))) == rule
  expect broken_rule("ines", db => db.exercises.remove("tried")) == rule
}

test "a changed design has a later revision" {
  rule = "a changed design has a later revision"
  var design = samples.cooling_water()
  expect broken_rule("ines", db => db.exercises.put("open", revised(design, :closed))) is none
  expect broken_rule("ines", db => db.exercises.put("open", Exercise { design, revision: 0 }))
    == rule

  design.system.valves[6].is_stuck_open = true
  expect broken_rule("ines", db => db.exercises.put("open", revised(design, :open))) is none
  expect broken_rule("ines", db => db.exercises.put("open", Exercise {
    design,
    revision: each(0, 1),
  })) == rule
}

// The sample's numbers go up to 5.
fn publish(edit db: State, id: Str, number: Int?, status: Status = :open) {
  db.exercises.put(id, revised(samples.diesel(), status))
  if number is some(given) { db.numbers.put(id, given) }
}

test "trainees only see exercises that have numbers" {
  (id, status) = (each("draft", "new"), each(Status.open, Status.closed))
  expect broken_rule("ines", db => publish(edit db, id, 6, status)) is none
  expect broken_rule("ines", db => publish(edit db, id, none, status))
    == "trainees only see exercises that have numbers"
}

test "an exercise's number is never changed or freed" {
  rule = "an exercise's number is never changed or freed"
  expect broken_rule("ines", db => db.exercises.remove("bleeds")) is none
  expect broken_rule(each("ann", "ines"), db => db.numbers.put("bleeds", 6)) == rule
  expect broken_rule("ines", db => {
    db.exercises.remove("bleeds")
    db.numbers.remove("bleeds")
  }) == rule
}

test "a new number is the next, and doesn't go to a draft" {
  rule = "a new number is the next, and doesn't go to a draft"
  expect broken_rule("ines", db => publish(edit db, "draft", each(0, 7))) == rule
  expect broken_rule("ines", db => db.numbers.put(each("draft", "missing"), 6)) == rule
}

test "no two exercises have the same number" {
  numbers = sample_state().numbers
  expect numbers.has_conflict("draft", 5) and not numbers.has_conflict("draft", 6)
}

test "an attempt is never changed or deleted" {
  (rule, user) = ("an attempt is never changed or deleted", each("ann", "ines"))
  key: AttemptKey = ("tried", "ann", 1)
  expect broken_rule(user, db => db.attempts.remove(key)) == rule
  expect broken_rule(user, db => db.attempts.put(key, attempt_by("ann", :unsafe))) == rule
}

test "an attempt is a trainee's own, at an open exercise" {
  rule = "an attempt is a trainee's own, at an open exercise"
  expect broken_rule("bo", db => db.attempts.put(("open", "bo", 1), attempt_by("bo"))) is none
  expect broken_rule("bo", db => db.attempts.put(("open", "ann", 1), attempt_by("bo"))) == rule
  expect broken_rule("bo", db => db.attempts.put(("open", "bo", 1), attempt_by("ann"))) == rule
  expect broken_rule("ines", db => db.attempts.put(("open", "ines", 1), attempt_by("ines"))) == rule
  shut = each("draft", "closed", "missing")
  expect broken_rule("bo", db => db.attempts.put((shut, "bo", 1), attempt_by("bo"))) == rule
}

test "a trainee's attempts at an exercise are limited" {
  expect broken_rule("ann", db => try_until(edit db, 100)) is none
  expect broken_rule("ann", db => try_until(edit db, 101))
    == "a trainee's attempts at an exercise are limited"
}

fn try_until(edit db: State, last: Int) {
  for number in 2..=last {
    db.attempts.insert(("tried", "ann", number), attempt_by("ann"))
  }
}

test "a trainee's attempts are numbered with no gaps" {
  rule = "a trainee's attempts are numbered with no gaps"
  expect broken_rule("ann", db => db.attempts.put(("tried", "ann", 2), attempt_by("ann"))) is none
  expect broken_rule("bo", db => db.attempts.put(("tried", "bo", 1), attempt_by("bo"))) is none

  // The last two count on from someone else's attempt, and from one at another exercise.
  key: AttemptKey =
    each(("tried", "ann", 0), ("tried", "ann", 3), ("tried", "bo", 2), ("open", "ann", 2))
  expect broken_rule(key.1, db => db.attempts.put(key, attempt_by(key.1))) == rule
}

test "a plan only works valves and bleeds of its own system" {
  // In the firewater system, V7 is stuck open, and there are 14 valves.
  key: AttemptKey = ("stuck", "bo", 1)
  expect broken_rule("bo", db => db.attempts.put(key, attempt_by("bo", :unsafe, [8, 14]))) is none
  closed: List<Int> = each([7, 8], [8, 15])
  expect broken_rule("bo", db => db.attempts.put(key, attempt_by("bo", :unsafe, closed)))
    == "a plan only works valves and bleeds of its own system"
}

test "nor does it close a bleed, or open anything else" {
  // In the Export line, the bleeds are 11 to 13.
  key: AttemptKey = ("bleeds", "bo", 1)
  expect broken_rule("bo", db => db.attempts.put(key, attempt_by("bo", :unsafe, [10], [11])))
    is none
  (closed, bleeds): (List<Int>, List<Int>) = each(([11], []), ([], [10]))
  expect broken_rule("bo", db => db.attempts.put(key, attempt_by("bo", :unsafe, closed, bleeds)))
    == "a plan only works valves and bleeds of its own system"
}

test "an attempt is marked by its exercise's standard" {
  key: AttemptKey = ("bleeds", "bo", 1)
  expect broken_rule("bo", db => db.attempts.put(key, attempt_by("bo", :single_barrier, [3, 4])))
    is none
  expect broken_rule("bo", db => db.attempts.put(key, attempt_by("bo", :passed, [3, 4])))
    == "an attempt has the result that its plan earns"
}

test "an attempt has the result that its plan earns" {
  wrong = attempt_by("bo", each(Outcome.unsafe, Outcome.supply_lost))
  expect broken_rule("bo", db => db.attempts.put(("open", "bo", 1), wrong))
    == "an attempt has the result that its plan earns"
}

test "a comment is an instructor's own, on a real attempt" {
  rule = "a comment is an instructor's own, on a real attempt"
  key: CommentKey = ("tried", "ann", 1, "b")
  expect broken_rule("ivan", db => db.comments.put(key, comment_by("ivan"))) is none
  expect broken_rule("ann", db => db.comments.put(key, comment_by("ann"))) == rule
  expect broken_rule("ivan", db => db.comments.put(key, comment_by("ines"))) == rule
  expect broken_rule("ivan", db => db.comments.put(key, comment_by("ivan", owner: "bo"))) == rule
  expect broken_rule("ivan", db => db.comments.put(("tried", "ann", 2, "b"), comment_by("ivan")))
    == rule
}

test "nobody rewords a comment, or deletes another's" {
  rule = "nobody rewords a comment, or deletes another's"
  key: CommentKey = ("tried", "ann", 1, "a")
  expect broken_rule("ines", db => db.comments.remove(key)) is none
  expect broken_rule(each("ann", "ivan"), db => db.comments.remove(key)) == rule

  marked = comment_by("ines", is_read: true)
  expect broken_rule("ann", db => db.comments.put(key, marked)) is none
  expect broken_rule("ines", db => db.comments.put(key, marked)) == rule
  reworded = comment_by("ines", text: "Superb", is_read: true)
  expect broken_rule(each("ann", "ines"), db => db.comments.put(key, reworded)) == rule
}

// `State.rules` would refuse these edits first. So this looks at the rows as a release does when it
// starts, with nothing before them.
fn would_start_after(make_edit: fn(edit State)) -> Bool {
  var saved = sample_state()
  make_edit(edit saved)
  rules.files_rows_under_their_owners(State {}, saved)
    and rules.keeps_attempts_off_drafts(State {}, saved)
}

test "an attempt or a comment is filed under its owner" {
  expect would_start_after(db => db.attempts.put(("open", "bo", 1), attempt_by("bo")))
  expect not would_start_after(db => db.attempts.put(("open", "bo", 1), attempt_by("ann")))
  expect not would_start_after(
    db => db.comments.put(("tried", "ann", 1, "b"), comment_by("ines", owner: "bo"))
  )
}

test "an attempt's exercise is open or closed" {
  expect would_start_after(db => db.exercises.put("tried", cooling(:closed)))
  expect not would_start_after(db => db.exercises.put("tried", cooling(:draft)))
  expect not would_start_after(db => db.exercises.remove("tried"))

  var withdrawn = sample_state()
  withdrawn.exercises.remove("tried")
  expect not rules.keeps_attempts_off_drafts(sample_state(), withdrawn)
}
