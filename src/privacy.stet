// Proves that nothing that a trainee asks for depends on anyone else's attempts or comments, on a
// draft, or on anything about an instructor's answer but which equipment it keeps supplied. Each
// function makes one call on two States that look alike to the trainee, and compares the answers.
// Nothing runs this code. Add a function for each export that reads those tables and doesn't take
// `Staff`.
import calls { Seen }
import server/backend { Tx, User }
import ../share/marking { is_supplied }
import ../share/supply { is_kept }
import ../share/system { Design }
import ./access { attempt_entries, comment_entries, exercise_entries }
import ./attempts { AttemptId, Reasoning, Ticks }
import ./comments
import ./exercises { Version }
import ./progress
import ./roles { Role }
import ./state { Attempt, AttemptKey, CommentKey, Exercise, State }

// The two may differ in any number of drafts, and of other people's attempts and comments, and in
// their answers. A published exercise's number is no secret, and `State.rules` gives none to a
// draft. This doesn't ask access.stet who may see what, or a mistake there would change the rule
// too.
spec fn look_alike(a: State, b: State, user: User) -> Bool {
  user.role < Role.instructor.rank()
    and a.is_valid()
    and b.is_valid()
    and identical(a.names, b.names)
    and (every id: Text {
      differ_only_in_answer(a.exercises.row(id), b.exercises.row(id))
    })
    and (every id: Text {
      if a.published(id) is not none { a.numbers.row(id) == b.numbers.row(id) }
    })
    and (every key: AttemptKey {
      if key.1 == user.id { identical(a.attempts.row(key), b.attempts.row(key)) }
    })
    and (every key: CommentKey {
      if key.1 == user.id { identical(a.comments.row(key), b.comments.row(key)) }
    })
}

// To a trainee, a draft is the same as no exercise.
spec fn differ_only_in_answer(a: Exercise?, b: Exercise?) -> Bool {
  if (a is none or a?.status == :draft) and (b is none or b?.status == :draft) { return true }
  x = a else return false
  y = b else return false
  system = x.design.system
  identical(x, Exercise { ..y, design: Design { ..y.design, answer: x.design.answer } })
    and (x.design.standard == :single_block or every it in system.junctions {
      if it.kind is :essential | :equipment {
        is_supplied(system, x.design.answer.shut_valves(system), it.id)
          == is_supplied(system, y.design.answer.shut_valves(system), it.id)
      }
    })
}

// A refusal can give a secret away too.
type Answer<T, E> = replied(T) | refused(E)

fn answer<T, E>(call: fn() -> T fails E) -> Answer<T, E> {
  :replied(call() catch failure { return :refused(failure) })
}

// ## Queries

pub fn same_exercise(a: State, b: State, user: User, id: Text) -> ProofOnly<Bool> fails nothing {
  proved require look_alike(a, b, user)
  claim result

  proof if a.published(id) is some(x) and b.published(id) is some(y) {
    exercises_agree(a, b, user, id, x, y)
  }

  from_a = answer(() => exercises.one(user, a, id))
  from_b = answer(() => exercises.one(user, b, id))
  proof_only(identical(from_a, from_b))
}

pub fn same_attempt(a: State, b: State, user: User, id: AttemptId) -> ProofOnly<Bool>
    fails nothing {
  proved require look_alike(a, b, user)
  claim result

  proof walks_agree(a, b, user)
  from_a = answer(() => attempts.one(user, a, id))
  from_b = answer(() => attempts.one(user, b, id))
  proof_only(identical(from_a, from_b))
}

pub fn same_attempts(a: State, b: State, user: User, id: Text) -> ProofOnly<Bool> fails nothing {
  proved require look_alike(a, b, user)
  claim result

  proof walks_agree(a, b, user)
  rows = access.attempts_at(a, user, id)
  proof lists_agree(a, b, user, rows)
  from_a = answer(() => attempts.at_exercise(user, a, id))
  from_b = answer(() => attempts.at_exercise(user, b, id))
  proof_only(identical(from_a, from_b))
}

pub fn same_history(a: State, b: State, user: User, id: Text?) -> ProofOnly<Bool> fails nothing {
  proved require look_alike(a, b, user)
  claim result

  proof walks_agree(a, b, user)
  spec ids = exercise_entries(a, user).map(it => it.0)
  proof flat_map_same(
    ids,
    it => attempt_entries(a, it, user.id),
    ids,
    it => attempt_entries(b, it, user.id),
  )
  (rows, rows_in_b) =
    (access.all_attempts_by(a, user, user.id), access.all_attempts_by(b, user, user.id))
  prove identical(rows, rows_in_b)
  proof lists_agree(a, b, user, rows)
  from_a = answer(() => attempts.history(user, a, id))
  from_b = answer(() => attempts.history(user, b, id))
  proof_only(identical(from_a, from_b))
}

pub fn same_comments(a: State, b: State, user: User, id: AttemptId) -> ProofOnly<Bool>
    fails nothing {
  proved require look_alike(a, b, user)
  claim result

  proof walks_agree(a, b, user)
  from_a = answer(() => comments.list(user, a, id))
  from_b = answer(() => comments.list(user, b, id))
  proof_only(identical(from_a, from_b))
}

pub fn same_tally(a: State, b: State, user: User, id: Text) -> ProofOnly<Bool> fails nothing {
  proved require look_alike(a, b, user)
  claim result

  proof tallies_agree(a, b, user, id)
  from_a = answer(() => progress.at_exercise(user, a, id))
  from_b = answer(() => progress.at_exercise(user, b, id))
  proof_only(identical(from_a, from_b))
}

pub fn same_cards(a: State, b: State, user: User) -> ProofOnly<Bool> fails nothing {
  proved require look_alike(a, b, user)
  claim result

  proof walks_agree(a, b, user)
  prove every id: Text {
    if progress.tally_of(a, user, id) returns x {
      if progress.tally_of(b, user, id) returns y { identical(x, y) }
    }
  } by {
    tallies_agree(a, b, user, id)
  }

  spec (in_a, in_b) = (exercise_entries(a, user), exercise_entries(b, user))
  prove in_a.size == in_b.size
  prove every i, (id, saved) in in_a {
    in_b[i].0 == id
      and if exercises.Exercise.of(a, user, id, saved) returns x {
        if exercises.Exercise.of(b, user, id, in_b[i].1) returns y { identical(x, y) }
      }
  } by {
    exercises_agree(a, b, user, id, saved, in_b[i].1)
  }

  from_a = answer(() => progress.cards(user, a))
  from_b = answer(() => progress.cards(user, b))
  proof_only(identical(from_a, from_b))
}

// ## Mutations
// These also leave the two States looking alike, so no later call can tell them apart either.

pub fn same_submit(
  edit a: State,
  edit b: State,
  user: User,
  edit tx: Tx,
  seen: Seen<Version>,
  closed: Ticks,
  reasoning: Reasoning,
  bleeds: Ticks,
) -> ProofOnly<Bool> fails nothing {
  proved require look_alike(a, b, user) and tx.user_id == user.id
  claim result
  claim look_alike(a, b, user)

  // The new attempt's number counts these.
  earlier_in_a = a.attempts.keys_in(:under((seen.value.id, user.id)))
  earlier_in_b = b.attempts.keys_in(:under((seen.value.id, user.id)))
  proof same_members_sorted(earlier_in_a, earlier_in_b, (x, y) => x < y)

  from_a =
    answer(() => attempts.submit(user, edit a, edit tx, seen, closed, reasoning, bleeds: bleeds))
  from_b =
    answer(() => attempts.submit(user, edit b, edit tx, seen, closed, reasoning, bleeds: bleeds))
  proof_only(identical(from_a, from_b))
}

pub fn same_mark_read(
  edit a: State,
  edit b: State,
  user: User,
  edit tx: Tx,
  attempt: AttemptId,
  id: Text,
) -> ProofOnly<Bool> fails nothing {
  proved require look_alike(a, b, user) and tx.user_id == user.id
  claim result
  claim look_alike(a, b, user)

  from_a = answer(() => comments.mark_read(user, edit a, edit tx, attempt, id))
  from_b = answer(() => comments.mark_read(user, edit b, edit tx, attempt, id))
  proof_only(identical(from_a, from_b))
}

pub fn same_delete(
  edit a: State,
  edit b: State,
  user: User,
  edit tx: Tx,
  attempt: AttemptId,
  id: Text,
) -> ProofOnly<Bool> fails nothing {
  proved require look_alike(a, b, user) and tx.user_id == user.id
  claim result
  claim look_alike(a, b, user)

  from_a = answer(() => comments.delete(user, edit a, edit tx, attempt, id))
  from_b = answer(() => comments.delete(user, edit b, edit tx, attempt, id))
  proof_only(identical(from_a, from_b))
}

// ## Lemmas

proof fn walks_agree(a: State, b: State, user: User) {
  require look_alike(a, b, user)
  claim identical(
    exercise_entries(a, user).map(it => it.0),
    exercise_entries(b, user).map(it => it.0),
  )
  claim every id: Text {
    identical(attempt_entries(a, id, user.id), attempt_entries(b, id, user.id))
  } by {
    attempts_agree(a, b, user, id)
  }

  claim every key: AttemptKey {
    if key.1 == user.id { identical(comment_entries(a, key), comment_entries(b, key)) }
  } by {
    comments_agree(a, b, user, key)
  }

  (in_a, in_b) = (exercise_entries(a, user), exercise_entries(b, user))
  prove every x in in_a {
    any y in in_b { x.0 == y.0 }
  } by {
    prove b.exercises.row(x.0) is some(saved) and saved.status != :draft
  }

  prove every y in in_b {
    any x in in_a { x.0 == y.0 }
  } by {
    prove a.exercises.row(y.0) is some(saved) and saved.status != :draft
  }

  same_members_sorted(in_a.map(it => it.0), in_b.map(it => it.0), (x, y) => x < y)
}

proof fn exercises_agree(a: State, b: State, user: User, id: Str, x: Exercise, y: Exercise) {
  require user.role < Role.instructor.rank() and x.status != :draft and differ_only_in_answer(x, y)
  require a.numbers.row(id) == b.numbers.row(id)
  claim if exercises.Exercise.of(a, user, id, x) returns from_x {
    if exercises.Exercise.of(b, user, id, y) returns from_y { identical(from_x, from_y) }
  }

  junctions = x.design.system.junctions
  prove every it in junctions { is_kept(x.design, it) == is_kept(y.design, it) }
  prove identical(
    junctions.filter(it => is_kept(x.design, it)),
    junctions.filter(it => is_kept(y.design, it)),
  )
}

proof fn attempts_agree(a: State, b: State, user: User, id: Str) {
  require look_alike(a, b, user)
  claim identical(attempt_entries(a, id, user.id), attempt_entries(b, id, user.id))

  access.same_rows(
    attempt_entries(a, id, user.id),
    attempt_entries(b, id, user.id),
    (x, y) => x < y,
  )
}

proof fn comments_agree(a: State, b: State, user: User, key: AttemptKey) {
  require look_alike(a, b, user) and key.1 == user.id
  claim identical(comment_entries(a, key), comment_entries(b, key))

  access.same_rows(comment_entries(a, key), comment_entries(b, key), (x, y) => x < y)
}

proof fn lists_agree(a: State, b: State, user: User, rows: [(AttemptKey, Attempt)]) {
  require look_alike(a, b, user)
  require every (key, _) in rows { key.1 == user.id and a.attempts.row(key) is not none }
  claim if attempts.newest_first(a, user, rows) returns x {
    if attempts.newest_first(b, user, rows) returns y { identical(x, y) }
  }

  prove every (key, saved) in rows {
    if attempts.shown(a, user, key, saved) returns x {
      if attempts.shown(b, user, key, saved) returns y { identical(x, y) }
    }
  } by {
    comments_agree(a, b, user, key)
  }
}

proof fn tallies_agree(a: State, b: State, user: User, id: Str) {
  require look_alike(a, b, user)
  claim if progress.tally_of(a, user, id) returns x {
    if progress.tally_of(b, user, id) returns y { identical(x, y) }
  }

  walks_agree(a, b, user)
}
