// The walks over the tables that a trainee's queries make. Each claims just which rows it gives,
// which is how privacy.stet knows that no other row makes a difference.
part of access

// Unlike `exercises`, this copies no designs.
fn exercise_ids(db: State, user: User) -> List<Text> {
  claim identical(result, exercise_entries(db, user).map(it => it.0))

  ids = db.exercises.all()
    .keys()
    .filter(id => db.exercises.read(id, it => may_see(user, it)) == true)
  proof same_members_sorted(ids, exercise_entries(db, user).map(it => it.0), (x, y) => x < y)
  ids
}

fn attempt_rows(
  db: State,
  exercise_id: Str,
  trainee_id: Str,
) -> List<(AttemptKey, Private<Attempt>)> {
  claim identical(result, attempt_entries(db, exercise_id, trainee_id))

  rows = db.attempts.all().under((exercise_id, trainee_id)).to_list()
  prove every (key, row) in rows {
    key.0 == exercise_id and key.1 == trainee_id and identical(db.attempts.row(key), some(row))
  }

  prove every key: AttemptKey {
    if key.0 == exercise_id and key.1 == trainee_id and db.attempts.row(key) is not none {
      any it in rows { it.0 == key }
    }
  }

  proof same_rows(rows, attempt_entries(db, exercise_id, trainee_id), (x, y) => x < y)
  rows
}

fn all_attempt_rows(
  db: State,
  ids: [Text],
  trainee_id: Str,
) -> List<(AttemptKey, Private<Attempt>)> {
  claim identical(result, ids.flat_map(id => attempt_entries(db, id, trainee_id)))
  claim every (key, _) in result { key.1 == trainee_id and db.attempts.row(key) is not none }

  var rows = List<(AttemptKey, Private<Attempt>)>()
  for id in ids { rows.append(attempt_rows(db, id, trainee_id)) }
  rows
}

fn comment_rows(db: State, key: AttemptKey) -> List<(CommentKey, Private<Comment>)> {
  claim identical(result, comment_entries(db, key))

  rows = db.comments.all().under(key).to_list()
  prove every (it, row) in rows {
    (it.0, it.1, it.2) == key and identical(db.comments.row(it), some(row))
  }

  prove every wanted: CommentKey {
    if (wanted.0, wanted.1, wanted.2) == key and db.comments.row(wanted) is not none {
      any it in rows { it.0 == wanted }
    }
  }

  proof same_rows(rows, comment_entries(db, key), (x, y) => x < y)
  rows
}

// ## What they give

pub spec fn exercise_entries(db: State, user: User) -> List<(Text, Exercise)> {
  db.exercises.entries().filter(((_, saved)) => may_see(user, saved))
}

pub spec fn attempt_entries(
  db: State,
  exercise_id: Str,
  trainee_id: Str,
) -> List<(AttemptKey, Private<Attempt>)> {
  db.attempts.entries().filter(((key, _)) => key.0 == exercise_id and key.1 == trainee_id)
}

pub spec fn comment_entries(db: State, key: AttemptKey) -> List<(CommentKey, Private<Comment>)> {
  db.comments.entries().filter(((it, _)) => (it.0, it.1, it.2) == key)
}

// Two lists that have the same rows, in the order of their keys, are the same list.
pub proof fn same_rows<K: Exact, V: Exact>(a: [(K, V)], b: [(K, V)], before: fn(K, K) -> Bool) {
  require a.strictly_sorted((x, y) => before(x.0, y.0))
  require b.strictly_sorted((x, y) => before(x.0, y.0))
  require every x in a {
    any y in b { identical(x, y) }
  }

  require every y in b {
    any x in a { identical(x, y) }
  }

  claim identical(a, b)

  same_members_sorted(a, b, (x, y) => before(x.0, y.0))
}
