// Instructors' comments on attempts.
import calls
import server/backend { Staff, Tx, User }
import server/private_rows { Private }
import ./access
import ./account
import ./attempts { AttemptId }
import ./state { CommentKey, State }

pub type CommentText = state.CommentText

// `is_read` says whether the trainee has seen it.
pub data Comment {
  key id: Text,
  author: Text,
  text: Text,
  written: Moment,
  is_read: Bool,
  may_delete: Bool,
}

// Gives the oldest first.
export query list(user: User, db: State, attempt: AttemptId) -> List<Comment> {
  _ = access.attempt(db, user, attempt.key())
  access.comments_on(db, user, attempt.key()).map(((id, saved)) => Comment {
    id,
    author: account.name_of(db, saved.author_id),
    text: saved.text,
    written: saved.written,
    is_read: saved.is_read,
    may_delete: access.may_delete_comment(user, saved),
  })
}

export mutation add(_: Staff, edit db: State, edit tx: Tx, attempt: AttemptId, text: CommentText) {
  if not db.attempts.has(attempt.key()) { fail calls.not_found("There's no such attempt.") }
  comment = state.Comment { author_id: tx.user_id, text, written: tx.now }
  db.comments.insert(key_of(attempt, tx.new_id()), Private(attempt.trainee, comment))
}

// A comment's words never change, so its id is enough to say what the author saw.
export mutation delete(user: User, edit db: State, edit tx: Tx, attempt: AttemptId, id: Text) {
  key = key_of(attempt, id)
  access.check_may_delete_comment(db, tx, user, key)
  db.comments.remove(key)
}

// The trainee's page calls this for each comment that it shows them. If that has been deleted
// since, there's nothing to do.
export mutation mark_read(user: User, edit db: State, edit tx: Tx, attempt: AttemptId, id: Text) {
  key = key_of(attempt, id)
  comment = access.comment_received(db, tx, user, key) else return
  db.comments.put(key, Private(attempt.trainee, state.Comment { ..comment, is_read: true }))
}

fn key_of(attempt: AttemptId, id: Str) -> CommentKey {
  (attempt.exercise, attempt.trainee, attempt.number, id)
}
