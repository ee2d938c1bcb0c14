// The comments under an attempt.
import avatar { Avatar }
import widgets/dialog
import widgets/relative_time { RelativeTime }
import ../../src/attempts { AttemptId }
import ../../src/comments { Comment }

pub view CommentList(attempt: AttemptId, comments: List<Comment>, is_instructor: Bool) {
  <section id="comments" class="comments">
    <h2>"Instructor's comments"</h2>
    if comments.is_empty() and not is_instructor { <p class="muted">"There are none yet."</p> }
    <ul tabindex="-1">
      for comment in comments {
        <CommentRow attempt={attempt} comment={comment} is_instructor={is_instructor}/>
      }
    </ul>
    if is_instructor { <CommentForm attempt={attempt}/> }
  </section>
}

view CommentRow(attempt: AttemptId, comment: Comment, is_instructor: Bool) {
  // This stays true once the comment is marked as read, so that the trainee can see what's new.
  var is_new = not is_instructor and not comment.is_read

  task mark_read {
    run while @is_new

    await Server.comments.mark_read(attempt, comment.id)
  }

  action delete() {
    skip if running

    if await dialog.confirm("Delete this comment?", accept: "Delete", is_destructive: true) {
      await Server.comments.delete(attempt, comment.id)
    }
  }

  <li class="card comment">
    <Avatar name={comment.author}/>
    <div>
      <div class="row">
        <b>{comment.author}</b>
        <RelativeTime class="muted" at={comment.written} is_past={true}/>
        if @is_new { <span class="badge primary">"New"</span> }
        if is_instructor {
          <span class="badge">
            if comment.is_read { "Read" } else { "Not read yet" }
          </span>
        }
        if comment.may_delete {
          <button class="ghost small end" aria-label="Delete comment" on.click={delete()}>
            "Delete"
          </button>
        }
      </div>
      <p class="written">{comment.text}</p>
    </div>
  </li>
}

view CommentForm(attempt: AttemptId) {
  <form
    key={1}
    on.submit={
      await Server.comments.add(attempt, form)
      form.reset()
    }
  >
    <div>
      <textarea
        name="text"
        aria-label="Your comment"
        placeholder="Write a comment. Only this trainee and the instructors will see it."
        required
      ></textarea>
    </div>
    <footer><button class="primary">"Add comment"</button></footer>
  </form>
}
