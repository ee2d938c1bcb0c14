// A table of attempts, in which each row leads to its marked plan.
import fields
import extra/data_table { Column, FilterOption }
import widgets/relative_time { RelativeTime }
import ../../share/marking { Outcome }
import ../../src/attempts { Attempt, AttemptId }
import ./attempt_screen { address_of }
import ./badges { OutcomeBadge }
import ./titles { numbered }

data Row {
  id: AttemptId,
  trainee: Text,
  email: Text?,
  exercise: Text,  // The table sorts its number as a number, so 10 comes after 9.
  standard: Text,
  number: Int,
  outcome: Outcome,
  valves: Int,
  bleeds: Int?,  // none under single block
  submitted: Moment,
  comments: Int,
  unread: Int,
}

Row is fields.Fields

fn Row.of(attempt: Attempt, email: Text?) -> Row {
  Row {
    id: attempt.id,
    trainee: attempt.trainee_name,
    email,
    exercise: numbered(attempt.exercise_number, attempt.exercise_title),
    standard: attempt.standard.label,
    number: attempt.id.number,
    outcome: attempt.outcome,
    valves: attempt.closed.size,
    bleeds: if attempt.standard == :double_block { attempt.bleeds.size } else { none },
    submitted: attempt.submitted,
    comments: attempt.comment_count,
    unread: attempt.unread_count,
  }
}

// What tells the rows apart, and so goes in the first column.
pub type Heading = number | trainee | exercise

fn columns(by: Heading, has_bleeds: Bool) -> List<Column> {
  results = Outcome.all.map(it => FilterOption { value: it.name, label: it.label })
  first: List<Column> = match by {
    :number => [data_table.column("link", "Attempt", has_data: false)]
    :trainee => [
      data_table.column("trainee", "Trainee", also_shows: ["email"]),
      data_table.column("number", "Attempt"),
    ]
    :exercise => [
      data_table.column("exercise", "Exercise"),
      data_table.column("number", "Attempt"),
      data_table.column("standard", "Standard"),
    ]
  }

  bleeds: List<Column> = if has_bleeds {
    [data_table.column("bleeds", "Bleeds opened")]
  } else {
    []
  }

  first
    + [
      data_table.column("outcome", "Result", options: results),
      data_table.column("valves", "Valves closed"),
    ]
    + bleeds
    + [data_table.column("comments", "Comments"), data_table.column("submitted", "Submitted")]
}

// `emails` are by trainee, and go under their names.
pub view AttemptTable(attempts: List<Attempt>, by: Heading, emails: Map<Text, Text> = Map()) {
  live rows = attempts.map(attempt => Row.of(attempt, emails.get(attempt.id.trainee)))
  live has_bleeds = @rows.any(row => row.bleeds is not none)
  live table = data_table.table(
    @rows,
    row => "{address_of(row.id)}",
    columns(by, @has_bleeds),
    default_sort: "-submitted",
  )

  if by != :number { <data_table.Toolbar table={@table}/> }
  <data_table.Table table={@table} label="Attempts" class="attempts">
    view cell(row, field) {
      match field {
        "link" => <a class="row-link" href={address_of(row.id)}>"Attempt {row.number}"</a>
        "trainee" => {
          <a class="row-link" href={address_of(row.id)}>{row.trainee}</a>
          if row.email is some(email) { <small class="email">{email}</small> }
        }
        "exercise" => <a class="row-link" href={address_of(row.id)}>{row.exercise}</a>
        "outcome" => <OutcomeBadge outcome={row.outcome}/>
        "comments" => <CommentCount row={row}/>
        "submitted" => <RelativeTime at={row.submitted} is_past={true}/>
        else => "{@table.cell_text(row, field)}"
      }
    }
  </data_table.Table>
  if @rows.size > 25 { <data_table.Footer table={@table}/> }
}

view CommentCount(row: Row) {
  if row.unread > 0 {
    <span class="comment-count badge primary">"{row.unread} unread"</span>
  } else if row.comments > 0 {
    <span class="comment-count">"{row.comments}"</span>
  } else {
    <span class="muted">"None"</span>
  }
}
