// The instructors' table, with a row for each trainee and a column for each exercise.
import fields
import extra/data_table { Column }
import ../../src/trainees { Class, Standing }
import ./attempt_screen { address_of }
import ./badges { tone }
import ./layout { Shell }
import ./titles { numbered }

data Row { id: Text, name: Text, email: Text, passed: Int }

Row is fields.Fields

view ClassScreen() at "/class" in Shell {
  live class = await Server.trainees.class()

  <title>"Class"</title>
  <main class="flow">
    <header>
      <hgroup>
        <h1>"Class"</h1>
        <p>
          "Each trainee's first pass, or else their latest attempt. Choose a name to see them all."
        </p>
      </hgroup>
    </header>
    if @class.trainees.is_empty() {
      <p class="empty">"There are no trainees yet. Invite them under People."</p>
    } else {
      <ClassTable class={@class}/>
    }
  </main>
}

view ClassTable(class: Class) {
  live rows = class.trainees.map(it => Row {
    id: it.id,
    name: it.name,
    email: it.email,
    passed: it.standings.count(standing => standing.outcome == :passed),
  })

  live table = data_table.table(@rows, row => row.id, columns(class), default_sort: "name")

  <data_table.Toolbar table={@table}/>
  <data_table.Table table={@table} label="Class">
    view cell(row, field) {
      match field {
        "name" => {
          <a href="/attempts?trainee={row.id}">{row.name}</a>
          <small class="email">{row.email}</small>
        }
        "passed" => "{row.passed} of {class.exercises.size}"
        else => <StandingCell standing={standing_of(class, row.id, field)}/>
      }
    }
  </data_table.Table>
  if @rows.size > 25 { <data_table.Footer table={@table}/> }
}

// An exercise's column has its id as its field.
fn columns(class: Class) -> List<Column> {
  [
    data_table.column("name", "Trainee", also_shows: ["email"]),
    data_table.column("passed", "Passed"),
  ]
    + class.exercises.map(
      it => data_table.column(it.exercise, numbered(it.number, it.title), has_data: false)
    )
}

fn standing_of(class: Class, trainee_id: Str, exercise_id: Str) -> Standing? {
  trainee = try class.trainees.first_where(it => it.id == trainee_id)
  trainee.standings.first_where(it => it.attempt.exercise == exercise_id)
}

view StandingCell(standing: Standing?) {
  if standing is some(known) {
    <a class="badge {tone(known.outcome)}" href={address_of(known.attempt)}>
      "{known.outcome.label} · try {known.attempt.number}"
    </a>
  } else {
    <span class="muted">"Not tried"</span>
  }
}
