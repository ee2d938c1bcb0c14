import tasks
import test_tabs { BrowserTab, css }
import server/scenarios { TestClient, becomes_true }
import ../share/system { Design, Title }
import ./authoring
import ./exercises
import ./main { play }
import ./progress
import ./samples
import ./state { Exercise, Status }
import ./testing/clients {
  attempted, change_design, change_status, delete_exercise, drafted, invited, opened, restart,
  signed_in, version_of,
}
import ./testing/screens { card_titles }

with scenarios

fn number_of(client: TestClient, id: Str) -> Int? { client.send(Server.exercises.one(id)).number }

test "an exercise is numbered when trainees can first see it, so a draft leaves no gap" {
  play(() => {
    (admin, ann) = (signed_in("admin"), invited("ann"))
    draft = drafted(admin, samples.diesel())
    first = opened(admin)
    copied = admin.send(Server.authoring.duplicate(first))
    expect number_of(ann, first) == 1 and number_of(admin, first) == 1
    expect number_of(admin, draft) is none and number_of(admin, copied) is none

    change_status(admin, copied, each(:open, :closed))
    change_status(admin, draft, :open)
    expect number_of(ann, copied) == 2 and number_of(ann, draft) == 3
  })
}

test "an exercise that isn't ready to be opened uses up no number" {
  play(() => {
    admin = signed_in("admin")
    empty = drafted(admin, Design { title: "Empty" })
    expect change_status(admin, empty, :open) fails e and e.kind is :invalid
    expect number_of(admin, empty) is none and number_of(admin, opened(admin)) == 1
  })
}

test "an exercise keeps its number as a draft, and nobody gets it once it's deleted" {
  play(() => {
    admin = signed_in("admin")
    id = opened(admin)
    change_status(admin, id, :draft)
    change_design(admin, id, it => { it.title = "Renamed" })
    last = opened(admin)
    expect number_of(admin, id) == 1 and number_of(admin, last) == 2
    change_status(admin, id, :open)
    expect number_of(admin, id) == 1

    for it in [id, last] { delete_exercise(admin, it) }
    restart()
    expect number_of(admin, opened(admin)) == 3
  })
}

test "exercises that instructors open at the same time get different numbers" {
  play(() => {
    staff = [signed_in("admin"), invited("ines", :instructor), invited("ivan", :instructor)]
    ids = staff.map(it => drafted(it))
    calls = ids.map(id => Server.authoring.set_status(version_of(staff[0], id), :open))
    _ = simulate(only: [], () => tasks.map_index(3, i => staff[i].post_call(calls[i])))
    expect ids.filter_map(id => number_of(staff[0], id)).sorted() == [1, 2, 3]
  })
}

test "earlier exercises are numbered oldest first, and a draft among them leaves no gap" {
  var db = State {}
  for (id, status) in [("d", Status.open), ("a", :draft), ("c", :draft), ("b", :closed)] {
    db.exercises.insert(id, Exercise { design: samples.cooling_water(), status })
  }

  for _ in 0..each(1, 2) { number_earlier_exercises(edit db) }
  expect ["a", "b", "c", "d"].map(id => db.numbers.get(id)) == [none, some(1), none, some(2)]
}

fn heading(tab: BrowserTab) -> Text { tab.texts(css("h1"))[0] }

fn exercises_listed(tab: BrowserTab) -> List<Text> { tab.texts(css(".attempts td:first-child")) }

const sample_names: List<Text> = [
  "1. Cooling water booster",
  "2. Firewater ring main",
  "3. Diesel transfer",
  "4. Export line",
]

test "a class follows its exercises by number, through copies, edits, deletions and restarts"
    with test_tabs {
  set_time_limit(120s)
  play(() => {
    (admin, ann) = (signed_in("admin"), invited("ann"))
    ids = open_the_samples(admin, ann)
    attempt_the_export_line(admin, ann)
    fifth = copy_under_the_same_title(admin, ann, ids[3])

    long_title = "x".repeat(80)
    change_design(admin, ids[2], it => { it.title = Title.of(long_title) else panic("it fits") })
    for status in [Status.closed, Status.open] { change_status(admin, ids[2], status) }
    restart()
    first_four: List<Text> = [sample_names[0], sample_names[1], "3. {long_title}", sample_names[3]]
    expect card_titles(ann) == first_four + ["5. Export line"]
      and card_titles(admin) == card_titles(ann)

    delete_exercise(admin, fifth)
    restart()
    _ = opened_copy(admin, ids[3])
    expect card_titles(ann) == first_four + ["6. Export line (copy)"]
      and card_titles(admin) == card_titles(ann)

    copies = List.filled_by(4, _ => opened_copy(admin, ids[3]))
    expect admin.open_tab("/class").texts(css("th"))[2..]
      == first_four + [6, 7, 8, 9, 10].map(number => "{number}. Export line (copy)")
    for id in [copies[3], ids[1]] { _ = attempted(ann, id, []) }
    tab = ann.open_tab("/attempts")
    tab.click("Exercise")
    expect exercises_listed(tab)
      == ["2. Firewater ring main", "4. Export line", "10. Export line (copy)"]
  })
}

// Returns their ids.
fn open_the_samples(admin: TestClient, ann: TestClient) -> List<Text> {
  desk = admin.open_tab("/")
  desk.click("Add samples")
  for i, title in desk.texts(css(".exercise-card h2")) {
    desk.click(title)
    desk.click("Open to trainees")
    expect heading(desk) == sample_names[i]
    desk.visit("/")
  }

  expect card_titles(admin) == sample_names and card_titles(ann) == sample_names
  tab = ann.open_tab("/")
  tab.click("2. Firewater ring main")
  expect tab.is_disabled("V7 D – Jockey pump · Stuck open")
  admin.send(Server.progress.cards()).map(it => it.exercise.version.id)
}

fn attempt_the_export_line(admin: TestClient, ann: TestClient) {
  tab = ann.open_tab("/")
  tab.click("4. Export line")
  expect heading(tab) == "4. Export line" and tab.title() == "4. Export line"
  tab.click("Submit plan")
  expect tab.texts(css(".back-link")) == ["4. Export line"]
    and tab.title() == "4. Export line, attempt 1"
  tab.click("My attempts")
  expect exercises_listed(tab) == ["4. Export line"]

  desk = admin.open_tab("/class")
  expect desk.texts(css("th"))[2..] == sample_names
  desk.click("ann")
  expect exercises_listed(desk) == ["4. Export line"]
}

// Returns the copy's id.
fn copy_under_the_same_title(admin: TestClient, ann: TestClient, original: Str) -> Text {
  desk = admin.open_tab("/exercises/{original}")
  desk.click("Make a copy")
  expect heading(desk) == "Export line (copy)"
  desk.click("Edit")
  desk.type("Title", "Export line")
  desk.click("Save")
  desk.click("Open to trainees")
  expect heading(desk) == "5. Export line"
  desk.click("Delete")
  expect desk.is_visible("Delete “5. Export line”?")
  desk.click("Cancel")
  desk.click("Edit")
  expect desk.value("Title") == "Export line"
    and desk.texts(css(".back-link")) == ["5. Export line"]
  expect exercises_listed(ann.open_tab("/attempts")) == ["4. Export line"]
  admin.send(Server.progress.cards())[4].exercise.version.id
}

fn opened_copy(instructor: TestClient, original: Str) -> Text {
  id = instructor.send(Server.authoring.duplicate(original))
  change_status(instructor, id, :open)
  id
}

test "lists go by number, and not by age or title, and drafts that have none come last"
    with test_tabs {
  play(() => {
    (admin, ann) = (signed_in("admin"), invited("ann"))
    titles: List<Title> = ["Old draft", "0", "9 bar", "New draft", "Zulu"]
    ids = titles.map(title => drafted(admin, Design { ..samples.cooling_water(), title }))

    for i in [4, 2, 1] { change_status(admin, ids[i], :open) }
    for i in [2, 4, 1] { _ = attempted(ann, ids[i], [2]) }

    in_order: List<Text> = ["1. Zulu", "2. 9 bar", "3. 0"]
    expect card_titles(ann) == in_order
      and card_titles(admin) == in_order + ["Old draft", "New draft"]
    desk = admin.open_tab("/class")
    expect desk.texts(css("th"))[2..] == in_order
    desk.click("ann")
    desk.click("Exercise")
    expect exercises_listed(desk) == in_order
  })
}

test "a column that comes back to a class table on the screen takes its place by number"
    with test_tabs {
  play(() => {
    (admin, _) = (signed_in("admin"), invited("ann"))
    (first, _) = (opened(admin), opened(admin, samples.firewater()))
    change_status(admin, first, :draft)
    desk = admin.open_tab("/class")
    expect desk.texts(css("th"))[2..] == ["2. Firewater ring main"]
    change_status(admin, first, :open)
    expect becomes_true(15s, () => desk.texts(css("th"))[2..] == sample_names[..2])
  })
}
