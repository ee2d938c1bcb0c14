import tasks
import server/scenarios { TestClient, kill, start }
import ../share/system { Design }
import ./account { joined, signed_in }
import ./authoring { change_design, change_status, opened, version_of }
import ./exercises
import ./main { play }
import ./people { invited }
import ./samples
import ./state { Exercise, Status }

with scenarios

pub fn number_of(client: TestClient, id: Str) -> Int? {
  client.send(Server.exercises.one(id)).number
}

test "an exercise is numbered when trainees can first see it, so a draft leaves no gap" {
  play(() => {
    (admin, ann) = (signed_in("admin"), joined("ann"))
    draft = admin.send(Server.authoring.create(samples.diesel()))
    first = opened(admin)
    copied = admin.send(Server.authoring.duplicate(first))
    expect number_of(ann, first) == 1 and number_of(admin, first) == 1
    expect number_of(admin, draft) is none and number_of(admin, copied) is none

    change_status(admin, copied, each(:open, :closed))
    change_status(admin, draft, :open)
    expect number_of(ann, copied) == 2 and number_of(ann, draft) == 3
  })
}

test "an exercise that isn't ready to be opened uses up no number" {
  play(() => {
    admin = signed_in("admin")
    empty = admin.send(Server.authoring.create(Design { title: "Empty" }))
    expect change_status(admin, empty, :open) fails e and e.kind is :invalid
    expect number_of(admin, empty) is none and number_of(admin, opened(admin)) == 1
  })
}

test "an exercise keeps its number as a draft, and nobody gets it once it's deleted" {
  play(() => {
    admin = signed_in("admin")
    id = opened(admin)
    change_status(admin, id, :draft)
    change_design(admin, id, it => { it.title = "Renamed" })
    last = opened(admin)
    expect number_of(admin, id) == 1 and number_of(admin, last) == 2
    change_status(admin, id, :open)
    expect number_of(admin, id) == 1

    for it in [id, last] { admin.send(Server.authoring.delete(version_of(admin, it))) }
    kill()
    start([])
    expect number_of(admin, opened(admin)) == 3
  })
}

test "exercises that instructors open at the same time get different numbers" {
  play(() => {
    staff = [signed_in("admin"), invited("ines", :instructor).0, invited("ivan", :instructor).0]
    ids = staff.map(it => it.send(Server.authoring.create(samples.cooling_water())))
    calls = ids.map(id => Server.authoring.set_status(version_of(staff[0], id), :open))
    _ = simulate(only: [], () => tasks.map_index(3, i => staff[i].post_call(calls[i])))
    expect ids.filter_map(id => number_of(staff[0], id)).sorted() == [1, 2, 3]
  })
}

test "earlier exercises are numbered oldest first, and a draft among them leaves no gap" {
  var db = State {}
  for (id, status) in [("d", Status.open), ("a", :draft), ("c", :draft), ("b", :closed)] {
    db.exercises.insert(id, Exercise { design: samples.cooling_water(), status })
  }

  for _ in 0..each(1, 2) { number_earlier_exercises(edit db) }
  expect ["a", "b", "c", "d"].map(id => db.numbers.get(id)) == [none, some(1), none, some(2)]
}
