// What people do in a scene by calling the server. `Server.FILE.NAME(…)` makes the call that the
// page would. A client's `send` sends it and returns the result, or fails as it would on the page,
// and `post_call` returns the whole reply.
import calls { Edit, Seen }
import server/scenarios {
  Checkpoint, TestClient, anonymous, as_user, becomes_true, checkpoint, kill, last_as_reply, start,
}
import ../../share/system { Design }
import ../account
import ../attempts { AttemptId }
import ../authoring
import ../exercises { Status, Version }
import ../people
import ../reset
import ../roles { Role }
import ../samples

pub fn restart() {
  kill()
  start([])
}

// ## People

// The settings in `play` add an admin, who is `signed_in("admin")`.
pub fn signed_in(name: Str) -> TestClient {
  signing_in = Server.account.sign_in("{name}@example.com", "a-password")
  as_user(name).with_login(anonymous().post_call(signing_in))
}

// Returns someone who has accepted the admin's invitation. `name` begins their address, and is also
// what they're `called` unless that's given.
pub fn invited(name: Str, role: Role = :trainee, called: Str? = none) -> TestClient {
  (admin, since) = (signed_in("admin"), checkpoint())
  admin.send(Server.people.invite(called else name, "{name}@example.com", role))
  signed_in_by_link(name, since)
}

// The same, with their account's id.
pub fn invited_with_id(
  name: Str,
  role: Role = :trainee,
  called: Str? = none,
) -> (TestClient, Text) {
  client = invited(name, role, called)
  (client, id_of(signed_in("admin"), name))
}

// Returns Ines and Omar.
pub fn instructors() -> (TestClient, TestClient) {
  (invited("ines", :instructor), invited("omar", :instructor))
}

// Chooses a password by the link that has been mailed to them, and signs in with it.
pub fn signed_in_by_link(name: Str, since: Checkpoint) -> TestClient {
  anonymous().send(Server.reset.set_password(mailed_code(name, since), "a-password"))
  signed_in(name)
}

// Returns the code at the end of the link in the newest mail to them.
pub fn mailed_code(name: Str, since: Checkpoint) -> Text {
  to_them: Text = "MAIL {name.lower_ascii()}@example.com"
  expect becomes_true(20s, () => not since.outgoing_calls(to_them).is_empty())
  link = copy last_as_reply(since.outgoing_calls(to_them)).body.lines()[0]
  Text(link.cut('#').1 else panic("the mail begins with a link"))
}

pub fn id_of(staff: TestClient, name: Str) -> Text {
  everyone = staff.send(Server.people.list())
  copy (everyone.first_where(it => it.email == "{name}@example.com") else panic("not listed")).id
}

// ## Exercises

// Adds a draft, and returns its id.
pub fn drafted(instructor: TestClient, design: Design = samples.cooling_water()) -> Text {
  instructor.send(Server.authoring.create(design))
}

// Adds an exercise, opens it to trainees and returns its id.
pub fn opened(instructor: TestClient, design: Design = samples.cooling_water()) -> Text {
  id = drafted(instructor, design)
  change_status(instructor, id, :open)
  id
}

pub fn saved_design(client: TestClient, id: Str) -> Design {
  client.send(Server.exercises.one(id)).design
}

pub fn version_of(client: TestClient, id: Str) -> Seen<Version> {
  Seen.of(client.send(Server.exercises.one(id)).version)
}

pub fn change_status(instructor: TestClient, id: Str, status: Status) {
  instructor.send(Server.authoring.set_status(version_of(instructor, id), status))
}

pub fn change_design(instructor: TestClient, id: Str, make_edit: fn(edit Design)) {
  saved = saved_design(instructor, id)
  var design = copy saved
  make_edit(edit design)
  _ = instructor.send(Server.authoring.save(id, Edit.of(saved, design)))
}

pub fn delete_exercise(instructor: TestClient, id: Str) {
  instructor.send(Server.authoring.delete(version_of(instructor, id)))
}

// ## Attempts

// In the samples, a valve's id is the number in its tag.
pub fn attempted(
  trainee: TestClient,
  exercise_id: Str,
  closed: List<Int>,
  bleeds: List<Int> = [],
) -> AttemptId {
  trainee.send(Server.attempts.submit(version_of(trainee, exercise_id), closed, "", bleeds))
}

// The ids of the Export line's bleeds.
pub const bl1 = 11
pub const bl2 = 12
pub const bl3 = 13
pub const all_bleeds: List<Int> = [bl1, bl2, bl3]
