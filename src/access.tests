import server/access_test { Customer }
import server/scenarios { anonymous }
import server/two_worlds
import ./comments
import ./main { play }
import ./people
import ./samples
import ./testing/clients {
  all_bleeds, attempted, change_design, invited, invited_with_id, opened, signed_in,
}

// This fails if a user can see or change what's another's, or use what's only for staff. It finds
// each export by itself. The exercises are meant for everyone, apart from drafts, which
// privacy.tests covers.
test "each route keeps users apart" with scenarios {
  set_time_limit(5m)
  access_test.run(play, set_up_users, [
    :shared("/_calls/account/join"),
    :shared("/_calls/reset/*"),
    :shared("/_calls/exercises/one"),
    // These show the exercises too. privacy.tests checks that their figures are the user's own.
    :shared_reply("POST /_calls/progress/cards"),
    :shared_input("POST /_calls/attempts/submit", "id"),  // This is the exercise's id.
  ])
}

// The test above lets a `:shared` route send anything. This one plays a scene twice, changing only
// a secret, and fails if any route then sends an outsider something different. privacy.tests
// has more of them.
test "only staff can tell what a member's email address is" with scenarios {
  set_time_limit(5m)
  two_worlds.run(play, worlds => {
    (admin, bo) = (signed_in("admin"), invited("bo"))
    _ = worlds.secretly_either(
      owner: admin,
      outsiders: [bo, anonymous()],
      () => admin.post_call(Server.people.invite("Ann", "ann@example.com", :trainee)),
      () => admin.post_call(Server.people.invite("Ann", "amy@example.com", :trainee)),
    )
  })
}

// List what a lower role may use after `except`, so that a route that's added later is refused too.
const only_for_admins = """
  /_calls/people/* except /_calls/people/list /_calls/people/invite /_calls/people/withdraw
  /_calls/people/set_disabled
  """

// This is called for each of two users, on one server. If the test can't make an export work, it
// prints a line to add here, and a release waits for that.
fn set_up_users(name: Str) -> Customer {
  (user, signed_out, admin) = (invited(name), invited("old-{name}"), signed_in("admin"))
  expect signed_out.post("/_calls/sign_out", "").status() == 204
  (clerk, (leaver, leaver_id)) =
    (invited("clerk-{name}", :instructor), invited_with_id("left-{name}", :instructor))
  attempt = attempted(user, opened(admin), [2, 3])
  for text in ["Oops", "Well done"] { admin.send(Server.comments.add(attempt, "{text}, {name}.")) }
  admin.send(Server.comments.delete(attempt, user.send(Server.comments.list(attempt))[0].id))
  _ = attempted(user, opened(admin, samples.export_line()), [2, 3, 4, 5], all_bleeds)
  change_design(admin, opened(admin), design => { design.brief = "Edited" })
  Customer {
    people: [user],
    staff: [copy admin, copy clerk],  // They may see every user's data.
    staff_only: [
      "/_calls/people/*", "/_calls/authoring/*", "/_calls/comments/add", "/_calls/comments/delete",
      "/_calls/trainees/*",
    ],
    refused: [(signed_out, "/_calls/account/my_name"), (clerk, only_for_admins)],
    leavers: [(leaver, admin.new_call(Server.people.set_disabled(leaver_id, true)))],
  }
}
