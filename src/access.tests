import server/access_test { Customer }
import server/scenarios
import ../share/verdict
import ./helpers { id_of, invited, joined, open_applications, say, signed_in }
import ./history
import ./main { play }
import ./people

// This fails if a user can see or change what's another's, or use what's only for staff. It finds
// each export by itself. What the app is meant to share is listed here, and
// privacy.tests checks that those routes give away no secret.
test "each route keeps users apart" with scenarios {
  set_time_limit(5m)
  access_test.run(play_when_open, set_up_users, [
    :shared("/_calls/account/join"),
    :shared("/_calls/reset/*"),
    :shared("/_calls/editions/current"),
  ])
}

// List what a lower role may use after `except`, so that a route that's added later is refused too.
const only_for_bursars = """
  /_calls/people/* /_calls/draft/* /_calls/publishing/* /_calls/decisions/reopen
  except /_calls/people/list /_calls/people/invite /_calls/people/withdraw
  """

fn play_when_open(scene: fn()) {
  play(() => {
    _ = open_applications()
    scene()
  })
}

// This is called for each of two users, on one server. If the test can't make an export work, it
// prints a line to add here, and a release waits for that.
fn set_up_users(name: Str) -> Customer {
  (user, signed_out, bursar) = (joined(name), joined("old-{name}"), signed_in("bursar"))
  for answer in verdict.Answer.all { say(user, "Enrolled?", answer) }
  user.send(Server.history.write("A message from {name}"))
  expect signed_out.post("/_calls/sign_out", "").status() == 204
  (clerk, leaver) = (invited("clerk-{name}", :clerk), invited("left-{name}", :clerk))
  leaver_id = id_of(bursar, "left-{name}")
  Customer {
    people: [user],
    staff: [copy bursar, copy clerk],  // They may see every user's data.
    staff_only: [
      "/_calls/people/*", "/_calls/draft/*", "/_calls/publishing/*", "/_calls/decisions/*",
      "/_calls/queue/*", "/decisions.csv", "/_calls/history/mark_read", "/_calls/history/reply",
      "/_calls/checks/*",
    ],
    refused: [(signed_out, "/_calls/account/me"), (clerk, only_for_bursars)],
    leavers: [(leaver, bursar.new_call(Server.people.set_disabled(leaver_id, true)))],
  }
}
