import calls { Seen }
import server/access_test { Customer }
import server/scenarios { anonymous }
import server/two_worlds
import ./account { signed_in }
import ./chasing
import ./decisions
import ./duties { Details }
import ./main { play }
import ./office { Office, hired, march }
import ./people { invited }
import ./requests
import ./request_views

// This fails if a user can see or change what's another's, or use what's only for staff. It finds
// each export by itself, so keep it when you replace the example. If the app is meant to share
// something, list that here.
test "each route keeps users apart" with scenarios {
  set_time_limit(5m)
  access_test.run(play, set_up_users, [
    :shared("/_calls/reset/*"),
    :shared("/_calls/duties/*"),
    // The calendar in these replies names colleagues. A test below covers the notes.
    :shared_reply("/_calls/calendar/* /_calls/request_views/one /_calls/requests/preview"),
  ])
}

// The test above lets a `:shared` route send anything. This one plays a scene twice, changing only
// a secret, and fails if any route then sends an outsider something different. Copy it for each
// thing that your app hides, such as a private title or a bid.
test "only a manager can tell what an employee's email address is" with scenarios {
  set_time_limit(5m)
  two_worlds.run(play, worlds => {
    (admin, (bo, _)) = (signed_in("admin"), invited("bo"))
    _ = worlds.secretly_either(
      owner: admin,
      outsiders: [bo, anonymous()],
      () => admin.post_call(Server.people.invite("Ann", "ann@example.com", :employee)),
      () => admin.post_call(Server.people.invite("Ann", "amy@example.com", :employee)),
    )
  })
}

test "a colleague can't tell what's in a request's note" with scenarios {
  set_time_limit(5m)
  two_worlds.run(play, worlds => {
    office = Office()
    ann = office.ann.client
    _ = worlds.secretly_either(
      owner: ann,
      outsiders: [office.cy.client, anonymous()],
      () => ann.post_call(Server.requests.ask(march(10), march(11), "surgery")),
      () => ann.post_call(Server.requests.ask(march(10), march(11), "skiing")),
    )
  })
}

// List what a lower role may use after `except`, so that a route that's added later is refused too.
const only_for_admins = """
  /_calls/people/* except /_calls/people/list /_calls/people/invite /_calls/people/withdraw
  /_calls/people/set_disabled
  """

// This is called for each of two users, on one server. If the test can't make an export work, it
// prints a line to add here, and a release waits for that.
fn set_up_users(name: Str) -> Customer {
  (user, signed_out, admin) = (hired(name), invited("old-{name}").0, signed_in("admin"))
  expect signed_out.post("/_calls/sign_out", "").status() == 204

  // Managers are mailed about everyone, so their addresses mustn't look like one user's.
  ((clerk, _), (leaver, leaver_id)) =
    (invited("clerk-{name[..1]}", :manager), invited("left-{name[..1]}", :manager))

  // The user agrees to stand in for a colleague, who also has a request turned down.
  (colleague, silent) = (hired("pal-{name}"), hired("mute-{name}"))
  duty = Details {
    name: "Desk of {name}",
    holder_id: colleague.id,
    trained_ids: [silent.id, user.id],
  }

  _ = admin.send(Server.duties.add(duty))
  colleague.client.send(Server.chasing.pass_over(colleague.ask(10, 10), silent.id))
  user.say(:accept)
  id = colleague.ask(11, 11)
  proposal = admin.send(Server.request_views.one(id)).proposal
  admin.send(Server.decisions.decide(Seen.of(proposal), :turn_down, "Sorry, {name}"))

  Customer {
    people: [user.client, colleague.client],
    staff: [copy admin, copy clerk],  // They may see every user's data.
    staff_only: [
      "/_calls/people/*",
      "/_calls/workdays/*",
      "/_calls/desk/*",
      "/_calls/decisions/*",
      "/_calls/absences/*",
      "/_calls/duties/* except /_calls/duties/roster",
    ],
    refused: [(signed_out, "/_calls/account/me"), (clerk, only_for_admins)],
    leavers: [(leaver, admin.new_call(Server.people.set_disabled(leaver_id, true)))],
  }
}
