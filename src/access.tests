import calls { Edit, Seen }
import test_tabs
import server/access_test { Customer }
import server/scenarios { TestClient, anonymous }
import server/two_worlds
import ./account { signed_in }
import ./chasing
import ./decisions
import ./duties { Details }
import ./main { play }
import ./offers
import ./office { Office, hired, march, recording }
import ./people { invited }
import ./requests
import ./request_views
import ./stand_ins

// This fails if a user can see or change what's another's, or use what's only for staff. It finds
// each export by itself, so keep it when you replace the example. If the app is meant to share
// something, list that here.
test "each route keeps users apart" with scenarios {
  set_time_limit(5m)
  access_test.run(play, set_up_users, [
    :shared("/_calls/reset/*"),
    :shared("/_calls/duties/*"),
    // The calendar in these replies names colleagues. A test below covers the notes.
    :shared_reply("/_calls/calendar/* /_calls/request_views/one /_calls/requests/preview"),
  ])
}

// The test above lets a `:shared` route send anything. This one plays a scene twice, changing only
// a secret, and fails if any route then sends an outsider something different. Copy it for each
// thing that your app hides, such as a private title or a bid.
test "only a manager can tell what an employee's email address is" with scenarios {
  set_time_limit(5m)
  two_worlds.run(play, worlds => {
    office = Office()
    (admin, id) = (office.manager, office.ann.ask(2, 3))
    _ = worlds.secretly_either(
      owner: admin,
      outsiders: outsiders(office),
      () => admin.post_call(Server.people.invite("Flo", "flo@example.com", :employee)),
      () => admin.post_call(Server.people.invite("Flo", "fay@example.com", :employee)),
    )
    pry(office, id)
  })
}

test "a colleague can't tell what's in a request's note" with scenarios {
  set_time_limit(5m)
  two_worlds.run(play, worlds => {
    office = Office()
    ann = office.ann.client
    _ = worlds.secretly_either(
      owner: ann,
      outsiders: outsiders(office),
      () => ann.post_call(Server.requests.ask(march(10), march(11), "surgery")),
      () => ann.post_call(Server.requests.ask(march(10), march(11), "skiing")),
    )
    pry(office, ann.send(Server.request_views.mine())[0].id)
  })
}

// One world has no reply, so this also fails if a colleague can tell that there was one.
test "a colleague can't tell what the manager replied" with scenarios {
  set_time_limit(5m)
  decision = each(decisions.Decision.approve, decisions.Decision.turn_down)
  two_worlds.run(play, worlds => {
    office = Office()
    (manager, id, _) = (office.manager, office.ann.ask(10, 11), office.ed.ask(12, 12))
    office.all_accept()
    seen = Seen.of(office.detail(id).proposal)
    _ = worlds.secretly_either(
      owner: office.ann.client,
      outsiders: outsiders(office),
      () => manager.post_call(Server.decisions.decide(seen, decision, "Get well soon")),
      () => manager.post_call(Server.decisions.decide(seen, decision, "")),
    )
    pry(office, id)
  })
}

test "a colleague can't tell what's in the note on an absence" with scenarios {
  set_time_limit(5m)
  two_worlds.run(play, worlds => {
    office = Office()
    (manager, ann) = (office.manager, office.ann)
    _ = worlds.secretly_either(
      owner: ann.client,
      outsiders: outsiders(office),
      () => manager.post_call(recording(ann.id, 2, 3, "Migraine")),
      () => manager.post_call(recording(ann.id, 2, 3)),
    )
    pry(office, ann.client.send(Server.request_views.mine())[0].id)
  })
}

test "a note that's being typed isn't left on the device" with scenarios, test_tabs {
  play(() => {
    office = Office()
    (address, opener, field) = each(
      (Text("/ask"), "", "Note for your manager"),
      (Text("/requests"), "Record an absence", "Note, which only they and managers see"),
      (Text("/requests/{office.ann.ask(10, 10)}"), "", "Reply to Ann"),
    )
    tab = office.manager.open_tab(address)
    if not opener.is_empty() { tab.click(opener) }
    tab.type(field, "Surgery")
    tab.reload()
    if not opener.is_empty() { tab.click(opener) }
    expect tab.value(field) == "" and not tab.screen().contains("Surgery")
  })
}

// Cy stands in for Ann, and so has the most to do with her leave.
fn outsiders(office: Office) -> List<TestClient> { [office.cy.client, anonymous()] }

// The outsiders make the calls for which two_worlds can't make up arguments, about Ann's request.
fn pry(office: Office, id: Str) {
  (detail, duty) = (office.detail(id), office.duty("Reception"))
  for client in outsiders(office) {
    for decision in decisions.Decision.all {
      _ = client.post_call(Server.decisions.decide(Seen.of(detail.proposal), decision, ""))
    }

    _ = client.post_call(Server.requests.preview(detail.summary.first, detail.summary.last))
    _ = client.post_call(Server.requests.withdraw(Seen.of(detail.standing)))
    _ = client.post_call(Server.chasing.pass_over(id, office.cy.id))
    for favor in office.cy.client.send(Server.stand_ins.mine()) {
      _ = client.post_call(Server.stand_ins.answer(Seen.of(favor), favor.dates, :decline))
    }

    _ = client.post_call(Server.offers.takers(detail.summary.first, duty.id))
    _ = client.post_call(Server.offers.make(detail.summary.first, duty.id, office.di.id))
    for offer in office.cy.client.send(Server.offers.mine()).made {
      _ = client.post_call(Server.offers.take_back(Seen.of(offer)))
    }

    for name in ["Ann", "Cy B"] {
      _ = client.post_call(Server.account.rename(Edit.of("Cy", name)))
    }

    _ = client.post_call(office.editing("Reception", it => { it.trained_ids = [] }))
    _ = client.post_call(recording(office.ann.id, 2, 3))
  }
}

// List what a lower role may use after `except`, so that a route that's added later is refused too.
const only_for_admins = """
  /_calls/people/* except /_calls/people/list /_calls/people/invite /_calls/people/withdraw
  /_calls/people/set_disabled
  """

// This is called for each of two users, on one server. If the test can't make an export work, it
// prints a line to add here, and a release waits for that.
fn set_up_users(name: Str) -> Customer {
  (user, signed_out, admin) = (hired(name), invited("old-{name}").0, signed_in("admin"))
  expect signed_out.post("/_calls/sign_out", "").status() == 204

  // Managers are mailed about everyone, so their addresses mustn't look like one user's.
  ((clerk, _), (leaver, leaver_id)) =
    (invited("clerk-{name[..1]}", :manager), invited("left-{name[..1]}", :manager))

  // The user agrees to stand in for a colleague.
  (colleague, silent) = (hired("pal-{name}"), hired("mute-{name}"))
  duty = Details {
    name: "Desk of {name}",
    holder_id: colleague.id,
    trained_ids: [silent.id, user.id],
  }

  duty_id = admin.send(Server.duties.add(duty))
  colleague.client.send(Server.chasing.pass_over(colleague.ask(10, 10), silent.id))
  user.say(:accept)

  // The colleague falls ill, and the two stand-ins pass the days between them.
  _ = admin.send(recording(colleague.id, 3, 4, "Flu, says {name}"))
  silent.say(:accept)
  silent.client.send(Server.offers.make(march(3), duty_id, user.id))
  user.decline_offer(3)
  for day in [3, 4] {
    silent.client.send(Server.offers.make(march(day), duty_id, user.id))
  }

  user.accept_offer(3)
  _ = user.client.send(Server.offers.takers(march(3), duty_id))
  user.client.send(Server.offers.make(march(3), duty_id, silent.id))
  user.client.send(Server.offers.take_back(user.offer_of(3)))

  // The colleague also has a request turned down.
  id = colleague.ask(11, 11)
  proposal = admin.send(Server.request_views.one(id)).proposal
  admin.send(Server.decisions.decide(Seen.of(proposal), :turn_down, "Sorry, {name}"))

  Customer {
    people: [user.client, colleague.client, silent.client],
    staff: [copy admin, copy clerk],  // They may see every user's data.
    staff_only: [
      "/_calls/people/*",
      "/_calls/workdays/*",
      "/_calls/desk/*",
      "/_calls/decisions/*",
      "/_calls/absences/*",
      "/_calls/days_off/* except /_calls/days_off/mine",
      "/_calls/duties/* except /_calls/duties/roster",
    ],
    refused: [(signed_out, "/_calls/account/me"), (clerk, only_for_admins)],
    leavers: [(leaver, admin.new_call(Server.people.set_disabled(leaver_id, true)))],
  }
}
