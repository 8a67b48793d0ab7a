// Scenes run the real main on a simulated network, disk and clock.
import test_tabs { css }
import server/scenarios { becomes_true, kill, start, wait }
import ./office { Office }
import ./request_views

// Starts the server and runs a scene. Put any settings that the server needs here, as in "LIMIT=5".
pub fn play(scene: fn()) {
  settings: [Str] = [
    "ADMIN_EMAIL=admin@example.com",
    "ADMIN_PASSWORD=a-password",
    "SMTP={scenarios.mail_relay_address("smtp")}",
    "MAIL_FROM=app@example.com",
    "SITE_URL=https://app.example",
  ]

  scenarios.run(main, settings: settings, scene)
}

// ## When things go wrong

test "a request is made once, whatever the network does" with scenarios, test_tabs {
  play(() => {
    office = Office()
    tab = office.ann.client.open_tab("/ask?first=2027-03-10&last=2027-03-10")
    tab.set_network(each(:lost_request(1), :lost_reply(1), :repeat(5s)))
    tab.click("Send request")
    wait(45s)
    expect office.ann.client.send(Server.request_views.mine()).size == 1
    expect tab.is_visible("This needs a yes from Cy.")
  })
}

test "an approval that's overtaken by a stand-in backing out is refused, with the reason"
    with scenarios, test_tabs {
  play(() => {
    office = Office()
    id = office.ed.ask(10, 10)
    office.cy.say(:accept)
    (managers, cys) = (office.manager.open_tab("/requests/{id}"), office.cy.client.open_tab("/"))
    managers.set_network(:late_request(2s))
    managers.click("Approve")
    cys.click("Back out")
    expect becomes_true(
      10s,
      () => managers.has_text(
        css("body"),
        "This can't be approved, since Wed, Mar 10 needs a stand-in who has declined.",
      ),
    )
    expect office.stage(id) is :declined
  })
}

test "an approval and its bookings are saved together, through crashes and disk failures"
    with scenarios {
  set_time_limit(5m)
  play(() => {
    office = Office()
    id = office.bo.ask(10, 11)
    office.all_accept()
    (manager, approval) = (office.manager.with_header("idempotency-key", "k1"), office.approval(id))
    _ = simulate(() => manager.post_call(approval))
    expect (office.stage(id) is :approved) == (office.cy.favors() == ["Reception booked 10 11"])
    manager.send(approval)
    kill()
    start([])
    expect office.stage(id) is :approved and office.ann.favors() == ["Payroll booked 10 11"]
  })
}

test "clicking around at random breaks nothing" with scenarios, test_tabs {
  set_time_limit(5m)
  play(() => {
    office = Office()
    _ = (office.grant(office.bo, 1, 2), office.ann.ask(2, 4))
    each(office.manager, office.cy.client).open_tab("/").run_random_steps(80)
  })
}
