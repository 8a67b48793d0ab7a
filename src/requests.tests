import calls { Edit }
import test_tabs { css }
import server/scenarios { wait }
import ./main { play }
import ./office { Office, march }
import ./workdays { Workweek }

with scenarios

test "an employee asks for leave, and withdraws it" with test_tabs {
  play(() => {
    office = Office()
    office.manager.send(Server.workdays.close(march(15), "Stocktaking"))
    tab = office.ann.client.open_tab("/")
    tab.click("Ask for leave")
    tab.type("First day", "2027-03-11")
    tab.type("Last day", "2027-03-16")
    tab.type("Note for your manager", "A wedding")
    tab.click("Send request")

    // The weekend and the closed day aren't counted.
    expect tab.is_visible("Thu, Mar 11 – Tue, Mar 16, 2027 · 3 working days")
      and tab.is_visible("A wedding")
    tab.click("Withdraw request")
    tab.click("Yes, go ahead")
    expect tab.texts(css("main header .badge")) == ["Withdrawn"]
  })
}

test "days that make no sense are refused with a reason" {
  play(() => {
    ann = Office().ann
    _ = ann.ask(10, 12)
    for (first, last, message) in [
      ("2027-02-26", "2027-03-02", "That first day has already passed."),
      ("2027-03-05", "2027-03-04", "The last day can't be before the first."),
      ("2027-03-06", "2027-03-07", "The department is closed then, so you don't need leave."),
      ("2027-03-12", "2027-03-15", "You've already asked for Wed, Mar 10 to Fri, Mar 12."),
      ("2027-03-09", "2027-03-10", "You've already asked for Wed, Mar 10 to Fri, Mar 12."),
      ("2027-04-01", "9999-12-31", "Keep it to a year at a time."),
      ("9999-12-30", "9999-12-31", "You can ask up to two years ahead."),
    ] {
      asking = Server.requests.ask(Date.parse(first) else never, Date.parse(last) else never, "")
      expect ann.client.send(asking) fails e and e.message == message
    }
  })
}

test "a request lapses once its first day has passed, and the rest can be asked for again" {
  play(() => {
    office = Office()
    id = office.ann.ask(1, 3)
    wait(24h)
    expect office.stage(id) is :lapsed
    expect office.stage(office.ann.ask(2, 3)) is :finding_cover
  })
}

test "a lapsed request that's been asked for again doesn't come back with a change of time zone" {
  play(() => {
    office = Office()
    first = office.di.ask(1, 3)
    wait(16h)  // It's now March 2, but not yet in New York.
    second = office.di.ask(2, 3)
    was = Workweek { weekdays: [1, 2, 3, 4, 5] }
    change = Edit.of(was, Workweek { ..was, time_zone: "America/New_York" })
    _ = office.manager.send(Server.workdays.set_workweek(change))
    expect office.approve(first) fails e and e.kind is :forbidden
    office.approve(second)
  })
}

test "a colleague can't open or withdraw a request, and a manager can only open it" {
  play(() => {
    office = Office()
    id = office.ann.ask(10, 12)
    withdrawing = Server.requests.withdraw(Seen.of(office.detail(id).standing))
    expect office.bo.client.send(Server.request_views.one(id)) fails e and e.kind is :not_found
    expect office.bo.client.send(withdrawing) fails e and e.kind is :not_found
    expect office.manager.send(withdrawing) fails e and e.kind is :forbidden
  })
}
