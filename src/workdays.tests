import tasks
import test_tabs { css }
import server/scenarios { wait }
import ./account { signed_in }
import ./main { play }
import ./office { Office, march, shown_on }
import ./people { invited }

with scenarios

test "a manager sets the working week and its time zone" with test_tabs {
  play(() => {
    manager = signed_in("admin")
    tab = manager.open_tab("/workdays")
    tab.click("Monday")
    tab.click("Saturday")
    tab.type("Time zone", "new york")
    tab.click(css("[role=option]", text: "America/New_York"))
    tab.click("Save")
    saved = manager.send(Server.workdays.upcoming()).workweek
    expect saved.weekdays.sorted() == [2, 3, 4, 5, 6] and saved.time_zone == "America/New_York"
  })
}

test "a manager closes a day that hasn't passed, and reopens it" with test_tabs {
  play(() => {
    tab = signed_in("admin").open_tab("/workdays")
    tab.type("Occasion", "Good Friday")
    tab.type("Date", "2027-02-26")
    tab.click("Close this day")
    expect tab.is_visible("That day has already passed.")
    tab.type("Date", "2027-03-26")
    tab.click("Close this day")
    expect tab.texts(css(".list small")) == ["Friday, March 26, 2027"]
    tab.click("Reopen 2027-03-26")
    expect tab.count(css(".list small")) == 0
  })
}

test "a week needs a working day and a real time zone" {
  play(() => {
    wrong = each(Workweek { weekdays: [] }, Workweek { weekdays: [1], time_zone: "Mars/Olympus" })
    expect signed_in("admin").send(
      Server.workdays.set_workweek(Edit.of(Workweek { weekdays: [1, 2, 3, 4, 5] }, wrong))
    ) fails e and e.kind is :invalid
  })
}

// ## Opening a day that's inside someone's leave

test "a day stays closed while approved leave would make it uncoverable" with test_tabs {
  play(() => {
    office = Office()
    office.manager.send(Server.workdays.close(march(10), "Fair"))
    (_, bos) = (office.grant(office.ann, 8, 10), office.grant(office.bo, 10, 12))
    tab = office.manager.open_tab("/workdays")
    tab.click("Reopen 2027-03-10")
    expect tab.is_visible(refusal("Wed, Mar 10", "Ann and Bo"))
    expect office.manager.send(Server.workdays.upcoming()).closed_days.size == 1

    office.bo.withdraw(bos)
    tab.click("Reopen 2027-03-10")
    expect tab.count(css(".list small")) == 0
    expect office.cy.favors() == ["Reception booked 8 9", "Reception asked 10"]
  })
}

test "a weekday isn't added if approved leave would make one of them uncoverable" with test_tabs {
  play(() => {
    office = Office()
    _ = (office.grant(office.ann, 11, 13), office.grant(office.bo, 13, 16))
    tab = office.manager.open_tab("/workdays")
    tab.click("Saturday")
    tab.type("Time zone", "new york")
    tab.click(css("[role=option]", text: "America/New_York"))
    tab.click("Save")
    expect tab.is_visible(refusal("Sat, Mar 13", "Ann and Bo"))
    expect office.manager.send(Server.workdays.upcoming()).workweek == five_days

    _ = office.manager.send(adding(7))
    expect office.ann.favors() == ["Payroll asked 14", "Payroll booked 15 16"]
    expect office.cy.favors() == ["Reception booked 11 12 15 16", "Reception asked 14"]
  })
}

test "sickness doesn't keep a day closed, even on top of approved leave" with test_tabs {
  play(() => {
    office = Office()
    office.manager.send(Server.workdays.close(march(10), "Fair"))
    if each(false, true) {
      _ = office.grant(office.ann, 8, 10)
    } else {
      _ = office.record_absence(office.ann, 8, 10)
    }

    _ = office.record_absence(office.bo, 8, 10)
    office.manager.send(Server.workdays.reopen(march(10)))
    expect shown_on(office.manager.open_tab("/calendar"), 10).starts_with("Uncoverable")
  })
}

test "the refusal names the earliest day, and all who have approved leave on it" {
  play(() => {
    office = Office()
    _ = (office.grant(office.ann, 19, 20), office.grant(office.bo, 20, 22))
    _ = (office.grant(office.ed, 12, 13), office.grant(office.di, 13, 15))
    _ = (office.grant(office.cy, 13, 15), office.ann.ask(12, 13))
    expect office.manager.send(adding(6)) fails e
      and e.message == refusal("Sat, Mar 13", "Cy, Di and Ed")
  })
}

test "whether a day has passed goes by the time zone that's being saved" {
  play(() => {
    office = Office()
    _ = (office.grant(office.ann, 5, 6), office.grant(office.bo, 6, 8))
    wait(24h * 5 + 16h)  // It's Sunday, March 7 in UTC, and still Saturday in New York.
    six_days = Workweek { weekdays: [1, 2, 3, 4, 5, 6], time_zone: "America/New_York" }
    expect office.manager.send(Server.workdays.set_workweek(Edit.of(five_days, six_days))) fails e
      and e.message == refusal("Sat, Mar 6", "Ann and Bo")
    _ = office.manager.send(adding(6))
  })
}

test "a day is reopened as leave for it is approved, and only one of those succeeds" {
  play(() => {
    office = Office()
    managers = [copy office.manager, invited("Flo", :manager).0]
    office.manager.send(Server.workdays.close(march(10), "Fair"))
    (_, bos) = (office.grant(office.ann, 8, 10), office.bo.ask(10, 12))
    office.all_accept()
    changes = [office.approval(bos), Server.workdays.reopen(march(10))]
    simulate(only: [], () => {
      replies = tasks.map_index(2, i => managers[i].post_call(changes[i]))
      expect replies.count(reply => reply.status() == 200) == 1
      closed_days = office.manager.send(Server.workdays.upcoming()).closed_days
      expect (office.stage(bos) is :approved) == (closed_days.size == 1)
    })
  })
}

test "a day stays closed if approved leave and days off together would make it uncoverable" {
  play(() => {
    office = Office()
    office.manager.send(Server.workdays.close(march(12), "Fair"))
    _ = (office.grant(office.bo, 11, 12), office.grant(office.di, 11, 12))
    for worker in [office.ann, office.di] { office.give_days_off(worker, [5]) }
    expect office.manager.send(Server.workdays.reopen(march(12))) fails e
      and e.message == refusal("Fri, Mar 12", "Bo")
  })
}

test "a weekday that days off alone make uncoverable is added, whoever has leave on it" {
  play(() => {
    office = Office()
    _ = (office.grant(office.ann, 11, 13), office.grant(office.bo, 13, 16))
    for worker in [office.cy, office.ed] { office.give_days_off(worker, [6]) }
    expect office.manager.send(adding(6)).weekdays.has(6)
  })
}

const five_days = Workweek { weekdays: [1, 2, 3, 4, 5] }

fn adding(weekday: Weekday) -> calls.ExportCall<Workweek> {
  Server.workdays.set_workweek(Edit.of(five_days, Workweek { weekdays: [1, 2, 3, 4, 5, weekday] }))
}

fn refusal(day: Str, people: Str) -> Text {
  "{day} would be uncoverable, with {people} on approved leave. Train someone else, or ask for leave to be withdrawn."
}
