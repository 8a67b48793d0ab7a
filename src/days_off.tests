import tasks
import test_tabs { css }
import server/scenarios { wait }
import ./chasing
import ./desk
import ./mailbox { mail_from }
import ./main { play }
import ./office { Office, march, shown_on }
import ./people { id_of, invited }
import ./stand_ins
import ./workdays

with scenarios

fn april(day: Int) -> Date { Date.of(2027, 4, day) else panic("April has no such day") }

// ## Setting them

test "a manager sets days off on the People screen, and the person sees them at home"
    with test_tabs {
  play(() => {
    office = Office()
    (tab, cys) = (invited("Flo", :manager).0.open_tab("/people"), office.cy.client.open_tab("/"))
    expect not cys.is_visible("Your days off") and not tab.is_visible("Set days off for Flo")
    expect tab.is_visible("Set days off for Admin")
    tab.click("Set days off for Cy")
    for label in ["Friday", "Monday", "Save"] { tab.click(label) }

    tab.click("Set days off for Cy")
    for label in ["Friday", "Monday"] { tab.click(label) }
    tab.type("First day", "2028-01-03")
    tab.click("Save")
    lines: List<Text> = ["Monday and Friday off", "From Mon, Jan 3, 2028: Full-time"]
    expect tab.texts(css("tbody tr:nth-child(4) .timetable div")) == lines
    wait(5s)
    expect cys.texts(css("#my-days-off .timetable div")) == lines

    tab.click("Set days off for Ed")
    for label in ["Friday", "Save"] { tab.click(label) }
    expect tab.is_visible(refusal("Fri, Mar 5", "Cy and Ed off"))
  })
}

test "any manager sets anyone else's days off, and nobody sets their own" {
  play(() => {
    office = Office()
    (flo, flo_id) = invited("Flo", :manager)
    admin_id = id_of(office.manager, "admin")
    for (client, person_id) in [
      (office.ann.client, office.ann.id),
      (office.ann.client, office.cy.id),
      (flo, flo_id),
      (office.manager, admin_id),
    ] {
      expect client.send(office.setting(person_id, [5])) fails e and e.kind is :forbidden
      expect office.timetable(person_id).present.is_empty()
    }

    flo.send(office.setting(admin_id, [5]))
    expect office.manager.send(Server.days_off.mine()).present == [5]
  })
}

test "days off begin between today and two years ahead" {
  play(() => {
    office = Office()
    for text in ["2027-02-28", "2029-03-02", "9999-12-31"] {
      first = Date.parse(text) else never
      expect office.manager.send(office.setting(office.di.id, [5], first)) fails e
        and e.message == "Choose a first day between today and two years ahead."
    }

    office.give_days_off(office.di, [5], Date.of(2029, 3, 1) else never)
  })
}

test "days off leave at least one of the department's working weekdays" {
  play(() => {
    office = Office()
    expect office.manager.send(office.setting(office.di.id, [1, 2, 3, 4, 5])) fails e
      and e.message == "Leave them at least one of the department's working days."
    office.give_days_off(office.di, [7, 6, 5, 4, 3, 2, 2])
    expect office.timetable(office.di.id).present == [2, 3, 4, 5, 6, 7]
  })
}

test "saving replaces whatever was set from its first day on, and leaves earlier days alone" {
  play(() => {
    office = Office()
    di = office.di
    office.give_days_off(di, [5])
    office.give_days_off(di, [1], march(8))
    office.give_days_off(di, [], april(1))
    expect di.client.send(Server.days_off.mine()) == Timetable {
      person_id: di.id,
      present: [5],
      changes: [
        Change { first: march(8), weekdays: [1] },
        Change { first: april(1), weekdays: [] },
      ],
    }

    office.give_days_off(di, [2], march(8))
    expect office.timetable(di.id).changes == [Change { first: march(8), weekdays: [2] }]

    // These are the days that she'd have by then, so no change is left to come.
    office.give_days_off(di, [5], march(3))
    expect office.timetable(di.id) == Timetable { person_id: di.id, present: [5], changes: [] }

    office.give_days_off(di, [], march(2))
    wait(24h)
    expect office.timetable(di.id) == Timetable { person_id: di.id, present: [], changes: [] }
  })
}

test "a manager doesn't replace a change that they haven't seen" {
  play(() => {
    office = Office()
    stale = office.setting(office.di.id, [5])
    office.give_days_off(office.di, [1], april(1))
    expect office.manager.send(stale) fails e and e.message.contains("changed")
    expect office.timetable(office.di.id).changes.size == 1
  })
}

// ## Cover

test "nobody is asked or counted as cover on their day off" {
  play(() => {
    office = Office()
    office.give_days_off(office.cy, [5])
    _ = office.ann.ask(11, 12)
    expect office.cy.favors() == ["Reception asked 11"]
    expect office.di.favors() == ["Reception asked 12"]
    expect office.stage(office.ed.ask(12, 12)) is :uncoverable
  })
}

test "a holder's days off are covered 14 days ahead, and on any later day that a request touches" {
  play(() => {
    office = Office()
    office.give_days_off(office.ann, [5])
    expect office.cy.favors() == ["Reception asked 5 12"]
    _ = office.di.ask(19, 19)
    expect office.cy.favors() == ["Reception asked 5 12 19"]
    expect office.stage(office.bo.ask(26, 26)) is :uncoverable
  })
}

test "someone who is booked on a new day off is let off, and the leave stays approved" {
  play(() => {
    office = Office()
    id = office.grant(office.ann, 11, 12)
    office.give_days_off(office.cy, [5])
    expect office.stage(id) is :approved
    expect office.cy.favors() == ["Reception booked 11"]
    expect office.di.favors() == ["Reception asked 12"]
  })
}

test "waiting requests are planned afresh" {
  play(() => {
    office = Office()
    id = office.ann.ask(12, 12)
    if each(false, true) { office.cy.say(:accept) }
    office.give_days_off(office.cy, [5])
    expect office.cy.favors().is_empty() and office.di.favors() == ["Reception asked 12"]
    expect office.stage(id) is :finding_cover
  })
}

test "taking back a no doesn't get someone asked on their day off" {
  play(() => {
    office = Office()
    _ = office.ed.ask(12, 12)
    office.cy.say(:decline)
    office.give_days_off(office.cy, [5])
    favor = office.cy.client.send(Server.stand_ins.mine())[0]
    office.cy.client.send(Server.stand_ins.answer(Seen.of(favor), favor.dates, :reconsider))
    expect office.cy.favors().is_empty()
  })
}

// ## Changes that would make a day uncoverable

fn refusal(day: Str, people: Str) -> Text {
  "{day} would be uncoverable, with {people}. Train someone else, or choose other days."
}

test "days off are refused if approved leave relies on the person, and sickness plays no part"
    with test_tabs {
  play(() => {
    office = Office()
    _ = office.grant(office.bo, 12, 12)
    expect mail_from(() => {
      expect office.manager.send(office.setting(office.ann.id, [5])) fails e
        and e.message == refusal("Fri, Mar 12", "Ann off and Bo on approved leave")
    }).is_empty()

    expect office.timetable(office.ann.id).present.is_empty()
    expect office.ann.favors() == ["Payroll booked 12"]

    _ = office.record_absence(office.bo, 5, 19)
    office.give_days_off(office.ann, [5], march(13))
    expect shown_on(office.manager.open_tab("/calendar"), 19).starts_with("Uncoverable")
  })
}

test "days off are checked against everyone's changes to come, and without those that they replace"
    with test_tabs {
  play(() => {
    office = Office()
    (cy, ed) = (office.cy, office.ed)
    office.give_days_off(ed, [1], march(8))
    expect office.manager.send(office.setting(cy.id, [1], april(1))) fails e
      and e.message == refusal("Mon, Apr 5", "Cy and Ed off")
    office.give_days_off(ed, [], april(1))
    office.give_days_off(cy, [1], april(1))
    tab = office.di.client.open_tab("/calendar?from=2027-03-29")
    expect shown_on(tab, 29) == "Needs a yes / Ed off / Cy on Post"
    expect office.manager.send(office.setting(ed.id, [1], march(15))) fails again
      and again.message == refusal("Mon, Apr 5", "Cy and Ed off")
  })
}

test "a clash is found however far ahead it is, and however many closed days hide it" {
  play(() => {
    office = Office()
    office.give_days_off(office.ed, [4], Date.of(2029, 3, 1) else never)
    for text in ["2029-03-01", "2029-03-08", "2029-03-15", "2029-03-29", "9999-12-31"] {
      office.manager.send(Server.workdays.close(Date.parse(text) else never, "Fair"))
    }

    expect office.manager.send(office.setting(office.cy.id, [4])) fails e
      and e.message == refusal("Thu, Mar 22, 2029", "Cy and Ed off")
  })
}

test "a day that was already uncoverable doesn't stop a change" {
  play(() => {
    office = Office()
    for worker in [office.ed, office.cy] {
      office.manager.send(Server.people.set_disabled(worker.id, true))
    }

    office.give_days_off(office.bo, [5])
  })
}

test "two changes that can't both be made arrive together, and only one succeeds" {
  play(() => {
    office = Office()
    managers = [copy office.manager, invited("Flo", :manager).0]
    bos = office.bo.ask(12, 12)
    office.all_accept()
    rival = each(office.approval(bos), office.setting(office.bo.id, [5]))
    changes = [office.setting(office.ann.id, [5]), rival]
    simulate(only: [], () => {
      replies = tasks.map_index(2, i => managers[i].post_call(changes[i]))
      expect replies.count(reply => reply.status() == 200) == 1
    })
  })
}

// ## Leave

test "a day off isn't counted in a request, and can't hold up its approval" with test_tabs {
  play(() => {
    office = Office()
    office.give_days_off(office.ann, [5])
    _ = office.record_absence(office.bo, 5, 5)
    id = office.ann.ask(1, 5)
    expect office.detail(id).summary.workdays == 4
    expect office.cy.favors() == ["Reception asked 1 2 3 4", "Reception asked 5 12"]
    office.cy.say(:accept)
    tab = office.manager.open_tab("/requests/{id}")
    expect tab.is_visible("Every duty is filled on every day, and nobody else needs to agree.")
    tab.click("Approve")
    expect office.stage(id) is :approved
  })
}

test "a request that has only days off and closed days is refused" {
  play(() => {
    office = Office()
    office.give_days_off(office.ann, [5])
    expect office.ann.ask(19, each(19, 21)) fails e
      and e.message == "You don't work on any of those days, so you don't need leave."
  })
}

test "nobody is asked about someone's day off for the sake of their request" {
  play(() => {
    office = Office()
    office.give_days_off(office.ann, [5])
    id = office.ann.ask(18, 19)
    expect office.cy.favors() == ["Reception asked 5 12", "Reception asked 18"]
    office.all_accept()
    office.approve(id)
    expect office.cy.favors() == ["Reception booked 5 12 18"]
    expect office.manager.send(Server.desk.waiting()).open_days.is_empty()
  })
}

test "passing someone over for a request changes nothing on its person's days off" {
  play(() => {
    office = Office()
    office.give_days_off(office.ann, [5])
    office.manager.send(Server.chasing.pass_over(office.ann.ask(11, 12), office.cy.id))
    expect office.cy.favors() == ["Reception asked 5 12"]
    expect office.di.favors() == ["Reception asked 11"]
  })
}

test "requests don't clash on a day that either person has off" {
  play(() => {
    office = Office()
    office.give_days_off(office.cy, [5])
    (cys, eds) = (office.cy.ask(11, 12), office.ed.ask(11, 12))
    for id in [cys, eds] {
      expect office.detail(id).clashes.flat_map(it => copy it.dates) == [march(11)]
    }
  })
}

test "a waiting request that's left with no working day asks nobody, and is ready to sign" {
  play(() => {
    office = Office()
    id = office.ed.ask(26, 26)
    office.give_days_off(office.ed, [5], march(22))
    expect office.cy.favors().is_empty() and office.detail(id).summary.workdays == 0
    expect office.stage(id) is :ready
  })
}

test "approved leave needs cover on a day that its person no longer has off" {
  play(() => {
    office = Office()
    office.give_days_off(office.ed, [5], march(22))
    id = office.grant(office.ed, 25, 26)
    office.give_days_off(office.ed, [])
    expect office.detail(id).summary.workdays == 2 and office.stage(id) is :approved
    expect office.cy.favors() == ["Post booked 25", "Post asked 26"]
  })
}

// ## Job shares

// Di has Reception on Fridays, which are Ann's days off.
fn job_share() -> Office {
  office = Office()
  office.share("Reception", office.di)
  office.give_days_off(office.ann, [5])
  office
}

test "a partner is on the duty on the holder's days off, without being asked" with test_tabs {
  play(() => {
    office = job_share()
    expect office.workers().all(worker => worker.favors().is_empty())
    tab = office.ed.client.open_tab("/calendar")
    for day in [5, 12, 19, 26] {
      expect shown_on(tab, day) == "Covered / Ann off / Di on Reception"
    }

    expect shown_on(tab, 4) == "Covered"
    tab.click("By duty")
    expect tab.texts(css("tbody tr:nth-child(4) .name")) == ["Ann", "Bo", "Ed"]
    expect tab.texts(css("tbody tr:nth-child(5) .name")) == ["Di", "Bo", "Ed"]
  })
}

test "the calendar doesn't name a partner who is away, or is covering another duty" with test_tabs {
  play(() => {
    office = job_share()
    office.train("Post", [office.di.id])
    _ = (office.grant(office.di, 12, 12), office.grant(office.ed, 19, 19))
    tab = office.ed.client.open_tab("/calendar")
    expect shown_on(tab, 12) == "Covered / Ann off / Di away / Cy on Reception"
    expect shown_on(tab, 19) == "Covered / Ann off / Ed away / Cy on Reception / Di on Post"
  })
}

test "in a job share, each person's leave needs cover only on their own days" with test_tabs {
  play(() => {
    office = job_share()
    id = office.ann.ask(1, 5)
    expect office.detail(id).summary.workdays == 4
    expect office.cy.favors() == ["Reception asked 1 2 3 4"]
    office.cy.say(:accept)
    _ = office.record_absence(office.bo, 5, 5)
    office.approve(id)
    expect office.ann.ask(19, 19) fails e and e.kind is :invalid

    dis = office.di.ask(18, 19)
    expect office.cy.favors() == ["Reception booked 1 2 3 4", "Reception asked 19"]
    expect office.cy.client.open_tab("/").is_visible("Di would like time off.")
    expect office.approve(dis) fails early and early.message.contains("Mar 19 still needs")
    tab = office.manager.open_tab("/requests/{dis}")
    tab.click("Friday, March 19, 2027")
    expect tab.texts(css("dialog small")) == ["Usually Di"]
  })
}

test "on the holder's working days, a partner is an ordinary stand-in" {
  play(() => {
    office = job_share()
    _ = office.ann.ask(11, 12)
    expect office.di.favors().is_empty()
    office.cy.say(:decline)
    expect office.di.favors() == ["Reception asked 11"]
  })
}

test "stand-ins are asked if the partner is off too, or has left" {
  play(() => {
    office = job_share()
    if each(false, true) {
      office.give_days_off(office.di, [5])
    } else {
      office.manager.send(Server.people.set_disabled(office.di.id, true))
    }

    expect office.cy.favors() == ["Reception asked 5 12"]
  })
}

test "a partner keeps their days after the holder has left" {
  play(() => {
    office = job_share()
    office.manager.send(Server.people.set_disabled(office.ann.id, true))
    expect office.cy.favors() == ["Reception asked 1 2 3 4 8 9 10 11 15"]
  })
}

test "a partner who was booked elsewhere goes to their own duty, and is never on both" {
  play(() => {
    office = Office()
    office.train("Post", [office.di.id, office.cy.id])
    office.train("Reception", [office.di.id])
    office.share("Reception", office.di)
    _ = office.grant(office.ed, 11, 12)
    office.give_days_off(office.ann, [5])
    expect office.di.favors() == ["Post booked 11"] and office.cy.favors() == ["Post asked 12"]
  })
}

test "a partner whose answer no longer matters isn't led to think that they're free" {
  play(() => {
    office = Office()
    office.train("Reception", [office.di.id, office.cy.id])
    office.share("Reception", office.di)
    _ = (office.grant(office.ann, 11, 12), office.ann.ask(18, 19))
    office.di.say(:decline)
    expect mail_from(() => office.give_days_off(office.ann, [5])) == [
      "ann: You now have Fridays off.",
      "di: Ann's days off have changed. Reception is yours on Fridays.",
      "di: As its partner, you're now the usual holder of Reception on Fri, Mar 12.",
    ]
    expect office.di.favors() == ["Reception booked 11", "Reception declined 18"]
  })
}
