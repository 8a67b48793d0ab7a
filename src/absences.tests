import test_tabs { css }
import server/scenarios { wait }
import ./account { signed_in }
import ./chasing
import ./mailbox { mail_from }
import ./main { play }
import ./office { Office, hired, march, recording, shown_on }
import ./people { id_of, invited }
import ./stand_ins { Answer }
import ./request_views

with scenarios

test "a sick stand-in is replaced where that's possible, and the gap is shown where it isn't"
    with test_tabs {
  play(() => {
    office = Office()
    _ = office.grant(office.ann, 1, 1)
    eds = office.grant(office.ed, 2, 2)
    tab = office.manager.open_tab("/requests")
    tab.click("Record an absence")
    tab.type("Who is away", "Cy")
    tab.type("Last day", "2027-03-02")
    tab.click("Record")
    expect shown_on(tab, 1) == "Needs a yes / Ann away / Cy away / Di on Reception"
    expect shown_on(tab, 2) == "Uncoverable / Cy away / Ed away / Nobody on Post"
    expect tab.texts(css(".outlook .danger"))
      == ["Tue, Mar 2: Nobody who's trained for Post is at work."]
    expect office.di.favors() == ["Reception asked 1"] and office.stage(eds) is :approved

    tab.click("Cancel this absence")
    tab.click("Yes, go ahead")
    expect office.cy.favors() == ["Reception asked 1", "Post asked 2"]
  })
}

test "an absence is recorded once, by a manager, and only for the coming days" {
  play(() => {
    office = Office()
    call = recording(office.bo.id, 8, 9)
    expect office.bo.client.send(call) fails e and e.kind is :forbidden
    _ = office.manager.send(call)
    expect office.manager.send(call) fails e
      and e.message == "An absence is already recorded for Mon, Mar 8 to Tue, Mar 9."
    expect office.manager.send(recording(office.ann.id, 9, 9)) fails e
      and e.message.contains("within a week")
  })
}

test "a manager's own absence ends within 13 days, but another manager can record a longer one"
    with test_tabs {
  play(() => {
    (office, (flo, flo_id)) = (Office(), invited("Flo", :manager))
    tab = flo.open_tab("/requests")
    tab.click("Record an absence")
    tab.type("Who is away", "Flo")
    tab.type("First day", each("2027-03-01", "2027-03-08"))
    tab.type("Last day", "2027-03-15")
    tab.click("Record")
    expect tab.is_visible(
      "Your own absence has to end by Sun, Mar 14. Another manager can record a longer one."
    )
    expect flo.send(Server.request_views.mine()).is_empty()

    id = office.manager.send(recording(flo_id, 1, 31))
    expect office.stage(id) is :unplanned
  })
}

test "a lone manager who is still ill records a further absence" {
  play(() => {
    admin = signed_in("admin")
    id = id_of(admin, "admin")
    a_year_on = Date.of(2028, 3, 31) else never
    expect admin.send(Server.absences.record(id, march(1), a_year_on, "")) fails e
      and e.message.contains("Another manager can record a longer one")
    _ = admin.send(recording(id, 1, 14))
    wait(24h * 13)
    _ = signed_in("admin").send(recording(id, 15, 27))
  })
}

test "a stand-in who is asked to move for someone's sickness stays booked until they're replaced" {
  play(() => {
    office = Office()
    _ = office.grant(office.ann, 2, 2)
    _ = office.record_absence(office.ed, 2, 2)
    expect office.cy.favors() == ["Reception booked 2", "Post asked 2"]
    expect office.di.favors() == ["Reception asked 2"]

    (worker, answer, expected) = each(
      (office.cy, Answer.decline, "Reception booked 2, Post declined 2"),
      (office.cy, Answer.accept, "Reception booked 2, Post accepted 2"),
      (office.di, Answer.accept, "Post asked 2"),
    )
    worker.say(answer)
    expect office.cy.favors().join(", ") == expected
  })
}

test "a booked stand-in can't get out of it by passing over a colleague" {
  play(() => {
    (office, flo) = (Office(), hired("Flo"))
    office.train("Post", [flo.id, office.cy.id, office.di.id])
    office.train("Reception", [office.cy.id, hired("Gus").id])
    _ = office.grant(office.ann, 2, 2)
    sickness = office.record_absence(office.ed, 2, 2)
    office.manager.send(Server.chasing.pass_over(sickness, flo.id))
    id = office.cy.ask(2, 3)
    expect office.cy.favors() == ["Reception booked 2"]
    office.cy.client.send(Server.chasing.pass_over(id, office.di.id))
    expect office.cy.favors() == ["Reception booked 2", "Post asked 2"]
  })
}

test "one person's sickness doesn't cost approved leave its cover too" {
  play(() => {
    (office, flo) = (Office(), hired("Flo"))
    office.train("Reception", [office.cy.id])
    _ = office.grant(office.bo, 2, 2)
    office.train("Payroll", [office.ann.id, flo.id])

    // Only Cy can do the Post, and he'd be free if Flo took over from Ann.
    _ = office.record_absence(office.ed, 2, 2)
    office.cy.say(:decline)
    flo.say(:decline)
    expect office.ann.favors() == ["Payroll booked 2"]
    expect office.cy.favors() == ["Reception booked 2", "Post declined 2"]
  })
}

test "a holder who agrees to move stays on their own duty until someone takes it over"
    with test_tabs {
  play(() => {
    office = Office()
    _ = office.record_absence(office.bo, 2, 2)
    tab = office.ann.client.open_tab("/")
    tab.click("Accept")
    expect tab.texts(css("#my-cover :is(small, .badge)"))
      == ["Mar 2", "Once your duty is taken over", "On hold"]
    tab.click("Calendar")
    expect shown_on(tab, 2)
      == "Needs a yes / Bo away / Cy on Reception / Ann would move to Payroll / Ann on Reception for now"
    tab.click("Tuesday, March 2, 2027")
    expect tab.texts(css("dialog small"))
      == ["Usually Ann", "Ann does it for now", "Usually Bo", "Nobody does it for now"]
    tab.click("Close")
    tab.click("By duty")
    expect tab.texts(css("td div.muted")) == ["Ann for now", "Nobody for now"]

    office.cy.say(:accept)
    expect office.ann.favors() == ["Payroll booked 2"]
      and office.cy.favors() == ["Reception booked 2"]
  })
}

fn record_ann_and_ed(office: Office) {
  for worker in [office.ann, office.ed] { _ = office.record_absence(worker, 2, 2) }
}

test "someone who has declined one duty is asked for another that would be left empty"
    with test_tabs {
  play(() => {
    office = Office()
    record_ann_and_ed(office)
    office.cy.say(:decline)
    expect mail_from(() => office.di.say(:decline))
      == ["cy: Can you cover Reception on Tue, Mar 2?"]
    expect office.cy.favors() == ["Reception asked 2", "Post declined 2"]

    if each(true, false) {
      office.cy.say(:accept)
      expect office.cy.favors() == ["Reception booked 2", "Post declined 2"]
      expect shown_on(office.manager.open_tab("/calendar"), 2)
        == "Declined / Ann away / Ed away / Cy on Reception / Nobody on Post"
      expect office.manager.open_tab("/").texts(css("#open-days small")) == [
        "There's nobody left to ask for Post, and the day can't be filled unless someone changes their mind.",
      ]
    } else {
      office.cy.say(:decline)
    }

    expect office.workers().all(worker => worker.favors().all(it => not it.contains("asked")))
  })
}

test "on an uncoverable day too, a no to one duty leads to a question about another"
    with test_tabs {
  play(() => {
    office = Office()
    office.train("Reception", [office.cy.id, office.bo.id])
    record_ann_and_ed(office)
    expect office.cy.favors() == ["Reception asked 2"]
    office.cy.say(:decline)
    expect office.cy.favors() == ["Reception declined 2", "Post asked 2"]
    office.cy.say(:accept)
    expect office.cy.favors() == ["Reception declined 2", "Post booked 2"]
    expect office.bo.favors().is_empty()
    expect shown_on(office.manager.open_tab("/calendar"), 2)
      == "Uncoverable / Ann away / Ed away / Nobody on Reception / Cy on Post"
  })
}

test "a no to one duty leads to a question about another for a waiting request too" with test_tabs {
  play(() => {
    office = Office()
    _ = office.record_absence(office.ed, 2, 2)
    office.cy.say(:decline)
    id = office.ann.ask(2, 2)
    expect office.di.favors() == ["Reception asked 2"]
    office.di.say(:decline)
    expect office.cy.favors() == ["Reception asked 2", "Post declined 2"]
    office.cy.say(:accept)
    expect office.cy.favors() == ["Reception accepted 2", "Post declined 2"]
    expect office.ann.client.open_tab("/requests/{id}").texts(css("main header .badge"))
      == ["Stand-ins declined"]
  })
}

test "nobody is asked for a waiting request's sake about a day that it would make uncoverable" {
  play(() => {
    office = Office()
    office.train("Reception", [office.cy.id, office.bo.id])
    _ = office.record_absence(office.ann, 2, 2)
    id = office.ed.ask(2, 2)
    office.cy.say(:decline)
    expect office.stage(id) is :uncoverable and office.cy.favors() == ["Reception declined 2"]
  })
}

test "a silent stand-in can be passed over for someone who has only declined another duty" {
  play(() => {
    office = Office()
    _ = office.record_absence(office.ed, 2, 2)
    id = office.record_absence(office.ann, 2, 2)
    office.cy.say(:decline)
    office.manager.send(Server.chasing.pass_over(id, office.di.id))
    expect office.cy.favors() == ["Reception asked 2", "Post declined 2"]
  })
}
