import test_tabs { css }
import server/scenarios { kill, start, wait }
import ./chasing
import ./mailbox { mail_from }
import ./main { play }
import ./office { Office, Worker, hired, march, shown_on }
import ./workdays
import ./duties
import ./people
import ./requests

with scenarios

test "each stand-in in a chain is asked, and the request is ready when all have agreed" {
  play(() => {
    office = Office()
    id = office.bo.ask(12, 15)
    expect office.ann.favors() == ["Payroll asked 12 15"]
    expect office.cy.favors() == ["Reception asked 12 15"]
    expect office.di.favors().is_empty()
    office.ann.say(:accept)
    expect office.stage(id) is :finding_cover
    office.cy.say(:accept)
    expect office.stage(id) is :ready
  })
}

test "a stand-in takes some days, and the rest go to the next person" with test_tabs {
  play(() => {
    office = Office()
    _ = office.ann.ask(10, 12)
    tab = office.cy.client.open_tab("/")
    expect tab.texts(css("#questions h3")) == ["Can you cover Reception?"]
    expect tab.texts(css("#questions .tick")) == ["Wed, Mar 10", "Thu, Mar 11", "Fri, Mar 12"]
    tab.click("Thu, Mar 11")
    tab.click("Accept 2 days")
    tab.click("Decline")
    expect office.cy.favors() == ["Reception accepted 10 12", "Reception declined 11"]
    expect office.di.favors() == ["Reception asked 11"]
    expect tab.texts(css("#my-cover .when")) == ["Mar 10, Mar 12", "Mar 11"]

    tab.click("Back out")
    expect office.di.favors() == ["Reception asked 10 11 12"]
  })
}

test "if everyone declines, the day isn't called uncoverable, and one of them can reconsider"
    with test_tabs {
  play(() => {
    office = Office()
    id = office.ann.ask(10, 10)
    office.cy.say(:decline)
    office.di.say(:decline)
    expect office.stage(id) is :declined
    anns = office.ann.client.open_tab("/requests/{id}")
    expect shown_on(anns, 10) == "Declined / Ann away / Cy declined Reception"

    tab = office.di.client.open_tab("/")
    tab.click("I'm free after all")
    tab.click("Accept")
    expect office.stage(id) is :ready
  })
}

test "a yes ends with the request that it was for" {
  play(() => {
    office = Office()
    id = office.ann.ask(1, 5)
    office.cy.say(:accept)
    if each(true, false) { office.ann.withdraw(id) } else { wait(24h) }
    expect office.cy.favors().is_empty()
    _ = office.ann.ask(4, 5)
    expect office.cy.favors() == ["Reception asked 4 5"]
  })
}

test "nobody answers a question that wasn't put to them, or has gone" {
  play(() => {
    office = Office()
    id = office.ann.ask(10, 10)
    seen = Seen.of(office.cy.client.send(Server.stand_ins.mine())[0])
    accepting = Server.stand_ins.answer(seen, [march(10)], :accept)
    expect office.di.client.send(accepting) fails e and e.kind is :not_found
    expect office.manager.send(accepting) fails e and e.kind is :not_found
    expect office.cy.client.send(
      Server.stand_ins.answer(seen, [march(10), march(11)], :accept)
    ) fails e and e.kind is :invalid
    office.ann.withdraw(id)
    expect office.cy.client.send(accepting) fails e
      and e.message == "That cover has changed, or is no longer needed."
  })
}

test "the questions follow the manager's changes to days and duties" {
  play(() => {
    office = Office()
    _ = office.ann.ask(10, 11)
    office.cy.say(:accept)
    office.manager.send(Server.workdays.close(march(11), "Fair"))
    expect office.cy.favors() == ["Reception accepted 10"]
    office.manager.send(Server.workdays.reopen(march(11)))
    expect office.cy.favors() == ["Reception accepted 10", "Reception asked 11"]
    office.train("Reception", [office.di.id])
    expect office.cy.favors().is_empty() and office.di.favors() == ["Reception asked 10 11"]
    office.manager.send(Server.duties.remove(Seen.of(office.duty("Reception"))))
    expect office.di.favors().is_empty()
  })
}

test "a yes that's waiting for another gives way to someone newly trained, who takes fewer moves" {
  play(() => {
    (office, flo) = (Office(), hired("Flo"))
    _ = office.bo.ask(10, 10)
    office.ann.say(:accept)
    expect office.cy.favors() == ["Reception asked 10"]
    expect mail_from(() => office.train("Payroll", [office.ann.id, flo.id])) == [
      "ann: You're no longer needed for Payroll on Wed, Mar 10.",
      "flo: Can you cover Payroll on Wed, Mar 10?",
    ]
    expect flo.favors() == ["Payroll asked 10"]
    expect office.ann.favors().is_empty() and office.cy.favors().is_empty()
  })
}

test "when a duty is removed, whoever the calendar then waits for is asked" {
  play(() => {
    office = Office()
    _ = office.ed.ask(10, 10)
    office.cy.say(:decline)
    id = office.ann.ask(10, 10)
    expect office.di.favors() == ["Reception asked 10"]
    office.manager.send(Server.duties.remove(Seen.of(office.duty("Post"))))
    expect office.detail(id).proposal.stand_ins.map(it => copy it.2) == [office.cy.id]
    expect office.cy.favors() == ["Reception asked 10"] and office.di.favors().is_empty()
  })
}

test "a leaver's duty is offered two weeks ahead, day by day" {
  play(() => {
    office = Office()
    office.manager.send(Server.people.set_disabled(office.ed.id, true))
    expect office.cy.favors() == ["Post asked 1 2 3 4 5 8 9 10 11 12 15"]
    wait(24h)
    expect office.cy.favors() == ["Post asked 2 3 4 5 8 9 10 11 12 15 16"]
  })
}

test "a far-off booking for a leaver's duty outlasts the request that led to it" {
  play(() => {
    office = Office()
    office.manager.send(Server.people.set_disabled(office.ed.id, true))
    office.cy.say(:accept)
    id = office.di.ask(30, 30)
    office.cy.say(:accept)
    office.di.withdraw(id)
    expect office.cy.favors() == ["Post booked 1 2 3 4 5 8 9 10 11 12 15 30"]
  })
}

test "days in a row are joined, and one in another year says so" with test_tabs {
  play(() => {
    office = Office()
    (first, last) = (Date.of(2027, 12, 30) else never, Date.of(2028, 1, 3) else never)
    _ = office.ann.client.send(Server.requests.ask(first, last, ""))
    tab = office.cy.client.open_tab("/")
    expect tab.texts(css(".tick")) == ["Thu, Dec 30", "Fri, Dec 31", "Mon, Jan 3, 2028"]
    tab.click("Accept")
    expect tab.texts(css("#my-cover small")) == ["Dec 30 – Dec 31, Jan 3, 2028", "For Ann"]
  })
}

test "someone who has declined can't push aside the colleague who then said yes" {
  play(() => {
    office = Office()
    _ = office.ann.ask(10, 10)
    office.cy.say(:decline)
    office.di.say(:accept)
    seen = Seen.of(office.cy.client.send(Server.stand_ins.mine())[0])
    expect office.cy.client.send(Server.stand_ins.answer(seen, [march(10)], :accept)) fails e
      and e.kind is :invalid
    office.cy.client.send(Server.stand_ins.answer(seen, [march(10)], :reconsider))
    expect office.cy.favors().is_empty() and office.di.favors() == ["Reception accepted 10"]
  })
}

test "a stand-in isn't told that they can back out of a yes that would book them at once"
    with test_tabs {
  play(() => {
    office = Office()
    _ = office.record_absence(office.ann, 2, 2)
    _ = office.ed.ask(2, 2)  // Di is asked for Ed's sake, but Ann's absence could use her yes too.
    tab = office.di.client.open_tab("/")
    warning = tab.texts(css("#questions small"))
    tab.click("Accept")
    expect office.di.favors() == ["Reception booked 2"]
    expect warning == ["A yes may be final at once."]
  })
}

test "whoever is ill and whoever asks for leave, a stand-in who is told they can back out can"
    with test_tabs {
  (sick, hopeful) = (each(0..5), each(0, 1, 4))
  play(() => {
    office = Office()
    workers = office.workers()
    _ = office.record_absence(workers[sick], 2, 2)
    _ = workers[hopeful].ask(2, 3)
    for worker in [office.di, office.cy, office.ann] {
      tab = worker.client.open_tab("/")
      while tab.texts(css(".question small")).first() is some(warning) {
        booked = worker.favors().filter(it => it.contains("booked"))
        tab.click(css(".question:first-child .primary"))
        if warning.contains("You can back out") {
          expect worker.favors().filter(it => it.contains("booked")) == booked
        } else {
          expect sick is 0 | 1 | 4  // Only a holder's sickness opens a gap.
        }
      }
    }
  })
}

// ## Taking back a no

// Covering Bo takes one move with Flo, and two without her.
fn with_flo_on_payroll() -> (Office, Worker) {
  (office, flo) = (Office(), hired("Flo"))
  office.train("Payroll", [office.ann.id, flo.id])
  (office, flo)
}

test "taking back a no leaves a colleague's yes standing, until it can't be used" {
  play(() => {
    (office, flo) = with_flo_on_payroll()
    id = office.bo.ask(10, 10)
    flo.say(:decline)
    office.ann.say(:accept)
    expect mail_from(() => {
      flo.take_back_no()
      wait(3h)
    }).is_empty()

    expect office.ann.favors() == ["Payroll accepted 10"] and flo.favors().is_empty()
    expect office.cy.favors() == ["Reception asked 10"]

    if each(true, false) {
      office.cy.say(:accept)
      expect office.stage(id) is :ready
    } else {
      office.cy.say(:decline)
      expect office.di.favors() == ["Reception asked 10"] and flo.favors().is_empty()
      office.di.say(:decline)
      expect flo.favors() == ["Payroll asked 10"]
    }
  })
}

test "two noes that are taken back leave a yes standing through a restart, until it can't be used" {
  play(() => {
    (office, flo, gil) = (Office(), hired("Flo"), hired("Gil"))
    office.train("Payroll", [office.ann.id, flo.id, gil.id])
    _ = office.bo.ask(10, 10)
    for worker in [flo, gil] { worker.say(:decline) }
    office.ann.say(:accept)
    for worker in [gil, flo] { worker.take_back_no() }
    kill()
    start([])
    expect office.ann.favors() == ["Payroll accepted 10"]
    expect office.cy.favors() == ["Reception asked 10"]
    expect flo.favors().is_empty() and gil.favors().is_empty()

    for worker in [office.cy, office.di] { worker.say(:decline) }
    expect flo.favors() == ["Payroll asked 10"]
    expect office.ann.favors().is_empty() and gil.favors().is_empty()
  })
}

test "taking back a no leaves a colleague's booking standing" with test_tabs {
  play(() => {
    (office, flo) = with_flo_on_payroll()
    _ = office.record_absence(office.bo, 2, 2)
    flo.say(:decline)
    office.cy.say(:accept)
    expect mail_from(() => flo.take_back_no()).is_empty()
    expect office.cy.favors() == ["Reception booked 2"] and flo.favors().is_empty()
    office.ann.say(:accept)
    expect shown_on(office.manager.open_tab("/calendar"), 2)
      == "Covered / Bo away / Cy on Reception / Ann on Payroll"
  })
}

test "a silent colleague can still be passed over for someone who has taken back their no" {
  play(() => {
    (office, flo) = with_flo_on_payroll()
    id = office.record_absence(office.bo, 2, 2)
    flo.say(:decline)
    office.cy.say(:accept)
    flo.take_back_no()
    office.manager.send(Server.chasing.pass_over(id, office.ann.id))
    expect flo.favors() == ["Payroll asked 2"] and office.cy.favors() == ["Reception booked 2"]
    flo.say(:accept)
    expect flo.favors() == ["Payroll booked 2"] and office.cy.favors().is_empty()
  })
}

test "someone who takes back a no is asked in their turn, if that costs nobody a yes" {
  play(() => {
    (office, flo) = with_flo_on_payroll()
    _ = (office.bo.ask(10, 10), office.ed.ask(10, 10))
    flo.say(:decline)
    office.cy.say(:decline)
    office.cy.say(:accept)
    expect office.ann.favors() == ["Payroll asked 10"]
    flo.take_back_no()
    expect flo.favors() == ["Payroll asked 10"] and office.ann.favors().is_empty()
    expect office.cy.favors() == ["Reception declined 10", "Post accepted 10"]
  })
}
