import tasks
import test_tabs { css }
import server/scenarios { becomes_true, wait }
import ./main { play }
import ./office { Office, Worker, march, shown_on }
import ./people { invited }
import ./stand_ins

with scenarios

test "a manager can sign only when the stand-in has agreed, who is then booked" with test_tabs {
  play(() => {
    office = Office()
    id = office.ann.ask(10, 11)
    tab = office.manager.open_tab("/requests/{id}")
    expect tab.is_visible("This needs a yes from Cy.") and tab.is_disabled("Approve")
    expect office.approve(id) fails e
      and e.message == "This can't be approved, since Wed, Mar 10 still needs a stand-in's yes."

    office.cy.say(:accept)
    expect becomes_true(15s, () => tab.is_enabled("Approve"))
    tab.type("Reply to Ann", "Enjoy it")
    tab.click("Approve")
    expect shown_on(tab, 11) == "Covered / Ann away / Cy on Reception"
    expect office.cy.favors() == ["Reception booked 10 11"]

    anns = office.ann.client.open_tab("/requests/{id}")
    expect anns.texts(css("main header .badge")) == ["Approved"] and anns.is_visible("Enjoy it")
  })
}

test "the manager is warned of two requests that can't both be covered" with test_tabs {
  play(() => {
    office = Office()
    (anns, bos, _) = (office.ann.ask(10, 11), office.bo.ask(11, 12), office.ed.ask(10, 10))
    office.all_accept()
    expect office.stage(anns) is :ready and office.stage(bos) is :ready
    tab = office.manager.open_tab("/requests/{anns}")
    expect tab.texts(css(".clash"))
      == ["Bo has asked for Mar 11 too. Either request can be covered, but not both."]
    tab.click("Approve")
    expect office.stage(bos) is :uncoverable
    expect office.approve(bos) fails e
      and e.message.contains("Thu, Mar 11 would be left with a duty")

    office.ann.withdraw(anns)
    office.all_accept()
    office.approve(bos)
  })
}

test "two managers approve clashing requests at once, and only one succeeds" {
  play(() => {
    office = Office()
    managers = [copy office.manager, invited("Meg", :manager).0]
    ids = [office.ed.ask(10, 10), office.cy.ask(10, 10)]
    office.all_accept()
    approvals = ids.map(id => office.approval(id))
    simulate(only: [], () => {
      replies = tasks.map_index(2, i => managers[i].post_call(approvals[i]))
      expect replies.count(reply => reply.status() == 200) == 1
      expect ids.count(id => office.stage(id) is :approved) == 1
    })
  })
}

test "a booked stand-in can't back out, but can get leave once someone replaces them" {
  play(() => {
    office = Office()
    _ = office.grant(office.ann, 10, 10)
    booking = Seen.of(office.cy.client.send(Server.stand_ins.mine())[0])
    expect office.cy.client.send(Server.stand_ins.answer(booking, [march(10)], :decline)) fails e
      and e.kind is :forbidden

    id = office.cy.ask(10, 10)
    expect office.approve(id) fails e and e.kind is :invalid
    office.di.say(:accept)
    expect office.cy.favors() == ["Reception booked 10"]
      and office.di.favors() == ["Reception accepted 10"]
    office.approve(id)
    expect office.cy.favors().is_empty() and office.di.favors() == ["Reception booked 10"]
  })
}

test "a stand-in is moved to another duty, with their agreement, if that's the only way" {
  play(() => {
    office = Office()
    _ = office.grant(office.ann, 10, 10)
    id = office.ed.ask(10, 10)
    expect office.cy.favors() == ["Reception booked 10", "Post asked 10"]
    office.all_accept()
    office.approve(id)
    expect office.cy.favors() == ["Post booked 10"]
      and office.di.favors() == ["Reception booked 10"]
  })
}

test "an approval is stopped if the stand-ins have changed since the manager looked" {
  play(() => {
    office = Office()
    id = office.ann.ask(10, 10)
    stale = office.approval(id)
    office.cy.say(:decline)
    office.di.say(:accept)
    expect office.manager.send(stale) fails e and e.code == "changed_elsewhere"
    office.approve(id)
  })
}

test "turning a request down lets its stand-ins off, and is final" with test_tabs {
  play(() => {
    office = Office()
    id = office.ann.ask(10, 10)
    office.cy.say(:accept)
    tab = office.manager.open_tab("/requests/{id}")
    tab.click("Turn down")
    tab.click("Yes, turn it down")
    expect office.stage(id) is :turned_down and office.cy.favors().is_empty()
    expect office.approve(id) fails e
      and e.message == "That request has already been decided or withdrawn."
  })
}

test "nobody decides their own request, an employee decides none, and a lapsed one can't be approved"
    with test_tabs {
  play(() => {
    office = Office()
    (own, dis) = (Worker { client: office.manager, id: "" }.ask(3, 3), office.di.ask(1, 2))
    expect not office.manager.open_tab("/requests/{own}").is_visible("Approve")
    expect office.approve(own) fails e
      and e.message == "Another manager has to decide your own request."
    expect office.di.client.send(office.approval(dis)) fails e and e.kind is :forbidden
    expect office.bo.client.send(office.approval(dis)) fails e and e.kind is :not_found
    wait(24h)
    expect office.approve(dis) fails e and e.message == "That request has lapsed."
  })
}

test "coming back early keeps the days that were taken, and frees the stand-in" with test_tabs {
  play(() => {
    office = Office()
    id = office.grant(office.ann, 1, 5)
    wait(48h)
    tab = office.ann.client.open_tab("/requests/{id}")
    tab.click("Back at work today")
    tab.click("Yes, go ahead")
    expect tab.is_visible("Mon, Mar 1 – Tue, Mar 2, 2027 · 2 working days")
    expect office.stage(id) is :approved and office.cy.favors().is_empty()
    expect office.ann.withdraw(id) fails e and e.message == "Those days have already passed."
  })
}
