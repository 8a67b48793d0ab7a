import tasks
import test_tabs
import server/scenarios
import ./main { play }
import ./office { Office, hired }

with scenarios

test "a silent stand-in is passed over, and asked again if the next one declines" with test_tabs {
  play(() => {
    office = Office()
    tab = office.ann.client.open_tab("/requests/{office.ann.ask(10, 10)}")
    tab.click("Ask someone other than Cy")
    expect tab.is_visible("This needs a yes from Di.")
    expect office.cy.favors().is_empty() and office.di.favors() == ["Reception asked 10"]
    office.di.say(:decline)
    expect office.cy.favors() == ["Reception asked 10"]
  })
}

test "nobody is passed over by a colleague, or if they've agreed or are the only choice"
    with test_tabs {
  play(() => {
    office = Office()
    anns = Server.chasing.pass_over(office.ann.ask(10, 10), office.cy.id)
    expect office.di.client.send(anns) fails e and e.kind is :not_found
    office.cy.say(:accept)
    expect office.manager.send(anns) fails e and e.kind is :invalid

    eds = office.ed.ask(12, 12)
    expect not office.ed.client.open_tab("/requests/{eds}").is_visible("Ask someone other than Cy")
    expect office.ed.client.send(Server.chasing.pass_over(eds, office.cy.id)) fails e
      and e.kind is :invalid
  })
}

test "once everyone has been passed over, the question goes round again" with test_tabs {
  play(() => {
    office = Office()
    id = office.ann.ask(8, 8)
    tab = office.ann.client.open_tab("/requests/{id}")
    for (silent, next) in [("Cy", "Di"), ("Di", "Cy"), ("Cy", "Di")] {
      tab.click("Ask someone other than {silent}")
      expect tab.is_visible("This needs a yes from {next}.")
    }

    office.di.say(:accept)
    expect office.stage(id) is :ready and office.cy.favors().is_empty()
  })
}

test "going round again leaves out someone who has declined" {
  play(() => {
    office = Office()
    passing = Server.chasing.pass_over(office.ann.ask(8, 8), office.cy.id)
    office.ann.client.send(passing)
    office.di.say(:decline)
    expect office.ann.client.send(passing) fails e and e.message.contains("nobody else to ask")
    expect office.cy.favors() == ["Reception asked 8"]
  })
}

test "going round again doesn't displace a yes that's waiting for someone else's" {
  play(() => {
    (office, flo) = (Office(), hired("Flo"))
    office.train("Payroll", [office.ann.id, flo.id])
    id = office.bo.ask(8, 8)
    office.bo.client.send(Server.chasing.pass_over(id, flo.id))
    office.ann.say(:accept)
    for silent in [office.cy, office.di] {
      office.bo.client.send(Server.chasing.pass_over(id, silent.id))
    }

    expect office.ann.favors() == ["Payroll accepted 8"] and flo.favors().is_empty()
    expect office.cy.favors() == ["Reception asked 8"]

    // Flo can have it if the move can't be made.
    for worker in [office.cy, office.di] { worker.say(:decline) }
    expect flo.favors() == ["Payroll asked 8"]
  })
}

test "someone who is passed over for two requests on one day goes by the later time" {
  play(() => {
    office = Office()
    anns = office.ann.ask(8, 8)
    office.manager.send(Server.chasing.pass_over(anns, office.cy.id))
    office.manager.send(Server.chasing.pass_over(anns, office.di.id))
    office.manager.send(Server.chasing.pass_over(office.bo.ask(8, 8), office.cy.id))
    expect office.cy.favors().is_empty() and office.di.favors() == ["Reception asked 8"]
  })
}

test "two people pass over the same stand-in at once, and the question moves on only once" {
  play(() => {
    office = Office()
    passing = Server.chasing.pass_over(office.ann.ask(8, 8), office.cy.id)
    clients = [copy office.manager, copy office.ann.client]
    simulate(only: [], () => {
      replies = tasks.map_index(2, i => clients[i].post_call(passing))
      expect replies.count(reply => reply.status() == 200) == 1
      expect office.di.favors() == ["Reception asked 8"]
    })
  })
}
