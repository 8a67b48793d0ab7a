import test_tabs
import server/scenarios
import ./main { play }
import ./office { Office }

with scenarios

test "a silent stand-in is passed over, and asked again if the next one declines" with test_tabs {
  play(() => {
    office = Office()
    tab = office.ann.client.open_tab("/requests/{office.ann.ask(10, 10)}")
    tab.click("Ask someone other than Cy")
    expect tab.is_visible("This needs a yes from Di.")
    expect office.cy.favors().is_empty() and office.di.favors() == ["Reception asked 10"]
    office.di.say(:decline)
    expect office.cy.favors() == ["Reception asked 10"]
  })
}

test "nobody is passed over by a colleague, or if they've agreed or are the only choice"
    with test_tabs {
  play(() => {
    office = Office()
    anns = Server.chasing.pass_over(office.ann.ask(10, 10), office.cy.id)
    expect office.di.client.send(anns) fails e and e.kind is :not_found
    office.cy.say(:accept)
    expect office.manager.send(anns) fails e and e.kind is :invalid

    eds = office.ed.ask(12, 12)
    expect not office.ed.client.open_tab("/requests/{eds}").is_visible("Ask someone other than Cy")
    expect office.ed.client.send(Server.chasing.pass_over(eds, office.cy.id)) fails e
      and e.kind is :invalid
  })
}

test "once everyone has been passed over, the question goes round again" with test_tabs {
  play(() => {
    office = Office()
    id = office.ann.ask(8, 8)
    tab = office.ann.client.open_tab("/requests/{id}")
    for (silent, next) in [("Cy", "Di"), ("Di", "Cy"), ("Cy", "Di")] {
      tab.click("Ask someone other than {silent}")
      expect tab.is_visible("This needs a yes from {next}.")
    }

    office.di.say(:accept)
    expect office.stage(id) is :ready and office.cy.favors().is_empty()
  })
}

test "going round again leaves out someone who has declined" {
  play(() => {
    office = Office()
    passing = Server.chasing.pass_over(office.ann.ask(8, 8), office.cy.id)
    office.ann.client.send(passing)
    office.di.say(:decline)
    expect office.ann.client.send(passing) fails e and e.message.contains("nobody else to ask")
    expect office.cy.favors() == ["Reception asked 8"]
  })
}
