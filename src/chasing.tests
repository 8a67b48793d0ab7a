import test_tabs
import server/scenarios
import ./main { play }
import ./office { Office }

with scenarios

test "a silent stand-in is passed over, and asked again if the next one declines" with test_tabs {
  play(() => {
    office = Office()
    tab = office.ann.client.open_tab("/requests/{office.ann.ask(10, 10)}")
    tab.click("Ask someone other than Cy")
    expect tab.is_visible("This needs a yes from Di.")
    expect office.cy.favors().is_empty() and office.di.favors() == ["Reception asked 10"]
    office.di.say(:decline)
    expect office.cy.favors() == ["Reception asked 10"]
  })
}

test "nobody is passed over by a colleague, or if they've agreed or are the only choice"
    with test_tabs {
  play(() => {
    office = Office()
    anns = Server.chasing.pass_over(office.ann.ask(10, 10), office.cy.id)
    expect office.di.client.send(anns) fails e and e.kind is :not_found
    office.cy.say(:accept)
    expect office.manager.send(anns) fails e and e.kind is :invalid

    eds = office.ed.ask(12, 12)
    expect not office.ed.client.open_tab("/requests/{eds}").is_visible("Ask someone other than Cy")
    expect office.ed.client.send(Server.chasing.pass_over(eds, office.cy.id)) fails e
      and e.kind is :invalid
  })
}
