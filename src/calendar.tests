import test_tabs { css }
import server/scenarios { wait }
import ./main { play }
import ./office { Office, march, shown_on }
import ./workdays

with scenarios, test_tabs

test "before asking, someone sees who would stand in, and who'd cover for them in turn" {
  play(() => {
    office = Office()
    _ = office.di.ask(11, 11)
    tab = office.bo.client.open_tab("/ask")
    tab.type("First day", "2027-03-10")
    tab.type("Last day", "2027-03-11")
    expect shown_on(tab, 9) == "Covered"
    expect shown_on(tab, 10) == "Needs a yes / Bo away / Cy on Reception / Ann on Payroll"
    expect shown_on(tab, 11)
      == "Needs a yes / Bo away / Cy on Reception / Ann on Payroll / Di wants leave"
    expect shown_on(tab, 12) == "Covered"

    tab.click("By duty")
    expect tab.texts(css("td .name")) == ["Cy", "Ann", "Ed", "Cy", "Ann", "Ed"]
  })
}

test "an uncoverable day says which duties are short of people" {
  play(() => {
    office = Office()
    office.add_duty("Archive", office.cy, [])
    tab = office.ed.client.open_tab("/requests/{office.ed.ask(10, 10)}")
    expect tab.texts(css("main header .badge")) == ["Can't be covered"]
    expect shown_on(tab, 10) == "Uncoverable / Ed away / Nobody on Post"
    tab.click("Wednesday, March 10, 2027")
    expect tab.texts(css("dialog .alert"))
      == ["Post and Archive need 2 people, and only Cy is at work and trained for them."]
  })
}

test "the calendar counts approved leave, and only mentions what's been asked for" {
  play(() => {
    office = Office()
    _ = office.grant(office.bo, 1, 3)
    _ = office.grant(office.ed, 29, 29)
    _ = office.ann.ask(9, 9)
    office.di.withdraw(office.di.ask(9, 9))
    office.manager.send(Server.workdays.close(march(26), "Good Friday"))
    wait(24h)

    tab = office.di.client.open_tab("/calendar")
    expect tab.count(css(".day")) == 20
    expect shown_on(tab, 1) == "Bo away"
    expect shown_on(tab, 3) == "Covered / Bo away / Cy on Reception / Ann on Payroll"
    expect shown_on(tab, 4) == "Covered"
    expect shown_on(tab, 9) == "Covered / Ann wants leave"
    expect shown_on(tab, 26) == "Closed for Good Friday"
    tab.click("Later")
    expect shown_on(tab, 29) == "Covered / Ed away / Cy on Post"
    expect tab.is_visible("March – April 2027")

    tab.click("Home")
    expect tab.texts(css("#today .name")) == ["Cy", "Ann", "Ed"]
  })
}

test "the calendar can be opened at either end of time" {
  play(() => {
    tab = Office().di.client.open_tab("/calendar?from={each("0000-01-01", "9999-12-31")}")
    expect tab.count(css(".day")) > 0
  })
}

test "a day's sheet marks who has agreed, and names each usual holder" {
  play(() => {
    office = Office()
    id = office.bo.ask(10, 10)
    office.ann.say(:accept)
    tab = office.manager.open_tab("/requests/{id}")
    tab.click("Wednesday, March 10, 2027")
    expect tab.texts(css("dialog small")) == ["Usually Ann", "Usually Bo"]
    expect tab.texts(css("dialog [aria-label='Has agreed'] + .name")) == ["Ann"]
    expect tab.texts(css("dialog [aria-label='Yet to agree'] + .name")) == ["Cy"]
  })
}

test "a day with a gap says who is really on a duty, and not just who has been asked" {
  play(() => {
    office = Office()
    _ = office.grant(office.ann, 1, 1)
    id = office.record_absence(office.ed, 1, 1)
    office.cy.say(:decline)
    path = each(Text("/calendar"), "/requests/{id}")
    tab = office.manager.open_tab(path)
    expect shown_on(tab, 1)
      == "Declined / Ann away / Ed away / Di on Reception / Cy declined Post / Cy on Reception for now"
    tab.click("Home")
    expect tab.texts(css("#today small")) == ["Usually Ann", "Cy does it for now", "Usually Ed"]

    office.di.say(:decline)
    expect office.cy.favors() == ["Reception booked 1", "Post declined 1"]
    expect shown_on(office.manager.open_tab(path), 1)
      == "Declined / Ann away / Ed away / Cy on Reception / Nobody on Post"
  })
}

test "everyone sees who is off, apart from who is away, and even during their leave" {
  play(() => {
    office = Office()
    office.give_days_off(office.cy, [5])
    _ = (office.grant(office.cy, 4, 5), office.cy.ask(18, 19))
    id = office.ann.ask(11, 12)
    tab = office.ed.client.open_tab("/calendar")
    expect shown_on(tab, 4) == "Covered / Cy away"
    expect shown_on(tab, 5) == "Covered / Cy off" and shown_on(tab, 19) == "Covered / Cy off"

    anns = office.ann.client.open_tab("/requests/{id}")
    expect shown_on(anns, 12) == "Needs a yes / Cy off / Ann away / Di on Reception"
    anns.click("Friday, March 12, 2027")
    expect anns.is_visible("Off: Cy") and anns.is_visible("Away: Ann")
  })
}

test "past days, and those before a change, keep the days off that they had" {
  play(() => {
    office = Office()
    office.give_days_off(office.di, [1])
    expect office.ed.client.open_tab("/").is_visible("Off: Di")
    wait(48h)
    office.give_days_off(office.di, [2], march(9))
    tab = office.ed.client.open_tab("/calendar")
    expect [1, 2, 8, 9, 15].map(day => shown_on(tab, day))
      == ["Di off", "", "Covered / Di off", "Covered / Di off", "Covered"]
  })
}
