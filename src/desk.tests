import test_tabs { css }
import server/scenarios { wait }
import ./account { signed_in }
import ./main { play }
import ./office { Office, Worker }
import ./people
import ./stand_ins { Answer }

with scenarios, test_tabs

test "a new manager is told how to begin" {
  play(() => {
    expect signed_in("admin").open_tab("/").is_visible("Set up your department")
  })
}

test "a manager sees what's ready to sign first, and an employee sees only their own requests" {
  play(() => {
    office = Office()
    _ = office.grant(office.ed, 2, 2)
    _ = (office.ann.ask(3, 9), office.di.ask(22, 23))
    tab = office.manager.open_tab("/")
    expect tab.texts(css("#to-decide a")) == ["Di", "Ann"]
    expect tab.texts(css("#to-decide .badge")) == ["Ready to sign", "Asking stand-ins"]
    tab.click("Requests")
    expect tab.texts(css("td .name")) == ["Di", "Ann", "Ed"]
    expect tab.texts(css("td .workdays")) == ["2", "5", "1"]

    anns = office.ann.client.open_tab("/")
    expect anns.count(css("#to-decide")) == 0
    expect anns.texts(css("#my-leave a")) == ["Wed, Mar 3 – Tue, Mar 9, 2027"]
    anns.click("Requests")
    expect anns.texts(css("td .name")) == ["Ann"]
  })
}

test "when a booked stand-in leaves, the next is asked, and the day is shown as open until they agree" {
  play(() => {
    office = Office()
    _ = office.grant(office.ann, 24, 25)
    office.manager.send(Server.people.set_disabled(office.cy.id, true))
    tab = office.manager.open_tab("/")
    expect tab.texts(css("#open-days li a")) == ["Wed, Mar 24", "Thu, Mar 25"]
    expect tab.texts(css("#open-days small"))[0] == "Di has been asked to cover Reception."
    office.di.say(:accept)
    tab.reload()
    expect tab.count(css("#open-days")) == 0 and office.di.favors() == ["Reception booked 24 25"]
  })
}

test "the first five days that aren't covered are listed, with a link to the rest" {
  play(() => {
    office = Office()
    office.manager.send(Server.people.set_disabled(office.ed.id, true))
    tab = office.manager.open_tab("/")
    expect tab.texts(css("#open-days h2")) == ["Days that aren't covered"]
    expect tab.texts(css("#open-days li a"))
      == ["Mon, Mar 1", "Tue, Mar 2", "Wed, Mar 3", "Thu, Mar 4", "Fri, Mar 5"]
    expect tab.texts(css("#open-days small"))
      == List.filled(5, Text("Cy has been asked to cover Post."))
    expect tab.texts(css("#open-days > a")) == ["And 6 more, from Mon, Mar 8"]
  })
}

test "a manager's own request is listed as their leave, and not as theirs to decide" {
  play(() => {
    manager = signed_in("admin")
    _ = Worker { client: manager, id: "" }.ask(3, 3)
    tab = manager.open_tab("/")
    expect tab.texts(css("#my-leave a")) == ["Wed, Mar 3, 2027"]
    expect tab.is_visible("Nobody is waiting for you.")
  })
}

test "the home screen keeps leave that has begun, and drops what's over" {
  play(() => {
    office = Office()
    _ = (office.grant(office.di, 1, 1), office.grant(office.di, 2, 3))
    wait(48h)
    expect office.di.client.open_tab("/").texts(css("#my-leave a"))
      == ["Tue, Mar 2 – Wed, Mar 3, 2027"]
  })
}

test "a far-off no for a leaver's duty doesn't leave the desk waiting for someone who wasn't asked" {
  play(() => {
    office = Office()
    office.manager.send(Server.people.set_disabled(office.ann.id, true))
    office.cy.say(:accept)
    id = office.ed.ask(30, 30)
    office.cy.say(:decline)
    office.ed.withdraw(id)
    expect office.di.favors().is_empty()
    expect office.manager.open_tab("/").texts(css("#open-days small")) == []
  })
}

test "the desk lists just the days on which someone is being asked to do a leaver's duty" {
  (day, is_withdrawn) = (each(16, 17, 30), each(false, true))
  answer = each(none, some(Answer.accept), some(Answer.decline))
  play(() => {
    office = Office()
    office.manager.send(Server.people.set_disabled(office.ann.id, true))
    office.cy.say(:accept)
    id = office.bo.ask(day, day)
    if answer is some(given) { office.cy.say(given) }
    if is_withdrawn { office.bo.withdraw(id) }
    wait(24h)

    asked_about = [office.cy, office.di]
      .flat_map(worker => worker.client.send(Server.stand_ins.mine()))
      .filter(favor => favor.reply is :asked)
      .flat_map(favor => copy favor.dates)
    open_days = office.manager.send(Server.desk.waiting()).open_days
    expect open_days.map(it => it.date) == asked_about.sorted()
  })
}
