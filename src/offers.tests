import tasks
import test_tabs { css }
import server/scenarios { kill, start, wait }
import ./desk
import ./mailbox { mail_from, mail_with_subjects_from }
import ./main { play }
import ./office { Office, hired, march, shown_on }
import ./people
import ./workdays

with scenarios

// Ann's leave for March 11 and 12 is approved, with Cy booked on Reception. Returns its id too.
fn with_cy_booked() -> (Office, Text) {
  office = Office()
  id = office.grant(office.ann, 11, 12)
  (office, id)
}

fn on_calendar(office: Office, day: Int) -> Text {
  tab = office.ed.client.open_tab("/calendar")
  shown = shown_on(tab, day)
  tab.close()
  shown
}

// ## Making an offer

test "a booking has one offer at a time, which only its two people see, until it's taken back" {
  play(() => {
    (office, _) = with_cy_booked()
    (cy, di) = (office.cy, office.di)
    office.offer(cy, 11, di)
    expect office.offer(cy, 11, di) fails e and e.message.contains("already offered")
    office.offer(cy, 12, di)
    expect di.offers() == ["Reception 11 from Cy to Di", "Reception 12 from Cy to Di"]
    expect cy.offers() == di.offers() and office.ann.offers().is_empty()

    taking_back = Server.offers.take_back(cy.offer_of(11))
    for other in [di.client, office.manager] {
      expect other.send(taking_back) fails refusal and refusal.kind is :not_found
    }

    accepting = Server.offers.accept(di.offer_of(11))
    cy.client.send(taking_back)
    expect di.client.send(accepting) fails late and late.message == "That offer is no longer open."
    expect di.offers() == ["Reception 12 from Cy to Di"]
    expect cy.favors() == ["Reception booked 11 12"] and di.favors().is_empty()
    di.accept_offer(12)
    expect cy.favors() == ["Reception booked 11"] and di.favors() == ["Reception booked 12"]
  })
}

test "only a stand-in who is booked offers the day, and only to a trained colleague" {
  play(() => {
    (office, _) = with_cy_booked()
    (cy, di) = (office.cy, office.di)
    expect office.offer(cy, 11, cy) fails own
      and own.message == "Choose someone other than yourself."
    expect office.offer(cy, 11, office.bo) fails untrained
      and untrained.message == "Choose a colleague who is trained for that duty."
    offering = Server.offers.make(march(11), office.duty("Reception").id, di.id)
    for other in [di.client, office.manager] {
      expect other.send(offering) fails refusal and refusal.kind is :not_found
    }

    _ = office.ann.ask(18, 18)
    cy.say(:accept)
    expect office.offer(cy, 18, di) fails early and early.kind is :not_found
    expect di.offers().is_empty()
  })
}

test "a refusal says why the colleague can't take the day" {
  play(() => {
    (office, flo) = (Office(), hired("Flo"))
    office.train("Reception", [office.cy.id, office.di.id, office.bo.id])
    office.give_days_off(office.di, [3])
    _ = office.grant(office.ann, 10, 10)
    for (colleague, reason) in [
      (office.di, "They won't be at work that day."),
      (office.bo, "They already have a duty that day."),
      (flo, "Choose a colleague who is trained for that duty."),
    ] {
      expect office.offer(office.cy, 10, colleague) fails e and e.message == reason
    }
  })
}

type Hindrance = off | on_leave | sick | left | untrained | own_duty | partner | booked_elsewhere

// Stops Di from taking over Reception on Friday, March 5, and leaves Cy booked for it.
fn hinder_di(office: Office, hindrance: Hindrance) {
  di = office.di
  match hindrance {
    :off => office.give_days_off(di, [5])
    :on_leave => _ = office.grant(di, 5, 5)
    :sick => _ = office.record_absence(di, 5, 5)
    :left => office.manager.send(Server.people.set_disabled(di.id, true))
    :untrained => office.train("Reception", [office.cy.id])
    :own_duty => office.add_duty("Archive", di, [])
    :partner => {
      office.train("Post", [di.id])
      office.share("Post", di)
      office.give_days_off(office.ed, [5])
    }
    :booked_elsewhere => {
      office.train("Post", [di.id])
      _ = office.grant(office.ed, 5, 5)
    }
  }
}

test "a day isn't offered to someone who can't work it, and an offer ends when that comes about" {
  for hindrance in Hindrance.all {
    play(() => {
      office = Office()
      _ = office.grant(office.ann, 5, 5)
      office.offer(office.cy, 5, office.di)
      expect mail_from(() => hinder_di(office, hindrance)).filter(it => it.starts_with("cy:"))
        == ["cy: Di can no longer take over Reception on Fri, Mar 5, so you're still booked."]
      expect office.cy.offers().is_empty() and office.cy.favors() == ["Reception booked 5"]
      expect office.offer(office.cy, 5, office.di) fails e and e.kind is :invalid
    })
  }
}

// ## Answering it

test "a yes books the colleague in the stand-in's place, whatever the order on the duty"
    with test_tabs {
  play(() => {
    (office, id) = with_cy_booked()
    (cy, di) = (office.cy, office.di)
    office.offer(cy, 11, di)
    expect on_calendar(office, 11) == "Covered / Ann away / Cy on Reception"
    di.accept_offer(11)
    for _ in 0..2 {
      expect di.favors() == ["Reception booked 11"] and cy.favors() == ["Reception booked 12"]
      expect office.stage(id) is :approved and cy.offers().is_empty()
      expect on_calendar(office, 11) == "Covered / Ann away / Di on Reception"
      expect on_calendar(office, 12) == "Covered / Ann away / Cy on Reception"
      wait(24h)
    }
  })
}

test "a no isn't remembered, and a day can be offered again, and back" with test_tabs {
  play(() => {
    (office, _) = with_cy_booked()
    (cy, di) = (office.cy, office.di)
    office.offer(cy, 11, di)
    di.decline_offer(11)
    expect cy.favors() == ["Reception booked 11 12"] and di.favors().is_empty()
    expect on_calendar(office, 11) == "Covered / Ann away / Cy on Reception"
    office.offer(cy, 11, di)
    di.accept_offer(11)
    office.offer(di, 11, cy)
    cy.accept_offer(11)
    expect cy.favors() == ["Reception booked 11 12"] and di.favors().is_empty()
  })
}

test "nobody answers an offer in the colleague's name" {
  play(() => {
    (office, _) = with_cy_booked()
    office.offer(office.cy, 11, office.di)
    seen = office.di.offer_of(11)
    for other in [office.cy.client, office.manager, office.ann.client] {
      for answer in [Server.offers.accept(seen), Server.offers.decline(seen)] {
        expect other.send(answer) fails e and e.kind is :not_found
      }
    }

    expect office.cy.favors() == ["Reception booked 11 12"] and office.di.offers().size == 1
  })
}

test "an earlier no doesn't stop an offer, and only a yes replaces it" with test_tabs {
  play(() => {
    office = Office()
    (cy, di, id) = (office.cy, office.di, office.ann.ask(18, 18))
    cy.say(:decline)
    di.say(:accept)
    office.approve(id)
    office.offer(di, 18, cy)
    cy.decline_offer(18)
    expect cy.favors() == ["Reception declined 18"]
    office.offer(di, 18, cy)
    cy.accept_offer(18)
    expect cy.favors() == ["Reception booked 18"] and di.favors().is_empty()
    expect on_calendar(office, 18) == "Covered / Ann away / Cy on Reception"
  })
}

test "a no to an offer doesn't answer a question about that day, and a yes does" {
  play(() => {
    (office, _) = with_cy_booked()
    (cy, di, id) = (office.cy, office.di, office.cy.ask(11, 11))
    office.offer(cy, 11, di)
    di.decline_offer(11)
    expect di.favors() == ["Reception asked 11"]
    office.offer(cy, 11, di)
    di.accept_offer(11)
    expect di.favors() == ["Reception booked 11"] and office.stage(id) is :ready
  })
}

test "someone who hands over a day is free to fill a gap that they had agreed to" {
  play(() => {
    (office, _) = with_cy_booked()
    _ = office.record_absence(office.ed, 5, 11)
    office.cy.say(:accept)
    expect office.cy.favors().has("Post accepted 11")
    office.offer(office.cy, 11, office.di)
    office.di.accept_offer(11)
    expect office.cy.favors() == ["Post booked 5 8 9 10 11", "Reception booked 12"]
    expect office.manager.send(Server.desk.waiting()).open_days.is_empty()
  })
}

test "a holder whose own duty has been taken over is free to take another" {
  play(() => {
    office = Office()
    (ann, flo, gus) = (office.ann, hired("Flo"), hired("Gus"))
    office.add_duty("Phones", gus, [flo.id, ann.id])
    _ = office.record_absence(gus, 2, 2)
    flo.say(:accept)
    _ = office.record_absence(office.bo, 2, 2)
    expect office.offer(flo, 2, ann, duty: "Phones") fails e and e.message.contains("already have")
    office.cy.say(:accept)
    expect office.offer(office.cy, 2, ann) fails own and own.message.contains("usual holder")
    office.offer(flo, 2, ann, duty: "Phones")
    ann.accept_offer(2)
    expect ann.favors().has("Phones booked 2") and office.cy.favors() == ["Reception booked 2"]
  })
}

test "a yes is refused if the colleague would be sent back to their own duty, and leave this empty" {
  play(() => {
    office = Office()
    (cy, di, ed, flo, gus) = (office.cy, office.di, office.ed, hired("Flo"), hired("Gus"))
    office.train("Reception", [cy.id, ed.id, di.id])
    office.train("Payroll", [ed.id, cy.id])
    office.train("Post", [flo.id])
    office.add_duty("Phones", flo, [gus.id, di.id])
    _ = office.grant(office.ann, 2, 2)

    // Ed is asked to cover Bo, and is relieved by Flo, who is relieved by Gus, who then falls ill.
    _ = office.record_absence(office.bo, 2, 2)
    for worker in [gus, flo] { worker.say(:accept) }
    _ = office.record_absence(gus, 2, 2)
    office.offer(cy, 2, ed)
    expect ed.accept_offer(2) fails e and e.message.starts_with("You're needed on your own duty")
    expect cy.favors() == ["Reception booked 2"] and flo.favors() == ["Post booked 2"]
  })
}

// ## The home screen

test "days are offered, accepted, declined and taken back on the home screen" with test_tabs {
  play(() => {
    (office, _) = with_cy_booked()
    (cys, dis) = (office.cy.client.open_tab("/"), office.di.client.open_tab("/"))
    for day in ["Fri, Mar 12", "Thu, Mar 11"] { offer_to_di(cys, day) }
    expect cys.texts(css("#my-cover .offer small")) == ["Offered to Di", "Offered to Di"]
    expect not cys.is_visible("Offer a day of Reception")
    wait(5s)
    expect dis.texts(css("#questions h3")) == [
      "Can you take over Reception on Thu, Mar 11?",
      "Can you take over Reception on Fri, Mar 12?",
    ]
    expect dis.texts(css("#questions p"))[0] == "Cy is booked for it, and is offering it to you."

    dis.click("Decline Reception on Fri, Mar 12")
    dis.click("Accept Reception on Thu, Mar 11")
    wait(5s)
    expect dis.texts(css("#my-cover .when")) == ["Mar 11"] and dis.count(css(".offer")) == 0
    expect cys.texts(css("#my-cover .when")) == ["Mar 12"] and cys.count(css(".offer")) == 0

    offer_to_di(cys, "Fri, Mar 12")
    cys.click("Take back Reception on Fri, Mar 12")
    expect office.di.offers().is_empty() and office.cy.favors() == ["Reception booked 12"]
  })
}

fn offer_to_di(tab: test_tabs.BrowserTab, day: Str) {
  tab.click("Offer a day of Reception")
  tab.type("Day", day)
  tab.type("Colleague", "Di")
  tab.click("Offer")
}

test "the choice is of booked days that aren't on offer, and of those who are free on each"
    with test_tabs {
  play(() => {
    office = Office()
    office.give_days_off(office.di, [5])
    _ = (office.grant(office.ann, 10, 12), office.ann.ask(18, 18))
    office.cy.say(:accept)
    office.offer(office.cy, 10, office.di)
    tab = office.cy.client.open_tab("/")
    tab.click("Offer a day of Reception")
    expect tab.texts(css("dialog option")) == ["Thu, Mar 11", "Fri, Mar 12", "Choose someone", "Di"]
    tab.type("Day", "Fri, Mar 12")
    expect tab.texts(css("[name=colleague_id] option")) == ["Choose someone"]
    expect tab.is_visible("Nobody else who is trained for it is free that day.")
  })
}

// ## Mail

test "the colleague is mailed an offer, and the stand-in its answer" {
  play(() => {
    (office, _) = with_cy_booked()
    (cy, di) = (office.cy, office.di)
    offered = "di: Can you take over Reception from Cy on Thu, Mar 11?"
    expect mail_from(() => office.offer(cy, 11, di)) == [offered]
    expect mail_from(() => di.decline_offer(11))
      == ["cy: Di has declined to take over Reception on Thu, Mar 11, so you're still booked."]
    expect mail_from(() => office.offer(cy, 11, di)) == [offered]
    expect mail_from(() => di.accept_offer(11)) == [
      "cy: Di has taken over Reception on Thu, Mar 11. You're no longer needed for Reception on Thu, Mar 11.",
    ]
  })
}

test "the subject of a no doesn't suggest that the stand-in's cover has changed" {
  play(() => {
    (office, _) = with_cy_booked()
    expect mail_with_subjects_from(() => {
      office.offer(office.cy, 11, office.di)
      office.di.decline_offer(11)
    })
      == [
        "cy [About the day that you offered] Di has declined to take over Reception on Thu, Mar 11, so you're still booked.",
        "di [Can you stand in?] Can you take over Reception from Cy on Thu, Mar 11?",
      ]
  })
}

test "one mail has all of someone's news, and a question in it sets the subject" {
  play(() => {
    (office, _) = with_cy_booked()
    office.offer(office.cy, 11, office.di)
    _ = office.di.ask(11, 11)
    expect mail_with_subjects_from(() => office.di.accept_offer(11))[0]
      .starts_with("cy [Can you stand in?] Di has taken over")

    office.offer(office.cy, 12, office.di)
    expect mail_with_subjects_from(() => office.di.accept_offer(12)) == [
      "cy [About the day that you offered] Di has taken over Reception on Fri, Mar 12. You're no longer needed for Reception on Fri, Mar 12.",
    ]
  })
}

test "nobody is mailed about an offer that's taken back, lapses or ends with its booking" {
  play(() => {
    office = Office()
    (cy, id) = (office.cy, office.grant(office.ann, 1, 3))
    for day in 1..=3 { office.offer(cy, day, office.di) }
    expect mail_from(() => cy.client.send(Server.offers.take_back(cy.offer_of(2)))).is_empty()
    expect mail_from(() => wait(48h)).is_empty()
    expect mail_from(() => office.ann.withdraw(id))
      == ["cy: You're no longer needed for Reception on Wed, Mar 3."]
  })
}

test "someone who is let off and at once asked again hears of both" {
  play(() => {
    (office, _) = with_cy_booked()
    _ = office.di.ask(11, 11)
    office.offer(office.cy, 11, office.di)
    expect mail_from(() => office.di.accept_offer(11)) == [
      "cy: Di has taken over Reception on Thu, Mar 11. You're let off, but may be needed again. Can you cover Reception on Thu, Mar 11?",
    ]
    expect office.cy.favors() == ["Reception asked 11", "Reception booked 12"]
  })
}

// ## At the same time

test "a yes and its taking back arrive together, and only one succeeds" {
  play(() => {
    (office, _) = with_cy_booked()
    office.offer(office.cy, 11, office.di)
    seen = office.di.offer_of(11)
    clients = [copy office.di.client, copy office.cy.client]
    changes = [Server.offers.accept(seen), Server.offers.take_back(seen)]
    simulate(only: [], () => {
      statuses = tasks.map_index(2, i => clients[i].post_call(changes[i]).status())
      expect statuses.sorted() == [200, 404]
      expect (office.di.favors() == ["Reception booked 11"]) == (statuses[0] == 200)
      expect (office.cy.favors() == ["Reception booked 11 12"]) == (statuses[1] == 200)
    })
  })
}

test "someone who accepts two duties for one day at once gets only one" {
  play(() => {
    (office, _) = with_cy_booked()
    (di, flo) = (office.di, hired("Flo"))
    office.train("Post", [flo.id, di.id])
    id = office.ed.ask(11, 11)
    flo.say(:accept)
    office.approve(id)
    office.offer(office.cy, 11, di)
    office.offer(flo, 11, di, duty: "Post")
    yeses =
      di.client.send(Server.offers.mine()).received.map(it => Server.offers.accept(Seen.of(it)))
    simulate(only: [], () => {
      expect tasks.map_index(2, i => di.client.post_call(yeses[i]).status()).sorted() == [200, 404]
    })

    expect di.favors().size == 1 and di.offers().is_empty()
    expect office.manager.send(Server.desk.waiting()).open_days.is_empty()
  })
}

// ## How it ends

test "an offer outlasts a restart, and ends when its day has passed or its leave is cut short" {
  play(() => {
    (office, id) = with_cy_booked()
    (cy, di) = (office.cy, office.di)
    for day in [11, 12] { office.offer(cy, day, di) }
    yeses = [11, 12].map(day => Server.offers.accept(di.offer_of(day)))
    kill()
    start([])
    wait(24h * 10 + 15h)  // It's just after midnight on March 12.
    expect di.offers() == ["Reception 12 from Cy to Di"] and cy.offers() == di.offers()
    expect di.client.send(yeses[0]) fails past and past.kind is :not_found
    expect office.offer(cy, 11, di) fails late and late.kind is :not_found

    office.ann.withdraw(id)
    expect cy.favors().is_empty() and cy.offers().is_empty() and di.offers().is_empty()
    expect di.client.send(yeses[1]) fails gone and gone.kind is :not_found
  })
}

test "a day can be handed over on the day itself" {
  play(() => {
    office = Office()
    _ = office.grant(office.ann, 1, 1)
    office.offer(office.cy, 1, office.di)
    office.di.accept_offer(1)
    expect office.di.favors() == ["Reception booked 1"]
  })
}

test "an offer ends with its booking, and doesn't come back with a new one" {
  play(() => {
    (office, _) = with_cy_booked()
    office.offer(office.cy, 11, office.di)
    office.manager.send(Server.workdays.close(march(11), "Fair"))
    office.manager.send(Server.workdays.reopen(march(11)))
    office.cy.say(:accept)
    expect office.cy.favors() == ["Reception booked 11 12"] and office.di.offers().is_empty()
  })
}

test "an offer isn't taken back unseen, when it has gone to someone else since" {
  play(() => {
    (office, _) = with_cy_booked()
    (cy, flo) = (office.cy, hired("Flo"))
    office.train("Reception", [cy.id, office.di.id, flo.id])
    office.offer(cy, 11, office.di)
    taking_back = Server.offers.take_back(cy.offer_of(11))
    cy.client.send(taking_back)
    office.offer(cy, 11, flo)
    expect cy.client.send(taking_back) fails e and e.message.contains("changed")
    expect flo.offers() == ["Reception 11 from Cy to Flo"]
  })
}
