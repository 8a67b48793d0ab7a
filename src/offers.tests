import server/scenarios { wait }
import ./absences
import ./main { play }
import ./office { Office, hired, march }
import ./people
import ./workdays

with scenarios

// Ann's leave for March 11 and 12 is approved, with Cy booked on Reception. Returns its id too.
pub fn with_cy_booked() -> (Office, Text) {
  office = Office()
  id = office.grant(office.ann, 11, 12)
  wait(1m)
  (office, id)
}

// ## Making an offer

test "a booking has one offer at a time, which only its two people see, until it's taken back" {
  play(() => {
    (office, _) = with_cy_booked()
    (cy, di) = (office.cy, office.di)
    office.offer(cy, 11, di)
    expect office.offer(cy, 11, di) fails e and e.message.contains("already offered")
    office.offer(cy, 12, di)
    expect di.offers() == ["Reception 11 from Cy to Di", "Reception 12 from Cy to Di"]
    expect cy.offers() == di.offers() and office.ann.offers().is_empty()

    taking_back = Server.offers.take_back(cy.offer_of(11))
    for other in [di.client, office.manager] {
      expect other.send(taking_back) fails refusal and refusal.kind is :not_found
    }

    cy.client.send(taking_back)
    expect di.offers() == ["Reception 12 from Cy to Di"]
    expect cy.favors() == ["Reception booked 11 12"] and di.favors().is_empty()
  })
}

test "only a stand-in who is booked offers the day, and only to a trained colleague" {
  play(() => {
    (office, _) = with_cy_booked()
    (cy, di) = (office.cy, office.di)
    expect office.offer(cy, 11, cy) fails own
      and own.message == "Choose a colleague who works here."
    expect office.offer(cy, 11, office.bo) fails untrained
      and untrained.message == "Bo isn't trained, so can't take Reception on Thu, Mar 11."
    offering = Server.offers.make(march(11), office.duty("Reception").id, di.id)
    for other in [di.client, office.manager] {
      expect other.send(offering) fails refusal and refusal.kind is :not_found
    }

    _ = office.ann.ask(18, 18)
    cy.say(:accept)
    expect office.offer(cy, 18, di) fails early and early.kind is :not_found
    expect di.offers().is_empty()
  })
}

type Hindrance = off | on_leave | sick | left | untrained | own_duty | partner | booked_elsewhere

// Stops Di from taking over Reception on Friday, March 5, and leaves Cy booked for it.
fn hinder_di(office: Office, hindrance: Hindrance) {
  di = office.di
  match hindrance {
    :off => office.give_days_off(di, [5])
    :on_leave => _ = office.grant(di, 5, 5)
    :sick => _ = office.manager.send(Server.absences.record(di.id, march(5), march(5), ""))
    :left => office.manager.send(Server.people.set_disabled(di.id, true))
    :untrained => office.train("Reception", [office.cy.id])
    :own_duty => office.add_duty("Archive", di, [])
    :partner => {
      office.train("Post", [di.id])
      office.share("Post", di)
      office.give_days_off(office.ed, [5])
    }
    :booked_elsewhere => {
      office.train("Post", [di.id])
      _ = office.grant(office.ed, 5, 5)
    }
  }
}

test "a day isn't offered to someone who can't work it, and an offer ends when that comes about" {
  for hindrance in Hindrance.all {
    play(() => {
      office = Office()
      _ = office.grant(office.ann, 5, 5)
      office.offer(office.cy, 5, office.di)
      hinder_di(office, hindrance)
      expect office.cy.offers().is_empty() and office.cy.favors() == ["Reception booked 5"]
      expect office.offer(office.cy, 5, office.di) fails e and e.kind is :invalid
    })
  }
}

// ## How it ends

test "an offer ends with its booking, and doesn't come back with a new one" {
  play(() => {
    (office, _) = with_cy_booked()
    office.offer(office.cy, 11, office.di)
    office.manager.send(Server.workdays.close(march(11), "Fair"))
    office.manager.send(Server.workdays.reopen(march(11)))
    office.cy.say(:accept)
    expect office.cy.favors() == ["Reception booked 11 12"] and office.di.offers().is_empty()
  })
}

test "an offer isn't taken back unseen, when it has gone to someone else since" {
  play(() => {
    (office, _) = with_cy_booked()
    (cy, flo) = (office.cy, hired("Flo"))
    office.train("Reception", [cy.id, office.di.id, flo.id])
    office.offer(cy, 11, office.di)
    taking_back = Server.offers.take_back(cy.offer_of(11))
    cy.client.send(taking_back)
    office.offer(cy, 11, flo)
    expect cy.client.send(taking_back) fails e and e.message.contains("changed")
    expect flo.offers() == ["Reception 11 from Cy to Flo"]
  })
}
