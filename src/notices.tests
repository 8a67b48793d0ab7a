import calls { Seen }
import test_tabs
import server/scenarios { wait }
import ./account { signed_in }
import ./decisions
import ./duties { Details }
import ./mailbox { mail_from, mail_with_subjects_from }
import ./main { play }
import ./office { Office, march, recording, shown_on }
import ./people { id_of, invited }
import ./requests

with scenarios

test "each person is mailed when it's their turn" {
  play(() => {
    office = Office()
    var id = Text("")
    expect mail_from(() => { id = office.ann.ask(10, 11) })
      == ["cy: Can you cover Reception on Wed, Mar 10? Can you cover Reception on Thu, Mar 11?"]
    expect mail_from(() => office.cy.say(:accept))
      == ["admin: A request from Ann is ready to sign: Wed, Mar 10 to Thu, Mar 11."]
    expect mail_from(() => office.approve(id)) == [
      "ann: Your leave is approved: Wed, Mar 10 to Thu, Mar 11.",
      "cy: You're confirmed for Reception on Wed, Mar 10. You're confirmed for Reception on Thu, Mar 11.",
    ]
    expect mail_from(() => wait(3h)).is_empty()
  })
}

test "a stand-in hears that they've been let off" {
  play(() => {
    office = Office()
    id = office.grant(office.ann, 10, 10)
    expect mail_from(() => office.ann.withdraw(id))
      == ["cy: You're no longer needed for Reception on Wed, Mar 10."]
  })
}

test "a stand-in hears when his booking comes to depend on a manager's decision" {
  play(() => {
    office = Office()
    id = office.ann.ask(2, 2)
    absence = office.record_absence(office.ann, 2, 2)
    office.cy.say(:accept)
    expect office.cy.favors() == ["Reception booked 2"]
    expect mail_with_subjects_from(() => end_absence(office, absence)) == [
      "ann [Your absence has been canceled] Your absence has been canceled: Tue, Mar 2.",
      "cy [Your cover has changed] It now depends on a manager's decision whether you're needed for Reception on Tue, Mar 2.",
    ]
    expect office.cy.favors() == ["Reception accepted 2"] and office.stage(id) is :ready
  })
}

test "when a duty is renamed, whoever is let off gets its old name, and whoever is asked its new" {
  play(() => {
    office = Office()
    _ = office.grant(office.ann, 10, 10)
    call = office.editing("Reception", duty => {
      duty.name = "Front desk"
      duty.trained_ids = [office.di.id]
    })

    expect mail_with_subjects_from(() => { _ = office.manager.send(call) }) == [
      "cy [Your cover has changed] You're no longer needed for Reception on Wed, Mar 10.",
      "di [Can you stand in?] Can you cover Front desk on Wed, Mar 10?",
    ]
  })
}

test "when a request is turned down, its person and its stand-in hear, but not the reply" {
  play(() => {
    office = Office()
    id = office.ann.ask(10, 10)
    office.cy.say(:accept)
    call = Server.decisions.decide(Seen.of(office.detail(id).proposal), :turn_down, "Stocktaking")
    expect mail_with_subjects_from(() => office.manager.send(call)) == [
      "ann [Your request was turned down] Your request was turned down: Wed, Mar 10.",
      "cy [Your cover has changed] You're no longer needed for Reception on Wed, Mar 10.",
    ]
  })
}

test "when the last stand-in declines, the person hears of it, or the managers if it's an absence" {
  play(() => {
    office = Office()
    _ = office.ed.ask(10, 10)
    expect mail_from(() => office.cy.say(:decline))
      == ["ed: Cover can't be found for your leave: Wed, Mar 10."]

    call = recording(office.ed.id, 2, 2, "Flu")
    expect mail_from(() => { _ = office.manager.send(call) }) == [
      "cy: Can you cover Post on Tue, Mar 2?",
      "ed: Your absence has been recorded: Tue, Mar 2.",
    ]
    expect mail_from(() => office.cy.say(:decline))
      == ["admin: There's nobody left to ask for a duty on: Tue, Mar 2"]
  })
}

test "the other managers hear of an absence that a manager records for themselves" {
  play(() => {
    (_, (flo, flo_id)) = (Office(), invited("Flo", :manager))
    call = recording(flo_id, 1, 14, "Shingles")
    expect mail_from(() => { _ = flo.send(call) })
      == ["admin: Flo has recorded their own absence: Mon, Mar 1 to Sun, Mar 14."]
  })
}

test "the other managers aren't told again when a manager ends their own absence" {
  play(() => {
    (office, _) = (Office(), invited("Flo", :manager))
    own_id = id_of(office.manager, "admin")
    id = office.manager.send(recording(own_id, 1, 5))
    wait(48h)
    expect mail_from(() => end_absence(office, id)).is_empty()
  })
}

test "whoever records an absence, a second manager knows of it if it's their own" {
  (recorder, absentee) = (each("admin", "flo"), each("admin", "flo", "di"))
  play(() => {
    (office, _) = (Office(), invited("Flo", :manager))
    (client, id) = (signed_in(recorder), id_of(office.manager, absentee))
    mails = mail_from(() => { _ = client.send(recording(id, 6, 7, "Shingles")) })

    other = if recorder == "flo" { "admin" } else { "flo" }
    expect mails.map(mail => Text(mail.cut(':').0))
      == [if absentee == recorder { other } else { absentee }]
    expect mails[0].contains("Sat, Mar 6 to Sun, Mar 7") and not mails[0].contains("Shingles")
  })
}

fn end_absence(office: Office, id: Str) {
  office.manager.send(Server.requests.withdraw(Seen.of(office.detail(id).standing)))
}

test "someone whose absence a manager cuts short hears which days it no longer has" {
  play(() => {
    office = Office()
    id = office.record_absence(office.di, 1, 5)
    wait(48h)
    expect mail_from(() => end_absence(office, id))
      == ["di: Your absence has been canceled: Wed, Mar 3 to Fri, Mar 5."]
  })
}

test "whenever an absence is ended, its person is told of just the days that it has lost" {
  (first, today) = (each(1, 3), each(1..=4))
  play(() => {
    office = Office()
    id = office.record_absence(office.di, first, 4)
    wait(24h * (today - 1))
    from = ["Mon, Mar 1 to ", "Tue, Mar 2 to ", "Wed, Mar 3 to ", ""][max(first, today) - 1]
    expect mail_from(() => end_absence(office, id))
      == ["di: Your absence has been canceled: {from}Thu, Mar 4."]
  })
}

test "the managers hear of a request that's ready to sign since an absence has ended early" {
  play(() => {
    office = Office()
    absence = office.record_absence(office.ed, 1, 12)
    office.cy.say(:decline)
    id = office.di.ask(10, 10)
    expect office.stage(id) is :declined
    wait(48h)
    expect mail_from(() => {
      office.ed.withdraw(absence)
      wait(3h)
    }) == ["admin: A request from Di is ready to sign: Wed, Mar 10."]

    office.approve(id)
  })
}

test "they hear too if it was approved leave that ended early" {
  play(() => {
    office = Office()
    leave = office.grant(office.ed, 1, 12)
    office.train("Post", [])
    _ = office.di.ask(10, 10)
    wait(48h)
    expect mail_from(() => office.ed.withdraw(leave))
      == ["admin: A request from Di is ready to sign: Wed, Mar 10."]
  })
}

test "they hear too if it had only lapsed while its person was marked as having left" {
  play(() => {
    (office, _) = (Office(), invited("Flo", :manager))
    _ = office.di.ask(10, 10)
    office.manager.send(Server.people.set_disabled(office.di.id, true))
    expect mail_from(() => office.manager.send(Server.people.set_disabled(office.di.id, false)))
      == ["flo: A request from Di is ready to sign: Wed, Mar 10."]
  })
}

test "a mail about a day in another year says so" {
  play(() => {
    (office, date) = (Office(), Date.of(2028, 3, 10) else never)
    expect mail_from(() => {
      _ = office.ann.client.send(Server.requests.ask(date, date, ""))
    }) == ["cy: Can you cover Reception on Fri, Mar 10, 2028?"]
  })
}

test "each mail about a request gives the year just when it isn't this one" {
  date = Date.parse(each("2027-12-31", "2028-01-03", "2029-03-01")) else never
  play(() => {
    office = Office()
    mails = mail_from(() => {
      id = office.ed.client.send(Server.requests.ask(date, date, ""))
      office.cy.say(:accept)
      office.approve(id)
      _ = office.ann.client.send(Server.requests.ask(date, date, ""))
      office.train("Post", [office.di.id])
      office.di.say(:decline)
    })

    for news in [
      "Can you", "confirmed", "no longer", "ready", "approved", "can't be", "nobody left",
    ] {
      expect mails.any(mail => mail.contains(news))
    }

    for mail in mails { expect mail.contains("{date.year}") == (date.year != 2027) }
  })
}

test "someone is mailed their days off and each change to come, and hears that they're let off" {
  play(() => {
    office = Office()
    _ = office.grant(office.ann, 11, 12)
    expect mail_from(() => office.give_days_off(office.cy, [5])).sorted() == [
      "cy: You now have Fridays off.",
      "cy: You're no longer needed for Reception on Fri, Mar 12.",
      "di: Can you cover Reception on Fri, Mar 12?",
    ]
    expect mail_from(() => office.give_days_off(office.cy, [7, 1], march(15)))
      == ["cy: You now have Fridays off. From Mon, Mar 15, you have Mondays and Sundays off."]
    expect mail_from(() => office.give_days_off(office.cy, [], march(15)))
      == ["cy: You now have Fridays off. From Mon, Mar 15, you work full-time."]
    expect mail_from(() => office.give_days_off(office.bo, [])).is_empty()
  })
}

test "days off that leave a request with no cover are accepted, and its person hears of it" {
  play(() => {
    office = Office()
    _ = office.ed.ask(26, 26)
    expect mail_from(() => office.give_days_off(office.cy, [5]))
      == ["cy: You now have Fridays off.", "ed: Cover can't be found for your leave: Fri, Mar 26."]
  })
}

// ## A new holder

test "a booked stand-in who is made the holder hears that, and not that he isn't needed" {
  play(() => {
    office = Office()
    id = office.grant(office.ann, 10, 11)
    expect mail_from(() => hand_reception_to(office, office.cy.id, none)) == [
      "cy: You're now the usual holder of Reception on Wed, Mar 10. You're now the usual holder of Reception on Thu, Mar 11.",
    ]
    for day in office.detail(id).weeks[0].days.filter(it => it.is_requested) {
      expect day.cover?.verdict == :covered and day.cover?.assignments[0].person == "Cy"
    }

    expect office.stage(id) is :approved
  })
}

test "someone who is given the leaver's duty that he covers hears that of each day, today included" {
  play(() => {
    office = Office()
    office.manager.send(Server.people.set_disabled(office.ann.id, true))
    office.cy.say(:accept)
    expect office.cy.favors() == ["Reception booked 1 2 3 4 5 8 9 10 11 12 15"]
    lines = [1, 2, 3, 4, 5, 8, 9, 10, 11, 12, 15].map(
      day => Text(
        "You're now the usual holder of Reception on {wording.day(march(day), march(1))}."
      )
    )
    expect mail_from(() => hand_reception_to(office, office.cy.id, none))
      == ["cy: {lines.join(" ")}"]
  })
}

test "a yes that isn't booked yet counts too, and the mail has the duty's new name" {
  play(() => {
    office = Office()
    _ = office.ann.ask(10, 10)
    office.cy.say(:accept)
    call = office.editing("Reception", duty => {
      duty.name = "Front desk"
      duty.holder_id = office.cy.id
    })

    expect mail_from(() => { _ = office.manager.send(call) })
      == ["cy: You're now the usual holder of Front desk on Wed, Mar 10."]
  })
}

// ## Job shares

test "a partner hears when they're named, given days and dropped, and outlasts the holder"
    with test_tabs {
  play(() => {
    office = Office()
    expect mail_from(() => office.share("Reception", office.di))
      == ["di: You're now the partner for Reception. Reception isn't yours on any weekday."]
    expect mail_from(() => office.give_days_off(office.ann, [5])) == [
      "ann: You now have Fridays off.",
      "di: Ann's days off have changed. Reception is yours on Fridays.",
    ]
    expect shown_on(office.ed.client.open_tab("/calendar"), 5)
      == "Covered / Ann off / Di on Reception"

    office.manager.send(Server.people.set_disabled(office.ann.id, true))
    expect shown_on(office.ed.client.open_tab("/calendar"), 5) == "Covered / Di on Reception"
    expect office.di.favors().is_empty()
    expect office.cy.favors() == ["Reception asked 1 2 3 4 8 9 10 11 15"]
    expect mail_from(() => { _ = office.manager.send(office.sharing("Reception", none)) }) == [
      "cy: Can you cover Reception on Fri, Mar 5? Can you cover Reception on Fri, Mar 12?",
      "di: You're no longer the partner for Reception. It's now yours only on days when you stand in.",
    ]
  })
}

test "a partner is told of each change to come, and not of days that they or nobody works" {
  play(() => {
    office = Office()
    office.give_days_off(office.ann, [4, 5, 6])
    office.give_days_off(office.ann, [4], march(22))
    office.give_days_off(office.di, [1], march(8))
    office.give_days_off(office.di, [4], march(15))
    expect mail_from(() => office.share("Reception", office.di)) == [
      "di: You're now the partner for Reception. Reception is yours on Thursdays and Fridays. From Mon, Mar 15, it is yours on Fridays. From Mon, Mar 22, it isn't yours on any weekday.",
    ]
  })
}

test "a partner hears of a new holder's days off, and of nothing that leaves those as they were" {
  play(() => {
    (office, flo_id) = (Office(), invited("Flo", :manager).1)
    office.share("Reception", office.di)
    office.manager.send(office.setting(flo_id, [2]))
    expect mail_from(() => {
      office.train("Reception", [office.di.id, office.cy.id])
      office.give_days_off(office.ann, [])
      hand_reception_to(office, office.cy.id, office.di.id)
    }).is_empty()

    expect mail_from(() => hand_reception_to(office, flo_id, office.di.id))
      == ["di: Flo now holds Reception. Reception is yours on Tuesdays."]
    expect mail_from(() => hand_reception_to(office, office.di.id, none)) == [
      "di: You're no longer the partner for Reception. You're now its holder, so it's yours on every day that you work.",
    ]
  })
}

fn hand_reception_to(office: Office, holder_id: Str, partner_id: Text?) {
  office.edit_duty("Reception", duty => {
    duty.holder_id = holder_id
    duty.partner_id = partner_id
  })
}

test "partners hear when their duty is added or removed, and when one replaces another" {
  play(() => {
    (office, flo_id) = (Office(), invited("Flo", :manager).1)
    trained_ids = [office.cy.id, office.di.id]
    details = Details { name: "Phones", holder_id: flo_id, trained_ids, partner_id: office.cy.id }
    named = "You're now the partner for Phones. Phones isn't yours on any weekday."
    dropped =
      "You're no longer the partner for Phones. It's now yours only on days when you stand in."
    expect mail_from(() => { _ = office.manager.send(Server.duties.add(details)) })
      == ["cy: {named}"]
    expect mail_from(() => office.share("Phones", office.di)) == ["cy: {dropped}", "di: {named}"]
    expect mail_from(
      () => office.manager.send(Server.duties.remove(Seen.of(office.duty("Phones"))))
    ) == ["di: {dropped}"]
  })
}
