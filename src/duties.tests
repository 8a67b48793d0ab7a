import test_tabs { css }
import server/scenarios { anonymous }
import ./main { play }
import ./office { Office }
import ./people { invited }

with scenarios

test "a new department has no duties, and a visitor can't ask for them" with test_tabs {
  play(() => {
    expect invited("ann").0.open_tab("/duties").is_visible("No duties have been listed yet.")
    expect anonymous().send(Server.duties.roster()) fails e and e.kind is :signed_out
  })
}

test "a manager adds a duty, trains someone for it, and removes it" with test_tabs {
  play(() => {
    tab = Office().manager.open_tab("/duties")
    tab.click("Add a duty")
    tab.type("Name of the duty", "Archive")
    tab.type("Usually done by", "Di")
    tab.click("Save")
    expect tab.texts(css("td.holder .name")) == ["Ann", "Bo", "Ed", "Di"]
    expect tab.texts(css("td.depth .status"))
      == ["2 stand-ins", "1 stand-in", "1 stand-in", "No stand-in"]

    tab.click("Edit Archive")
    tab.type("Who else can do it", "e")
    tab.click(css("[role=option]", text: "Ed"))
    tab.click("Save")
    expect tab.texts(css("td.trained .badge")) == ["Cy", "Di", "Ann", "Cy", "Ed"]

    tab.click("Edit Archive")
    tab.click("Remove this duty")
    tab.click("Remove")
    expect tab.texts(css("td strong")) == ["Reception", "Payroll", "Post"]
  })
}

test "a duty needs its own name, and a holder who has no other" {
  play(() => {
    office = Office()
    (name, holder_id, message) = each(
      ("PAYROLL", office.di.id, "There's already a duty called Payroll."),
      ("Archive", office.bo.id, "Bo already holds Payroll, and nobody does two duties in a day."),
      ("Archive", Text("nobody"), "Choose a usual holder who works here."),
    )
    expect office.manager.send(Server.duties.add(Details { name, holder_id })) fails e
      and e.message == message
  })
}

test "a stand-in is listed once, and the holder isn't their own" {
  play(() => {
    office = Office()
    office.add_duty("Archive", office.di, [office.cy.id, office.di.id, office.cy.id])
    expect office.duty("Archive").details.trained_ids == [office.cy.id]
  })
}

test "an employee can read the duties, but not change them" with test_tabs {
  play(() => {
    office = Office()
    (ann, post) = (office.ann.client, office.duty("Post"))
    tab = ann.open_tab("/duties")
    expect tab.is_visible("Post")
      and not tab.is_visible("Edit Post")
      and not tab.is_visible("Add a duty")
    expect ann.send(Server.duties.add(post.details)) fails e and e.kind is :forbidden
    expect ann.send(office.editing("Post", _ => {})) fails e and e.kind is :forbidden
    expect ann.send(Server.duties.remove(Seen.of(post))) fails e and e.kind is :forbidden
  })
}

test "someone who has left isn't counted as a stand-in, and their own duty is flagged"
    with test_tabs {
  play(() => {
    office = Office()
    office.manager.send(Server.people.set_disabled(office.ann.id, true))
    tab = office.manager.open_tab("/duties")
    expect tab.texts(css("td.depth .status")) == ["2 stand-ins", "No stand-in", "1 stand-in"]
    expect tab.texts(css("td.holder .badge")) == ["Ann has left"]
  })
}

test "a manager trains another stand-in for a duty whose holder has left" {
  play(() => {
    office = Office()
    office.manager.send(Server.people.set_disabled(office.ed.id, true))
    office.cy.say(:decline)
    office.train("Post", [office.cy.id, office.di.id])
    expect office.di.favors() == ["Post asked 1 2 3 4 5 8 9 10 11 12 15"]
  })
}

test "whoever has left, each duty can keep its people, and no other can be handed to a leaver" {
  (first, second) = (each(0..5), each(2, 4))
  play(() => {
    office = Office()
    leaver_ids = Set.of([first, second].map(who => copy office.workers()[who].id))
    for id in leaver_ids { office.manager.send(Server.people.set_disabled(id, true)) }
    for duty in office.manager.send(Server.duties.roster()).duties {
      for holder_id in leaver_ids.keys().filter(id => id != duty.details.holder_id) {
        expect office.edit_duty(duty.details.name, it => { it.holder_id = holder_id }) fails e
          and e.message == "Choose a usual holder who works here."
      }

      renamed = Details { ..duty.details, name: "New {duty.details.name}" }
      expect office.manager.send(office.editing(duty.details.name, it => { it = renamed }))
        == renamed
    }
  })
}

// ## Partners

test "a manager names a duty's partner, and later ends the job share" with test_tabs {
  play(() => {
    office = Office()
    tab = office.manager.open_tab("/duties")
    tab.click("Edit Reception")
    expect tab.texts(css("#partner option")) == ["Nobody", "Cy", "Di"]
    tab.type("Job share partner", "Di")
    tab.click("Save")
    expect office.bo.client.open_tab("/duties").texts(css("td.partner :is(.name, .muted)"))
      == ["Di", "None", "None"]

    tab.click("Edit Reception")
    tab.type("Job share partner", "Nobody")
    tab.click("Save")
    expect office.duty("Reception").details.partner_id is none
  })
}

test "a partner is trained for the duty, and nobody holds or shares more than one" {
  play(() => {
    office = Office()
    flo_id = invited("Flo", :manager).1
    office.share("Reception", office.di)
    handover = office.editing("Post", duty => { duty.holder_id = office.di.id })
    for (change, message) in [
      (handover, "Di already shares Reception, and"),
      (office.sharing("Payroll", office.ann.id), "Ann already holds Reception, and"),
      (office.sharing("Post", flo_id), "Choose a partner from the others who can do it."),
      (office.sharing("Post", office.ed.id), "Choose a partner from the others who can do it."),
    ] {
      expect office.manager.send(change) fails e and e.message.starts_with(message)
    }

    office.share("Post", office.cy)
    expect office.manager.send(office.sharing("Reception", office.cy.id)) fails e
      and e.message == "Cy already shares Post, and nobody does two duties in a day."
  })
}

test "a partner who has left can be kept, but a leaver can't be named" with test_tabs {
  play(() => {
    office = Office()
    office.share("Reception", office.di)
    for worker in [office.cy, office.di] {
      office.manager.send(Server.people.set_disabled(worker.id, true))
    }

    office.train("Reception", [office.cy.id, office.di.id, office.bo.id])
    expect office.manager.open_tab("/duties").texts(css("td.partner .badge")) == ["Di has left"]
    expect office.manager.send(office.sharing("Reception", office.cy.id)) fails e
      and e.message == "Choose a partner who works here."
  })
}
