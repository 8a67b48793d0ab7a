import calls { Edit }
import test_tabs { css }
import server/scenarios { TestClient, anonymous, checkpoint, wait }
import ./account { mailed_code, signed_in }
import ./main { play }
import ./office { Office }
import ./people
import ./reset
import ./roles { Role }

// Returns someone whom the admin has invited, and their account's id.
pub fn invited(name: Str, role: Role = :employee) -> (TestClient, Text) {
  (admin, since) = (signed_in("admin"), checkpoint())
  admin.send(Server.people.invite(name, "{name.lower_ascii()}@example.com", role))
  anonymous().send(Server.reset.set_password(mailed_code(name, since), "a-password"))
  (signed_in(name), id_of(admin, name))
}

pub fn id_of(staff: TestClient, name: Str) -> Text {
  everyone = staff.send(Server.people.list())
  copy (everyone.first_where(it => it.email == "{name.lower_ascii()}@example.com")
    else panic("not listed")).id
}

test "an admin invites someone as a manager, demotes them, and marks them as left"
    with scenarios, test_tabs {
  play(() => {
    (office, since) = (signed_in("admin").open_tab("/account"), checkpoint())
    office.click("People")
    office.click("Invite someone")
    office.type("Their name", "ann")
    office.type("Their email", "ann@example.com")
    office.type("Their role", "manager")
    office.click("Invite")
    anonymous().send(Server.reset.set_password(mailed_code("ann", since), "a-password"))

    ann = signed_in("ann")
    expect ann.send(Server.people.list()).size == 2
    office.click("Change ann@example.com")
    office.click("Make employee")
    expect ann.send(Server.people.list()) fails e and e.kind is :forbidden
    office.click("Change ann@example.com")
    office.click("Mark as left")
    office.click("Yes, they've left")
    expect office.texts(css("td .status")) == ["Active", "Has left"]
    expect ann.send(Server.people.list()) fails e and e.kind is :signed_out
  })
}

test "a manager can't give a role, or change their equals or an admin" with scenarios {
  play(() => {
    ((ann, _), _) = (invited("ann", :manager), invited("bo", :manager))
    inviting = Server.people.invite("cy", "cy@example.com", :manager)
    expect ann.send(inviting) fails e and e.kind is :forbidden
    for person in ann.send(Server.people.list()) {
      expect ann.send(Server.people.set_disabled(person.id, true)) fails e and e.kind is :forbidden
    }
  })
}

test "an admin can disable another, even the first, but not themselves" with scenarios {
  play(() => {
    ((ann, ann_id), first) = (invited("ann", :admin), signed_in("admin"))
    ann.send(Server.people.set_disabled(id_of(ann, "admin"), true))
    expect first.send(Server.people.list()) fails e and e.kind is :signed_out
    expect ann.send(Server.people.set_disabled(ann_id, true)) fails e and e.kind is :forbidden
  })
}

// ## Names

const name_is_taken = "Someone else already has that name. Try adding an initial."

test "nobody can take a colleague's name, but they can respell their own"
    with scenarios, test_tabs {
  play(() => {
    office = Office()
    tab = office.bo.client.open_tab("/account")
    tab.type("Your name", each("Ann", " ANN "))
    tab.click("Save name")
    expect tab.is_visible(name_is_taken) and office.bo.client.send(Server.account.me()).name == "Bo"
    tab.type("Your name", "Ann B")
    tab.click("Save name")
    expect office.bo.client.send(Server.account.me()).name == "Ann B"
    expect office.cy.client.send(Server.account.rename(Edit.of("Cy", "CY"))) == "CY"
  })
}

test "nobody is invited under a colleague's name, but an invitation can be sent again"
    with scenarios, test_tabs {
  play(() => {
    office = Office()
    (tab, since) = (office.manager.open_tab("/people"), checkpoint())
    tab.click("Invite someone")
    tab.type("Their name", "di")
    tab.type("Their email", "gus@example.com")
    tab.click("Invite")
    expect tab.is_visible(name_is_taken)
    wait(1m)
    expect since.outgoing_calls("MAIL gus@").is_empty()
    expect office.manager.send(Server.people.list()).size == 6

    tab.type("Their name", "Gus")
    tab.click("Invite")
    wait(1m)
    office.manager.send(Server.people.invite("Gus", "gus@example.com", :employee))
    wait(1m)
    expect since.outgoing_calls("MAIL gus@").size == 2
  })
}
