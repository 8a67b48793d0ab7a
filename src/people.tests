import calls { Edit }
import random
import tasks
import test_tabs { css }
import server/scenarios { TestClient, anonymous, checkpoint, start, wait }
import ./account { mailed_code, signed_in }
import ./main { play }
import ./office { Office }
import ./people
import ./reset
import ./roles { Role }

// Returns someone whom the admin has invited, and their account's id.
pub fn invited(name: Str, role: Role = :employee) -> (TestClient, Text) {
  (admin, since) = (signed_in("admin"), checkpoint())
  admin.send(Server.people.invite(name, "{name.lower_ascii()}@example.com", role))
  anonymous().send(Server.reset.set_password(mailed_code(name, since), "a-password"))
  (signed_in(name), id_of(admin, name))
}

pub fn id_of(staff: TestClient, name: Str) -> Text {
  everyone = staff.send(Server.people.list())
  copy (everyone.first_where(it => it.email == "{name.lower_ascii()}@example.com")
    else panic("not listed")).id
}

test "an admin invites someone as a manager, demotes them, and marks them as left"
    with scenarios, test_tabs {
  play(() => {
    (office, since) = (signed_in("admin").open_tab("/account"), checkpoint())
    office.click("People")
    office.click("Invite someone")
    office.type("Their name", "ann")
    office.type("Their email", "ann@example.com")
    office.type("Their role", "manager")
    office.click("Invite")
    anonymous().send(Server.reset.set_password(mailed_code("ann", since), "a-password"))

    ann = signed_in("ann")
    expect ann.send(Server.people.list()).size == 2
    office.click("Change ann@example.com")
    office.click("Make employee")
    expect ann.send(Server.people.list()) fails e and e.kind is :forbidden
    office.click("Change ann@example.com")
    office.click("Mark as left")
    office.click("Yes, they've left")
    expect office.texts(css("td .status")) == ["Active", "Has left"]
    expect ann.send(Server.people.list()) fails e and e.kind is :signed_out
  })
}

test "a manager can't give a role, or change their equals or an admin" with scenarios {
  play(() => {
    ((ann, _), _) = (invited("ann", :manager), invited("bo", :manager))
    inviting = Server.people.invite("cy", "cy@example.com", :manager)
    expect ann.send(inviting) fails e and e.kind is :forbidden
    for person in ann.send(Server.people.list()) {
      expect ann.send(Server.people.set_disabled(person.id, true)) fails e and e.kind is :forbidden
    }
  })
}

test "an admin can disable another, even the first, but not themselves" with scenarios {
  play(() => {
    ((ann, ann_id), first) = (invited("ann", :admin), signed_in("admin"))
    ann.send(Server.people.set_disabled(id_of(ann, "admin"), true))
    expect first.send(Server.people.list()) fails e and e.kind is :signed_out
    expect ann.send(Server.people.set_disabled(ann_id, true)) fails e and e.kind is :forbidden
  })
}

// ## Names

const name_is_taken = "Someone else already has that name. Try adding an initial."

test "nobody can take a colleague's name, but they can respell their own"
    with scenarios, test_tabs {
  play(() => {
    office = Office()
    tab = office.bo.client.open_tab("/account")
    tab.type("Your name", each("Ann", " ANN "))
    tab.click("Save name")
    expect tab.is_visible(name_is_taken) and office.bo.client.send(Server.account.me()).name == "Bo"
    tab.type("Your name", "Ann B")
    tab.click("Save name")
    expect office.bo.client.send(Server.account.me()).name == "Ann B"
    expect office.cy.client.send(Server.account.rename(Edit.of("Cy", "CY"))) == "CY"
  })
}

test "nobody is invited under a colleague's name, but an invitation can be sent again"
    with scenarios, test_tabs {
  play(() => {
    office = Office()
    (tab, since) = (office.manager.open_tab("/people"), checkpoint())
    tab.click("Invite someone")
    tab.type("Their name", "di")
    tab.type("Their email", "gus@example.com")
    tab.click("Invite")
    expect tab.is_visible(name_is_taken)
    wait(1m)
    expect since.outgoing_calls("MAIL gus@").is_empty()
    expect office.manager.send(Server.people.list()).size == 6

    tab.type("Their name", "Gus")
    tab.click("Invite")
    wait(1m)
    office.manager.send(Server.people.invite("Gus", "gus@example.com", :employee))
    wait(1m)
    expect since.outgoing_calls("MAIL gus@").size == 2
  })
}

test "a leaver keeps their name, but a withdrawn invitation frees its own" with scenarios {
  play(() => {
    (admin, (_, ann_id)) = (signed_in("admin"), invited("Ann"))
    admin.send(Server.people.set_disabled(ann_id, true))
    expect admin.send(Server.people.invite("Ann", "ann2@example.com", :employee)) fails e
      and e.message == name_is_taken

    admin.send(Server.people.invite("Gus", "guss@example.com", :employee))
    admin.send(Server.people.withdraw(id_of(admin, "guss")))
    admin.send(Server.people.invite("Gus", "gus@example.com", :employee))
  })
}

test "two people take one name at once, and only one gets it" with scenarios {
  play(() => {
    names = ["Ann", "Bo"]
    clients = names.map(name => invited(name).0)
    renamings = names.map(name => Server.account.rename(Edit.of(name, "Sam")))
    simulate(only: [], () => {
      replies = tasks.map_index(2, i => clients[i].post_call(renamings[i]))
      expect replies.count(reply => reply.status() == 200) == 1
      expect clients.count(client => client.send(Server.account.me()).name == "Sam") == 1
    })
  })
}

test "a new ADMIN_EMAIL gets in though its name is taken, and both admins keep that name"
    with scenarios {
  play(() => {
    start(["ADMIN_EMAIL=rescue@example.com"])
    rescue = signed_in("rescue")
    expect rescue.send(Server.people.list()).map(it => copy it.name) == ["Admin", "Admin"]
    expect rescue.send(Server.account.rename(Edit.of("Admin", "ADMIN"))) == "ADMIN"
  })
}

// Each list has several spellings of one name.
const spellings: List<List<Text>> = [
  ["Ann", " ANN ", "ann\t"],
  ["Ann B", "ann   b", "Ann\u{a0}B"],
  ["AnnB"],
  ["Zoë", "ZOË", "Zoe\u{308}"],
  ["Zoe"],
  ["Admin", "admin "],
]

test "a name is refused just when someone else on the People screen has it" with scenarios {
  set_time_limit(5m)
  seed = each(0..6)
  play(() => {
    var rng = random.new(u64(seed))
    (admin, (bo, _)) = (signed_in("admin"), invited("Bo"))
    for _ in 0..40 {
      who = ["admin", "bo", "cy", "di", "ed"][rng.below(5)]
      email: Text = "{who}@example.com"
      everyone = admin.send(Server.people.list())
      listed = everyone.first_where(it => it.email == email)
      if listed is some(person) and person.standing is :left {
        if rng.below(3) == 0 { admin.send(Server.people.set_disabled(person.id, false)) }
      } else if listed is some(person) and person.standing is :invited and rng.below(3) == 0 {
        admin.send(
          if rng.below(2) == 0 {
            Server.people.withdraw(person.id)
          } else {
            Server.people.set_disabled(person.id, true)
          }
        )
      } else {
        same = spellings[rng.below(spellings.size)]
        name = same[rng.below(same.size)]
        is_taken = everyone.any(it => it.email != email and same.has(it.name))
        expect (give_name(admin, bo, who, name) fails e and e.message == name_is_taken) == is_taken
        saved = admin.send(Server.people.list()).first_where(it => it.email == email)?.name
        expect saved == if is_taken { listed?.name } else { name }
      }
    }
  })
}

// The admin and Bo rename themselves, and anyone else is invited.
fn give_name(admin: TestClient, bo: TestClient, who: Str, name: Str) {
  if who is not ("admin" | "bo") {
    return admin.send(Server.people.invite(name, "{who}@example.com", :employee))
  }

  client = if who == "bo" { bo } else { admin }
  _ = client.send(Server.account.rename(Edit.of(client.send(Server.account.me()).name, name)))
}
