// What managers and admins do to other people's accounts. Each can change those of a lower rank,
// and admins can also demote or disable each other. Nobody can change their own, so an admin is
// always left.
//
// Nothing here sets a password or an address, since whoever can do that can sign in as anyone, and
// read what's private to them. People choose their own passwords, by a link that's mailed to them.
import fields
import time { Date }
import server/backend { After, Now, Staff, Tx }
import server/members
import server/password_reset
import ./access
import ./account { UserName }
import ./account_mail
import ./days_off { Timetable }
import ./replanning
import ./roles
import ./roles { Role }
import ./state { database, Person, State }

// If the role went to whoever joined first, a stranger could take over a new server. If no admin
// can sign in, a new ADMIN_EMAIL adds another, who can then disable the old ones.
pub fn add_first_admin() {
  members.add_admin_from_env_with(
    "ADMIN_EMAIL",
    "ADMIN_PASSWORD",
    database,
    Role.admin.rank(),
    (draft, admin) => {
      draft.state.people.insert(admin.id, Person { name: "Admin" })
    },
  )
}

pub type Standing = active | invited | left

pub data Account {
  key id: Text,
  name: Text,
  email: Text,
  role: Role,
  standing: Standing,
  may_change: Bool,
  days_off: Timetable,
  may_set_days_off: Bool,
}

pub Account is fields.Fields

export query list(staff: Staff, now: Now) -> List<Account> {
  db = database.state()
  today = db.today(now)
  database.members().list().items.map(member => Account {
    id: member.id,
    name: db.name_of(member.id),
    email: member.name,
    role: roles.with_rank(member.role),
    standing: if member.disabled { :left } else if member.invited { :invited } else { :active },
    may_change: member.role < staff.role
      or (member.role == staff.role and staff.role >= Role.admin.rank() and member.id != staff.id),
    days_off: Timetable(db, member.id, today),
    may_set_days_off: access.days_off_refusal(staff.id, member.id) is none,
  })
}

// Adds a member, and mails them a link. Until they've used it, inviting them again sends a new one.
// Checking the mail settings needs a port, which a transaction can't use. So this returns `After`,
// and Invitation's `save` is the transaction.
export mutation invite(_: Staff, name: UserName, email: Text, role: Role) -> After<Invitation, ()> {
  account_mail.check_can_send()
  After(Invitation { name, email, role })
}

data Invitation { name: UserName, email: Text, role: Role }

Invitation is backend.Change {
  fn save(self, staff: Staff, edit db: State, edit tx: Tx) {
    if @role is not :employee { roles.check_may_give_roles(staff.role) }
    member = password_reset.invite(edit tx, @email, members.as_staff(staff), database)
    members.set_role(edit tx, member.id, @role.rank(), members.as_staff(staff), database)
    account.check_name_is_free(db, tx, member.id, @name)
    db.people.put(member.id, Person { name: @name, has_left: member.disabled })
    prove every date: Date, id: Text { (old db).is_absent(date, id) or not db.is_absent(date, id) }
    prove every date: Date { db.books_the_able(date) or not (old db).books_the_able(date) }
  }
}

// Removes someone who hasn't accepted, which ends their link and frees their address.
export mutation withdraw(staff: Staff, edit db: State, edit tx: Tx, id: Text) {
  members.withdraw_invitation(edit tx, id, members.as_staff(staff), database)
  set_has_left(edit db, edit tx, id, true)
}

export mutation set_role(staff: Staff, edit _db: State, edit tx: Tx, id: Text, role: Role) {
  roles.check_may_give_roles(staff.role)
  members.set_role(edit tx, id, role.rank(), members.as_staff(staff), database)
}

// For someone who has left. They're signed out and can't sign in, and their rows stay.
export mutation set_disabled(
  staff: Staff,
  edit db: State,
  edit tx: Tx,
  id: Text,
  is_disabled: Bool,
) {
  if is_disabled {
    members.disable(edit tx, id, members.as_staff(staff), database)
  } else {
    members.enable(edit tx, id, members.as_staff(staff), database)
  }

  set_has_left(edit db, edit tx, id, is_disabled)
}

fn set_has_left(edit db: State, edit tx: Tx, id: Str, has_left: Bool) {
  _ = db.people.update(id, person => { person.has_left = has_left })
  replanning.replan_all(edit db, edit tx)
}
