// Signing in, and a user's own account.
import calls { Edit }
import time
import server/backend { Now, Password, Session, Tx, User }
import ./access
import ./state { database, name_key, State }

pub type UserName = state.UserName

pub data Me { name: UserName, is_manager: Bool, is_admin: Bool, today: time.Date }

fn own_name(db: State, user: User) -> UserName {
  db.people.get(user.id)?.name else fail calls.not_found()
}

export query me(user: User, db: State, now: Now) -> Me {
  Me {
    name: own_name(db, user),
    is_manager: access.is_manager(user),
    is_admin: access.is_admin(user),
    today: db.today(now),
  }
}

// Anyone may keep the name that they have. A leaver still has an account, but a withdrawn
// invitation doesn't, so its name is free.
pub fn check_name_is_free(db: State, tx: Tx, person_id: Str, name: Str) {
  spec is_kept = db.people.row(person_id) is some(own) and name_key(own.name) == name_key(name)
  claim fails
    == (not is_kept and any id: Text {
      db.people.row(id) is some(other)
        and (not other.has_left or tx.members.get(id) is not none)
        and name_key(other.name) == name_key(name)
    })

  key = name_key(name)
  if db.people.get(person_id) is some(person) and name_key(person.name) == key { return }
  for (id, other) in db.people.all().to_list() {
    is_listed = not other.has_left or tx.members.get(id) is not none
    if is_listed and name_key(other.name) == key {
      fail calls.invalid("Someone else already has that name. Try adding an initial.")
    }
  }
}

export mutation rename(
  user: User,
  edit db: State,
  edit tx: Tx,
  change: Edit<UserName>,
) -> UserName {
  name = change.over(own_name(db, user))
  check_name_is_free(db, tx, user.id, name)
  _ = db.people.update(user.id, person => { person.name = name })
  name
}

export mutation sign_in(edit session: Session, email: Text, password: Password) by anyone {
  safe to repeat

  backend.sign_in(edit session, email, password, database)
}

export mutation change_password(
  edit session: Session,
  user: User,
  old_password: Password,
  new_password: Password,
) {
  backend.change_password(edit session, user, old_password, new_password, database, (_, _) => {})
}
