// Signing in, and a user's own account.
import calls { Edit }
import time
import server/backend { Now, Password, Session, User }
import ./access
import ./state { database, State }

pub type UserName = state.UserName

pub data Me { name: UserName, is_manager: Bool, is_admin: Bool, today: time.Date }

fn own_name(db: State, user: User) -> UserName {
  db.people.get(user.id)?.name else fail calls.not_found()
}

export query me(user: User, db: State, now: Now) -> Me {
  Me {
    name: own_name(db, user),
    is_manager: access.is_manager(user),
    is_admin: access.is_admin(user),
    today: db.today(now),
  }
}

export mutation rename(user: User, edit db: State, change: Edit<UserName>) -> UserName {
  name = change.over(own_name(db, user))
  _ = db.people.update(user.id, person => { person.name = name })
  name
}

export mutation sign_in(edit session: Session, email: Text, password: Password) by anyone {
  safe to repeat

  backend.sign_in(edit session, email, password, database)
}

export mutation change_password(
  edit session: Session,
  user: User,
  old_password: Password,
  new_password: Password,
) {
  backend.change_password(edit session, user, old_password, new_password, database, (_, _) => {})
}
