// What the server saves, and the rules that it follows. Rows are held in memory, and each change is
// synced to a log on disk before the reply is sent.
import time { Date }
import tzdata
import server/members
import server/saved_state
import server/store
import ./roles { Role }

// A form shows the message that follows each `where`.
pub type UserName = Text
  where not it.is_blank() and it.char_count() <= 100, "Enter a name of up to 100 characters."

// Someone who has left keeps their row, so that old records still have their name.
pub data Person { name: UserName, has_left: Bool = false }

pub type DutyName = Text
  where not it.is_blank() and it.char_count() <= 60, "Name the duty, in up to 60 characters."

// `trained_ids` are the others who can do it, in the order that the manager would ask them.
pub data Duty { name: DutyName, holder_id: Text, trained_ids: List<Text> = [] }

pub data DutyIndexes { holder: store.Index<Text> }

pub DutyIndexes is store.Indexes<Text, Duty> {
  // Nobody is the usual holder of two duties.
  fn add_keys(edit self, _id: Text, duty: Duty) { @holder.add_unique(duty.holder_id) }
}

// Monday is 1.
pub type Weekday = Int where 1 <= it <= 7

pub type Occasion = Text
  where not it.is_blank() and it.char_count() <= 60, "Name the occasion, in up to 60 characters."

pub type State {
  pub weekdays: List<Weekday> = [1, 2, 3, 4, 5],
  pub time_zone: Text? = none,  // With none, the department goes by UTC.
  pub closed_days: store.Table<Date, Occasion> = store.Table(),
  pub people: store.Table<Text, Person> = store.Table(),  // by account id
  pub duties: store.Table<Text, Duty, store.InMemory, DutyIndexes> = store.Table(),  // by id
}

pub State is store.Tables

pub fn State.name_of(self, person_id: Str) -> Text { @people.get(person_id)?.name else "" }

pub fn State.is_employed(self, person_id: Str) -> Bool { @people.get(person_id)?.has_left == false }

pub fn State.today(self, now: Moment) -> Date {
  tzdata.load(@time_zone else "UTC")?.to_local(now).date else time.date(now)
}

pub fn State.is_workday(self, date: Date) -> Bool {
  @weekdays.has(date.weekday()) and not @closed_days.has(date)
}

pub const database = saved_state.Database<State>.new()

// Users sign in with an email address that they've shown is theirs. Their session is in a cookie.
pub const store_options: saved_state.Options = saved_state.Options {
  members: members.Options {
    token_transport: :cookie,
    names: :confirmed_emails,
    // So that an admin who leaves can be removed by another. Any admin can then demote or disable
    // the rest, so say that in your README.
    top_role: Role.admin.rank(),
  },
}

pub State is saved_state.Stored {
  keeps_members = true
  keeps_jobs = true
  staff_role = Role.manager.rank()  // The lowest rank for an export that takes `Staff`.

  // This runs after every change, whichever mutation or job made it. If a rule is broken, nothing
  // is saved.
  fn rules(before: State, after: State, edit tx: saved_state.Tx) {
    // A new table won't compile until it's listed here.
    State { weekdays, time_zone, closed_days, people, duties } = after
    is_manager = tx.role >= Role.manager.rank()

    only_own_name = people.all_changes(
      before.people,
      (id, _, person) => id == tx.user_id and person?.has_left == false,
    )
    tx.guard_rule("only a manager changes who is in the department", is_manager or only_own_name)

    same_duties = duties.all_changes(before.duties, (_, _, _) => false)
    tx.guard_rule("only a manager changes the duties", is_manager or same_duties)

    same_workdays = weekdays == before.weekdays
      and time_zone == before.time_zone
      and closed_days.all_changes(before.closed_days, (_, _, _) => false)
    tx.guard_rule("only a manager changes the working days", is_manager or same_workdays)
  }
}
