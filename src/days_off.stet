// The weekdays that someone doesn't work. Unlike leave, they're set by a manager and have no end.
import calls { Seen }
import time { Date }
import server/backend { Now, Staff, Tx, User }
import ./access
import ./replanning
import ./requests
import ./state { DaysOff, State, Weekday }

pub data Change { key first: Date, weekdays: List<Weekday> }

// Someone's present days off, and each change to come.
pub data Timetable { person_id: Text, present: List<Weekday>, changes: List<Change> }

pub fn Timetable.new(db: State, person_id: Str, today: Date) -> Timetable {
  history = db.days_off.get(person_id) else []
  Timetable {
    person_id,
    present: history.last_where(it => it.first <= today)?.weekdays else [],
    changes: history
      .filter(it => it.first > today)
      .map(it => Change { first: it.first, weekdays: it.weekdays }),
  }
}

export query mine(user: User, db: State, now: Now) -> Timetable {
  Timetable(db, user.id, db.today(now))
}

export mutation set(
  _: Staff,
  edit db: State,
  edit tx: Tx,
  seen: Seen<Timetable>,
  first: Date,
  weekdays: List<Weekday>,
) {
  (person_id, today) = (seen.value.person_id, db.today(tx.now))
  if access.days_off_refusal(tx.user_id, person_id) is some(reason) { fail calls.forbidden(reason) }

  if not db.people.has(person_id) { fail calls.not_found() }
  if first < today or time.days_between(today, first) > requests.max_days_ahead {
    fail calls.invalid("Choose a first day between today and two years ahead.", field: "first")
  }

  if db.weekdays.all(weekday => weekdays.has(weekday)) {
    fail calls.invalid("Leave them at least one of the department's working days.")
  }

  seen.check_unchanged(Timetable(db, person_id, today))
  save(edit db, person_id, first, weekdays)
  replanning.replan_all(edit db, edit tx)
}

const week: List<Weekday> = [1, 2, 3, 4, 5, 6, 7]

// Replaces whatever was set from `first` on.
fn save(edit db: State, person_id: Str, first: Date, weekdays: [Weekday]) {
  claim identical(db, State { ..old db, days_off: db.days_off })
  claim db.days_off.differs_only_at((old db).days_off, person_id)
  claim every date: Date {
    db.is_off(date, person_id)
      == if date < first { (old db).is_off(date, person_id) } else { weekdays.has(date.weekday()) }
  }

  chosen = week.filter(weekday => weekdays.has(weekday))
  var history = (db.days_off.get(person_id) else []).filter(it => it.first < first)
  if chosen != (history.last()?.weekdays else []) {
    history.push(DaysOff { first, weekdays: chosen })
  }

  db.days_off.put(person_id, history)
}
