// Which days the department works. Duties need filling only on those.
import calls { Edit }
import text_search
import time { Date }
import tzdata
import server/backend { Now, Staff, Tx }
import ./replanning
import ./state { Occasion, State, Weekday }

pub data Workweek { weekdays: List<Weekday>, time_zone: Text? = none }
pub data ClosedDay { key date: Date, occasion: Text }
pub data Workdays { workweek: Workweek, closed_days: List<ClosedDay> }

fn saved_workweek(db: State) -> Workweek {
  Workweek { weekdays: db.weekdays, time_zone: db.time_zone }
}

export query upcoming(_: Staff, db: State, now: Now) -> Workdays {
  closed_days = db.closed_days.all()
    .from(db.today(now))
    .map(row => ClosedDay { date: row.key(), occasion: row.value() })
  Workdays { workweek: saved_workweek(db), closed_days }
}

export query time_zones(_: Staff, search: Text) -> List<Text> {
  var names = tzdata.names().filter(name => text_search.contains(name, search.replace(" ", "_")))
  names.truncate(50)
  names
}

export mutation set_workweek(
  _: Staff,
  edit db: State,
  edit tx: Tx,
  change: Edit<Workweek>,
) -> Workweek {
  workweek = change.over(saved_workweek(db))
  if workweek.weekdays.is_empty() { fail calls.invalid("Choose at least one working day.") }
  if workweek.time_zone is some(name) and tzdata.load(name) is none {
    fail calls.invalid("Choose a time zone from the list.")
  }

  db.weekdays = workweek.weekdays
  db.time_zone = workweek.time_zone
  replanning.replan_all(edit db, edit tx)
  workweek
}

export mutation close(_: Staff, edit db: State, edit tx: Tx, date: Date, occasion: Occasion) {
  if date < db.today(tx.now) {
    fail calls.invalid("That day has already passed.", field: "date")
  }

  db.closed_days.put(date, occasion)
  replanning.replan(edit db, edit tx, [date])
}

export mutation reopen(_: Staff, edit db: State, edit tx: Tx, date: Date) {
  db.closed_days.remove(date)
  replanning.replan(edit db, edit tx, [date])
}
