// Which days the department works. Duties need filling only on those.
import calls { Edit }
import text_search
import time { Date }
import tzdata
import server/backend { Now, Staff, Tx }
import ./replanning
import ./schedule
import ./state { Occasion, State, Weekday }
import ./wording

pub data Workweek { weekdays: List<Weekday>, time_zone: Text? = none }
pub data ClosedDay { key date: Date, occasion: Text }
pub data Workdays { workweek: Workweek, closed_days: List<ClosedDay> }

fn saved_workweek(db: State) -> Workweek {
  Workweek { weekdays: db.weekdays, time_zone: db.time_zone }
}

export query upcoming(_: Staff, db: State, now: Now) -> Workdays {
  closed_days = db.closed_days.all()
    .from(db.today(now))
    .map(row => ClosedDay { date: row.key(), occasion: row.value() })
  Workdays { workweek: saved_workweek(db), closed_days }
}

export query time_zones(_: Staff, search: Text) -> List<Text> {
  var names = tzdata.names().filter(name => text_search.contains(name, search.replace(" ", "_")))
  names.truncate(50)
  names
}

export mutation set_workweek(
  _: Staff,
  edit db: State,
  edit tx: Tx,
  change: Edit<Workweek>,
) -> Workweek {
  workweek = change.over(saved_workweek(db))
  if workweek.weekdays.is_empty() { fail calls.invalid("Choose at least one working day.") }
  if workweek.time_zone is some(name) and tzdata.load(name) is none {
    fail calls.invalid("Choose a time zone from the list.")
  }

  unworked = days_of_leave(db).filter(date => not db.is_workday(date))
  db.weekdays = workweek.weekdays
  db.time_zone = workweek.time_zone
  check_opening(db, unworked, db.today(tx.now))
  prove every date: Date {
    if db.is_blocked_by_leave(date) and not (old db).is_workday(date) { unworked.has(date) }
  } by {
    if db.is_blocked_by_leave(date) {
      prove any person_id: Text { db.has_approved_leave(date, person_id) }
    }
  }

  prove every day: Date { db.is_covered(day) == (old db).is_covered(day) }
  replanning.replan_all(edit db, edit tx)
  workweek
}

export mutation close(_: Staff, edit db: State, edit tx: Tx, date: Date, occasion: Occasion) {
  if date < db.today(tx.now) {
    fail calls.invalid("That day has already passed.", field: "date")
  }

  db.closed_days.put(date, occasion)
  prove every day: Date { db.is_covered(day) == (old db).is_covered(day) }
  replanning.replan(edit db, edit tx, [date])
}

export mutation reopen(_: Staff, edit db: State, edit tx: Tx, date: Date) {
  was_closed = db.closed_days.has(date)
  db.closed_days.remove(date)
  if was_closed { check_opening(db, [date], db.today(tx.now)) }
  prove every day: Date { db.is_covered(day) == (old db).is_covered(day) }
  spec opened = db
  replanning.replan(edit db, edit tx, [date])
  prove every people: List<Text> {
    db.is_staffed_by(date, people) == opened.is_staffed_by(date, people)
  }

  prove db.is_blocked_by_leave(date) == opened.is_blocked_by_leave(date)
}

// The days on which anyone has approved leave, in order.
fn days_of_leave(db: State) -> List<Date> {
  claim every date: Date, person_id: Text {
    if db.has_approved_leave(date, person_id) { result.has(date) }
  }

  var dates = Set<Date>()
  requests = db.requests.all().to_list()
  for done, (_, request) in requests {
    invariant every i in 0..done {
      every date: Date {
        if requests[i].1.status is :approved and requests[i].1.first <= date <= requests[i].1.last {
          dates.has(date)
        }
      }
    }

    if request.status is :approved { dates.extend(request.days()) }
  }

  dates.into_list().sorted()
}

// Leave needs no cover on days that the department doesn't work, so any that are now worked have to
// be checked.
fn check_opening(db: State, unworked: [Date], today: Date) {
  claim fails == any date in unworked {
    date >= today and db.is_workday(date) and db.is_blocked_by_leave(date)
  }

  for date in unworked {
    if date < today or not db.is_workday(date) { continue }
    away = schedule.on_approved_leave(db, date)
    if schedule.can_fill_without(db, date, away) { continue }
    if not schedule.can_fill_without(db, date, []) { continue }
    names = db.staff_names(id => away.has(id) and not db.is_off(date, id))
    fail calls.invalid(
      "{wording.day(date, today)} would be uncoverable, with {wording.list(names)} on approved leave. Train someone else, or ask for leave to be withdrawn."
    )
  }
}
