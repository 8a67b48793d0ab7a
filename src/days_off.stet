// The weekdays that someone doesn't work. Unlike leave, they're set by a manager and have no end.
part days_off_proof

import calls { Seen }
import time { Date }
import server/backend { Now, Staff, Tx, User }
import ./access
import ./replanning
import ./requests
import ./schedule
import ./state { DaysOff, State, Weekday }
import ./wording

pub data Change { key first: Date, weekdays: List<Weekday> }

// Someone's present days off, and each change to come.
pub data Timetable { person_id: Text, present: List<Weekday>, changes: List<Change> }

pub fn Timetable.new(db: State, person_id: Str, today: Date) -> Timetable {
  history = db.days_off.get(person_id) else []
  Timetable {
    person_id,
    present: history.last_where(it => it.first <= today)?.weekdays else [],
    changes: history
      .filter(it => it.first > today)
      .map(it => Change { first: it.first, weekdays: it.weekdays }),
  }
}

export query mine(user: User, db: State, now: Now) -> Timetable {
  Timetable(db, user.id, db.today(now))
}

export mutation set(
  _: Staff,
  edit db: State,
  edit tx: Tx,
  seen: Seen<Timetable>,
  weekdays: List<Weekday>,
  first: Date,
) {
  (person_id, today) = (seen.value.person_id, db.today(tx.now))
  if access.days_off_refusal(tx.user_id, person_id) is some(reason) { fail calls.forbidden(reason) }
  if not db.people.has(person_id) { fail calls.not_found() }
  if first < today or time.days_between(today, first) > requests.max_days_ahead {
    fail calls.invalid("Choose a first day between today and two years ahead.", field: "first")
  }

  if db.weekdays.all(weekday => weekdays.has(weekday)) {
    fail calls.invalid("Leave them at least one of the department's working days.")
  }

  seen.check_unchanged(Timetable(db, person_id, today))
  check_can_be_spared(db, person_id, first, weekdays, today)
  save(edit db, person_id, first, weekdays)
  prove every date: Date {
    if db.is_off(date, person_id) == (old db).is_off(date, person_id) {
      db.is_covered(date) == (old db).is_covered(date)
    }
  } by {
    if db.is_off(date, person_id) == (old db).is_off(date, person_id) {
      prove every id: Text { db.is_off(date, id) == (old db).is_off(date, id) }
      prove every id: Text { db.is_absent(date, id) == (old db).is_absent(date, id) }
    }
  }

  replanning.replan_all(edit db, edit tx)
  prove every date: Date { stays_coverable(old db, db, date) } by {
    only_their_days_are_at_risk(old db, db, date, person_id)
  }
}

// Only a day on which the person would be off can become uncoverable.
fn check_can_be_spared(db: State, person_id: Str, first: Date, weekdays: [Weekday], today: Date) {
  claim fails == any date: Date { date >= first and would_lose(db, date, person_id, weekdays) }

  last = last_irregular_day(db, first)
  dates = days_to_check(db, first, last)
  for done, date in dates {
    invariant every i in 0..done { not would_lose(db, dates[i], person_id, weekdays) }

    if db.is_workday(date) and weekdays.has(date.weekday()) and is_needed(db, date, person_id) {
      fail calls.invalid(
        "{wording.day(date, today)} would be uncoverable, with {who_is_out(db, date, person_id)}. Train someone else, or choose other days."
      )
    }
  }

  prove every date: Date {
    date < first or not would_lose(db, date, person_id, weekdays)
  } by {
    if date >= first and would_lose(db, date, person_id, weekdays) {
      a_telling_day_is_lost_too(db, first, last, date, person_id, weekdays)
    }
  }
}

fn is_needed(db: State, date: Date, person_id: Text) -> Bool {
  claim result == cannot_spare(db, date, person_id)

  on_leave = schedule.on_approved_leave(db, date)
  not schedule.can_fill_without(db, date, on_leave + [person_id])
    and schedule.can_fill_without(db, date, on_leave)
}

fn who_is_out(db: State, date: Date, person_id: Text) -> Text {
  (off, on_leave) = (schedule.off_on(db, date) + [person_id], schedule.on_approved_leave(db, date))
  resting: Text = "{wording.list(db.staff_names(id => off.has(id)))} off"
  away = db.staff_names(id => on_leave.has(id) and not off.has(id))
  if away.is_empty() { resting } else { "{resting} and {wording.list(away)} on approved leave" }
}

// Days off have no end, but once all approved leave is over and everyone's last change has begun,
// each week is like the one before. So a later day only has to be checked if the same day of the
// week before was closed. These are in order.
fn days_to_check(db: State, first: Date, last: Date) -> List<Date> {
  proved require first <= last
  claim every date: Date {
    result.has(date) == (date >= first and is_telling(db, last, date))
  }

  end = last.plus_days(7) else panic("nothing is planned that far ahead")
  after_closures = db.closed_days.all().keys().filter_map(it => it.plus_days(7))
  prove every date: Date { after_closures.has(date) == follows_closure(db, date) } by {
    a_week_later(db.closed_days.all().keys(), date)
  }

  first.through(end) + after_closures.filter(date => date > end)
}

fn last_irregular_day(db: State, first: Date) -> Date {
  claim result >= first and is_regular_after(db, result)

  changes = db.days_off.all().values().flat_map(history => history.map(it => it.first))
  ends = db.requests.all().values().filter(it => it.status is :approved).map(it => it.last)
  max(first, (changes + ends).max() else first)
}

const week: List<Weekday> = [1, 2, 3, 4, 5, 6, 7]

// Replaces whatever was set from `first` on.
fn save(edit db: State, person_id: Str, first: Date, weekdays: [Weekday]) {
  claim identical(db, State { ..old db, days_off: db.days_off })
  claim db.days_off.differs_only_at((old db).days_off, person_id)
  claim every date: Date {
    db.is_off(date, person_id)
      == if date < first { (old db).is_off(date, person_id) } else { weekdays.has(date.weekday()) }
  }

  chosen = week.filter(weekday => weekdays.has(weekday))
  var history = (db.days_off.get(person_id) else []).filter(it => it.first < first)
  if chosen != (history.last()?.weekdays else []) {
    history.push(DaysOff { first, weekdays: chosen })
  }

  db.days_off.put(person_id, history)
}
