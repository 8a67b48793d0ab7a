// Why checking some days is enough for all. None of this is built into the program.
part of days_off

// The day could be filled, but not without this person.
spec fn cannot_spare(db: State, date: Date, person_id: Text) -> Bool {
  opaque

  db.can_be_filled(date) and every people: List<Text> {
    if db.can_rely_on(date, people) { people.has(person_id) }
  }
}

// Giving the person these weekdays off would make this working day uncoverable.
spec fn would_lose(db: State, date: Date, person_id: Text, weekdays: [Weekday]) -> Bool {
  db.is_workday(date) and weekdays.has(date.weekday()) and cannot_spare(db, date, person_id)
}

// Nobody has approved leave after this day, or a change of days off.
spec fn is_regular_after(db: State, last: Date) -> Bool {
  every id: Text {
    (db.requests.row(id) is not some(request)
        or request.status is not :approved
        or request.last <= last)
      and if db.days_off.row(id) is some(history) {
        every change in history { change.first <= last }
      }
  }
}

// It's within a week of the last irregular day, or a week after a day that's closed.
spec fn is_telling(db: State, last: Date, date: Date) -> Bool {
  time.days_between(last, date) <= 7 or follows_closure(db, date)
}

spec fn follows_closure(db: State, date: Date) -> Bool {
  date.plus_days(-7) is some(earlier) and db.closed_days.row(earlier) is not none
}

proof fn a_week_later(days: [Date], date: Date) {
  claim every day in days { (day.plus_days(7) == date) == (date.plus_days(-7) == day) }
}

proof fn weeks_repeat(db: State, last: Date, earlier: Date, date: Date, person_id: Text) {
  require is_regular_after(db, last) and last < earlier and time.days_between(earlier, date) == 7
  claim earlier.weekday() == date.weekday()
  claim cannot_spare(db, earlier, person_id) == cannot_spare(db, date, person_id)

  prove earlier.weekday() == date.weekday()
  prove every id: Text { db.is_off(earlier, id) == db.is_off(date, id) }
  prove every people: List<Text> {
    db.can_rely_on(earlier, people) == db.can_rely_on(date, people)
  }
}

// Going back a week at a time from a day that would be lost leads to one that's checked.
proof fn a_telling_day_is_lost_too(
  db: State,
  first: Date,
  last: Date,
  date: Date,
  person_id: Text,
  weekdays: [Weekday],
) {
  require is_regular_after(db, last) and first <= last and first <= date
  require would_lose(db, date, person_id, weekdays)
  decreases time.days_between(first, date)
  claim any day: Date {
    first <= day and is_telling(db, last, day) and would_lose(db, day, person_id, weekdays)
  }

  if not is_telling(db, last, date) and date.plus_days(-7) is some(earlier) {
    weeks_repeat(db, last, earlier, date, person_id)
    a_telling_day_is_lost_too(db, first, last, earlier, person_id, weekdays)
  }
}

spec fn stays_coverable(before: State, after: State, date: Date) -> Bool {
  after.can_be_filled(date) or not before.can_be_filled(date) or not after.is_workday(date)
}

// Whoever could fill the day still can, unless it's now this person's day off and they're needed.
proof fn only_their_days_are_at_risk(before: State, after: State, date: Date, person_id: Text) {
  require identical(after, State { ..before, days_off: after.days_off, stand_ins: after.stand_ins })
  require after.days_off.differs_only_at(before.days_off, person_id)
  require if after.is_off(date, person_id) and not before.is_off(date, person_id) {
    not before.is_workday(date) or not cannot_spare(before, date, person_id)
  }

  claim stays_coverable(before, after, date)

  prove every people: List<Text> {
    is_newly_off = after.is_off(date, person_id) and not before.is_off(date, person_id)
    if before.can_rely_on(date, people) and not (is_newly_off and people.has(person_id)) {
      after.can_rely_on(date, people)
    }
  }
}
