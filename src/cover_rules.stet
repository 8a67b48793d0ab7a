// The rules of cover, as they're proved of every mutation and job. rules.stet also checks each of
// them as the server runs, by separate code, except the two about making a day uncoverable. None of
// this is built into the program.
part of state

// Rules 1 and 2 hold of a new server, and each change keeps them.
pub proof fn a_new_server_books_nobody(date: Date) {
  claim State {}.books_once(date) and State {}.books_the_able(date)
}

// Rule 1.
spec fn still_books_once(before: State, after: State) -> Bool {
  every date: Date {
    if before.books_once(date) { after.books_once(date) }
  }
}

// Rule 2, from today on. A change of time zone can move today.
spec fn still_books_the_able(before: State, after: State, now: Moment) -> Bool {
  every date: Date {
    if date >= after.today(now) and (date < before.today(now) or before.books_the_able(date)) {
      after.books_the_able(date)
    }
  }
}

// Rule 2, for those who are only asked.
spec fn still_spares_days_off(before: State, after: State, now: Moment) -> Bool {
  every shift: Shift {
    if shift.0 >= after.today(now) and after.asks_on_day_off(shift) {
      shift.0 >= before.today(now) and before.asks_on_day_off(shift)
    }
  }
}

// Rule 4.
spec fn covers_what_it_approves(before: State, after: State) -> Bool {
  every id: Text, date: Date {
    if after.has_leave(id, :approved, date) and before.requests.row(id)?.status != :approved {
      after.is_covered(date)
        or not after.is_workday(date)
        or (after.requests.row(id) is some(request) and after.is_off(date, request.person_id))
    }
  }
}

// Rule 4, for a day that becomes a working day after the approvals.
spec fn opens_no_day_blocked_by_leave(before: State, after: State, now: Moment) -> Bool {
  every date: Date {
    if date >= after.today(now) and after.is_workday(date) and not before.is_workday(date) {
      not after.is_blocked_by_leave(date)
    }
  }
}

// Rule 6.
spec fn keeps_needed_bookings(before: State, after: State) -> Bool {
  every date: Date { after.keeps_bookings_of(before, date) }
}

// Rule 7.
spec fn keeps_days_covered(before: State, after: State) -> Bool {
  every date: Date {
    if before.is_covered(date) and after.is_workday(date) {
      after.is_covered(date) or excuses_gap(before, after, date)
    }
  }
}

// Rule 16.
spec fn keeps_past_days_off(before: State, after: State, now: Moment) -> Bool {
  every date: Date, person_id: Text {
    date >= before.today(now) or after.is_off(date, person_id) == before.is_off(date, person_id)
  }
}

// Rule 17.
spec fn keeps_days_coverable(before: State, after: State) -> Bool {
  every date: Date, person_id: Text {
    if after.is_off(date, person_id) != before.is_off(date, person_id) and after.is_workday(date) {
      after.can_be_filled(date) or not before.can_be_filled(date)
    }
  }
}

// Rule 20, and rule 2 for those who are offered a day.
spec fn ends_stale_offers(after: State, now: Moment) -> Bool {
  every key: (Date, Text) {
    if after.offers.row(key) is some(offer) {
      key.0 >= after.today(now)
        and after.is_booked(key.0, key.1, offer.stand_in_id)
        and after.can_do(key.0, key.1, offer.colleague_id)
    }
  }
}

// A duty has been added or edited, someone has left, an absence has been recorded for that day, or
// who is off on it has changed.
spec fn excuses_gap(before: State, after: State, date: Date) -> Bool {
  any id: Text {
    (after.duties.row(id) is not none
        and not identical(after.duties.row(id), before.duties.row(id)))
      or (after.people.row(id)?.has_left == true and before.people.row(id)?.has_left != true)
      or (after.has_leave(id, :unplanned, date) and before.requests.row(id) is none)
      or after.is_off(date, id) != before.is_off(date, id)
  }
}

spec fn State.has_leave(self, id: Text, status: Status, date: Date) -> Bool {
  @requests.row(id) is some(request)
    and request.status == status
    and request.first <= date <= request.last
}
