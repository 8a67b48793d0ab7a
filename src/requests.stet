// Asking for leave, and withdrawing it.
import calls { Seen }
import time { Date }
import server/backend { Now, Tx, User }
import server/private_rows { Private }
import ./access
import ./calendar { Week }
import ./replanning
import ./request_views { Standing }
import ./state { Note, Notes, Request, State }
import ./wording

// These keep a slip in a year from asking colleagues about thousands of days.
const max_days = 366
pub const max_days_ahead = 731

pub fn check_length(first: Date, last: Date) {
  if last < first {
    fail calls.invalid("The last day can't be before the first.")
  }

  if time.days_between(first, last) >= max_days {
    fail calls.invalid("Keep it to a year at a time.")
  }
}

// Returns the request that someone would make, or tells them why they can't.
fn drafted(db: State, person_id: Str, first: Date, last: Date, now: Moment) -> Request {
  today = db.today(now)
  if first < today { fail calls.invalid("That first day has already passed.") }
  if time.days_between(today, first) > max_days_ahead {
    fail calls.invalid("You can ask up to two years ahead.")
  }

  check_length(first, last)
  request = Request { person_id, first, last, status: :pending, made_at: now }
  if not request.days().any(date => db.is_workday(date)) {
    fail calls.invalid("The department is closed then, so you don't need leave.")
  }

  if db.workdays(request).is_empty() {
    fail calls.invalid("You don't work on any of those days, so you don't need leave.")
  }

  if db.overlap("", request, today) is some(other) {
    fail calls.invalid("You've already asked for {wording.period(other.first, other.last, today)}.")
  }

  request
}

// What cover would look like, before anyone is asked.
export query preview(user: User, db: State, now: Now, first: Date, last: Date) -> List<Week> {
  calendar.around(db, drafted(db, user.id, first, last, now), db.today(now))
}

export mutation ask(edit db: State, edit tx: Tx, first: Date, last: Date, reason: Note) -> Text {
  request = drafted(db, tx.user_id, first, last, tx.now)
  withdraw_lapsed(edit db, request)
  id = tx.new_id()
  db.requests.insert(id, request)
  db.notes.insert(id, Private(tx.user_id, Notes { reason }))

  // Nobody is away for having asked, so only replanning can affect the cover.
  prove every date: Date, person_id: Text {
    db.is_on_leave(date, person_id) == (old db).is_on_leave(date, person_id)
  }

  prove every date: Date { db.is_covered(date) == (old db).is_covered(date) }
  replanning.replan_request(edit db, edit tx, request)
  id
}

// A new request replaces any lapsed one for the same days, which a change of time zone could
// revive.
fn withdraw_lapsed(edit db: State, new: Request) {
  claim identical(db, State { ..old db, requests: db.requests })
  claim every id: Text {
    identical(db.requests.row(id), (old db).requests.row(id))
      or ((old db).requests.row(id) is some(was)
        and was.person_id == new.person_id
        and was.status is :pending
        and identical(db.requests.row(id), some(Request { ..was, status: :withdrawn })))
  }

  // A lapsed request began earlier, so if it has any of the new one's days, it has the first.
  for (id, other) in db.requests.all_with_key(it => it.open_on, new.first).to_list() {
    if other.person_id == new.person_id and other.status is :pending {
      db.requests.put(id, Request { ..other, status: :withdrawn })
    }
  }
}

// Leave that has begun keeps the days that have been taken, and the person is back from today.
export mutation withdraw(user: User, edit db: State, edit tx: Tx, seen: Seen<Standing>) {
  (id, today) = (seen.value.id, db.today(tx.now))
  var request = access.request(db, user, id)
  if access.withdrawal_refusal(user, request, today) is some(reason) {
    fail calls.forbidden(reason)
  }

  seen.check_unchanged(Standing(id, request))
  dates = request.first.through(request.last)
  if request.first < today and request.status is not :pending {
    request.last = today.plus_days(-1) else panic("today isn't the first day of the calendar")
  } else {
    request.status = :withdrawn
  }

  db.requests.put(id, request)

  // Nobody new is away, so only replanning can affect the cover.
  prove every date: Date, person_id: Text {
    (old db).is_absent(date, person_id) or not db.is_absent(date, person_id)
  }

  prove every date: Date { db.is_covered(date) or not (old db).is_covered(date) }
  replanning.replan(edit db, edit tx, dates)
}
