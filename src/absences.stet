// An absence that nobody planned, such as sickness. It's a fact and not a request, so it counts at
// once, even if it leaves a gap, and stand-ins are asked afterward.
import calls
import time { Date }
import server/backend { Staff, Tx }
import server/private_rows { Private }
import ./access
import ./replanning
import ./requests
import ./state { Note, Notes, Request, State }
import ./wording

export mutation record(
  _: Staff,
  edit db: State,
  edit tx: Tx,
  person_id: Text,
  first: Date,
  last: Date,
  note: Note,
) -> Text {
  today = db.today(tx.now)
  if not db.is_employed(person_id) { fail calls.invalid("Choose someone who works here.") }
  if not (0 <= time.days_between(today, first) <= 7) {
    fail calls.invalid(
      "An unplanned absence begins today or within a week. Later leave has to be asked for."
    )
  }

  access.check_may_record(tx.user_id, person_id, last, today)
  requests.check_length(first, last)
  absence = Request {
    person_id,
    first,
    last,
    status: :unplanned,
    made_at: tx.now,
    decided_by: tx.user_id,
  }

  if db.overlap("", absence, today) is some(other) {
    fail calls.invalid(
      "An absence is already recorded for {wording.period(other.first, other.last, today)}."
    )
  }

  id = tx.new_id()
  db.requests.insert(id, absence)
  db.notes.insert(id, Private(person_id, Notes { reply: note }))

  // Nobody new is away on any other day.
  prove every date: Date, other_id: Text {
    first <= date <= last or db.is_absent(date, other_id) == (old db).is_absent(date, other_id)
  }

  prove every date: Date {
    first <= date <= last
      or (db.books_the_able(date) == (old db).books_the_able(date)
        and db.is_covered(date) == (old db).is_covered(date))
  }

  replanning.replan_request(edit db, edit tx, absence)
  id
}
