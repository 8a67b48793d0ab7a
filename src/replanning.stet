// Keeps the saved stand-ins in step with the plans. Whatever changes a day's facts calls this, and
// it asks whoever is now needed, books those whom an absence relies on, and lets off the rest.
import time { Date }
import server/saved_state { Tx }
import ./schedule
import ./state { Request, Shift, State }

// A duty whose holder has left needs cover with no end, so people are asked only this far ahead.
const vacancy_notice_days = 14

// Only stand-ins have changed, and nobody has been given a yes or a no that they didn't say.
pub spec fn invents_nothing(before: State, after: State) -> Bool {
  identical(after, State { ..before, stand_ins: after.stand_ins }) and every shift: Shift {
    match after.stand_ins.row(shift) {
      some(:accepted | :booked) => before.stand_ins.row(shift) is some(:accepted | :booked)
      some(:declined) => before.stand_ins.row(shift) is some(:declined)
      else => true
    }
  }
}

pub fn replan(edit db: State, edit tx: Tx, dates: [Date]) {
  claim invents_nothing(old db, db)

  today = db.today(tx.now)
  for date in dates {
    if date >= today { replan_day(edit db, date, today) }
  }
}

pub fn replan_request(edit db: State, edit tx: Tx, request: Request) {
  replan(edit db, edit tx, request.first.through(request.last))
}

// For a change that may touch any day, and for the passing of time.
pub fn replan_all(edit db: State, edit tx: Tx) {
  dates = days_in_play(db, db.today(tx.now))
  replan(edit db, edit tx, dates)
}

// Every day from today on for which anyone is, or may have to be, asked.
pub fn days_in_play(db: State, today: Date) -> List<Date> {
  var dates = Set.of(today.through(today.plus_days(vacancy_notice_days) else today))
  for (date, _, _) in db.stand_ins.all().from(today).keys() { dates.add(date) }
  for request in db.requests.all().values() {
    if not request.is_open() { continue }
    for date in max(request.first, today).through(request.last) { dates.add(date) }
  }

  dates.into_list().sorted()
}

fn is_in_play(db: State, date: Date, today: Date) -> Bool {
  time.days_between(today, date) <= vacancy_notice_days
    or db.requests.count_by(it => it.open_on, date) > 0
    or db.stand_ins.all().under(date).values().has(:booked)
}

// Why a stand-in is wanted: for the day as it stands, or only if one of these people gets leave.
pub type Cause = absence | leave_for(List<Text>)

// The stand-ins that a day's plans have, by duty and person.
pub fn wanted(db: State, date: Date, today: Date) -> Map<(Text, Text), Cause> {
  var causes = Map<(Text, Text), Cause>()
  if not db.is_workday(date) or not is_in_play(db, date, today) { return causes }

  facts = schedule.day(db, date, today)
  for key in facts.plan().stand_ins() { causes[key] = :absence }
  for person_id in facts.hoping_for_leave {
    plan = facts.without(person_id).plan()
    if plan.verdict is :uncoverable { continue }  // No answer could help.
    for key in plan.stand_ins() {
      if edit causes.get_or_insert(key, :leave_for([])) is :leave_for(people) {
        people.push(person_id)
      }
    }
  }

  causes
}

fn replan_day(edit db: State, date: Date, today: Date) {
  claim invents_nothing(old db, db)

  // Letting someone off can change who is best to ask, so the asking waits until that's done.
  while book_or_let_off(edit db, date, today) {}

  causes = wanted(db, date, today)
  for (key, reply) in db.stand_ins.all().under(date).to_list() {
    is_moot = reply is :asked and not causes.has((key.1, key.2))
    if is_moot or not db.duties.has(key.1) { db.stand_ins.remove(key) }
  }

  for (duty_id, person_id) in causes.keys() {
    key = (date, duty_id, person_id)
    if not db.stand_ins.has(key) { db.stand_ins.put(key, :asked) }
  }
}

// Goes through those who have said yes, and returns whether any was let off.
fn book_or_let_off(edit db: State, date: Date, today: Date) -> Bool {
  claim invents_nothing(old db, db)

  agreed = db.stand_ins.all().under(date).to_list().filter(((_, reply)) => reply.is_yes())
  if agreed.is_empty() { return false }

  causes = wanted(db, date, today)
  for (key, _) in agreed {
    match causes.get((key.1, key.2)) {
      some(:absence) => db.stand_ins.put(key, :booked)
      some(:leave_for(_)) => db.stand_ins.put(key, :accepted)
      none => db.stand_ins.remove(key)
    }
  }

  agreed.any(((key, _)) => not db.stand_ins.has(key))
}
