// Keeps the saved stand-ins in step with the plans. Whatever changes a day's facts calls this, and
// it asks whoever is now needed, books those whom an absence relies on, and lets off the rest.
import time { Date }
import server/saved_state { Tx }
import ./cover { Day, Plan, Reply }
import ./schedule
import ./state { Request, Shift, State }

// A duty whose holder has left needs cover with no end, so people are asked only this far ahead.
const vacancy_notice_days = 14

// Only stand-ins have changed, and nobody has been given a yes or a no that they didn't say.
pub spec fn invents_nothing(before: State, after: State) -> Bool {
  identical(after, State { ..before, stand_ins: after.stand_ins }) and every shift: Shift {
    match after.stand_ins.row(shift) {
      some(:accepted | :booked) => before.stand_ins.row(shift) is some(:accepted | :booked)
      some(:declined) => before.stand_ins.row(shift) is some(:declined)
      else => true
    }
  }
}

pub fn replan(edit db: State, edit tx: Tx, dates: [Date]) {
  claim invents_nothing(old db, db)

  today = db.today(tx.now)
  for date in dates {
    if date >= today { replan_day(edit db, date, today) }
  }
}

pub fn replan_request(edit db: State, edit tx: Tx, request: Request) {
  replan(edit db, edit tx, request.first.through(request.last))
}

// For a change that may touch any day, and for the passing of time.
pub fn replan_all(edit db: State, edit tx: Tx) {
  dates = days_in_play(db, db.today(tx.now))
  replan(edit db, edit tx, dates)
}

// Every day from today on for which anyone is, or may have to be, asked.
pub fn days_in_play(db: State, today: Date) -> List<Date> {
  var dates = Set.of(today.through(today.plus_days(vacancy_notice_days) else today))
  for (date, _, _) in db.stand_ins.all().from(today).keys() { dates.add(date) }
  for request in db.requests.all().values() {
    if not request.is_open() { continue }
    for date in max(request.first, today).through(request.last) { dates.add(date) }
  }

  dates.into_list().sorted()
}

fn is_in_play(db: State, date: Date, today: Date) -> Bool {
  if not db.is_workday(date) { return false }
  time.days_between(today, date) <= vacancy_notice_days
    or db.requests.count_by(it => it.open_on, date) > 0
    or db.stand_ins.all().under(date).values().has(:booked)
}

// Why a stand-in is wanted: for the day as it stands, or only if one of these people gets leave.
pub type Cause = absence | leave_for(List<Text>)

// The stand-ins that a day's plans have, by duty and person.
pub fn wanted(db: State, date: Date, today: Date) -> Map<(Text, Text), Cause> {
  if not is_in_play(db, date, today) { return Map() }
  facts = schedule.day(db, date, today)
  wanted_for(facts, facts.plan())
}

fn wanted_for(facts: Day, as_it_stands: Plan) -> Map<(Text, Text), Cause> {
  var causes = Map<(Text, Text), Cause>()
  for key in as_it_stands.stand_ins() { causes[key] = :absence }
  for person_id in facts.hoping_for_leave {
    plan = facts.without(person_id).plan()
    if plan.verdict is :uncoverable { continue }  // No answer could help.
    for key in plan.stand_ins() {
      if edit causes.get_or_insert(key, :leave_for([])) is :leave_for(people) {
        people.push(person_id)
      }
    }
  }

  causes
}

fn replan_day(edit db: State, date: Date, today: Date) {
  claim invents_nothing(old db, db)

  // Letting someone off can change who is best to ask, so the asking waits until that's done.
  settle(edit db, date, today)
  ask(edit db, date, today)
}

fn ask(edit db: State, date: Date, today: Date) {
  claim invents_nothing(old db, db)

  causes = wanted(db, date, today)
  for (key, reply) in db.stand_ins.all().under(date).to_list() {
    is_moot = reply is :asked and not causes.has((key.1, key.2))
    if is_moot or not db.duties.has(key.1) { db.stand_ins.remove(key) }
  }

  for (duty_id, person_id) in causes.keys() {
    key = (date, duty_id, person_id)
    if not db.stand_ins.has(key) { db.stand_ins.put(key, :asked) }
  }
}

// Books or lets off those who have said yes. Letting one off can change the plans, so this goes
// round until nobody else is.
fn settle(edit db: State, date: Date, today: Date) {
  claim invents_nothing(old db, db)

  agreed = yeses(db, date)
  if not is_in_play(db, date, today) {
    for (shift, _) in agreed { db.stand_ins.remove(shift) }
    return
  }

  var count = agreed.size
  while count > 0 {
    book_or_let_off(edit db, date, today, agreed)
    count_before = replace(edit count, yeses(db, date).size)
    if count >= count_before { return }
  }
}

fn yeses(db: State, date: Date) -> List<(Shift, Reply)> {
  db.stand_ins.all().under(date).to_list().filter(((_, reply)) => reply.is_yes())
}

// `agreed` has the day's yeses as they were before the first round.
fn book_or_let_off(edit db: State, date: Date, today: Date, agreed: [(Shift, Reply)]) {
  facts = schedule.day(db, date, today)
  plan = facts.plan()
  causes = wanted_for(facts, plan)
  for (shift, was) in agreed {
    if facts.relies_on(plan, shift.1, shift.2, was_booked: was is :booked) {
      db.stand_ins.put(shift, :booked)
    } else if causes.has((shift.1, shift.2)) and db.stand_ins.has(shift) {
      db.stand_ins.put(shift, :accepted)
    } else {
      db.stand_ins.remove(shift)
    }
  }
}
