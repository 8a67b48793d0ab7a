// Keeps the saved stand-ins in step with the plans. Whatever changes a day's facts calls this, and
// it asks whoever is now needed, books those whom an absence relies on, and lets off the rest.
part replanning_proof

import time { Date }
import server/saved_state { Tx }
import ./cover { Day, Need, Plan, Post }
import ./schedule
import ./state { Request, Shift, State }

// A duty whose holder has left, or has days off, needs cover with no end. So people are asked only
// this far ahead.
const vacancy_notice_days = 14

// Only stand-ins have changed, and nobody has been given a yes or a no that they didn't say.
pub spec fn invents_nothing(before: State, after: State) -> Bool {
  changes_only_stand_ins(before, after) and every shift: Shift {
    match after.stand_ins.row(shift) {
      some(:accepted | :booked) => before.stand_ins.row(shift) is some(:accepted | :booked)
      some(:declined) => before.stand_ins.row(shift) is some(:declined)
      else => true
    }
  }
}

// Each rule of cover that held for the day still does, and no booking that's needed has gone.
pub spec fn is_no_worse(before: State, after: State, date: Date) -> Bool {
  (after.books_once(date) or not before.books_once(date))
    and (after.books_the_able(date) or not before.books_the_able(date))
    and after.keeps_bookings_of(before, date)
    and after.fills_as_much_as(before, date)
    and if before.is_workday(date) and before.is_covered(date) { after.is_covered(date) }
}

// Nobody who can't do their duty is still booked, and if enough people have agreed, they're booked.
pub spec fn is_replanned(before: State, after: State, date: Date) -> Bool {
  is_no_worse(before, after, date)
    and after.books_the_able(date)
    and if before.is_workday(date) and has_agreed_cover(before, date) { after.is_covered(date) }
}

// Someone is on leave who would have worked, and those who have agreed can fill every duty.
pub spec fn has_agreed_cover(db: State, date: Date) -> Bool {
  any person_id: Text {
    db.is_on_leave(date, person_id) and not db.is_off(date, person_id)
  } and any people: List<Text> { db.is_covered_by(date, people) }
}

pub fn replan(edit db: State, edit tx: Tx, dates: [Date]) {
  claim invents_nothing(old db, db)
  claim every date: Date { is_no_worse(old db, db, date) }
  claim every date in dates {
    date < (old db).today(tx.now) or is_replanned(old db, db, date)
  }

  claim every shift: Shift {
    if db.asks_on_day_off(shift) {
      (old db).asks_on_day_off(shift)
        and (shift.0 < (old db).today(tx.now) or not dates.has(shift.0))
    }
  }

  today = db.today(tx.now)
  var done = Set<Date>()
  for at, day in dates {
    invariant invents_nothing(old db, db)
    invariant every date: Date { has_reached(old db, db, date, done.has(date)) }
    invariant every i in 0..at { dates[i] < today or done.has(dates[i]) }
    invariant every shift: Shift {
      if db.asks_on_day_off(shift) { (old db).asks_on_day_off(shift) and not done.has(shift.0) }
    }

    if day < today or done.has(day) { continue }
    spec was = db
    replan_day(edit db, day, today)
    prove every date: Date { has_reached(old db, db, date, done.has(date) or date == day) } by {
      one_more_day(old db, was, db, day, date, done.has(date))
    }

    done.add(day)
  }

  prove every date: Date { is_no_worse(old db, db, date) } by {
    no_day_is_worse(old db, db, date, done.has(date))
  }
}

pub fn replan_request(edit db: State, edit tx: Tx, request: Request) {
  replan(edit db, edit tx, request.days())
}

// For a change that may touch any day, and for the passing of time.
pub fn replan_all(edit db: State, edit tx: Tx) {
  claim invents_nothing(old db, db)
  claim every date: Date { is_no_worse(old db, db, date) }
  claim every date: Date { date < (old db).today(tx.now) or db.books_the_able(date) }
  claim every shift: Shift {
    shift.0 < (old db).today(tx.now) or not db.asks_on_day_off(shift)
  }

  dates = days_in_play(db, db.today(tx.now))
  replan(edit db, edit tx, dates)
}

// Every day from today on for which anyone is, or may have to be, asked.
pub fn days_in_play(db: State, today: Date) -> List<Date> {
  claim every shift: Shift {
    shift.0 < today or db.stand_ins.row(shift) is none or result.has(shift.0)
  }

  var dates = Set.of(today.through(today.plus_days(vacancy_notice_days) else today))
  for request in db.requests.all().values() {
    if not request.is_open() { continue }
    for date in max(request.first, today).through(request.last) { dates.add(date) }
  }

  // A proof can't tell that `from(today)` skips only earlier dates.
  shifts = db.stand_ins.all().keys()
  for done, (date, _, _) in shifts {
    invariant every i in 0..done { shifts[i].0 < today or dates.has(shifts[i].0) }

    if date >= today { dates.add(date) }
  }

  dates.into_list().sorted()
}

// Whether the stand-ins that a day needs are asked yet.
pub fn is_in_play(db: State, date: Date, today: Date) -> Bool {
  claim if db.is_workday(date) and not result {
    every person_id: Text {
      db.is_off(date, person_id) or not db.is_on_leave(date, person_id)
    } and every duty_id: Text, person_id: Text { not db.is_booked(date, duty_id, person_id) }
  }

  if not db.is_workday(date) { return false }
  time.days_between(today, date) <= vacancy_notice_days
    or not schedule.requests_touching(db, date).is_empty()
    or not schedule.bookings(db, date).is_empty()
}

// Why a stand-in is wanted: for the day as it stands, or only if one of these people gets leave.
pub type Cause = absence | leave_for(List<Text>)

// The stand-ins that a day's plans have, by duty and person.
pub fn wanted(db: State, date: Date, today: Date) -> Map<(Text, Text), Cause> {
  claim every key, _ in result { not db.is_off(date, key.1) }

  if not is_in_play(db, date, today) { return Map() }
  facts = schedule.day(db, date, today)
  wanted_for(facts, facts.plan())
}

fn wanted_for(facts: Day, as_it_stands: Plan) -> Map<(Text, Text), Cause> {
  proved require facts.has_sound_posts(as_it_stands.posts)
  claim every key, _ in result { not facts.absent.has(key.1) }

  var causes = Map<(Text, Text), Cause>()
  for key in as_it_stands.stand_ins() { causes[key] = :absence }
  for person_id in facts.hoping_for_leave {
    plan = facts.without(person_id).plan()
    if plan.verdict is :uncoverable { continue }  // No answer could help.
    for key in plan.stand_ins() {
      if edit causes.get_or_insert(key, :leave_for([])) is :leave_for(people) {
        people.push(person_id)
      }
    }
  }

  causes
}

fn replan_day(edit db: State, date: Date, today: Date) {
  claim invents_nothing(old db, db) and changes_only_day(old db, db, date)
  claim is_replanned(old db, db, date)
  claim every shift: Shift { shift.0 != date or not db.asks_on_day_off(shift) }

  // Dropping a no or a yes can change who is best to ask, so the asking waits until that's done.
  forget_removed_duties(edit db, date)
  proof only_yeses_count(old db, db, date)
  spec tidied = db
  settle(edit db, date, today)
  spec settled = db
  proof only_bookings_fill(tidied, settled, old db, settled, date)
  prove is_replanned(old db, settled, date)
  ask(edit db, date, today)
  proof only_yeses_count(settled, db, date)
  proof only_bookings_fill(old db, settled, old db, db, date)
}

// A no is otherwise kept, though nothing needs the person.
fn forget_removed_duties(edit db: State, date: Date) {
  claim changes_only_stand_ins(old db, db) and changes_only_day(old db, db, date)
  claim every shift: Shift {
    db.stand_ins.row(shift) == (old db).stand_ins.row(shift)
      or ((old db).stand_ins.row(shift) == :declined and db.stand_ins.row(shift) is none)
  }

  for (shift, reply) in schedule.stand_ins(db, date) {
    if reply is :declined and not db.duties.has(shift.1) { db.stand_ins.remove(shift) }
  }
}

fn ask(edit db: State, date: Date, today: Date) {
  claim invents_nothing(old db, db) and changes_only_day(old db, db, date)
  claim has_same_bookings(old db, db, date)
  claim every shift: Shift { shift.0 != date or not db.asks_on_day_off(shift) }

  causes = wanted(db, date, today)
  rows = schedule.stand_ins(db, date)
  for done, (key, reply) in rows {
    invariant every shift: Shift {
      if db.stand_ins.row(shift) == :asked { (old db).stand_ins.row(shift) == :asked }
    }

    invariant every i in 0..done { not db.asks_on_day_off(rows[i].0) }

    if reply is :asked and not causes.has((key.1, key.2)) { db.stand_ins.remove(key) }
  }

  for (duty_id, person_id) in causes.keys() {
    invariant every shift: Shift { shift.0 != date or not db.asks_on_day_off(shift) }

    key = (date, duty_id, person_id)
    if not db.stand_ins.has(key) { db.stand_ins.put(key, :asked) }
  }
}

// Books or lets off those who have said yes. That can change the plans, so it goes in rounds.
fn settle(edit db: State, date: Date, today: Date) {
  claim invents_nothing(old db, db) and changes_only_day(old db, db, date)
  claim is_replanned(old db, db, date)

  proof same_bookings_fill_as_much(db, date)
  agreed = yeses(db, date)
  if not is_in_play(db, date, today) {
    let_off(edit db, agreed)
    prove db.fills_as_much_as(old db, date) by {
      if db.is_workday(date) { only_bookings_fill(old db, old db, old db, db, date) }
    }

    return
  }

  if agreed.is_empty() { return }
  booked = schedule.bookings(db, date)
  prove has_bookings(db, date, booked)
  prove if db.books_once(date) { are_apart(booked) }
  spec is_owed_cover = db.is_covered(date) or has_agreed_cover(db, date)
  var count = agreed.size, fewest = agreed.size
  loop {
    invariant changes_only(old db, db, agreed)
    invariant if is_owed_cover { db.is_covered(date) or has_agreed_cover(db, date) }

    book_or_let_off(edit db, date, today, agreed, booked)
    count_before = replace(edit count, yeses(db, date).size)
    if not calls_for_another_round(count_before, count, fewest) { return }
    fewest = min(fewest, count)
  }
}

// Goes by how many yeses a day had before a round, how many it has after, and the fewest that it
// had before. The plans may be different once someone is let off, or once a booking that an earlier
// round let go is given back. But those two could undo each other forever, so letting off only
// counts if it leaves fewer yeses than ever.
//
// So the rounds end. There are only so many new lows, and between them each round has to give back
// a booking, of which there are only so many too.
fn calls_for_another_round(count_before: Int, count: Int, fewest: Int) -> Bool {
  is_new_low = count < fewest
  has_given_back = count > count_before
  count > 0 and (is_new_low or has_given_back)
}

fn yeses(db: State, date: Date) -> List<Shift> {
  claim every shift: Shift {
    result.has(shift) == (shift.0 == date and db.stand_ins.row(shift) is some(:accepted | :booked))
  }

  schedule.stand_ins(db, date)
    .filter(((_, reply)) => reply.is_yes())
    .map(((shift, _)) => copy shift)
}

fn let_off(edit db: State, shifts: [Shift]) {
  claim changes_only(old db, db, shifts)
  claim every shift in shifts { db.stand_ins.row(shift) is none }

  for shift in shifts { db.stand_ins.remove(shift) }
}

// `agreed` has the day's yeses as they were before the first round, and `booked` its bookings.
fn book_or_let_off(edit db: State, date: Date, today: Date, agreed: [Shift], booked: [Shift]) {
  proved require every shift: Shift {
    if booked.has(shift)
        or (shift.0 == date and db.stand_ins.row(shift) is some(:accepted | :booked)) {
      agreed.has(shift)
    }
  }

  claim changes_only(old db, db, agreed)
  claim db.books_the_able(date)
  claim if are_apart(booked) { db.books_once(date) }
  claim every shift in booked {
    shift.0 != date or not db.is_deserted_by(date, shift.1, shift.2)
  }

  claim every earlier: State {
    if has_bookings(earlier, date, booked) { db.fills_as_much_as(earlier, date) }
  }

  claim if (old db).is_covered(date) or has_agreed_cover(old db, date) { db.is_covered(date) }

  facts = schedule.day(db, date, today)
  plan = facts.plan()
  proof covered_day_has_an_assignment(db, date, facts)
  prove every people: List<Text> {
    if db.is_covered_by(date, people) { facts.is_covered_by(people) }
  }

  keys = booked.filter(shift => shift.0 == date).map(shift => (copy shift.1, copy shift.2))
  rota = facts.rota(keys)
  sent_back = facts.sent_back(plan, rota)
  posts = facts.firm_posts(plan, rota, sent_back)
  save_yeses(edit db, facts, posts, wanted_for(facts, plan), agreed, booked)

  prove every duty_id: Text, person_id: Text {
    follows(
      facts,
      posts,
      booked,
      (date, duty_id, person_id),
      db.is_booked(date, duty_id, person_id),
    )
  } by {
    cases agreed.has((date, duty_id, person_id))
  }

  prove is_round(old db, db, date, facts, posts, booked)
  proof round_books_the_able(old db, db, date, facts, posts, booked)
  proof round_books_once(old db, db, date, facts, posts, booked)
  proof round_keeps_bookings(old db, db, date, facts, posts, booked)
  proof round_covers(old db, db, date, facts, posts, booked)
  prove every key: (Text, Text) { keys.has(key) == booked.has((date, key.0, key.1)) }
  prove every earlier: State {
    if has_bookings(earlier, date, booked) { db.fills_as_much_as(earlier, date) }
  } by {
    if has_bookings(earlier, date, booked) {
      round_fills_as_much(earlier, old db, db, date, facts, posts, booked, keys, rota, sent_back)
    }
  }
}

fn save_yeses(
  edit db: State,
  facts: Day,
  posts: [Post],
  causes: Map<(Text, Text), Cause>,
  agreed: [Shift],
  booked: [Shift],
) {
  proved require posts.size == facts.needs.size and facts.lists_each_duty_once()
  claim changes_only(old db, db, agreed)
  claim every shift in agreed {
    follows(facts, posts, booked, shift, db.stand_ins.row(shift) == :booked)
  }

  for done, shift in agreed {
    invariant changes_only(old db, db, agreed)
    invariant every i in 0..done {
      follows(facts, posts, booked, agreed[i], db.stand_ins.row(agreed[i]) == :booked)
    }

    if facts.relies_on(posts, shift.1, shift.2, was_booked: booked.has(shift)) {
      db.stand_ins.put(shift, :booked)
    } else if causes.has((shift.1, shift.2)) and db.stand_ins.has(shift) {
      db.stand_ins.put(shift, :accepted)
    } else {
      db.stand_ins.remove(shift)
    }
  }
}
