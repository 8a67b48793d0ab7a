// A booked stand-in offers a day to a colleague, who may take it over.
import calls { Seen }
import time { Date }
import server/backend { Now, Tx, User }
import ./access
import ./replanning
import ./schedule
import ./state { Offer, Shift, State }

pub data OpenOffer {
  key id: Text,
  date: Date,
  duty_id: Text,
  duty: Text,
  stand_in: Text,
  colleague: Text,
}

fn OpenOffer.new(db: State, key: (Date, Text), offer: Offer) -> OpenOffer {
  (date, duty_id) = key
  OpenOffer {
    id: "{date} {duty_id} {offer.stand_in_id} {offer.colleague_id}",
    date,
    duty_id,
    duty: db.duty_name(duty_id),
    stand_in: db.name_of(offer.stand_in_id),
    colleague: db.name_of(offer.colleague_id),
  }
}

pub data Offers { made: List<OpenOffer>, received: List<OpenOffer> }

export query mine(user: User, db: State, now: Now) -> Offers {
  today = db.today(now)
  Offers { made: listed(db, user, :made, today), received: listed(db, user, :received, today) }
}

fn listed(db: State, user: User, side: access.Side, today: Date) -> List<OpenOffer> {
  access.offers(db, user.id, side, today).map(((key, offer)) => OpenOffer(db, key, offer))
}

pub data Taker { key id: Text, name: Text }

// Those to whom the user can offer one of their booked days.
export query takers(user: User, db: State, now: Now, date: Date, duty_id: Text) -> List<Taker> {
  access.check_own_booking(db, user.id, date, duty_id, db.today(now))
  (db.duties.get(duty_id)?.trained_ids else [])
    .filter(id => obstacle(db, date, duty_id, id) is none)
    .map(id => Taker { id, name: db.name_of(id) })
}

// They're trained for the duty, at work and on no duty, and this one isn't their own.
spec fn is_free_for(db: State, date: Date, duty_id: Text, person_id: Text) -> Bool {
  db.can_do(date, duty_id, person_id)
    and not db.holds(date, duty_id, person_id)
    and every other: Text {
      not db.is_booked(date, other, person_id) and not db.falls_to(date, other, person_id)
    }
}

// Says why a colleague can't take over a duty on a day, if they can't. A no that they've said plays
// no part.
pub fn obstacle(db: State, date: Date, duty_id: Text, person_id: Text) -> Literal? {
  claim (result is none) == is_free_for(db, date, duty_id, person_id)

  duty = db.duties.get(duty_id) else return "That duty has been removed."
  if person_id != duty.holder_id and not duty.trained_ids.has(person_id) {
    return "Choose a colleague who is trained for that duty."
  }

  if schedule.absent_on(db, date).has(person_id) { return "They won't be at work that day." }
  if db.holder_on(date, duty) == person_id { return "They're its usual holder that day." }
  if is_on_duty(db, date, person_id) { return "They already have a duty that day." }
  none
}

// This is for someone who is at work.
fn is_on_duty(db: State, date: Date, person_id: Text) -> Bool {
  booked = schedule.bookings(db, date)
  if booked.any(shift => shift.2 == person_id) { return true }
  (own_id, own) = db.duties.find(it => it.holder, person_id) else return false
  person_due_on(own_id, db.holder_on(date, own), booked) == person_id
}

fn has_somebody(db: State, date: Date, duty_id: Text) -> Bool {
  claim if result {
    every person_id: Text { not db.is_deserted_by(date, duty_id, person_id) }
  }

  holder_id = db.holder_on(date, db.duties.get(duty_id) else return false)
  person_due_on(duty_id, holder_id, schedule.bookings(db, date)) is some(person_id)
    and not schedule.absent_on(db, date).has(person_id)
}

// A duty has its booked stand-in, or else its holder, unless they're booked for another.
fn person_due_on(duty_id: Str, holder_id: Str, booked: [Shift]) -> Text? {
  if booked.first_where(shift => shift.1 == duty_id) is some(shift) { return shift.2 }
  if booked.any(shift => shift.2 == holder_id) { none } else { holder_id }
}

// Rule 19.
spec fn changes_only_offers(before: State, after: State) -> Bool {
  identical(after, State { ..before, offers: after.offers })
}

export mutation make(edit db: State, edit tx: Tx, date: Date, duty_id: Text, colleague_id: Text) {
  claim changes_only_offers(old db, db)
  claim succeeds
    == (date >= (old db).today(tx.now)
      and (old db).is_booked(date, duty_id, tx.user_id)
      and (old db).offers.row((date, duty_id)) is none
      and is_free_for(old db, date, duty_id, colleague_id))

  today = db.today(tx.now)
  access.check_own_booking(db, tx.user_id, date, duty_id, today)
  if db.offers.has((date, duty_id)) {
    fail calls.invalid("You've already offered that day. Take that offer back first.")
  }

  if colleague_id == tx.user_id { fail calls.invalid("Choose someone other than yourself.") }
  if obstacle(db, date, duty_id, colleague_id) is some(reason) { fail calls.invalid(reason) }
  db.offers.insert((date, duty_id), Offer { stand_in_id: tx.user_id, colleague_id })
}

export mutation take_back(edit db: State, edit tx: Tx, seen: Seen<OpenOffer>) {
  claim changes_only_offers(old db, db)
  claim fails
    or (old db).offers.row((seen.value.date, seen.value.duty_id))?.stand_in_id == tx.user_id

  _ = shown(db, tx, :made, seen)
  db.offers.remove((seen.value.date, seen.value.duty_id))
}

// This no is only about the offer, so it isn't saved.
export mutation decline(edit db: State, edit tx: Tx, seen: Seen<OpenOffer>) {
  claim changes_only_offers(old db, db)
  claim fails
    or (old db).offers.row((seen.value.date, seen.value.duty_id))?.colleague_id == tx.user_id

  _ = shown(db, tx, :received, seen)
  db.offers.remove((seen.value.date, seen.value.duty_id))
}

// The offer then ends, since its booking has.
export mutation accept(edit db: State, edit tx: Tx, seen: Seen<OpenOffer>) {
  claim fails
    or (old db).offers.row((seen.value.date, seen.value.duty_id))?.colleague_id == tx.user_id
  claim fails or every day: Date {
    keeps_cover(old db, db, day) and db.keeps_bookings_of(old db, day)
  }

  (date, duty_id) = (seen.value.date, copy seen.value.duty_id)
  offer = shown(db, tx, :received, seen)
  hand_over(edit db, date, duty_id, offer)
  replanning.replan(edit db, edit tx, [date])

  // On a day with a gap, replanning may send a holder straight back to their own duty.
  if not has_somebody(db, date, duty_id) {
    fail calls.invalid("You're needed on your own duty that day, so you can't take this one.")
  }
}

// Rules 1, 2 and 7 still hold for the day, if they did.
spec fn keeps_cover(before: State, after: State, date: Date) -> Bool {
  (after.books_once(date) or not before.books_once(date))
    and (after.books_the_able(date) or not before.books_the_able(date))
    and if before.is_workday(date) and before.is_covered(date) { after.is_covered(date) }
}

fn hand_over(edit db: State, date: Date, duty_id: Text, offer: Offer) {
  claim identical(db, State { ..old db, stand_ins: db.stand_ins })
  claim every shift: Shift {
    db.stand_ins.row(shift)
      == if shift == (date, duty_id, offer.colleague_id) {
        some(:booked)
      } else if shift == (date, duty_id, offer.stand_in_id) {
        none
      } else {
        (old db).stand_ins.row(shift)
      }
  }

  claim every day: Date { keeps_cover(old db, db, day) }

  if not can_be_accepted(db, date, duty_id, offer) { panic("the offer would have ended") }
  db.stand_ins.remove((date, duty_id, offer.stand_in_id))
  db.stand_ins.put((date, duty_id, offer.colleague_id), :booked)
}

// The offer that one of its two people is looking at, if it's still open.
fn shown(db: State, tx: Tx, side: access.Side, seen: Seen<OpenOffer>) -> Offer {
  key = (seen.value.date, copy seen.value.duty_id)
  offer = access.offer(db, tx.user_id, side, key, db.today(tx.now))
  seen.check_unchanged(OpenOffer(db, key, offer))
  offer
}

// This follows every change, so no offer outlasts its booking, or its colleague's being free.
pub fn end_stale(edit db: State, today: Date) {
  claim changes_only_offers(old db, db) and has_same_cover(old db, db)
  claim every key: (Date, Text) {
    if db.offers.row(key) is some(offer) {
      identical((old db).offers.row(key), some(offer))
        and key.0 >= today
        and db.is_booked(key.0, key.1, offer.stand_in_id)
        and db.can_do(key.0, key.1, offer.colleague_id)
    }
  }

  stale = db.offers.all()
    .to_list()
    .filter(((key, offer)) => key.0 < today or not can_be_accepted(db, key.0, key.1, offer))
    .map(((key, _)) => copy key)
  prove every key: (Date, Text) {
    if db.offers.row(key) is some(offer) and not stale.has(key) {
      key.0 >= today
        and db.is_booked(key.0, key.1, offer.stand_in_id)
        and db.can_do(key.0, key.1, offer.colleague_id)
    }
  }

  for done, key in stale {
    invariant every i in 0..done { db.offers.row(stale[i]) is none }

    db.offers.remove(key)
  }

  prove every date: Date, duty_id: Text, person_id: Text {
    db.can_do(date, duty_id, person_id) == (old db).can_do(date, duty_id, person_id)
  }
}

// Offers play no part in the rules of cover.
spec fn has_same_cover(before: State, after: State) -> Bool {
  every date: Date {
    after.books_once(date) == before.books_once(date)
      and after.books_the_able(date) == before.books_the_able(date)
      and after.is_covered(date) == before.is_covered(date)
      and after.is_blocked_by_leave(date) == before.is_blocked_by_leave(date)
      and after.can_be_filled(date) == before.can_be_filled(date)
  }
    and every earlier: State, date: Date {
      after.keeps_bookings_of(earlier, date) == before.keeps_bookings_of(earlier, date)
    }
}

fn can_be_accepted(db: State, date: Date, duty_id: Text, offer: Offer) -> Bool {
  claim result
    == (db.is_booked(date, duty_id, offer.stand_in_id)
      and is_free_for(db, date, duty_id, offer.colleague_id))

  db.stand_ins.get((date, duty_id, offer.stand_in_id)) == :booked
    and obstacle(db, date, duty_id, offer.colleague_id) is none
}
