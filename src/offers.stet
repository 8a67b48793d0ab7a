// A booked stand-in offers a day to a colleague, who may take it over.
import calls { Seen }
import time { Date }
import server/backend { Now, Tx, User }
import ./access
import ./schedule
import ./state { Offer, State }
import ./wording

pub data OpenOffer {
  key id: Text,
  date: Date,
  duty_id: Text,
  duty: Text,
  stand_in: Text,
  colleague: Text,
}

fn OpenOffer.new(db: State, key: (Date, Text), offer: Offer) -> OpenOffer {
  (date, duty_id) = key
  OpenOffer {
    id: "{date} {duty_id} {offer.stand_in_id} {offer.colleague_id}",
    date,
    duty_id,
    duty: db.duty_name(duty_id),
    stand_in: db.name_of(offer.stand_in_id),
    colleague: db.name_of(offer.colleague_id),
  }
}

pub data Offers { made: List<OpenOffer>, received: List<OpenOffer> }

export query mine(user: User, db: State, now: Now) -> Offers {
  today = db.today(now)
  Offers { made: listed(db, user, :made, today), received: listed(db, user, :received, today) }
}

fn listed(db: State, user: User, side: access.Side, today: Date) -> List<OpenOffer> {
  access.offers(db, user.id, side, today).map(((key, offer)) => OpenOffer(db, key, offer))
}

// Says why someone can't take over a duty on a day, if they can't. Their answers about it play no
// part.
pub fn obstacle(db: State, date: Date, duty_id: Text, person_id: Text) -> Literal? {
  duty = db.duties.get(duty_id) else return "isn't needed"
  if person_id != duty.holder_id and not duty.trained_ids.has(person_id) { return "isn't trained" }

  if schedule.absent_on(db, date).has(person_id) { return "won't be at work" }
  if db.holder_on(date, duty) == person_id { return "is the usual holder" }
  if is_on_duty(db, date, person_id) { return "already has a duty" }
  none
}

fn is_on_duty(db: State, date: Date, person_id: Text) -> Bool {
  booked = schedule.stand_ins(db, date).filter(((_, reply)) => reply is :booked)
  if booked.any(((shift, _)) => shift.2 == person_id) { return true }
  (own_id, own) = db.duties.find(it => it.holder, person_id) else return false
  db.holder_on(date, own) == person_id and not booked.any(((shift, _)) => shift.1 == own_id)
}

fn check_can_take(db: State, date: Date, duty_id: Text, person_id: Text, today: Date) {
  if obstacle(db, date, duty_id, person_id) is some(reason) {
    fail calls.invalid(
      "{db.name_of(person_id)} {reason}, so can't take {db.duty_name(duty_id)} on {wording.day(date, today)}."
    )
  }
}

export mutation make(edit db: State, edit tx: Tx, date: Date, duty_id: Text, colleague_id: Text) {
  today = db.today(tx.now)
  access.check_own_booking(db, tx.user_id, date, duty_id, today)
  if db.offers.has((date, duty_id)) {
    fail calls.invalid("You've already offered that day. Take that offer back first.")
  }

  if colleague_id == tx.user_id or not db.is_employed(colleague_id) {
    fail calls.invalid("Choose a colleague who works here.")
  }

  check_can_take(db, date, duty_id, colleague_id, today)
  db.offers.insert((date, duty_id), Offer { stand_in_id: tx.user_id, colleague_id })
}

export mutation take_back(edit db: State, edit tx: Tx, seen: Seen<OpenOffer>) {
  _ = close(edit db, tx, :made, seen)
}

// Removes an offer for one of its two people, and returns it.
fn close(edit db: State, tx: Tx, side: access.Side, seen: Seen<OpenOffer>) -> Offer {
  key = (seen.value.date, copy seen.value.duty_id)
  offer = access.offer(db, tx.user_id, side, key, db.today(tx.now))
  seen.check_unchanged(OpenOffer(db, key, offer))
  db.offers.remove(key)
  offer
}

// This follows every change, so each offer that's open can be accepted.
pub fn end_stale(edit db: State, today: Date) {
  for (key, offer) in db.offers.all().to_list() {
    (date, duty_id) = key
    is_open = date >= today
      and db.stand_ins.get((date, duty_id, offer.stand_in_id)) == :booked
      and obstacle(db, date, duty_id, offer.colleague_id) is none
    if not is_open { db.offers.remove(key) }
  }
}
