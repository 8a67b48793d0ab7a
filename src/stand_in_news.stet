// What people are told when their offers, questions and bookings change. notices.stet gathers each
// person's lines into one mail.
import time { Date }
import ./changes
import ./cover { Reply }
import ./offers
import ./state { Offer, Shift, State }
import ./wording

// These go from the most pressing to the least.
pub table Subject | text: Literal {
  question        | "Can you stand in?"
  own_offer       | "About the day that you offered"
  cover_change    | "Your cover has changed"
}

pub data Line { person_id: Text, subject: Subject, text: Text }

// ## Offers

// A colleague hears of a new offer, and its stand-in of how it ended.
pub fn of_offers(before: State, after: State, user_id: Str, today: Date) -> List<Line> {
  changes.between(before.offers, after.offers).filter_map(((key, was, now)) => {
    if now is some(offer) { return offer_question(after, key, offer, today) }
    if key.0 < today { return none }
    offer = try was
    text = try offer_outcome(after, user_id, key, offer, today)
    Line { person_id: offer.stand_in_id, subject: :own_offer, text }
  })
}

fn offer_question(db: State, key: (Date, Text), offer: Offer, today: Date) -> Line {
  ((date, duty_id), stand_in) = (key, db.name_of(offer.stand_in_id))
  text: Text =
    "Can you take over {db.duty_name(duty_id)} from {stand_in} on {wording.day(date, today)}?"
  Line { person_id: offer.colleague_id, subject: :question, text }
}

// What a stand-in is told when their offer has ended. If their booking has gone to nobody, or to
// someone else, they only hear that they're let off.
fn offer_outcome(db: State, user_id: Str, key: (Date, Text), offer: Offer, today: Date) -> Text? {
  ((date, duty_id), colleague) = (key, db.name_of(offer.colleague_id))
  shift: Text = "{db.duty_name(duty_id)} on {wording.day(date, today)}"
  if db.stand_ins.get((date, duty_id, offer.colleague_id)) == :booked {
    return "{colleague} has taken over {shift}."
  }

  if db.stand_ins.get((date, duty_id, offer.stand_in_id)) != :booked { return none }
  if offers.obstacle(db, date, duty_id, offer.colleague_id) is not none {
    return "{colleague} can no longer take over {shift}, so you're still booked."
  }

  if user_id != offer.colleague_id { return none }
  "{colleague} has declined to take over {shift}, so you're still booked."
}

// ## Questions and bookings

// Each line goes on with the duty and the day.
table News              | subject: Subject | opening: Literal {
  asked                 | :question        | "Can you cover"
  asked_again           | :question        | "You're let off, but may be needed again. Can you cover"
  confirmed             | :cover_change    | "You're confirmed for"
  unconfirmed           | :cover_change    | "It now depends on a manager's decision whether you're needed for"
  not_needed            | :cover_change    | "You're no longer needed for"
  now_holder            | :cover_change    | "You're now the usual holder of"
  now_holder_as_partner | :cover_change    | "As its partner, you're now the usual holder of"
}

pub fn of_shifts(before: State, after: State, today: Date) -> List<Line> {
  changes.between(before.stand_ins, after.stand_ins).filter_map(((shift, was, _)) => {
    (date, duty_id, person_id) = shift
    news = try shift_news(after, shift, was)

    // The same change may have renamed or removed the duty that someone is let off.
    duty = if news is :not_needed { before.duty_name(duty_id) } else { after.duty_name(duty_id) }
    ending = if news.subject is :question { "?" } else { "." }
    text: Text = "{news.opening} {duty} on {wording.day(date, today)}{ending}"
    Line { person_id, subject: news.subject, text }
  })
}

// What someone is told of a shift whose row has changed.
fn shift_news(db: State, shift: Shift, was: Reply?) -> News? {
  // Nobody is told that they aren't needed for a duty on a day when it's still theirs.
  claim if result == :not_needed {
    not db.falls_to(shift.0, shift.1, shift.2) or db.is_absent(shift.0, shift.2)
  }

  (date, duty_id, person_id) = shift
  news = try reply_news(was, db.stand_ins.get(shift))
  if news is not :not_needed { return news }
  duty = db.duties.get(duty_id) else return news
  if db.holder_on(date, duty) != person_id or db.is_off(date, person_id) { return news }

  // Their yes is no longer needed, but they are.
  if duty.partner_id == person_id { :now_holder_as_partner } else { :now_holder }
}

table reply_news(was: Reply?, now: Reply?) -> News? {
  none                             | some(:asked)    => :asked
  some(:booked)                    | some(:asked)    => :asked_again
  some(:accepted)                  | some(:booked)   => :confirmed
  some(:booked)                    | some(:accepted) => :unconfirmed
  some(:accepted) or some(:booked) | none            => :not_needed
  _                                | _               => none
}
