// Who may see and do what. Queries and mutations ask these functions, and don't test the user
// themselves. An export that takes `Staff` is for managers alone.
import calls
import time { Date }
import server/backend { Staff, User }
import server/private_rows { Private }
import ./cover { Reply }
import ./roles { Role }
import ./state { Notes, Offer, Request, Shift, State }
import ./wording

pub fn is_manager(user: User) -> Bool { user.role >= Role.manager.rank() }
pub fn is_admin(user: User) -> Bool { user.role >= Role.admin.rank() }

pub fn all_requests(db: State, _manager: Staff) -> List<(Text, Request)> {
  db.requests.all().to_list()
}

pub fn own_requests(db: State, user: User) -> List<(Text, Request)> {
  db.requests.all_with_key(it => it.person, user.id).to_list()
}

pub fn own_stand_ins(db: State, user_id: Str, today: Date) -> List<(Shift, Reply)> {
  db.stand_ins.all_with_key(it => it.person, user_id).from(today).to_list()
}

pub fn check_own_booking(db: State, user_id: Str, date: Date, duty_id: Str, today: Date) {
  if date < today or db.stand_ins.get((date, duty_id, user_id)) != :booked {
    fail calls.not_found("You can only offer a day that you're booked for, from today on.")
  }
}

// Only its two people see an offer. The stand-in can take it back, and the colleague can answer it.
pub type Side = made | received

fn party(saved: Offer, side: Side) -> Text {
  if side is :made { saved.stand_in_id } else { saved.colleague_id }
}

pub fn offers(db: State, user_id: Str, side: Side, today: Date) -> List<((Date, Text), Offer)> {
  db.offers.all().from(today).to_list().filter(((_, it)) => party(it, side) == user_id)
}

pub fn offer(db: State, user_id: Str, side: Side, key: (Date, Text), today: Date) -> Offer {
  if key.0 >= today and db.offers.get(key) is some(found) and party(found, side) == user_id {
    return found
  }

  fail calls.not_found("That offer is no longer open.")
}

// A request is opened only by the person whose it is, and by managers.
pub fn request(db: State, user: User, id: Str) -> Request {
  claim if succeeds {
    result.person_id == user.id or user.role >= Role.manager.rank()
  }

  if db.requests.get(id) is some(found) and (found.person_id == user.id or is_manager(user)) {
    return found
  }

  fail calls.not_found("That request doesn't exist, or isn't yours.")
}

// This is the only way into a request's notes, as main.stet claims.
pub fn notes(user: User, stored: Private<Notes>) -> read Notes? {
  from stored
  claim (result is not none) == (stored.owner == user.id or user.role >= Role.manager.rank())

  reader_id = if is_manager(user) { stored.owner } else { user.id }
  stored.read(private_rows.read_as(reader_id))
}

pub fn notes_on(db: State, user: User, request_id: Str) -> Notes {
  stored = db.notes.get(request_id) else fail calls.not_found()
  copy (notes(user, stored) else fail calls.not_found())
}

// Says why the user can't decide a request, if they can't.
pub fn decision_refusal(db: State, user: User, saved: Request, today: Date) -> Literal? {
  if not is_manager(user) { return "Only a manager can decide a request." }
  if saved.person_id == user.id { return "Another manager has to decide your own request." }
  if saved.status is not :pending { return "That request has already been decided or withdrawn." }
  if not db.is_waiting(saved, today) { return "That request has lapsed." }
  none
}

// Says why a manager can't set this person's days off, if they can't. Rank plays no part in it.
pub fn days_off_refusal(manager_id: Str, person_id: Str) -> Literal? {
  if person_id == manager_id { "Another manager has to set your own days off." } else { none }
}

// Nobody signs an absence, so a manager's own can't reach far ahead.
const own_absence_days_ahead = 13

pub fn check_may_record(user_id: Str, person_id: Str, last: Date, today: Date) {
  if person_id == user_id and time.days_between(today, last) > own_absence_days_ahead {
    latest = today.plus_days(own_absence_days_ahead) else panic("the last day is later still")
    fail calls.invalid(
      "Your own absence has to end by {wording.day(latest, today)}. Another manager can record a longer one."
    )
  }
}

// Says why the user can't withdraw a request, if they can't. The page offers only what this allows.
pub fn withdrawal_refusal(user: User, saved: Request, today: Date) -> Str? {
  is_theirs_to_end = saved.person_id == user.id or (saved.status is :unplanned and is_manager(user))
  if not is_theirs_to_end { return "Only the person who asked can withdraw a request." }
  if not saved.is_open() { return "That request has already been closed." }
  if saved.last < today { return "Those days have already passed." }
  none
}
