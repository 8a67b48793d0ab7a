// The words of the mail about days off and job shares. notices.stet says who gets it.
import time { Date }
import ./days_off { Timetable }
import ./notice_mail { Notice }
import ./state { Duty, State, Weekday }
import ./wording

pub fn of_days_off(timetable: Timetable, today: Date) -> Notice {
  var text: Text = "You now {describe_week(timetable.present)}."
  for change in timetable.changes {
    text.add("\nFrom {wording.day(change.first, today)}, you {describe_week(change.weekdays)}.")
  }

  Notice { subject: "Your days off have changed", text }
}

fn describe_week(off: [Weekday]) -> Text {
  if off.is_empty() { "work full-time" } else { "have {wording.weekdays(off)} off" }
}

// ## Job shares

const share_subject = "Your job share has changed"

pub type ShareChange = new_partner | new_holder | new_days_off

pub fn of_share(
  db: State,
  duty: Duty,
  partner_id: Str,
  change: ShareChange,
  today: Date,
) -> Notice {
  holder = db.name_of(duty.holder_id)
  news: Text = match change {
    :new_partner => "You're now the partner for {duty.name}."
    :new_holder => "{holder} now holds {duty.name}."
    :new_days_off => "{holder}'s days off have changed."
  }

  Notice { subject: share_subject, text: "{news}\n{describe_share(db, duty, partner_id, today)}" }
}

pub fn of_ended_share(duty: Duty, is_now_holder: Bool) -> Notice {
  share = if is_now_holder {
    "You're now its holder, so it's yours on every day that you work."
  } else {
    "It's now yours only on days when you stand in."
  }

  Notice { subject: share_subject, text: "You're no longer the partner for {duty.name}.\n{share}" }
}

// The weekdays on which a duty is its partner's, and each change to come.
fn describe_share(db: State, duty: Duty, partner_id: Str, today: Date) -> Text {
  changes = Timetable(db, duty.holder_id, today).changes + Timetable(db, partner_id, today).changes
  var weekdays = shared_weekdays(db, duty, partner_id, today)
  var text: Text = "{duty.name} {describe_ownership(weekdays)}."
  for first in changes.map(it => it.first).sorted() {
    next = shared_weekdays(db, duty, partner_id, first)
    if next == weekdays { continue }
    text.add("\nFrom {wording.day(first, today)}, it {describe_ownership(next)}.")
    weekdays = next
  }

  text
}

// If the partner is off too, stand-ins are asked.
fn shared_weekdays(db: State, duty: Duty, partner_id: Str, date: Date) -> List<Weekday> {
  own_days_off = Timetable(db, partner_id, date).present
  Timetable(db, duty.holder_id, date).present
    .filter(weekday => db.weekdays.has(weekday) and not own_days_off.has(weekday))
}

fn describe_ownership(weekdays: [Weekday]) -> Text {
  if weekdays.is_empty() { return "isn't yours on any weekday" }
  "is yours on {wording.weekdays(weekdays)}"
}
