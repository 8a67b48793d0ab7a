// Dates as the server writes them, in refusals and in mail.
import time { Date }
import zone

pub fn day(date: Date) -> Text { zone.format("%a, %b %-d", date.start_of_day()) }

pub fn period(first: Date, last: Date) -> Text {
  if first == last { day(first) } else { "{day(first)} to {day(last)}" }
}
