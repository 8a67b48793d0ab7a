// Dates and lists as the server writes them, in refusals and in mail.
import time { Date }
import zone
import ./state { Weekday }

// A day in another year says so.
pub fn day(date: Date, today: Date) -> Text {
  pattern = if date.year == today.year { "%a, %b %-d" } else { "%a, %b %-d, %Y" }
  zone.format(pattern, date.start_of_day())
}

pub fn period(first: Date, last: Date, today: Date) -> Text {
  if first == last { day(first, today) } else { "{day(first, today)} to {day(last, today)}" }
}

const weekday_names: List<Text> = [
  "Mondays", "Tuesdays", "Wednesdays", "Thursdays", "Fridays", "Saturdays", "Sundays",
]

pub fn weekdays(numbers: [Weekday]) -> Text { list(numbers.map(it => copy weekday_names[it - 1])) }

pub fn list(names: [Text]) -> Text {
  if names.size < 3 { return names.join(" and ") }
  "{names[..names.size - 1].join(", ")} and {names[names.size - 1]}"
}

expect list(["Ann"]) == "Ann" and list(["Ann", "Bo", "Cy"]) == "Ann, Bo and Cy"
