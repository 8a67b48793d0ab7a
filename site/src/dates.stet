// Dates as the screens write them.
import locale
import time { Date }

pub fn day(date: Date) -> Text {
  "{locale.date(date, :short_weekday)}, {locale.date(date, :month_and_day)}"
}

pub fn period(first: Date, last: Date) -> Text {
  if first == last {
    "{day(first)}, {first.year}"
  } else {
    "{day(first)} – {day(last)}, {last.year}"
  }
}

pub fn workdays(count: Int) -> Text { count.with_noun("working day", "working days") }
