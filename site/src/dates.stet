// Dates as the screens write them.
import locale
import time { Date }

pub fn day(date: Date) -> Text {
  "{locale.date(date, :short_weekday)}, {locale.date(date, :month_and_day)}"
}

// A day in another year says so.
pub fn day_as_of(date: Date, today: Date) -> Text { "{day(date)}{other_year(date, today)}" }

pub fn period(first: Date, last: Date) -> Text {
  if first == last {
    "{day(first)}, {first.year}"
  } else {
    "{day(first)} – {day(last)}, {last.year}"
  }
}

pub fn workdays(count: Int) -> Text { count.with_noun("working day", "working days") }

// Lists dates that are in order, and joins those that follow one another.
pub fn runs(days: [Date], today: Date) -> Text {
  var found = List<(Date, Date)>()
  for date in days {
    if edit found.last() is some(run) and run.1.plus_days(1) == date {
      run.1 = date
    } else {
      found.push((date, date))
    }
  }

  texts = found.map(((first, last)) => {
    end: Text = "{short(last)}{other_year(last, today)}"
    if first == last { end } else { "{short(first)} – {end}" }
  })

  texts.join(", ")
}

// What to write after a date that isn't in this year.
fn other_year(date: Date, today: Date) -> Text {
  if date.year == today.year { "" } else { ", {date.year}" }
}

fn short(date: Date) -> Text { locale.date(date, :month_and_day) }

pub fn months(first: Date, last: Date) -> Text {
  end = locale.date(last, :month_and_year)
  if first.month == last.month { end } else { "{locale.date(first, :month)} – {end}" }
}
