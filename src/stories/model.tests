// A story's own record of what the manager has arranged, and what follows from that by trying every
// assignment. It calls neither the server nor the planner. People and duties go by their names, and
// days by their number in March.
import time { Date }
import ../calendar { CalendarDay }
import ../cover { Reply }
import ../state { Weekday }

// Only the first five are in the office at first. Meg is a manager, who works as the others do.
pub const names: List<Text> = ["Ann", "Bo", "Cy", "Di", "Ed", "Flo", "Meg"]
pub const duty_names: List<Text> = ["Reception", "Payroll", "Post", "Phones"]

// What each person's own screen says, by name, duty and day.
pub type Replies = Map<(Text, Text, Date), Reply>

pub data Model {
  trained: Map<Text, List<Text>>,     // Who can do each duty, beginning with its holder.
  partners: Map<Text, Text> = Map(),  // by duty
  days_off: List<Saving> = [],        // in the order that they were saved
  leavers: Set<Text> = Set(),
  closed_days: Set<Int> = Set(),
  weekdays: List<Weekday> = [1, 2, 3, 4, 5],
  today: Int = 1,
}

// The duties of office.tests.
pub fn Model.new() -> Model {
  var trained = Map<Text, List<Text>>()
  trained["Reception"] = ["Ann", "Cy", "Di"]
  trained["Payroll"] = ["Bo", "Ann"]
  trained["Post"] = ["Ed", "Cy"]
  Model { trained }
}

pub data Saving { name: Text, first: Int, weekdays: List<Weekday> }

pub fn weekday_of(day: Int) -> Int { (day - 1) % 7 + 1 }

// Who has a day in March off. The latest saving that reaches it decides.
pub fn off_on(savings: [Saving], day: Int) -> List<Text> {
  names.filter(name => {
    savings.last_where(it => it.name == name and it.first <= day) is some(saving)
      and saving.weekdays.any(it => it == weekday_of(day))
  })
}

pub fn Model.holder(self, duty: Str, day: Int) -> Text {
  holder = @trained[duty][0]
  if off_on(@days_off, day).has(holder) { @partners.get(duty) else holder } else { holder }
}

pub fn Model.has_other_duty(self, person: Str, than: Str) -> Bool {
  @trained.any((duty, people) => {
    duty != than and (people[0] == person or @partners.get(duty) == person)
  })
}

pub fn can_be_filled(trained: [List<Text>], taken: List<Text>) -> Bool {
  first = trained.first() else return true
  first.any(name => not taken.has(name) and can_be_filled(trained[1..], taken + [name]))
}

// Who would do a duty, given these bookings by name and duty.
pub fn Model.on_duty(self, day: CalendarDay, booked: [(Text, Text)], duty: Str) -> Text? {
  usable = booked.filter(it => @can_stand_in(day, it.0, it.1))
  if usable.first_where(it => it.1 == duty) is some((name, _)) { return name }
  holder = @holder(duty, day.date.day)
  if @is_at_work(day, holder) and not usable.any(it => it.0 == holder) { holder } else { none }
}

pub fn Model.can_stand_in(self, day: CalendarDay, name: Str, duty: Str) -> Bool {
  @trained.get(duty) is some(people)
    and people[1..].has(name)
    and name != @holder(duty, day.date.day)
    and @is_at_work(day, name)
}

pub fn Model.is_at_work(self, day: CalendarDay, name: Str) -> Bool {
  day.cover is not none and not (day.away + day.off).has(name) and not @leavers.has(name)
}

pub fn booked_on(date: Date, replies: Replies) -> List<(Text, Text)> {
  replies.keys()
    .filter(key => key.2 == date and replies[key] is :booked)
    .map(key => (copy key.0, copy key.1))
}
