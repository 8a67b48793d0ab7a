// What has to be true of the screens after each step of a story, by its model.
import time { Date }
import ../calendar { Assignment, CalendarDay }
import ../desk
import ../request_views { Summary }
import ../stand_ins
import ./department { Department }
import ./model { Model, Replies, booked_on, can_be_filled, off_on }

// What the screens showed of the story's week.
pub data Week { covered: List<Date> = [], replies: Replies = Map(), ready: List<Summary> = [] }

pub fn is_waiting(request: Summary) -> Bool {
  request.stage is :ready | :finding_cover | :declined | :uncoverable
}

// Reads everyone's screens, and checks them. `earlier` is what they showed after the step before.
pub fn checked_week(department: Department, earlier: Week = Week {}) -> Week {
  var week = Week {}
  for (name, worker) in department.staff() {
    for favor in worker.client.send(Server.stand_ins.mine()) {
      for date in favor.dates { week.replies[(name, favor.duty, date)] = favor.reply }
    }
  }

  (office, model) = (department.office, department.model)
  requests = office.manager.send(Server.desk.all_requests())
  week.ready = requests.filter(it => it.stage is :ready)
  for day in department.days() {
    check_who_is_out(model, day, requests, week.replies)
    expect (day.cover is none)
      == (day.date.day < model.today or model.closed_days.has(day.date.day))
    check_day(model, day, week.replies, asks_on_gaps: true)
    check_bookings(model, day, week.replies, earlier.replies)
    for assignment in day.cover?.assignments else [] {
      on_duty = model.on_duty(day, booked_on(day.date, week.replies), assignment.duty)
      expect assignment.for_now == if on_duty == assignment.person { none } else { on_duty }
    }

    if day.cover?.verdict == :covered { week.covered.push(day.date) }
    expect department.life.has_sickness or day.cover is none or week.covered.has(day.date)
  }

  for request in requests.filter(is_waiting) {
    expect request.workdays == request.first.through(request.last).count(date => {
      model.weekdays.any(it => it == date.day)
        and not model.closed_days.has(date.day)
        and not off_on(model.days_off, date.day).has(request.person)
    })

    for day in office.detail(request.id).weeks[0].days {
      check_day(model, day, week.replies, asks_on_gaps: false)
    }
  }

  week
}

// The calendar has just those who are off or away, and nobody is asked or counted on while off.
fn check_who_is_out(model: Model, day: CalendarDay, requests: [Summary], replies: Replies) {
  away =
    requests.filter(it => it.stage is :approved | :unplanned and it.first <= day.date <= it.last)
  off = off_on(model.days_off, day.date.day)
  expect day.off == off.filter(name => not model.leavers.has(name))
  expect Set.of(day.away) == Set.of(
    away.map(it => copy it.person).filter(name => not model.leavers.has(name) and not off.has(name))
  )
  expect replies.all(
    ((name, _, date), reply) => date != day.date or not off.has(name) or reply is :declined
  )
}

fn check_day(model: Model, day: CalendarDay, replies: Replies, asks_on_gaps: Bool) {
  planned = day.cover else return
  var taken = day.away + day.off + model.leavers.keys()
  expect (planned.verdict is :uncoverable) == not can_be_filled(model.trained.values(), taken)
  expect planned.assignments.map(it => copy it.duty).sorted() == model.trained.keys().sorted()
  for assignment in planned.assignments {
    name = assignment.person else continue
    expect model.trained[assignment.duty].has(name) and not taken.has(name)
    expect (assignment.filling is :holder) == (name == model.holder(assignment.duty, day.date.day))
    taken.push(name)

    // Whoever a calendar is waiting for has really been asked.
    if assignment.filling is :stand_in(reply)
        and (asks_on_gaps or planned.verdict is not :uncoverable) {
      expect replies.get((name, assignment.duty, day.date)) == reply
    }
  }
}

// The stand-ins who are booked are those on the calendar who have said yes and can be spared, and
// those who were booked, can still do it, and have neither been replaced nor gone to another duty.
// That may be their own, if nobody is booked for it, even though the calendar now asks them to move
// again.
fn check_bookings(model: Model, day: CalendarDay, replies: Replies, earlier: Replies) {
  (booked, were_booked) = (booked_on(day.date, replies), booked_on(day.date, earlier))
  firm =
    (day.cover?.assignments else []).filter(it => is_firm(model, day, were_booked, it, waiting: []))
  var expected =
    firm.filter(it => it.filling is not :holder).map(it => (Text(it.person else ""), copy it.duty))
  for (name, duty) in were_booked {
    can_still = model.can_stand_in(day, name, duty)
    went_back = replies.get((name, duty, day.date)) != :booked
      and model.trained.any(
        (own, _) => model.holder(own, day.date.day) == name
          and model.on_duty(day, were_booked, own) is none
          and not booked.any(it => it.1 == own)
      )
    if can_still and not went_back and not firm.any(it => it.duty == duty or it.person == name) {
      expected.push((name, duty))
    }
  }

  expect booked.sorted() == expected.sorted()
}

// The person has agreed, and so has whoever would take over from them, and so on. `waiting` has the
// duties so far in that chain, which may be a ring.
fn is_firm(
  model: Model,
  day: CalendarDay,
  booked: [(Text, Text)],
  next: Assignment,
  waiting: List<Text>,
) -> Bool {
  if next.filling is not (:holder | :stand_in(:accepted | :booked)) { return false }
  if is_sent_back(model, day, booked, next, steps: model.trained.size) { return true }
  vacated = (day.cover?.assignments else []).first_where(
    it => model.on_duty(day, booked, it.duty) == next.person
  ) else return true
  waiting.has(vacated.duty) or is_firm(model, day, booked, vacated, waiting + [next.duty])
}

fn is_sent_back(
  model: Model,
  day: CalendarDay,
  booked: [(Text, Text)],
  next: Assignment,
  steps: Int,
) -> Bool {
  if next.filling is not :holder or steps == 0 { return false }
  other = model.on_duty(day, booked, next.duty) else return true
  (day.cover?.assignments else []).any(
    it => it.person == other and is_sent_back(model, day, booked, it, steps - 1)
  )
}
