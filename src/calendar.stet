// The calendar of cover, as it stands or as it would be if some leave were approved.
import time { Date }
import server/backend { Now, User }
import ./cover { Day, Filling, Need, Verdict }
import ./schedule
import ./state { Request, State }

pub data Assignment {
  key duty_id: Text,
  duty: Text,
  holder: Text,
  person: Text?,
  filling: Filling,
  is_partners_day: Bool,  // `holder` is the duty's partner.
  for_now: Text?,  // Who is on the duty, while it's only proposed that `person` takes it over.
  is_on_hold: Bool,  // `person` would do it, but is still needed on another duty.
}

// These duties have only these people between them, which is one too few.
pub data Shortage { duties: List<Text>, people: List<Text> }

pub data Cover { verdict: Verdict, assignments: List<Assignment>, shortage: Shortage? }

pub data CalendarDay {
  key date: Date,
  is_requested: Bool,
  closed_for: Text?,
  off: List<Text>,
  away: List<Text>,  // Nobody is away on their day off, even during their leave.
  hoping_for_leave: List<Text>,
  cover: Cover?,  // A day that's closed or past has none.
}

pub data Week { key monday: Date, days: List<CalendarDay> }

// Starts with the week that has `from` in it, or else this week.
export query four_weeks(_user: User, db: State, now: Now, from: Date?) -> List<Week> {
  today = db.today(now)
  first = from else today
  weeks(db, first, first.plus_days(21) else first, date => as_it_stands(db, date, today))
}

export query current_day(_user: User, db: State, now: Now) -> CalendarDay {
  today = db.today(now)
  as_it_stands(db, today, today)
}

pub fn as_it_stands(db: State, date: Date, today: Date) -> CalendarDay {
  describe(db, schedule.day(db, date, today), date, today, is_real: true)
}

// The weeks that a request touches. If it's waiting, they're shown as if it were approved.
pub fn around(db: State, request: Request, today: Date) -> List<Week> {
  weeks(db, request.first, request.last, date => {
    is_requested = request.first <= date <= request.last and not db.is_off(date, request.person_id)
    var facts = schedule.day(db, date, today)
    is_real = not is_requested or request.is_away()
    if not is_real { facts = facts.without(request.person_id) }
    CalendarDay { ..describe(db, facts, date, today, is_real), is_requested }
  })
}

fn weeks(db: State, first: Date, last: Date, describe_day: fn(Date) -> CalendarDay) -> List<Week> {
  sunday = last.monday().plus_days(6) else last
  dates = first.monday().through(sunday).filter(date => db.weekdays.has(date.weekday()))
  var listed = List<Week>()
  for date in dates {
    if listed.last()?.monday != date.monday() {
      listed.push(Week { monday: date.monday(), days: [] })
    }

    listed[listed.size - 1].days.push(describe_day(date))
  }

  listed
}

fn describe(db: State, facts: Day, date: Date, today: Date, is_real: Bool) -> CalendarDay {
  off = schedule.off_on(db, date)
  CalendarDay {
    date,
    is_requested: false,
    closed_for: db.closed_days.get(date),
    off: db.staff_names(id => off.has(id)),
    away: db.staff_names(id => facts.absent.has(id) and not off.has(id)),
    hoping_for_leave: db.staff_names(
      id => facts.hoping_for_leave.has(id) and not facts.absent.has(id)
    ),
    cover: if date >= today and db.is_workday(date) {
      Cover(db, facts, date, is_real)
    } else {
      none
    },
  }
}

fn Cover.new(db: State, facts: Day, date: Date, is_real: Bool) -> Cover {
  plan = facts.plan()
  rota = facts.rota(schedule.bookings(db, date).map(shift => (copy shift.1, copy shift.2)))
  assignments = List.filled_by(plan.posts.size, i => {
    post = plan.posts[i]
    is_proposed = is_real and rota[i] != post.person_id
    Assignment {
      duty_id: post.duty_id,
      duty: db.duty_name(post.duty_id),
      holder: db.name_of(facts.needs[i].holder_id),
      person: post.person_id.map(id => db.name_of(id)),
      filling: post.filling,
      is_partners_day: db.duties.get(post.duty_id)?.partner_id == facts.needs[i].holder_id,
      is_on_hold: is_proposed and post.is_settled() and rota.has(post.person_id),
      for_now: if is_proposed { rota[i].map(id => db.name_of(id)) } else { none },
    }
  })

  shortage = if plan.verdict is :uncoverable {
    some(Shortage(db, facts, plan.bottleneck))
  } else {
    none
  }

  Cover { verdict: plan.verdict, assignments, shortage }
}

fn Shortage.new(db: State, facts: Day, needs: [Need]) -> Shortage {
  Shortage {
    duties: needs.map(need => db.duty_name(need.duty_id)),
    people: db.staff_names(
      id => not facts.absent.has(id)
        and needs.any(need => need.holder_id == id or need.trained_ids.has(id))
    ),
  }
}
