// Gathers the facts about a day from the saved data, for cover.stet to plan with.
import time { Date }
import ./cover { Day, Need, Plan, Reply, Verdict }
import ./state { Request, Shift, State }

// The facts have just the saved duties, the people who are off, away or gone, and the replies.
pub spec fn describes(facts: Day, db: State, date: Date) -> Bool {
  lists_duties(facts.needs, db, date)
    and every person_id: Text { facts.absent.has(person_id) == db.is_absent(date, person_id) }
    and every key: (Text, Text) {
      facts.replies.get(key) == db.stand_ins.row((date, key.0, key.1))
    }
}

spec fn lists_duties(needs: [Need], db: State, date: Date) -> Bool {
  duties = db.duties.entries()
  needs.size == duties.size and every i in 0..needs.size {
    needs[i].duty_id == duties[i].0
      and needs[i].holder_id == db.usual_holder(date, duties[i].1)
      and needs[i].trained_ids == duties[i].1.trained_ids
  }
}

// The day as it stands, without the requests that are still waiting.
pub fn day(db: State, date: Date, today: Date) -> Day {
  claim describes(result, db, date) and result.lists_each_duty_once()

  var hoping_for_leave = Set<Text>(), passings = List<(Moment, Text)>()
  for (id, request) in requests_touching(db, date) {
    if not db.is_live(request, today) { continue }
    if not request.is_away() { hoping_for_leave.add(request.person_id) }
    for ((_, person_id), at) in db.passed_over.all().under(id).to_list() {
      passings.push((at, person_id))
    }
  }

  var facts = Day {
    needs: needs_of(db, date),
    absent: absent_on(db, date),
    hoping_for_leave,
    replies: replies_on(db, date),
    taken_back: db.taken_back.get(date) else [],
  }

  for (_, person_id) in passings.sorted() { facts.pass_over(person_id) }
  facts
}

fn needs_of(db: State, date: Date) -> List<Need> {
  claim lists_duties(result, db, date)

  db.duties.all().to_list().map(((duty_id, duty)) => Need {
    duty_id,
    holder_id: db.holder_on(date, duty),
    trained_ids: duty.trained_ids,
  })
}

pub fn absent_on(db: State, date: Date) -> Set<Text> {
  claim every person_id: Text { result.has(person_id) == db.is_absent(date, person_id) }

  away = open_requests(db, date)
    .filter(((_, request)) => request.is_away())
    .map(((_, request)) => copy request.person_id)
  prove every id: Text { away.has(id) == db.is_on_leave(date, id) }
  Set.of(leavers(db) + off_on(db, date) + away)
}

pub fn off_on(db: State, date: Date) -> List<Text> {
  claim every id: Text { result.has(id) == db.is_off(date, id) }

  db.days_off.all()
    .to_list()
    .filter(((_, history)) => state.has_day_off(history, date))
    .map(((id, _)) => copy id)
}

fn leavers(db: State) -> List<Text> {
  claim every id: Text { result.has(id) == (db.people.row(id)?.has_left == true) }

  db.people.all().to_list().filter(((_, person)) => person.has_left).map(((id, _)) => copy id)
}

pub fn on_approved_leave(db: State, date: Date) -> List<Text> {
  claim every id: Text { result.has(id) == db.has_approved_leave(date, id) }

  open_requests(db, date)
    .filter(((_, request)) => request.status is :approved)
    .map(((_, request)) => copy request.person_id)
}

// Whether those who work that day could fill every duty without these people, if nobody else were
// away.
pub fn can_fill_without(db: State, date: Date, away: [Text]) -> Bool {
  claim result == any people: List<Text> {
    db.is_staffed_by(date, people) and every person_id in people { not away.has(person_id) }
  }

  facts = Day { needs: needs_of(db, date), absent: Set.of(leavers(db) + off_on(db, date) + away) }
  prove every people: List<Text> {
    facts.is_filled_by(people)
      == (db.is_staffed_by(date, people) and every person_id in people { not away.has(person_id) })
  }

  facts.plan().verdict is not :uncoverable
}

// A request doesn't touch its person's days off.
pub fn requests_touching(db: State, date: Date) -> List<(Text, Request)> {
  open_requests(db, date).filter(((_, request)) => not db.is_off(date, request.person_id))
}

fn open_requests(db: State, date: Date) -> List<(Text, Request)> {
  claim every (id, request) in result {
    identical(db.requests.row(id), some(request)) and request.first <= date <= request.last
  }

  claim every id: Text {
    if db.requests.row(id) is some(request)
        and request.is_open()
        and request.first <= date <= request.last {
      any row in result { row.0 == id }
    }
  }

  db.requests.all_with_key(it => it.open_on, date).to_list()
}

fn replies_on(db: State, date: Date) -> Map<(Text, Text), Reply> {
  claim every key: (Text, Text) { result.get(key) == db.stand_ins.row((date, key.0, key.1)) }

  var replies = Map<(Text, Text), Reply>()
  rows = stand_ins(db, date)
  for done, ((_, duty_id, person_id), reply) in rows {
    invariant every key, saved in replies { db.stand_ins.row((date, key.0, key.1)) == saved }
    invariant every i in 0..done { replies.has((rows[i].0.1, rows[i].0.2)) }

    replies[(duty_id, person_id)] = reply
  }

  replies
}

// The day's rows of `db.stand_ins`.
pub fn stand_ins(db: State, date: Date) -> List<(Shift, Reply)> {
  claim every (shift, reply) in result { shift.0 == date and db.stand_ins.row(shift) == reply }
  claim every shift: Shift {
    if shift.0 == date and db.stand_ins.row(shift) is not none {
      any row in result { row.0 == shift }
    }
  }

  db.stand_ins.all().under(date).to_list()
}

// Those of them that are booked.
pub fn bookings(db: State, date: Date) -> List<Shift> {
  claim every shift: Shift {
    result.has(shift) == (shift.0 == date and db.stand_ins.row(shift) == :booked)
  }

  stand_ins(db, date).filter(((_, reply)) => reply is :booked).map(((shift, _)) => copy shift)
}

// One of a request's days, as it would be if the request were approved.
pub fn plan_with(db: State, request: Request, date: Date, today: Date) -> Plan {
  claim is_true_to(result, db, date, without: request.person_id)
  claim (result.verdict is :covered) == db.can_spare(date, request.person_id)

  facts = day(db, date, today).without(request.person_id)
  prove every people: List<Text> {
    facts.is_covered_by(people)
      == (db.is_covered_by(date, people) and not people.has(request.person_id))
  }

  prove every people: List<Text> {
    facts.is_filled_by(people)
      == (db.is_filled_by(date, people) and not people.has(request.person_id))
  }

  plan = facts.plan()
  prove if plan.verdict is :covered {
    facts.is_covered_by(plan.posts.map(post => post.person_id else ""))
  }

  plan
}

pub proof fn a_day_as_it_stands_is_true_to_the_rows(db: State, date: Date, today: Date) {
  claim if day(db, date, today) returns facts and facts.plan() returns plan {
    is_true_to(plan, db, date, without: none)
  }
}

// Rules 1 to 3, by the saved rows: whoever is on a duty is trained, at work and on no other, and
// the day is uncoverable just when no assignment could fill every duty, in which case one is empty.
spec fn is_true_to(plan: Plan, db: State, date: Date, without: Text?) -> Bool {
  (duties, posts) = (db.duties.entries(), plan.posts)
  posts.size == duties.size
    and every i in 0..posts.size {
      posts[i].duty_id == duties[i].0
        and if posts[i].person_id is some(person_id) {
          db.can_do(date, duties[i].0, person_id)
            and without != person_id
            and every j in 0..posts.size { i == j or posts[j].person_id != person_id }
        }
    }
    and (plan.verdict is :uncoverable) == every people: List<Text> {
      not db.is_filled_by(date, people) or (without is some(person_id) and people.has(person_id))
    }
    and plan.shows_its_gaps()
}

// How the worst of a request's days would stand if it were approved.
pub fn verdict(db: State, request: Request, today: Date) -> Verdict {
  db.workdays(request)
      .map(date => plan_with(db, request, date, today).verdict)
      .max_by(it => Int(it))
    else :covered
}
