// Gathers the facts about a day from the saved data, for cover.stet to plan with.
import time { Date }
import ./cover { Day, Need, Plan, Verdict }
import ./state { Request, State }

// The day as it stands, without the requests that are still waiting.
pub fn day(db: State, date: Date, today: Date) -> Day {
  var facts = Day {
    needs: db.duties.all().map(row => {
      duty = row.value()
      Need { duty_id: row.key(), holder_id: duty.holder_id, trained_ids: duty.trained_ids }
    }),
  }

  for row in db.people.all() {
    if row.value().has_left { facts.absent.add(row.key()) }
  }

  for (id, request) in db.requests.all_with_key(it => it.open_on, date).to_list() {
    if not db.is_live(request, today) { continue }
    if request.is_away() {
      facts.absent.add(request.person_id)
    } else {
      facts.hoping_for_leave.add(request.person_id)
    }

    for (_, person_id) in db.passed_over.all().under(id).keys() { facts.passed_over.add(person_id) }
  }

  for ((_, duty_id, person_id), reply) in db.stand_ins.all().under(date).to_list() {
    facts.replies[(duty_id, person_id)] = reply
  }

  facts
}

// One of a request's days, as it would be if the request were approved.
pub fn plan_with(db: State, request: Request, date: Date, today: Date) -> Plan {
  day(db, date, today).without(request.person_id).plan()
}

// How the worst of a request's days would stand if it were approved.
pub fn verdict(db: State, request: Request, today: Date) -> Verdict {
  db.workdays(request.first, request.last)
      .map(date => plan_with(db, request, date, today).verdict)
      .max_by(it => Int(it))
    else :covered
}
