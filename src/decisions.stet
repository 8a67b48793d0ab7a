// A manager approves a request or turns it down.
part decisions_proof

import calls { Seen }
import time { Date }
import server/backend { Tx, User }
import server/private_rows { Private }
import ./access
import ./cover { Verdict }
import ./replanning
import ./request_views { Proposal }
import ./schedule
import ./state { Notes, Request, State }
import ./wording

pub type Note = state.Note
pub type Decision = approve | turn_down

// Cover is worked out again here, in the transaction. So of two requests that leave a gap between
// them, the second is refused, whatever the manager's screen showed.
export mutation decide(
  user: User,
  edit db: State,
  edit tx: Tx,
  seen: Seen<Proposal>,
  decision: Decision,
  reply: Note,
) {
  (id, today) = (seen.value.id, db.today(tx.now))
  var request = access.request(db, user, id)
  if access.decision_refusal(db, user, request, today) is some(reason) {
    fail calls.forbidden(reason)
  }

  if decision is :approve { check_covered(db, request, today) }
  seen.check_unchanged(Proposal(db, id, request, today))

  spec before = db
  request.status = if decision is :approve { :approved } else { :turned_down }
  request.decided_by = user.id
  db.requests.put(id, request)
  db.notes.put(id, Private(request.person_id, Notes { ..access.notes_on(db, user, id), reply }))
  spec decided = db
  prove if decision is :turn_down {
    every date: Date, person_id: Text {
      db.is_absent(date, person_id) == before.is_absent(date, person_id)
    }
  }

  prove if decision is :turn_down {
    every date: Date { db.is_covered(date) == before.is_covered(date) }
  }

  replanning.replan_request(edit db, edit tx, request)
  prove if decision is :approve {
    every date: Date { is_covered_if_due(before, db, request, date) }
  } by {
    approval_is_covered(before, decided, db, id, request)
  }
}

fn check_covered(db: State, request: Request, today: Date) {
  claim succeeds == every date: Date {
    if request.first <= date <= request.last
        and db.is_workday(date)
        and not db.is_off(date, request.person_id) {
      db.can_spare(date, request.person_id)
    }
  }

  for date in db.workdays(request) {
    if objection(schedule.plan_with(db, request, date, today).verdict) is some(reason) {
      fail calls.invalid("This can't be approved, since {wording.day(date, today)} {reason}.")
    }
  }
}

table objection(verdict: Verdict) -> Str? {
  :covered     => none
  :waiting     => "still needs a stand-in's yes"
  :declined    => "needs a stand-in who has declined"
  :uncoverable => "would be left with a duty that nobody can fill"
}
