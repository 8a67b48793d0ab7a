// Why an approval leaves its days covered. None of this is built into the program.
part of decisions

spec fn is_requested(db: State, request: Request, date: Date) -> Bool {
  request.first <= date <= request.last and not db.is_off(date, request.person_id)
}

// A working day is covered if it's one of the request's, or if it was covered before.
spec fn is_covered_if_due(before: State, after: State, request: Request, date: Date) -> Bool {
  if after.is_workday(date) and (is_requested(before, request, date) or before.is_covered(date)) {
    after.is_covered(date)
  }
}

// Those who could spare the person can still fill every duty once they're away, so replanning finds
// cover and books it. On any other day, nobody new is away.
proof fn approval_is_covered(
  before: State,
  decided: State,
  after: State,
  id: Text,
  request: Request,
) {
  require identical(decided, State { ..before, requests: decided.requests, notes: decided.notes })
  require decided.requests.differs_only_at(before.requests, id)
  require before.requests.row(id)?.status == :pending
  require identical(decided.requests.row(id), some(request)) and request.status is :approved
  require replanning.invents_nothing(decided, after)
  require every date: Date { replanning.is_no_worse(decided, after, date) }
  require every date: Date {
    if is_requested(before, request, date) {
      replanning.is_replanned(decided, after, date)
        and (before.can_spare(date, request.person_id) or not before.is_workday(date))
    }
  }

  claim every date: Date { is_covered_if_due(before, after, request, date) }

  prove every date: Date, person_id: Text {
    decided.is_on_leave(date, person_id)
      == (before.is_on_leave(date, person_id)
        or (person_id == request.person_id and request.first <= date <= request.last))
  }

  prove every date: Date, people: List<Text> {
    if before.is_covered_by(date, people) and not people.has(request.person_id) {
      decided.is_covered_by(date, people)
    }
  }

  prove every date: Date {
    if is_requested(before, request, date) and before.is_workday(date) {
      replanning.has_agreed_cover(decided, date)
    }
  } by {
    prove decided.is_on_leave(date, request.person_id)
    prove before.can_spare(date, request.person_id)
  }

  prove every date: Date {
    if not is_requested(before, request, date) and before.is_covered(date) {
      decided.is_covered(date)
    }
  } by {
    same_absences_same_cover(before, decided, date)
  }
}

proof fn same_absences_same_cover(before: State, after: State, date: Date) {
  require identical(after, State { ..before, requests: after.requests, notes: after.notes })
  require every id: Text { after.is_absent(date, id) == before.is_absent(date, id) }
  claim after.is_covered(date) == before.is_covered(date)
}
