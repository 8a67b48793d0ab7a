// Requests as the page shows them.
import fields
import time { Date }
import server/backend { Now, User }
import ./access
import ./calendar { Week }
import ./chasing { Awaited }
import ./schedule
import ./state { Request, State }

pub type Status = state.Status

// The first four are for a request that's waiting, and depend on its cover.
pub type Stage =
  | ready
  | finding_cover
  | declined
  | uncoverable
  | approved
  | unplanned
  | turned_down
  | withdrawn
  | lapsed

pub data Summary {
  key id: Text,
  person: Text,
  first: Date,
  last: Date,
  workdays: Int,
  stage: Stage,
  made_at: Moment,
}

pub Summary is fields.Fields

// What someone has to have seen of a request in order to close it.
pub data Standing { id: Text, status: Status }

// What a manager has to have seen in order to decide: who would stand in, by day and duty.
pub data Proposal { id: Text, stand_ins: List<(Date, Text, Text)> }

// Someone else's request that can be covered on these days, but not together with this one.
pub data Clash { key person_id: Text, person: Text, dates: List<Date> }

pub data Detail {
  summary: Summary,
  standing: Standing,
  proposal: Proposal,
  clashes: List<Clash>,
  replaceable: List<Awaited>,
  reason: Text,
  reply: Text,
  decided_by: Text?,
  weeks: List<Week>,  // A request that's closed or has lapsed has none.
  is_own: Bool,
  has_begun: Bool,
  may_withdraw: Bool,
  may_decide: Bool,
}

pub fn Standing.new(id: Str, request: Request) -> Standing {
  Standing { id, status: request.status }
}

pub fn Proposal.new(db: State, id: Str, request: Request, today: Date) -> Proposal {
  stand_ins = db.workdays(request).flat_map(date => {
    schedule.plan_with(db, request, date, today)
      .stand_ins()
      .map(((duty_id, person_id)) => (date, copy duty_id, copy person_id))
  })

  Proposal { id, stand_ins }
}

fn clashes(db: State, request: Request, today: Date) -> List<Clash> {
  if not db.is_waiting(request, today) { return [] }
  var dates_by_rival = Map<Text, List<Date>>()
  for date in db.workdays(request) {
    for rival_id in schedule.day(db, date, today).rivals_of(request.person_id) {
      dates_by_rival.get_or_insert(rival_id, []).push(date)
    }
  }

  dates_by_rival.map((person_id, dates) => Clash {
    person_id,
    person: db.name_of(person_id),
    dates,
  })
}

pub fn stage(db: State, request: Request, today: Date) -> Stage {
  match request.status {
    :approved => :approved
    :unplanned => :unplanned
    :turned_down => :turned_down
    :withdrawn => :withdrawn
    :pending if not db.is_waiting(request, today) => :lapsed
    :pending => match schedule.verdict(db, request, today) {
      :covered => :ready
      :waiting => :finding_cover
      :declined => :declined
      :uncoverable => :uncoverable
    }
  }
}

pub fn Summary.new(db: State, id: Str, request: Request, today: Date) -> Summary {
  Summary {
    id,
    person: db.name_of(request.person_id),
    first: request.first,
    last: request.last,
    workdays: db.workdays(request).size,
    stage: stage(db, request, today),
    made_at: request.made_at,
  }
}

export query mine(user: User, db: State, now: Now) -> List<Summary> {
  today = db.today(now)
  access.own_requests(db, user).map(((id, request)) => Summary(db, id, request, today))
}

export query one(user: User, db: State, now: Now, id: Text) -> Detail {
  today = db.today(now)
  request = access.request(db, user, id)
  notes = access.notes_on(db, user, id)
  Detail {
    summary: Summary(db, id, request, today),
    standing: Standing(id, request),
    proposal: Proposal(db, id, request, today),
    clashes: clashes(db, request, today),
    replaceable: chasing.replaceable(db, request, today),
    reason: notes.reason,
    reply: notes.reply,
    decided_by: request.decided_by.map(manager_id => db.name_of(manager_id)),
    weeks: if db.is_live(request, today) { calendar.around(db, request, today) } else { [] },
    is_own: request.person_id == user.id,
    has_begun: request.is_away() and request.first < today,
    may_withdraw: access.withdrawal_refusal(user, request, today) is none,
    may_decide: access.decision_refusal(db, user, request, today) is none,
  }
}
