// What's waiting for the managers.
import server/backend { Now, Staff }
import ./access
import ./calendar { CalendarDay }
import ./replanning
import ./request_views { Summary }
import ./state { State }

// `open_days` aren't covered as they stand, as when someone has left since leave was approved.
pub data Desk { to_decide: List<Summary>, open_days: List<CalendarDay>, has_duties: Bool }

export query waiting(manager: Staff, db: State, now: Now) -> Desk {
  today = db.today(now)
  to_decide = access.all_requests(db, manager)
    .filter(((_, request)) => db.is_waiting(request, today) and request.person_id != manager.id)
    .map(((id, request)) => Summary(db, id, request, today))
    .sorted_by(summary => (Int(summary.stage), summary.first))
  open_days = replanning.days_in_play(db, today)
    .filter(date => replanning.is_in_play(db, date, today))
    .map(date => calendar.as_it_stands(db, date, today))
    .filter(day => day.cover is some(planned) and planned.verdict is not :covered)

  Desk { to_decide, open_days, has_duties: db.duties.size() > 0 }
}

export query all_requests(manager: Staff, db: State, now: Now) -> List<Summary> {
  today = db.today(now)
  access.all_requests(db, manager).map(((id, request)) => Summary(db, id, request, today))
}
