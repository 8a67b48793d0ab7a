// The server's routes.
import server/backend
import server/http
import server/jobs
import ./absences
import ./account
import ./account_mail
import ./calendar
import ./chasing
import ./days_off
import ./decisions
import ./desk
import ./duties
import ./notice_mail
import ./offers
import ./people
import ./replanning
import ./request_views
import ./requests
import ./reset
import ./stand_ins
import ./state { database }
import ./workdays

// To keep one user from filling the server, add `calls_per_tenant` (`stet doc OVERLOAD`).
pub fn config() -> http.Config {
  http.Config {
    logged_params: ["id"],  // The log shows each mutation's id, so it mustn't be a secret.
  }
}

// A file's add_routes serves its queries and mutations.
pub fn add(edit router: backend.Router) {
  absences.add_routes(edit router)
  account.add_routes(edit router)
  calendar.add_routes(edit router)
  chasing.add_routes(edit router)
  days_off.add_routes(edit router)
  decisions.add_routes(edit router)
  desk.add_routes(edit router)
  duties.add_routes(edit router)
  offers.add_routes(edit router)
  people.add_routes(edit router)
  request_views.add_routes(edit router)
  requests.add_routes(edit router)
  reset.add_routes(edit router)
  stand_ins.add_routes(edit router)
  workdays.add_routes(edit router)
  backend.add_sign_out(edit router, database)
  router.background(() => account_mail.send_links(database))
  router.background(() => notice_mail.send_all())

  // Requests lapse at midnight, which depends on the time zone.
  router.background(() => jobs.every(database, "replan", 1h, replanning.replan_all))
}

// Says who sent each request.
pub fn identify(request: backend.Credentials) -> backend.Identity {
  backend.identify(request, database.members())
}
