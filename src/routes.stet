// The server's routes.
import server/backend
import server/http
import ./account
import ./account_mail
import ./bookings
import ./builds
import ./crew
import ./delays
import ./free_days
import ./history
import ./jobs
import ./outbox
import ./overnight
import ./people
import ./records
import ./reset
import ./schedule
import ./state { database }
import ./unmailed

// To keep one user from filling the server, add `calls_per_tenant` (`stet doc OVERLOAD`).
pub fn config() -> http.Config {
  http.Config {
    logged_params: ["id"],  // The log shows each mutation's id, so it mustn't be a secret.
  }
}

// A file's add_routes serves its queries and mutations.
pub fn add(edit router: backend.Router) {
  account.add_routes(edit router)
  bookings.add_routes(edit router)
  builds.add_routes(edit router)
  crew.add_routes(edit router)
  delays.add_routes(edit router)
  free_days.add_routes(edit router)
  history.add_routes(edit router)
  jobs.add_routes(edit router)
  people.add_routes(edit router)
  records.add_routes(edit router)
  reset.add_routes(edit router)
  schedule.add_routes(edit router)
  unmailed.add_routes(edit router)
  backend.add_sign_out(edit router, database)
  router.background(() => account_mail.send_codes(database))
  router.background(() => account_mail.send_links(database))
  router.background(() => outbox.send_all())
  router.background(() => outbox.watch_lines())
  router.background(() => overnight.keep_watch())
}

// Says who sent each request.
pub fn identify(request: backend.Credentials) -> backend.Identity {
  backend.identify(request, database.members())
}
