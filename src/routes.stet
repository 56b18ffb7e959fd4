// The server's routes.
import server/backend
import server/http
import ./account
import ./account_mail
import ./history
import ./logbook
import ./other_voyages
import ./people
import ./report_mail
import ./reports
import ./reset
import ./state { database }
import ./unfair_days
import ./voyages
import ./weather

// limits.stet caps what a client stores. To cap their calls at once too, add `calls_per_tenant`.
pub fn config() -> http.Config {
  http.Config {
    logged_params: ["id"],  // The log shows each mutation's id, so it mustn't be a secret.
  }
}

// A file's add_routes serves its queries and mutations.
pub fn add(edit router: backend.Router) {
  account.add_routes(edit router)
  history.add_routes(edit router)
  logbook.add_routes(edit router)
  other_voyages.add_routes(edit router)
  people.add_routes(edit router)
  reports.add_routes(edit router)
  reset.add_routes(edit router)
  unfair_days.add_routes(edit router)
  voyages.add_routes(edit router)
  weather.add_routes(edit router)
  backend.add_sign_out(edit router, database)
  router.background(() => account_mail.send_codes(database))
  router.background(() => account_mail.send_links(database))
  router.background(() => report_mail.send_queued())
}

// Says who sent each request.
pub fn identify(request: backend.Credentials) -> backend.Identity {
  backend.identify(request, database.members())
}
