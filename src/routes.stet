// The server's routes.
import server/backend
import server/http
import ./account
import ./account_mail
import ./corrections
import ./inspections
import ./letters
import ./outbox
import ./people
import ./plans
import ./plots
import ./reports
import ./reset
import ./site_rules
import ./state { database }
import ./time_off
import ./warnings

// To keep one user from filling the server, add `calls_per_tenant` (`stet doc OVERLOAD`).
pub fn config() -> http.Config {
  http.Config {
    logged_params: ["id"],  // The log shows each mutation's id, so it mustn't be a secret.
  }
}

// A file's add_routes serves its queries and mutations.
pub fn add(edit router: backend.Router) {
  account.add_routes(edit router)
  corrections.add_routes(edit router)
  inspections.add_routes(edit router)
  letters.add_routes(edit router)
  people.add_routes(edit router)
  plans.add_routes(edit router)
  plots.add_routes(edit router)
  reports.add_routes(edit router)
  reset.add_routes(edit router)
  site_rules.add_routes(edit router)
  time_off.add_routes(edit router)
  warnings.add_routes(edit router)
  backend.add_sign_out(edit router, database)
  router.background(() => account_mail.send_links(database))
  router.background(() => outbox.send_queued())
}

// Says who sent each request.
pub fn identify(request: backend.Credentials) -> backend.Identity {
  backend.identify(request, database.members())
}
