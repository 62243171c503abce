// The server's routes.
import server/backend
import server/http
import ./account
import ./account_mail
import ./closure_log
import ./closures
import ./deliveries
import ./desk
import ./drying_log
import ./dryings
import ./farm
import ./farm_settings
import ./logbook
import ./people
import ./recall_log
import ./recall_warning
import ./recalls
import ./reset
import ./sample
import ./slips
import ./state { database }
import ./whiteboard

// To keep one user from filling the server, add `calls_per_tenant` (`stet doc OVERLOAD`).
pub fn config() -> http.Config {
  http.Config {
    logged_params: ["id"],  // The log shows each mutation's id, so it mustn't be a secret.
  }
}

// A file's add_routes serves its queries and mutations.
pub fn add(edit router: backend.Router) {
  account.add_routes(edit router)
  closure_log.add_routes(edit router)
  closures.add_routes(edit router)
  deliveries.add_routes(edit router)
  desk.add_routes(edit router)
  drying_log.add_routes(edit router)
  dryings.add_routes(edit router)
  farm.add_routes(edit router)
  farm_settings.add_routes(edit router)
  logbook.add_routes(edit router)
  people.add_routes(edit router)
  recall_log.add_routes(edit router)
  recall_warning.add_routes(edit router)
  recalls.add_routes(edit router)
  reset.add_routes(edit router)
  sample.add_routes(edit router)
  slips.add_routes(edit router)
  whiteboard.add_routes(edit router)
  backend.add_sign_out(edit router, database)
  router.background(() => account_mail.send_links(database))
}

// Says who sent each request.
pub fn identify(request: backend.Credentials) -> backend.Identity {
  backend.identify(request, database.members())
}
