// The server's routes.
import server/backend
import server/http
import server/verbs { Verbs }
import ./account
import ./account_mail
import ./cases
import ./checks
import ./decisions
import ./draft
import ./editions
import ./history
import ./notices
import ./people
import ./publishing
import ./queue
import ./reset
import ./spreadsheet
import ./state { database }

// To keep one user from filling the server, add `calls_per_tenant` (`stet doc OVERLOAD`).
pub fn config() -> http.Config {
  http.Config {
    logged_params: ["id"],  // The log shows each mutation's id, so it mustn't be a secret.
  }
}

// A file's add_routes serves its queries and mutations.
pub fn add(edit router: backend.Router) {
  account.add_routes(edit router)
  cases.add_routes(edit router)
  checks.add_routes(edit router)
  decisions.add_routes(edit router)
  draft.add_routes(edit router)
  editions.add_routes(edit router)
  history.add_routes(edit router)
  people.add_routes(edit router)
  publishing.add_routes(edit router)
  queue.add_routes(edit router)
  reset.add_routes(edit router)
  router.read("GET /decisions.csv", spreadsheet.download)
  backend.add_sign_out(edit router, database)
  router.background(() => account_mail.send_codes(database))
  router.background(() => account_mail.send_links(database))
  router.background(() => notices.send_all())
}

// Says who sent each request.
pub fn identify(request: backend.Credentials) -> backend.Identity {
  backend.identify(request, database.members())
}
