// The server's routes.
import server/backend
import server/http
import ./account
import ./account_mail
import ./changes
import ./directory
import ./importing
import ./look_alikes
import ./lookup
import ./offices
import ./people
import ./places
import ./proposals
import ./reset
import ./review
import ./spreadsheet
import ./state { database }
import ./suggestions

// To keep one user from filling the server, add `calls_per_tenant` (`stet doc OVERLOAD`).
pub fn config() -> http.Config {
  http.Config {
    logged_params: ["id"],  // The log shows each mutation's id, so it mustn't be a secret.
  }
}

// A file's add_routes serves its queries and mutations.
pub fn add(edit router: backend.Router) {
  account.add_routes(edit router)
  changes.add_routes(edit router)
  directory.add_routes(edit router)
  importing.add_routes(edit router)
  look_alikes.add_routes(edit router)
  lookup.add_routes(edit router)
  offices.add_routes(edit router)
  people.add_routes(edit router)
  places.add_routes(edit router)
  proposals.add_routes(edit router)
  reset.add_routes(edit router)
  review.add_routes(edit router)

  // In JSON, a byte of a 2 MB file may take six, and its ticks come with it.
  router.with(http.Options { max_body: 14_000_000 }, group => spreadsheet.add_routes(edit group))
  suggestions.add_routes(edit router)
  backend.add_sign_out(edit router, database)
  router.background(() => account_mail.send_links(database))
}

// Says who sent each request.
pub fn identify(request: backend.Credentials) -> backend.Identity {
  backend.identify(request, database.members())
}
