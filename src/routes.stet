// The server's routes.
import server/backend
import server/http
import ./acceptances
import ./account
import ./account_mail
import ./cases
import ./changes
import ./discussions
import ./example
import ./glossary
import ./people
import ./proposals
import ./reset
import ./rules
import ./state { database }

// To keep one user from filling the server, add `calls_per_tenant` (`stet doc OVERLOAD`).
pub fn config() -> http.Config {
  http.Config {
    logged_params: ["id"],  // The log shows each mutation's id, so it mustn't be a secret.
  }
}

// A file's add_routes serves its queries and mutations.
pub fn add(edit router: backend.Router) {
  // An acceptance sends back each case's events, which can make it ten times the size of the save
  // that broke those cases.
  router.with(http.Options { max_body: 20_000_000 }, group => acceptances.add_routes(edit group))

  account.add_routes(edit router)
  cases.add_routes(edit router)
  changes.add_routes(edit router)
  discussions.add_routes(edit router)
  example.add_routes(edit router)
  glossary.add_routes(edit router)
  people.add_routes(edit router)
  proposals.add_routes(edit router)
  reset.add_routes(edit router)
  rules.add_routes(edit router)
  backend.add_sign_out(edit router, database)
  router.background(() => account_mail.send_codes(database))
  router.background(() => account_mail.send_links(database))
}

// Says who sent each request.
pub fn identify(request: backend.Credentials) -> backend.Identity {
  backend.identify(request, database.members())
}
