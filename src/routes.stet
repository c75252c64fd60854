// The server's routes.
import error
import server/auth
import server/backend
import server/http
import ./acceptances
import ./account
import ./account_mail
import ./cases
import ./changes
import ./discussions
import ./example
import ./glossary
import ./people
import ./proposals
import ./reset
import ./roles { Role }
import ./rules
import ./state { database }

// The most that someone who hasn't been let in may send at a time. It's as much as a request's
// headers may have, and leaves room for two of the longest passwords.
const small_body = 32_768

// To keep one user from filling the server, add `calls_per_tenant` (`stet doc OVERLOAD`).
pub fn config() -> http.Config {
  http.Config {
    // The health check reads anyone's body, whatever its group says. This bounds them all together.
    max_body_memory: 256 << 20,
    logged_params: ["id"],  // The log shows each mutation's id, so it mustn't be a secret.
  }
}

// For routes that anyone may call, where `identify` can't keep large requests out. The server's own
// limit isn't lowered, since a page only polls the queries of a route that raises it again.
pub fn for_anyone() -> http.Options { http.Options { max_body: small_body } }

// A file's add_routes serves its queries and mutations.
pub fn add(edit router: backend.Router) {
  // An acceptance sends back each case's events, which can make it ten times the size of the save
  // that broke those cases.
  router.with(http.Options { max_body: 20_000_000 }, group => acceptances.add_routes(edit group))

  router.with(for_anyone(), group => {
    account.add_routes(edit group)
    reset.add_routes(edit group)
  })

  cases.add_routes(edit router)
  changes.add_routes(edit router)
  discussions.add_routes(edit router)
  example.add_routes(edit router)
  glossary.add_routes(edit router)
  people.add_routes(edit router)
  proposals.add_routes(edit router)
  rules.add_routes(edit router)
  backend.add_sign_out(edit router, database)
  router.background(() => account_mail.send_codes(database))
  router.background(() => account_mail.send_links(database))
}

// Says who sent each request. This runs before the body is read, and an export only once it has
// been decoded. So a large request from someone who's waiting has to be refused here.
pub fn identify(request: backend.Credentials) -> backend.Identity {
  identity = backend.identify(request, database.members())
  is_waiting = identity is :known(caller) and caller.role < Role.support.rank()
  if is_waiting and not is_small(request.without_body()) { return auth.bad_with_reason("waiting") }
  identity
}

// A body that doesn't state its size could be of any size.
fn is_small(request: backend.Request) -> Bool {
  if not request.has_body() { return true }
  stated = request.header("content-length") catch _ { return false }
  stated?.to_int() is some(size) and size <= small_body
}

// Gives that refusal as an export would, or the page would think that the session had ended.
pub fn error_response(request: backend.Request, failure: error.Error) -> http.Response {
  if failure.cause == :sign_in_refused("waiting") {
    return backend.error_response(request, error.forbidden(state.not_let_in, code: "waiting"))
  }

  backend.error_response(request, failure)
}
