// The server's routes.
import server/backend
import server/http
import ./account
import ./account_mail
import ./calendar
import ./jobs
import ./log
import ./machines
import ./months
import ./moves
import ./people
import ./reset
import ./state { database }
import ./stays

// To keep one user from filling the server, add `calls_per_tenant` (`stet doc OVERLOAD`).
pub fn config() -> http.Config {
  http.Config {
    logged_params: ["id"],  // The log shows each mutation's id, so it mustn't be a secret.
  }
}

// A file's add_routes serves its queries and mutations.
pub fn add(edit router: backend.Router) {
  account.add_routes(edit router)
  calendar.add_routes(edit router)
  jobs.add_routes(edit router)
  log.add_routes(edit router)
  machines.add_routes(edit router)

  // A close sends back each of its month's stays, and this has room for about 100,000, even if
  // each has a late correction with the longest reason.
  router.with(
    http.Options { max_body: 100_000_000, memory: 1 << 30 },
    group => months.add_routes(edit group),
  )
  moves.add_routes(edit router)
  people.add_routes(edit router)
  reset.add_routes(edit router)
  stays.add_routes(edit router)
  backend.add_sign_out(edit router, database)
  router.background(() => account_mail.send_links(database))
}

// Says who sent each request.
pub fn identify(request: backend.Credentials) -> backend.Identity {
  backend.identify(request, database.members())
}
