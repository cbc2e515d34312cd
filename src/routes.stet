// The server's routes.
import server/backend
import server/http
import ./account
import ./account_mail
import ./board
import ./contact
import ./copies
import ./decisions
import ./molds
import ./people
import ./request_log
import ./requests
import ./reset
import ./run_log
import ./runs
import ./state { database }
import ./trials
import ./withdrawals

// To keep one user from filling the server, add `calls_per_tenant` (`stet doc OVERLOAD`).
pub fn config() -> http.Config {
  http.Config {
    max_body: 64 << 10,     // The work of reading a search grows with the square of its length.
    logged_params: ["id"],  // The log shows each mutation's id, so it mustn't be a secret.
  }
}

// A file's add_routes serves its queries and mutations.
pub fn add(edit router: backend.Router) {
  account.add_routes(edit router)
  board.add_routes(edit router)
  contact.add_routes(edit router)
  copies.add_routes(edit router)
  decisions.add_routes(edit router)
  molds.add_routes(edit router)
  people.add_routes(edit router)
  request_log.add_routes(edit router)
  requests.add_routes(edit router)
  reset.add_routes(edit router)
  run_log.add_routes(edit router)
  runs.add_routes(edit router)
  trials.add_routes(edit router)
  withdrawals.add_routes(edit router)
  backend.add_sign_out(edit router, database)
  router.background(() => account_mail.send_links(database))
}

// Says who sent each request.
pub fn identify(request: backend.Credentials) -> backend.Identity {
  backend.identify(request, database.members())
}
