// The server's routes.
import server/backend
import server/http
import ./account
import ./account_mail
import ./answers
import ./attempts
import ./board
import ./grouping
import ./history
import ./inbox
import ./people
import ./questions
import ./reset
import ./server_time
import ./state { database }
import ./suggestions
import ./tellings
import ./topics
import ./villages
import ./visits
import ./waits

// To keep one user from filling the server, add `calls_per_tenant` (`stet doc OVERLOAD`).
pub fn config() -> http.Config {
  http.Config {
    logged_params: ["id"],  // The log shows each mutation's id, so it mustn't be a secret.
  }
}

// A file's add_routes serves its queries and mutations.
pub fn add(edit router: backend.Router) {
  account.add_routes(edit router)
  answers.add_routes(edit router)
  attempts.add_routes(edit router)
  board.add_routes(edit router)
  grouping.add_routes(edit router)
  history.add_routes(edit router)
  inbox.add_routes(edit router)
  people.add_routes(edit router)
  questions.add_routes(edit router)
  reset.add_routes(edit router)
  server_time.add_routes(edit router)
  suggestions.add_routes(edit router)
  tellings.add_routes(edit router)
  topics.add_routes(edit router)
  villages.add_routes(edit router)
  visits.add_routes(edit router)
  waits.add_routes(edit router)
  backend.add_sign_out(edit router, database)
  router.background(() => account_mail.send_codes(database))
  router.background(() => account_mail.send_links(database))
}

// Says who sent each request.
pub fn identify(request: backend.Credentials) -> backend.Identity {
  backend.identify(request, database.members())
}
