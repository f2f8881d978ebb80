// The server's routes.
import server/backend
import server/http
import ./account
import ./account_mail
import ./book
import ./deadlines
import ./earlier_releases
import ./letters
import ./offers
import ./paper
import ./people
import ./properties
import ./reset
import ./rounds
import ./sales
import ./state { database }

// To keep one user from filling the server, add `calls_per_tenant` (`stet doc OVERLOAD`).
pub fn config() -> http.Config {
  http.Config {
    logged_params: ["id"],  // The log shows each mutation's id, so it mustn't be a secret.
  }
}

// A file's add_routes serves its queries and mutations.
pub fn add(edit router: backend.Router) {
  account.add_routes(edit router)
  book.add_routes(edit router)
  offers.add_routes(edit router)
  paper.add_routes(edit router)
  people.add_routes(edit router)
  properties.add_routes(edit router)
  reset.add_routes(edit router)
  rounds.add_routes(edit router)
  sales.add_routes(edit router)
  backend.add_sign_out(edit router, database)
  router.background(() => account_mail.send_codes(database))
  router.background(() => account_mail.send_links(database))
  router.background(() => deadlines.watch_turns())
  router.background(() => deadlines.watch_reminders())
  router.background(() => earlier_releases.move_letters())
  router.background(() => letters.deliver())
}

// Says who sent each request.
pub fn identify(request: backend.Credentials) -> backend.Identity {
  backend.identify(request, database.members())
}
