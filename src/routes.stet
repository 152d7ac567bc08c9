// The server's routes.
import server/backend
import server/http
import ./account
import ./account_mail
import ./cast
import ./checklist
import ./episodes
import ./facts
import ./guide
import ./orders
import ./people
import ./premieres
import ./preview
import ./reset
import ./sample
import ./state { database }

// To keep one user from filling the server, add `calls_per_tenant` (`stet doc OVERLOAD`).
pub fn config() -> http.Config {
  http.Config {
    logged_params: ["id"],  // The log shows each mutation's id, so it mustn't be a secret.
  }
}

// A file's add_routes serves its queries and mutations.
pub fn add(edit router: backend.Router) {
  account.add_routes(edit router)
  cast.add_routes(edit router)
  checklist.add_routes(edit router)
  episodes.add_routes(edit router)
  facts.add_routes(edit router)
  guide.add_routes(edit router)
  orders.add_routes(edit router)
  people.add_routes(edit router)
  premieres.add_routes(edit router)
  preview.add_routes(edit router)
  reset.add_routes(edit router)
  sample.add_routes(edit router)
  backend.add_sign_out(edit router, database)
  router.background(() => account_mail.send_codes(database))
  router.background(() => account_mail.send_links(database))
}

// Says who sent each request.
pub fn identify(request: backend.Credentials) -> backend.Identity {
  backend.identify(request, database.members())
}
