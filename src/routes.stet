// The server's routes.
import server/backend
import server/http
import ./account
import ./account_mail
import ./authoring
import ./exercises
import ./fieldwork
import ./people
import ./reset
import ./results
import ./standings
import ./state { database }

pub fn config() -> http.Config {
  http.Config {
    logged_params: ["id"],  // The log shows each mutation's id, so it mustn't be a secret.
  }
}

// A file's add_routes serves its queries and mutations.
pub fn add(edit router: backend.Router) {
  account.add_routes(edit router)
  authoring.add_routes(edit router)
  exercises.add_routes(edit router)
  fieldwork.add_routes(edit router)
  people.add_routes(edit router)
  reset.add_routes(edit router)
  results.add_routes(edit router)
  standings.add_routes(edit router)
  backend.add_sign_out(edit router, database)
  router.background(() => account_mail.send_codes(database))
  router.background(() => account_mail.send_links(database))
}

// Says who sent each request.
pub fn identify(request: backend.Credentials) -> backend.Identity {
  // A caller can hold a body back until their role has changed. `:down` has the server read the
  // rest, and then ask again.
  if request.with_body() is none { return :down }
  backend.identify(request, database.members())
}
