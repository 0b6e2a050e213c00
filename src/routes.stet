// The server's routes.
import server/backend
import server/http
import ./account
import ./account_mail
import ./atlas
import ./certificates
import ./credentials
import ./desk
import ./keepers
import ./merges
import ./notices
import ./people
import ./reset
import ./stamps
import ./state { database }
import ./vouching

pub fn config() -> http.Config {
  http.Config {
    logged_params: ["id"],  // The log shows each mutation's id, so it mustn't be a secret.
  }
}

// A file's add_routes serves its queries and mutations.
pub fn add(edit router: backend.Router) {
  account.add_routes(edit router)
  atlas.add_routes(edit router)
  certificates.add_routes(edit router)
  credentials.add_routes(edit router)
  desk.add_routes(edit router)
  keepers.add_routes(edit router)
  merges.add_routes(edit router)
  people.add_routes(edit router)
  reset.add_routes(edit router)
  stamps.add_routes(edit router)
  vouching.add_routes(edit router)
  backend.add_sign_out(edit router, database)
  router.background(() => account_mail.send_codes(database))
  router.background(() => account_mail.send_links(database))
  router.background(() => notices.send_all())
}

// Says who sent each request.
pub fn identify(request: backend.Credentials) -> backend.Identity {
  backend.identify(request, database.members())
}
