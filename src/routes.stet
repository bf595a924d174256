// The server's routes.
import server/backend
import server/http
import ./account
import ./account_mail
import ./corrections
import ./desk
import ./members
import ./people
import ./record
import ./reset
import ./respelling
import ./review
import ./roll
import ./rota
import ./settling
import ./sittings
import ./state { database }
import ./turns

pub fn config() -> http.Config {
  http.Config {
    logged_params: ["id"],  // The log shows each mutation's id, so it mustn't be a secret.
  }
}

// A file's add_routes serves its queries and mutations.
pub fn add(edit router: backend.Router) {
  account.add_routes(edit router)
  corrections.add_routes(edit router)
  desk.add_routes(edit router)
  members.add_routes(edit router)
  people.add_routes(edit router)
  record.add_routes(edit router)
  reset.add_routes(edit router)
  respelling.add_routes(edit router)
  review.add_routes(edit router)
  roll.add_routes(edit router)
  rota.add_routes(edit router)
  settling.add_routes(edit router)
  sittings.add_routes(edit router)
  turns.add_routes(edit router)
  backend.add_sign_out(edit router, database)
  router.background(() => account_mail.send_links(database))
}

// Says who sent each request.
pub fn identify(request: backend.Credentials) -> backend.Identity {
  backend.identify(request, database.members())
}
