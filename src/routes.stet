// The server's routes, and the jobs that send its mail.
import server/backend
import server/http
import ./account
import ./account_mail
import ./attic
import ./coats
import ./invitations
import ./lineup
import ./people
import ./progress
import ./reset
import ./results
import ./state { database }
import ./stragglers
import ./turns
import ./voting

pub fn config() -> http.Config {
  http.Config {
    logged_params: ["id", "coat_id"],  // The log shows these, so they mustn't be secrets.
  }
}

// A file's add_routes serves its queries and mutations.
pub fn add(edit router: backend.Router) {
  account.add_routes(edit router)
  attic.add_routes(edit router)
  coats.add_routes(edit router)
  invitations.add_routes(edit router)
  lineup.add_routes(edit router)
  people.add_routes(edit router)
  reset.add_routes(edit router)
  results.add_routes(edit router)
  stragglers.add_routes(edit router)
  turns.add_routes(edit router)
  voting.add_routes(edit router)
  backend.add_sign_out(edit router, database)
  router.background(() => account_mail.send_codes(database))
  router.background(() => account_mail.send_links(database))
  router.background(() => progress.send_notices())
}

// Says who sent each request.
pub fn identify(request: backend.Credentials) -> backend.Identity {
  backend.identify(request, database.members())
}
