// The server's routes.
import server/backend
import server/http
import ./account
import ./account_mail
import ./queues
import ./people
import ./reset
import ./state { database }
import ./team
import ./board
import ./desk
import ./places
import ./swap_lists
import ./swaps
import ./hours
import ./history
import ./queue_mail

pub fn config() -> http.Config {
  http.Config {
    logged_params: ["id"],  // The log shows each mutation's id, so it mustn't be a secret.
  }
}

// A file's add_routes serves its queries and mutations.
pub fn add(edit router: backend.Router) {
  account.add_routes(edit router)
  queues.add_routes(edit router)
  people.add_routes(edit router)
  reset.add_routes(edit router)
  team.add_routes(edit router)
  board.add_routes(edit router)
  desk.add_routes(edit router)
  places.add_routes(edit router)
  swap_lists.add_routes(edit router)
  swaps.add_routes(edit router)
  hours.add_routes(edit router)
  history.add_routes(edit router)
  backend.add_sign_out(edit router, database)
  router.background(() => account_mail.send_codes(database))
  router.background(() => account_mail.send_links(database))
  router.background(() => queue_mail.send_letters())
}

// Says who sent each request.
pub fn identify(request: backend.Credentials) -> backend.Identity {
  backend.identify(request, database.members())
}
