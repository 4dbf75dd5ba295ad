// The server's routes.
import server/backend
import server/http
import ./account
import ./account_mail
import ./bench
import ./lens_notice
import ./order_list
import ./parts_room
import ./people
import ./reset
import ./reworks
import ./state { database }
import ./stock
import ./tickets

pub fn config() -> http.Config {
  http.Config {
    logged_params: ["id"],  // The log shows each mutation's id, so it mustn't be a secret.
  }
}

// A file's add_routes serves its queries and mutations.
pub fn add(edit router: backend.Router) {
  account.add_routes(edit router)
  bench.add_routes(edit router)
  lens_notice.add_routes(edit router)
  order_list.add_routes(edit router)
  parts_room.add_routes(edit router)
  people.add_routes(edit router)
  reset.add_routes(edit router)
  reworks.add_routes(edit router)

  // A recount holds every order that it cancels in memory, and its lens's name twice more for the
  // indexes.
  router.with(http.Options { memory: 384 << 20 }, group => stock.add_routes(edit group))
  tickets.add_routes(edit router)
  backend.add_sign_out(edit router, database)
  router.background(() => account_mail.send_links(database))
}

// Says who sent each request.
pub fn identify(request: backend.Credentials) -> backend.Identity {
  backend.identify(request, database.members())
}
