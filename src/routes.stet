// The server's routes.
import server/backend
import server/http
import ./account
import ./account_mail
import ./answers
import ./board
import ./cases
import ./deadlines
import ./follow_ups
import ./manage
import ./people
import ./reminders
import ./reset
import ./state { database }

pub fn config() -> http.Config {
  http.Config {
    logged_params: ["id"],  // The log shows each mutation's id, so it mustn't be a secret.
  }
}

// A file's add_routes serves its queries and mutations.
pub fn add(edit router: backend.Router) {
  account.add_routes(edit router)
  answers.add_routes(edit router)
  board.add_routes(edit router)
  cases.add_routes(edit router)
  deadlines.add_routes(edit router)
  follow_ups.add_routes(edit router)
  manage.add_routes(edit router)
  people.add_routes(edit router)
  reset.add_routes(edit router)
  backend.add_sign_out(edit router, database)
  router.background(() => account_mail.send_links(database))
  router.background(() => reminders.remind_each_morning())
  router.background(() => reminders.send_queued())
}

// Says who sent each request.
pub fn identify(request: backend.Credentials) -> backend.Identity {
  backend.identify(request, database.members())
}
