// The server's routes.
import server/backend
import server/http
import ./account
import ./account_mail
import ./answers
import ./business
import ./contacts
import ./feed
import ./first_word
import ./invitations
import ./people
import ./promise_figures
import ./promises
import ./reset
import ./review_mail
import ./scoreboard
import ./second_word
import ./state { database }
import ./to_put_right
import ./track_record
import ./turns

pub fn config() -> http.Config {
  http.Config {
    logged_params: ["id"],  // The log shows each mutation's id, so it mustn't be a secret.
  }
}

// A file's add_routes serves its queries and mutations.
pub fn add(edit router: backend.Router) {
  account.add_routes(edit router)
  answers.add_routes(edit router)
  business.add_routes(edit router)
  contacts.add_routes(edit router)
  feed.add_routes(edit router)
  first_word.add_routes(edit router)
  people.add_routes(edit router)
  promise_figures.add_routes(edit router)
  promises.add_routes(edit router)
  reset.add_routes(edit router)
  scoreboard.add_routes(edit router)
  second_word.add_routes(edit router)
  to_put_right.add_routes(edit router)
  track_record.add_routes(edit router)
  turns.add_routes(edit router)
  backend.add_sign_out(edit router, database)
  router.background(() => account_mail.send_codes(database))
  router.background(() => account_mail.send_links(database))
  router.background(() => review_mail.send_notices())
  router.background(() => promises.watch_due_days())
  invitations.add_upkeep(edit router)
}

// Says who sent each request.
pub fn identify(request: backend.Credentials) -> backend.Identity {
  backend.identify(request, database.members())
}
