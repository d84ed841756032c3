// The server's routes.
import server/backend
import server/http
import ./account
import ./account_mail
import ./camp
import ./drafts
import ./ending
import ./notices
import ./opening
import ./people
import ./questions
import ./reminders
import ./reset
import ./rosters
import ./spreadsheet
import ./state { database }
import ./voting

pub fn config() -> http.Config {
  http.Config {
    logged_params: ["id"],  // The log shows each mutation's id, so it mustn't be a secret.
  }
}

// A plan that replaces 1,000 of the longest rosters comes to about 25 MB.
const sheet_limits = http.Options { max_body: 32 << 20 }

// Serves each file's queries and mutations, and starts the jobs that run in the background.
pub fn add(edit router: backend.Router) {
  account.add_routes(edit router)
  camp.add_routes(edit router)
  drafts.add_routes(edit router)
  ending.add_routes(edit router)
  opening.add_routes(edit router)
  people.add_routes(edit router)
  questions.add_routes(edit router)
  reminders.add_routes(edit router)
  reset.add_routes(edit router)
  rosters.add_routes(edit router)
  router.with(sheet_limits, group => spreadsheet.add_routes(edit group))
  voting.add_routes(edit router)
  backend.add_sign_out(edit router, database)
  router.background(() => account_mail.send_links(database))
  router.background(() => ending.close_when_due())
  router.background(() => notices.send_queued())
  router.background(() => notices.send_reminders())
}

// Says who sent each request.
pub fn identify(request: backend.Credentials) -> backend.Identity {
  backend.identify(request, database.members())
}
