// Starts the server, which embeds the built page. Its settings are HOST, PORT, HOSTS, DATA,
// STET_BEHIND_PROXY, ADMIN_EMAIL, ADMIN_PASSWORD and those in mail_settings.stet.

import cores
import settings
import system
import server/backend
import server/built_page
import server/compression
import server/config
import server/earlier_pages
import server/http
import server/members
import server/password_reset
import server/private_rows
import server/saved_state
import ./access
import ./notices
import ./people
import ./reminders
import ./reset
import ./routes
import ./rules
import ./secrecy  // so that its claims are proved
import ./state { database }

// Only these functions can look inside a saved ballot.
claim never uses private_rows.read_as except [
  access.own_ballot,
  access.totals,
  rules.ballots_are_valid,
  state.State.invariants,
]

// Only these can close an account. `State.rules` can't see how accounts have changed, so each has
// claims of its own that it marks the rolls.
claim never uses members.disable except [people.set_disabled]
claim never uses members.withdraw_invitation except [people.withdraw]
claim never uses members.remove_account except [people.withdraw]
claim never uses members.delete_account

// A role is only set by an admin who has seen the old one, or for someone who is new.
claim never uses members.set_role except [people.set_role, people.add]

// An invitee only gets more time from a manager, or from the one function that checks their role.
claim never uses password_reset.invite except [people.add, people.NewLink.save]
claim never uses password_reset.queue_code except [reset.save_request]

// A reminder's mail only comes from the mutation that keeps them 24 hours apart.
claim never uses notices.queue_reminders except [reminders.send]

fn main() {
  system.private_file_modes()  // so that this machine's other users can't read what it saves
  host = settings.host("HOST") else "127.0.0.1"
  port = settings.port("PORT") else 8080
  routes.config().validate(host)  // so that a bad setting stops it before it upgrades the data
  var page = built_page.load()
  with saved_state.Store = database.open(state.store_options) {
    // After a deploy, a returning visitor then downloads only what has changed in the scripts.
    earlier_pages.remember(edit page, database.upload_folder().path)
    people.add_first_admin()

    // Up to four cores serve requests. They share what's provided above, and each has its own
    // copy of anything that's created inside this call (stet doc SERVICE.cores).
    cores.each(config.core_count(port), _ => {
      http.serve(
        host,
        port,
        routes.config(),
        routes.identify,
        backend.error_response,
        store: database.upkeep(),
        router => {
          routes.add(edit router)

          router.public_page("GET /*", page)
          router.health("/healthz", () => true)
        },
        order: compression.Gzipped(),
      )
    })
  }
}
