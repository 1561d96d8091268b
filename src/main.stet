// Starts the server, which embeds the built page. Its settings are HOST, PORT, HOSTS, DATA,
// STET_BEHIND_PROXY, ADMIN_EMAIL, ADMIN_PASSWORD and those in mail_settings.stet.

import calls
import cores
import settings
import system
import server/backend
import server/built_page
import server/compression
import server/config
import server/earlier_pages
import server/http
import server/private_rows
import server/saved_state
import ./access
import ./approvals
import ./changes
import ./people
import ./privacy
import ./proposals
import ./records
import ./review
import ./routes
import ./state { database }
import ./waiting_proof

// Only access.reason can read why a change was declined, and only for changes.shown, which
// privacy.stet's proof is about.
claim never uses private_rows.read_as except [access.reason]
claim never uses access.reason except [changes.shown]

// A change that's waiting is only approved by review.approve, and on the page's word for what the
// editor saw. The others approve a change that they've just made.
claim never uses records.Approval.new except [
  review.approve,
  proposals.submit,
  approvals.add_approved,
  approvals.correct_together,
]

claim never uses calls.Seen.of

// A place only changes by an approval, so it's enough for these three to prove that they make no
// twins.
claim never uses records.Approval.new except [
  approvals.put_into_effect,
  approvals.add_approved,
  approvals.correct_together,
]

fn main() {
  system.private_file_modes()  // so that this machine's other users can't read what it saves
  host = settings.host("HOST") else "127.0.0.1"
  port = settings.port("PORT") else 8080
  routes.config().validate(host)  // so that a bad setting stops it before it upgrades the data
  var page = built_page.load()
  with saved_state.Store = database.open(state.store_options) {
    // After a deploy, a returning visitor then downloads only what has changed in the scripts.
    earlier_pages.remember(edit page, database.upload_folder().path)
    people.add_first_admin()

    // Up to four cores serve requests. They share what's provided above, and each has its own
    // copy of anything that's created inside this call (stet doc SERVICE.cores).
    cores.each(config.core_count(port), _ => {
      http.serve(
        host,
        port,
        routes.config(),
        routes.identify,
        backend.error_response,
        store: database.upkeep(),
        router => {
          routes.add(edit router)

          router.public_page("GET /*", page)
          router.health("/healthz", () => true)
        },
        order: compression.Gzipped(),
      )
    })
  }
}
