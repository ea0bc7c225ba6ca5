// Starts the server, which embeds the built page. Its settings are HOST, PORT, HOSTS, DATA,
// STET_BEHIND_PROXY, ADMIN_EMAIL, ADMIN_PASSWORD, TZ and those in mail_settings.stet.

import cores
import settings
import system
import server/backend
import server/built_page
import server/compression
import server/config
import server/earlier_pages
import server/http
import server/members
import server/private_rows
import server/saved_state
import ./absences
import ./access
import ./people
import ./privacy
import ./routes
import ./state { database }
import ./unmatched

// Only these can look inside a saved reason. One takes its author, and the other a clerk.
claim never uses private_rows.read_as except [access.own_reason, access.reason_for_clerk]
claim never uses private_rows.Private.read_for_index

// And only these exports call them. privacy.stet proves what the replies give away.
claim never uses access.own_reason except [absences.mine, absences.update, absences.withdraw]
claim never uses access.reason_for_clerk except [unmatched.absences]

// Nor can another file's export get a reason by calling one of those, and then pass it on.
claim never uses access.own_reason except [absences.add_routes]
claim never uses access.reason_for_clerk except [unmatched.add_routes]

// Only these change a role, and each claims that it leaves no clerk with a seat.
claim never uses members.set_role except [people.set_role, people.Invitation.save]

// They do it by this, which claims that it records whoever stops being a clerk or an admin.
claim never uses members.set_role except [people.give_role]

fn main() {
  system.private_file_modes()  // so that this machine's other users can't read what it saves
  host = settings.host("HOST") else "127.0.0.1"
  port = settings.port("PORT") else 8080
  routes.config().validate(host)  // so that a bad setting stops it before it upgrades the data
  var page = built_page.load()
  with saved_state.Store = database.open(state.store_options) {
    // After a deploy, a returning visitor then downloads only what has changed in the scripts.
    earlier_pages.remember(edit page, database.upload_folder().path)
    people.add_first_admin()

    // Up to four cores serve requests. They share what's provided above, and each has its own
    // copy of anything that's created inside this call (stet doc SERVICE.cores).
    cores.each(config.core_count(port), _ => {
      http.serve(
        host,
        port,
        routes.config(),
        routes.identify,
        backend.error_response,
        store: database.upkeep(),
        router => {
          routes.add(edit router)

          router.public_page("GET /*", page)
          router.health("/healthz", () => true)
        },
        order: compression.Gzipped(),
      )
    })
  }
}
