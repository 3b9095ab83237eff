// Starts the server, which embeds the built page. Its settings are HOST, PORT, HOSTS, DATA,
// STET_BEHIND_PROXY, TZ, ADMIN_EMAIL, ADMIN_PASSWORD and those in mail_settings.stet.

import cores
import settings
import system
import server/backend
import server/built_page
import server/compression
import server/config
import server/earlier_pages
import server/http
import server/members
import server/private_rows
import server/saved_state
import ./access
import ./clashes
import ./deadlines
import ./people
import ./privacy
import ./routes
import ./state { database }
import ./upgrade

// Only these can open a case's rows, and only the first returns what it finds.
claim never uses private_rows.read_as except [
  access.find_file,
  access.has_answer_due,
  state.State.rules,
]

// The indexes look inside too. Any code can search them, so put only ids and days in them.
claim never uses private_rows.Private.read_for_index except [
  state.CaseIndexes.add_keys,
  state.AnswerIndexes.add_keys,
  state.ChangeIndexes.add_keys,
]

// The rules can't see an account change, so only these may do that. They see to the seats, the
// answers and the invitations that depend on it.
claim never uses members.set_role except [people.give_role]
claim never uses members.disable except [people.set_disabled]
claim never uses members.enable except [people.set_disabled]

// A clash is only a warning, so no change, concern or mail goes by one.
claim never uses clashes.diaries except [deadlines.list]

fn main() {
  system.private_file_modes()  // so that this machine's other users can't read what it saves
  host = settings.host("HOST") else "127.0.0.1"
  port = settings.port("PORT") else 8080
  routes.config().validate(host)  // so that a bad setting stops it before it upgrades the data
  var page = built_page.load()
  with saved_state.Store = database.open(state.store_options) {
    // After a deploy, a returning visitor then downloads only what has changed in the scripts.
    earlier_pages.remember(edit page, database.upload_folder().path)
    people.add_first_director()
    upgrade.add_missing_disabled()

    // Up to four cores serve requests. They share what's provided above, and each has its own
    // copy of anything that's created inside this call (stet doc SERVICE.cores).
    cores.each(config.core_count(port), _ => {
      http.serve(
        host,
        port,
        routes.config(),
        routes.identify,
        backend.error_response,
        store: database.upkeep(),
        router => {
          routes.add(edit router)

          router.public_page("GET /*", page)
          router.health("/healthz", () => true)
        },
        order: compression.Gzipped(),
      )
    })
  }
}
