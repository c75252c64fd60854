// Starts the server, which embeds the built page. Its settings are HOST, PORT, HOSTS, DATA,
// STET_BEHIND_PROXY, ADMIN_EMAIL, ADMIN_PASSWORD and those in mail_settings.stet.

import calls
import cores
import settings
import system
import server/built_page
import server/compression
import server/config
import server/earlier_pages
import server/http
import server/saved_state
import server/store
import ./example
import ./people
import ./privacy
import ./routes
import ./state { database, SavedChange, SavedRule, State }

// Only `save_proposal` uses these operations, once it has checked that the replay is up to date. A
// route that used others would still need an Approval to pass safeguards.stet.
spec fn replay_was_checked() -> Bool { calls.Seen.check_unchanged returned _ }

claim before store.Table<(Text, Text), SavedRule>.put inside State.save_proposal {
  replay_was_checked()
}

claim before store.Table<(Text, Text), SavedRule>.remove inside State.save_proposal {
  replay_was_checked()
}

claim before store.Table<Text, SavedChange>.insert inside State.save_proposal {
  replay_was_checked()
}

// What someone was shown, and so every Approval, comes from their page. Only the example, which has
// nobody else's cases to break, may make it up.
claim never uses calls.Seen.of except [example.load]

fn main() {
  system.private_file_modes()  // so that this machine's other users can't read what it saves
  host = settings.host("HOST") else "127.0.0.1"
  port = settings.port("PORT") else 8080
  routes.config().validate(host)  // so that a bad setting stops it before it upgrades the data
  var page = built_page.load()
  with saved_state.Store = database.open(state.store_options) {
    // After a deploy, a returning visitor then downloads only what has changed in the scripts.
    earlier_pages.remember(edit page, database.upload_folder().path)
    people.add_first_admin()

    // Up to four cores serve requests. They share what's provided above, and each has its own
    // copy of anything that's created inside this call (stet doc SERVICE.cores).
    cores.each(config.core_count(port), _ => {
      http.serve(
        host,
        port,
        routes.config(),
        routes.identify,
        routes.error_response,
        store: database.upkeep(),
        router => {
          routes.add(edit router)

          router.with(routes.for_anyone(), group => group.public_page("GET /*", page))
          router.health("/healthz", () => true)
        },
        order: compression.Gzipped(),
      )
    })
  }
}
