// A moderation queue for reported posts. NOTES.md lists what must never happen. README.md says what
// is proved, what `State.rules` checks on every change, and what is only tested.

import cores
import settings
import system
import server/config
import server/http
import server/saved_state
import ./access
import ./forum_routes
import ./moderator_routes
import ./privacy
import ./spreading
import ./state { database }
import ./upgrade

fn add_routes(edit router: http.Router<Text>) {
  forum_routes.add_routes(edit router)
  moderator_routes.add_routes(edit router)
  spreading.add_jobs(edit router)
  router.health("/healthz", () => true)
}

fn main() {
  system.private_file_modes()  // so that this machine's other users can't read what it saves
  host = settings.host("HOST") else "127.0.0.1"
  port = settings.port("PORT") else 8080
  credentials = access.credentials_from_env()

  // The longest text fits, even if each of its bytes is sent as a six-byte JSON escape.
  http_config = http.Config { max_body: 256 << 10 }

  // One caller makes every report, so a limit on its keys would be a limit on the whole forum.
  store_options = saved_state.Options { max_idempotency_keys_per_caller: system.no_limit }

  // Check the settings first, since opening the data may upgrade it, and that can't be undone.
  http_config.validate(host)
  with saved_state.Store = database.open(store_options),
      settings.Given = settings.give(credentials) {
    upgrade.refresh_sketches()
    cores.each(config.core_count(port), _ => {
      http.serve(
        host,
        port,
        http_config,
        request => credentials.sign_in(request),
        http.coded_errors,
        add_routes,
        store: database.upkeep(),
      )
    })
  }
}
