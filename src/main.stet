// A file store that gives each machine a legal, stable set of local names. NOTES.md lists what must
// always hold, and README.md says what checks each of those rules.

import cores
import settings
import system
import server/attachments
import server/config
import server/http
import server/saved_state
import ./access
import ./locals
import ./machines
import ./manifest
import ./originals
import ./privacy
import ./queries
import ./state { database, owner_role }

// The owner and each machine have a quota of their own, which counts the files that they uploaded.
// The tree already limits how many those are. The library's limit would count each version as one.
const store_options: saved_state.Options = saved_state.Options {
  files: attachments.Options {
    max_bytes_per_owner: 256 << 30,
    max_files_per_owner: system.no_limit,
  },
}

fn add_routes(edit router: http.Router<Text>) {
  originals.add_routes(edit router)
  machines.add_routes(edit router)
  manifest.add_routes(edit router)
  locals.add_routes(edit router)
  router.health("/healthz", () => true)
}

fn main() {
  system.private_file_modes()  // so that this machine's other users can't read what it saves
  host = settings.host("HOST") else "127.0.0.1"
  port = settings.port("PORT") else 8080
  owner_key = access.load_owner_key()
  http_config = http.Config { staff_role: owner_role }

  // Check the settings first, since opening the data may upgrade it, and that can't be undone.
  http_config.validate(host)
  with saved_state.Store = database.open(store_options) {
    cores.each(config.core_count(port), _ => {
      http.serve(
        host,
        port,
        http_config,
        request => access.sign_in(owner_key, request),
        http.coded_errors,
        add_routes,
        store: database.upkeep(),
        order: queries.KnownNamesOnly {},
      )
    })
  }
}
