// A photo store whose folders divide when they're crowded, and rejoin when they're sparse.
// NOTES.md lists what must always hold, and README.md says what checks it.

import cores
import settings
import system
import server/attachments
import server/config
import server/http
import server/jobs
import server/saved_state
import ./callers
import ./folder_routes
import ./hold_routes
import ./picture_routes
import ./settings_routes
import ./state { State, database, do_chore, run_refiler }

// The settings are only ever set to what an administrator sent.
claim never uses State.set_keep_days except [settings_routes.apply]
claim never uses State.set_layout except [settings_routes.apply]
claim never uses settings_routes.apply except [settings_routes.replace_all]

fn add_routes(edit router: http.Router<Text>) {
  // A route that's added later can't be left open to strangers by mistake.
  claim before http.Router.adds(_, route, _) {
    route.entry is :credential | :staff or route.text == "GET /healthz"
  }

  picture_routes.add_routes(edit router)
  folder_routes.add_routes(edit router)
  hold_routes.add_routes(edit router)
  settings_routes.add_routes(edit router)
  router.health("/healthz", () => true)
  router.background(run_refiler)
  router.background(
    () => jobs.when_due(database, state => state.chores.times(it => it.due), do_chore)
  )
}

// Only the terminal's own cameras upload, so the disk is their only quota.
const store_options = saved_state.Options {
  files: attachments.Options {
    max_bytes_per_owner: system.no_limit,
    max_files_per_owner: system.no_limit,
  },
}

fn main() {
  system.private_file_modes()  // so that this machine's other users can't read what it saves
  host = settings.host("HOST") else "127.0.0.1"
  port = settings.port("PORT") else 8080
  tokens = callers.Tokens.from_env()

  // The library's staff are our administrators, as `callers.Admin` explains.
  http_config = http.Config { max_body: 65_536, staff_role: callers.admin_role }

  // Check the settings first, since opening the data may upgrade it, and that can't be undone.
  http_config.validate(host)
  with saved_state.Store = database.open(store_options) {
    cores.each(config.core_count(port), _ => {
      http.serve(
        host,
        port,
        http_config,
        request => tokens.sign_in(request),
        http.coded_errors,
        add_routes,
        store: database.upkeep(),
      )
    })
  }
}
