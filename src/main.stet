// A service that checks signal traces for one-hot and mutual-exclusion violations. NOTES.md lists
// what must always hold, and README.md says what makes sure of it.

import cores
import error
import settings
import system
import server/auth
import server/config
import server/http
import server/members
import server/saved_state
import server/saved_state_disk
import ./background
import ./routes/accounts
import ./routes/reports
import ./routes/rigs
import ./routes/teams
import ./routes/uploads
import ./state { database }

fn add_routes(edit router: http.Router<Text>) {
  accounts.add_routes(edit router)
  teams.add_routes(edit router)
  rigs.add_routes(edit router)
  uploads.add_routes(edit router)
  reports.add_routes(edit router)
  router.background(() => background.run())
  router.health("/healthz", () => true)
}

fn sign_in(request: http.SignInRequest) -> auth.SignIn<Text> {
  members.identify_caller(request, database.members())
}

fn respond_to_failure(request: http.Request, failure: error.Error) -> http.Response {
  http.coded_errors(request, uploads.busy_refusal(request, failure) else failure)
}

fn main() {
  system.private_file_modes()  // so that this machine's other users can't read what it saves
  host = settings.host("HOST") else "127.0.0.1"
  port = settings.port("PORT") else 8080
  http_config = http.Config { max_body: 65_536, logged_params: ["team", "id"] }

  // Check the settings first, since opening the data may upgrade it, and that can't be undone.
  http_config.validate(host)
  with saved_state.Store = saved_state_disk.open(database) {
    cores.each(config.core_count(port), _ => {
      http.serve(
        host,
        port,
        http_config,
        sign_in,
        respond_to_failure,
        add_routes,
        store: database.upkeep(),
      )
    })
  }
}
