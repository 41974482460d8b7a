// A service that guides a rail traveler one instruction at a time. NOTES.md lists the rules that
// must always hold, and README.md says what checks each of them.

import cores
import settings
import system
import server/auth
import server/config
import server/http
import server/members
import server/private_rows
import server/saved_state
import ./access
import ./accounts
import ./invitations
import ./journeys
import ./languages
import ./profiles
import ./replies
import ./reports
import ./state { admin_role, database, staff_role }
import ./stations
import ./trains

// A traveler's record can only be opened by these functions, each of which claims whom it lets in.
claim never uses private_rows.read_as except [
  access.viewer_for,
  access.writer_for,
  access.shared_arrival,
]

// Advice comes only from the function that claims that it's for her saved record.
claim never uses replies.advice except [journeys.advise_in]

fn add_routes(edit router: http.Router<Text>) {
  accounts.add_routes(edit router)
  profiles.add_routes(edit router)
  stations.add_routes(edit router)
  trains.add_routes(edit router)
  reports.add_routes(edit router)
  journeys.add_routes(edit router)
  languages.add_routes(edit router)
  invitations.add_routes(edit router)
  router.health("/healthz", () => true)
}

fn sign_in(request: http.SignInRequest) -> auth.SignIn<Text> {
  members.identify_caller(request, database.members())
}

fn main() {
  system.private_file_modes()  // so that this machine's other users can't read what it saves
  host = settings.host("HOST") else "127.0.0.1"
  port = settings.port("PORT") else 8080
  http_config = http.Config { max_body: 65_536, logged_params: ["id"], staff_role }

  // Check the settings first, since opening the data may upgrade it, and that can't be undone.
  http_config.validate(host)
  with saved_state.Store = database.open() {
    members.add_admin_from_env("ADMIN_NAME", "ADMIN_PASSWORD", database, admin_role)
    cores.each(config.core_count(port), _ => {
      http.serve(
        host,
        port,
        http_config,
        sign_in,
        http.coded_errors,
        add_routes,
        store: database.upkeep(),
      )
    })
  }
}
