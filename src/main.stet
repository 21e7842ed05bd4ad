// A backup service that lays restores out across portable drives. NOTES.md has the rules that must
// always hold, and README.md says how each is checked.

import cores
import settings
import system
import server/auth
import server/config
import server/http
import server/members
import server/saved_state
import ./access
import ./accounts
import ./archive_route
import ./backups
import ./checksums_route
import ./contents
import ./erasure
import ./files
import ./inventory
import ./manifest
import ./older_files
import ./restores
import ./shipping
import ./state { database }

fn add_routes(edit router: http.Router<Text>) {
  accounts.add_routes(edit router)
  backups.add_routes(edit router)
  files.add_routes(edit router)
  inventory.add_routes(edit router)
  restores.add_routes(edit router)
  shipping.add_routes(edit router)
  manifest.add_routes(edit router)
  archive_route.add_routes(edit router)
  checksums_route.add_routes(edit router)
  erasure.add_task(edit router)
  older_files.add_task(edit router)
  router.health("/healthz", () => true)
}

fn sign_in(request: http.SignInRequest) -> auth.SignIn<Text> {
  members.identify_caller(request, database.members())
}

fn main() {
  system.private_file_modes()  // so that this machine's other users can't read what it saves
  host = settings.host("HOST") else "127.0.0.1"
  port = settings.port("PORT") else 8080

  http_config = http.Config {
    max_body: 65_536,
    staff_role: access.technician_role,
    logged_params: ["id", "serial", "number"],
  }

  // Check the settings first, since opening the data may upgrade it, and that can't be undone.
  http_config.validate(host)
  with saved_state.Store = database.open(), settings.Given = settings.give(contents.open_folder()) {
    members.add_admin_from_env("ADMIN_NAME", "ADMIN_PASSWORD", database, access.admin_role)
    erasure.abandon_all_uploads()
    erasure.retry_all()
    cores.each(config.core_count(port), _ => {
      http.serve(
        host,
        port,
        http_config,
        sign_in,
        http.coded_errors,
        add_routes,
        store: database.upkeep(),
      )
    })
  }
}
