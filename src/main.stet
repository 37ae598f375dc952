// An insurance service that slips a backdated change beneath later ones. Any number of copies can
// share the database. NOTES.md lists what must always hold.

import cores
import keys
import settings
import system
import server/config
import server/db { Db }
import server/http
import ./access { Bearer, Role }
import ./accounts
import ./changes
import ./conflicts
import ./database
import ./policies
import ./records

// Only these write to the database. Each that writes to an existing policy asks for its lock.
claim never uses Db.write except [
  accounts.add_account,
  accounts.set_token,
  access.hold_token,  // It only takes a lock.
  records.issue,
  records.add_change,
  records.add_replacement,
  records.apply,
  records.raise,
  records.settle,
  records.reject,
]

fn add_routes(edit router: http.Router<Bearer>) {
  accounts.add_routes(edit router)

  // The largest timeline takes about 0.1 s to build and write, which is too near the usual limit.
  router.with(http.Options { cpu: 1s }, group => {
    policies.add_routes(edit group)
    changes.add_routes(edit group)
    conflicts.add_routes(edit group)
  })

  router.health("/healthz", () => true)
}

// HOSTS lists the names that the server answers to, and DATABASE_URL names the database.
fn main() {
  system.private_file_modes()  // so that this machine's other users can't read what it saves
  host = settings.host("HOST") else "127.0.0.1"
  port = settings.port("PORT") else 8080
  admin_token = Keys.get("ADMIN_TOKEN") else fail config.invalid("ADMIN_TOKEN", "it isn't set")
  if not keys.has_min_size(admin_token, 16) {
    fail config.invalid("ADMIN_TOKEN", "it's under 16 bytes, so it could be guessed")
  }

  http_config = http.Config { max_body: 65_536, staff_role: Int(Role.admin) }

  // Check the settings first, since a migration can't be undone.
  http_config.validate(host)

  // Writes to one policy take turns by locking its row, across all copies of the server.
  var opened = db.open_from_settings(db.all_read_committed())
  opened.migrate<database.Migrations>()

  // Up to four cores serve requests. They share what's created above, and the database's
  // connections.
  cores.each(config.core_count(port), _ => {
    with Db = opened {
      http.serve(
        host,
        port,
        http_config,
        request => access.sign_in(request, admin_token),
        http.json_errors,
        add_routes,
      )
    }
  })
}
