// An HTTP service that tracks rail defects and speed restrictions. Any number of copies can share
// the database. NOTES.md lists the rules that must always hold.

import cores
import keys
import settings
import system
import server/config
import server/db { Db }
import server/http
import ./access { Bearer, Role }
import ./accounts
import ./database
import ./defects
import ./repairs
import ./requests
import ./restrictions
import ./routes { Catalog, Routes }
import ./speeds
import ./temporary_repairs
import ./tracks

// No route, including one that's added later, can place a restriction without checking one in the
// same transaction. The database has no rule that it lies on its track and slows trains there.
claim before access.restrictions_to_place(_) inside db.change {
  restrictions.NewRestriction.check_protects returned _
}

fn add_routes(edit router: any Routes of Bearer) {
  accounts.add_routes(edit router)
  tracks.add_routes(edit router)
  defects.add_routes(edit router)
  restrictions.add_routes(edit router)
  repairs.add_routes(edit router)
  temporary_repairs.add_routes(edit router)
  speeds.add_routes(edit router)
}

// HOSTS lists the names that the server answers to, and DATABASE_URL names the database.
pub fn main() {
  system.private_file_modes()  // so that this machine's other users can't read what it saves
  host = settings.host("HOST") else "127.0.0.1"
  port = settings.port("PORT") else 8080
  admin_token = Keys.get("ADMIN_TOKEN") else fail config.invalid("ADMIN_TOKEN", "it isn't set")
  if not keys.has_min_size(admin_token, 16) {
    fail config.invalid("ADMIN_TOKEN", "it's under 16 bytes, so it could be guessed")
  }

  http_config = http.Config { max_body: requests.max_body, staff_role: Int(Role.admin) }
  strict = requests.Strict { catalog: Catalog(add_routes) }

  // Check the settings first, since a migration can't be undone.
  http_config.validate(host)

  // Transactions behave as if they ran one at a time, across all copies of the server. So what a
  // handler has checked is still true when it commits.
  var opened = db.open_from_settings(db.all_serializable())
  opened.migrate<database.Migrations>()

  // Up to four cores serve requests. They share what's created above, and the database's
  // connections.
  cores.each(config.core_count(port), _ => {
    with Db = opened {
      http.serve(
        host,
        port,
        http_config,
        request => access.sign_in(request, admin_token),
        http.json_errors,
        router => {
          add_routes(edit router)
          router.health("/healthz", () => true)
        },
        order: strict,
      )
    }
  })
}
