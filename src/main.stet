// A service that has archived programs measured again when the delivery spec changes. Any number of
// copies can share the database. NOTES.md has the rules that must always hold, and README.md says
// how each is checked.

import keys
import settings
import system
import server/config
import server/db { Db, Tx }
import server/http
import ./access { Role }
import ./accounts
import ./changeover
import ./database
import ./given_up
import ./items
import ./measuring
import ./meter { Meter }
import ./preview
import ./refusals
import ./search
import ./specs
import ./unread_input { RefuseUnreadInput, Takes }

// Only these write to the tables. Each handler among them takes an Admin or an Engineer.
claim never uses Db.write except [
  accounts.add_account,
  accounts.replace_token,
  specs.enter_spec,
  specs.withdraw_spec,
  items.add_items,
  given_up.retry_one,
  given_up.retry_all,
  given_up.write_off,
  measuring.run,
]

// A change of spec locks the archive before it compares it, and compares it only once.
claim before changeover.compare_archive(_, _, _) inside specs.enter_spec {
  changeover.lock_archive called and not changeover.compare_archive called
}

// So does a withdrawal.
claim before changeover.restore_archive(_, _, _) inside specs.withdraw_spec {
  changeover.lock_archive called and not changeover.restore_archive called
}

// No route is public but the health check.
claim before http.Router.adds(_, route, _) {
  route.entry is :credential | :staff or route.text == "GET /healthz"
}

fn add_routes(edit router: http.Router<Text>, meter: Meter) {
  accounts.add_routes(edit router)
  given_up.add_routes(edit router)
  items.add_routes(edit router)
  preview.add_routes(edit router)
  search.add_routes(edit router)
  specs.add_routes(edit router)
  router.background(() => measuring.run(meter))
  router.health("/healthz", () => true)
}

const inputs: List<Takes> =
  accounts.inputs + given_up.inputs + items.inputs + preview.inputs + search.inputs + specs.inputs

// HOSTS lists the names that the server answers to, and DATABASE_URL names the database.
fn main() {
  system.private_file_modes()  // so that this machine's other users can't read what it saves
  host = settings.host("HOST") else "127.0.0.1"
  port = settings.port("PORT") else 8080
  admin_token = Keys.get("ADMIN_TOKEN") else fail config.invalid("ADMIN_TOKEN", "it isn't set")
  if not keys.has_min_size(admin_token, 16) {
    fail config.invalid("ADMIN_TOKEN", "it's under 16 bytes, so it could be guessed")
  }

  the_meter = meter.from_settings()
  http_config = http.Config { max_body: 65_536, staff_role: Int(Role.admin) }

  // Check the settings first, since a migration can't be undone.
  http_config.validate(host)

  // A change of spec reads every item, so if it were serializable, any measurement that was saved
  // meanwhile could restart it. It locks the archive instead (`changeover.lock_archive`).
  var postgres =
    db.open_from_settings(db.all_read_committed(), plain: db.plain_of<database.Migrations>)
  postgres.migrate<database.Migrations>()

  // The first pool of connections is only for previews, since writes that wait for a change of spec
  // can take all of those that a long read may use.
  with db.Pool = db.new_pool(), Db = postgres, preview.Previews = preview.FromArchive {} {
    // The second is for every other route, and for the measurements.
    with db.Pool = db.new_pool(), Db = postgres {
      http.serve(
        host,
        port,
        http_config,
        request => access.sign_in(request, admin_token),
        refusals.respond,
        router => add_routes(edit router, the_meter),
        order: RefuseUnreadInput { routes: inputs },
      )
    }
  }
}
