// Checks whether each site in a clothing supply chain received enough certified fiber to support
// what it shipped as certified. Any number of copies can share the database. NOTES.md has the rules
// that must always hold.

import cores
import keys
import settings
import system
import server/config
import server/db { Db }
import server/http
import server/slots
import ./access { Login, Role }
import ./accounts
import ./certificates
import ./declarations
import ./decisions
import ./loss_floors
import ./reports
import ./database
import ./sites
import ./transfers

fn add_routes(edit router: http.Router<Login>) {
  // Only an auditor can change anything, apart from declaring a shipment or a receipt.
  claim before http.Router.adds(_, route, _) {
    route.entry is :staff or not route.writes or route.text is "POST /shipments" | "POST /receipts"
  }

  sites.add_routes(edit router)
  accounts.add_routes(edit router)
  certificates.add_routes(edit router)
  declarations.add_routes(edit router)
  transfers.add_routes(edit router)
  decisions.add_routes(edit router)
  loss_floors.add_routes(edit router)
  reports.add_routes(edit router)
  router.health("/healthz", () => true)
}

// HOSTS lists the names that the server answers to, and DATABASE_URL names the database.
pub fn main() {
  system.private_file_modes()  // so that this machine's other users can't read what it saves
  host = settings.host("HOST") else "127.0.0.1"
  port = settings.port("PORT") else 8080
  admin_token = Keys.get("ADMIN_TOKEN") else fail config.invalid("ADMIN_TOKEN", "it isn't set")
  if not keys.has_min_size(admin_token, 16) {
    fail config.invalid("ADMIN_TOKEN", "it's under 16 bytes, so it could be guessed")
  }

  http_config = http.Config { max_body: 65_536, staff_role: Int(Role.auditor) }

  // Check the settings first, since a migration can't be undone.
  http_config.validate(host)

  // Transactions behave as if they ran one at a time, across all copies of the server. So what a
  // handler has checked is still true when it commits.
  var opened = db.open_from_settings(db.all_serializable())

  // A core serves nobody else while it reads a result, so whatever grows has to be read in parts.
  opened.set_max_result_bytes(8 << 20)
  opened.migrate<database.Migrations>()

  // The cores share one limit on how many reports run at once.
  with slots.Slots = slots.SlotTable.new() {
    cores.each(config.core_count(port), _ => {
      with Db = opened {
        http.serve(
          host,
          port,
          http_config,
          request => access.sign_in(request, admin_token),
          http.json_errors,
          add_routes,
        )
      }
    })
  }
}
