// A buoy crew's service, which assembles moorings from the stock on deck. NOTES.md lists the rules
// that must always hold. database.stet has the schema, and access.stet says who may do what.

import cores
import keys
import settings
import system
import server/config
import server/db { Db }
import server/http
import ./access { Role }
import ./accounts
import ./api
import ./cuts
import ./database
import ./moorings
import ./offers
import ./readings
import ./restores
import ./sites
import ./stock
import ./voyages

// Only these write to the database. Before you add one, decide which of the rules it has to keep.
claim never uses Db.write except [
  accounts.add_account,
  accounts.replace_token,
  voyages.add_voyage,
  sites.add_site,
  sites.replace_site,
  stock.add_piece,
  stock.discard,
  readings.measure,
  restores.restore,
  cuts.save_cut,
  moorings.save_reserved,
  moorings.save_deployed,
  moorings.release,
]

// A mooring is saved or deployed only by the handlers that are proved to approve it first.
claim never uses moorings.save_reserved except [moorings.reserve]
claim never uses moorings.save_deployed except [moorings.deploy]
claim never uses stock.mark_deployed except [moorings.save_deployed]

// A cut is saved only by the handler that checks it first.
claim never uses cuts.save_cut except [cuts.record_cut]

fn add_routes(edit router: http.Router<access.Token>) {
  accounts.add_routes(edit router)
  voyages.add_routes(edit router)
  stock.add_routes(edit router)
  readings.add_routes(edit router)
  restores.add_routes(edit router)
  cuts.add_routes(edit router)
  sites.add_routes(edit router)
  moorings.add_routes(edit router)
  offers.add_routes(edit router)
  router.health("/healthz", () => true)
}

// HOSTS lists the names that the server answers to, and DATABASE_URL names the database.
pub fn main() {
  system.private_file_modes()  // so that this machine's other users can't read what it saves
  host = settings.host("HOST") else "127.0.0.1"
  port = settings.port("PORT") else 8080
  admin_token = Keys.get("ADMIN_TOKEN") else fail config.invalid("ADMIN_TOKEN", "it isn't set")
  if not keys.has_min_size(admin_token, 16) {
    fail config.invalid("ADMIN_TOKEN", "it's under 16 bytes, so it could be guessed")
  }

  http_config = http.Config { max_body: 65_536, staff_role: Int(Role.admin) }

  // Check the settings first, since a migration can't be undone.
  http_config.validate(host)

  // Transactions behave as if they ran one at a time, across all copies of the server. So what a
  // handler has checked is still true when it commits.
  var opened = db.open_from_settings(db.all_serializable())
  opened.migrate<database.Migrations>()

  // Up to four cores serve requests. They share what's created above, and the database's
  // connections. Each has its own copy of anything that's created inside this call.
  cores.each(config.core_count(port), _ => {
    with Db = opened {
      http.serve(
        host,
        port,
        http_config,
        request => access.sign_in(request, admin_token),
        api.show_error,
        add_routes,
      )
    }
  })
}
