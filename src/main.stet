// Complete Your Bundle: a plugin seller's service that credits earlier purchases toward bundles,
// and tracks promised plugins. Any number of copies can share the database.

import cores
import keys
import settings
import system
import server/config
import server/db { Db }
import server/http
import ./access { Role }
import ./accounts
import ./bundles
import ./completions
import ./customers
import ./database
import ./inputs
import ./plugins
import ./promises
import ./purchases
import ./quotes
import ./refunds
import ./sales

// The routes that a customer or a reseller may call. access.stet says which rows each can reach.
spec fn is_for_accounts(route: Str) -> Bool {
  route is "GET /me" | "GET /plugins" | "GET /plugins/:id" | "GET /bundles" | "GET /bundles/:id"
    | "POST /purchases" | "GET /purchases" | "GET /purchases/:id" | "POST /purchases/:id/refund"
    | "GET /refunds" | "POST /refunds/:id/paid" | "GET /customers/:id/plugins"
    | "GET /customers/:id/quotes/:bundle_id"
}

// Any route that isn't listed, wherever it's added, is only for staff.
claim before http.Router.adds(_, route, _) {
  route.entry is :staff
    or (route.entry is :credential and is_for_accounts(route.text))
    or route.text == "GET /healthz"
}

// And no customer or reseller ranks as staff.
claim before http.serve(config: served) {
  every role: Role { (Int(role) >= served.staff_role) == (role is :developer) }
}

fn add_routes(edit router: http.Router<Text>) {
  accounts.add_routes(edit router)
  plugins.add_routes(edit router)
  bundles.add_routes(edit router)
  sales.add_routes(edit router)
  purchases.add_routes(edit router)
  customers.add_routes(edit router)
  refunds.add_routes(edit router)
  promises.add_routes(edit router)
  quotes.add_routes(edit router)
  completions.add_routes(edit router)
  router.health("/healthz", () => true)
}

// HOSTS lists the names that the server answers to, and DATABASE_URL names the database.
fn main() {
  system.private_file_modes()  // so that this machine's other users can't read what it saves
  host = settings.host("HOST") else "127.0.0.1"
  port = settings.port("PORT") else 8080
  admin_token = Keys.get("ADMIN_TOKEN") else fail config.invalid("ADMIN_TOKEN", "it isn't set")
  if not keys.has_min_size(admin_token, 16) {
    fail config.invalid("ADMIN_TOKEN", "it's under 16 bytes, so it could be guessed")
  }

  http_config = http.Config { max_body: 65_536, staff_role: Int(Role.developer) }

  // Check the settings first, since a migration can't be undone.
  http_config.validate(host)

  // Transactions behave as if they ran one at a time, across all copies of the server. So what a
  // handler has checked is still true when it commits.
  var opened = db.open_from_settings(db.all_serializable())

  // Canceling a popular title takes seconds, and conflicts with every sale. It can only finish if
  // sales wait that long for it.
  opened.max_write_pause = 15s

  // Once sales have waited for a large checkout, they won't wait again until four times as long has
  // passed. Its refund conflicts with them until then, and mustn't run out of tries first.
  opened.max_attempts = 1_000
  opened.migrate<database.Migrations>()

  // Up to four cores serve requests. They share what's created above, and the database's
  // connections. Each has its own copy of anything that's created inside this call.
  cores.each(config.core_count(port), _ => {
    with Db = opened {
      http.serve(
        host,
        port,
        http_config,
        request => access.sign_in(request, admin_token),
        http.json_errors,
        add_routes,
        order: inputs.Strict { max_body: http_config.max_body },
      )
    }
  })
}
