// Completing a bundle: buying it with credit from earlier purchases.
import error
import server/db { Tx }
import server/http
import server/verbs { Verbs }
import ./access { User }
import ./bundles
import ./customers
import ./plugins
import ./pricing { Quote }

pub fn add_routes(edit router: http.Router<Text>) {
  router.query("GET /customers/:id/quotes/:bundle_id", quote_for)
}

// A quote reserves nothing.
fn quote_for(user: User, edit tx: Tx, id: Int, bundle_id: Int) -> Quote {
  history = customers.history(edit tx, user, id)
  bundle = bundles.find(edit tx, bundle_id)
  pricing.quote(bundle.price_cents, plugins.find_titles(edit tx, bundle.plugin_ids), history)
    else fail error.conflict(
      "the customer has all of that bundle's plugins",
      code: "nothing_missing",
    )
}
