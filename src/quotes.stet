// The price for a customer to complete a bundle, or why there's none. A quote reserves nothing.
import error
import server/db { Tx }
import server/http
import server/verbs { Verbs }
import ./access { User }
import ./bundles { Bundle }
import ./customers { Customer }
import ./lines
import ./money { Cents }
import ./plugins
import ./pricing { Credit, Quote, Source }
import ./titles { Title }

pub fn add_routes(edit router: http.Router<Text>) {
  router.query("GET /customers/:id/quotes/:bundle_id", show_quote)
}

// Other sales wait while a checkout or its refund goes through these lines.
const max_credited_lines = 10_000

pub spec fn is_within_limit(credits: [Credit]) -> Bool {
  credits.count(credit => credit.cents > 0) <= 10_000
}

fn already_owned() -> error.Error {
  error.conflict("the customer has all of that bundle", code: "nothing_missing")
}

fn quote_from(sources: [Source], bundle_price: Cents, included: [Title]) -> Quote {
  claim if succeeds { is_within_limit(result.credits) }

  // Nobody is said to have a bundle unless they've bought something in it.
  claim before already_owned() {
    any title in included {
      any source in sources { lines.covers(source.line, title.id) }
    }
  }

  if included.is_empty() {
    fail error.conflict("that bundle has no plugins, so it isn't for sale", code: "bundle_empty")
  }

  offer = pricing.quote(bundle_price, included, sources) else fail already_owned()
  if offer.credits.count(credit => credit.cents > 0) > max_credited_lines {
    fail error.conflict("that would take credit from too many lines", code: "too_many_lines")
  }

  offer
}

// This has the amounts and the refusals of the full quote, but may leave out lines that give no
// cents. One line over the limit is enough to refuse it, however long the history is.
fn short_quote(edit tx: Tx, customer: Customer, bundle: Bundle, included: [Title]) -> Quote {
  claim if succeeds { is_within_limit(result.credits) }

  enough = customer.first_sources_toward(edit tx, bundle.plugin_ids, max_credited_lines + 1)
  quote_from(enough, bundle.price_cents, included)
}

pub fn for_checkout(edit tx: Tx, customer: Customer, bundle_id: Int) -> Quote {
  claim if succeeds { is_within_limit(result.credits) }

  bundle = bundles.find(edit tx, bundle_id)
  included = plugins.find_titles(edit tx, bundle.plugin_ids)
  short_quote(edit tx, customer, bundle, included)
}

fn show_quote(user: User, edit tx: Tx, id: Int, bundle_id: Int) -> Quote {
  claim if succeeds { is_within_limit(result.credits) }

  customer = customers.find(edit tx, user, id)
  bundle = bundles.find(edit tx, bundle_id)
  included = plugins.find_titles(edit tx, bundle.plugin_ids)

  // Any refusal comes from the short quote, since the whole history may be too long to load.
  _ = short_quote(edit tx, customer, bundle, included)
  quote_from(customer.sources_toward(edit tx, bundle.plugin_ids), bundle.price_cents, included)
}
