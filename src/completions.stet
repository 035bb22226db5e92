// Completing a bundle: buying it with credit from earlier purchases.
import error
import json { Json }
import server/db { Tx }
import server/http { Created }
import server/verbs { Verbs }
import ./access { Developer, User }
import ./bundles
import ./customers { Customer }
import ./ledger
import ./lines
import ./money { Cents }
import ./plugins { PluginIds }
import ./pricing { Credit, Quote, Source }
import ./purchases { Purchase }
import ./receipts { Receipt }
import ./references { Reference }
import ./sales { NewPurchase }
import ./titles { Title }

pub fn add_routes(edit router: http.Router<Text>) {
  router.query("GET /customers/:id/quotes/:bundle_id", show_quote)
  router.change("POST /customers/:id/completions", complete)
}

// Other sales wait while a checkout or its refund goes through these lines.
const max_credited_lines = 10_000

spec fn is_within_limit(credits: [Credit]) -> Bool {
  credits.count(credit => credit.cents > 0) <= 10_000
}

fn already_owned() -> error.Error {
  error.conflict("the customer has all of that bundle", code: "nothing_missing")
}

fn quote_from(sources: [Source], bundle_price: Cents, included: [Title]) -> Quote {
  claim if succeeds { is_within_limit(result.credits) }

  // Nobody is said to have a bundle unless they've bought something in it.
  claim before already_owned() {
    any title in included {
      any source in sources { lines.covers(source.line, title.id) }
    }
  }

  if included.is_empty() {
    fail error.conflict("that bundle has no plugins, so it isn't for sale", code: "bundle_empty")
  }

  offer = pricing.quote(bundle_price, included, sources) else fail already_owned()
  if offer.credits.count(credit => credit.cents > 0) > max_credited_lines {
    fail error.conflict("that would take credit from too many lines", code: "too_many_lines")
  }

  offer
}

// Unless it `lists_every_line`, the quote may leave out lines that give no cents.
fn quote_for(
  edit tx: Tx,
  customer: Customer,
  bundle_id: Int,
  lists_every_line: Bool = false,
) -> Quote {
  claim if succeeds { is_within_limit(result.credits) }

  bundle = bundles.find(edit tx, bundle_id)
  included = plugins.find_titles(edit tx, bundle.plugin_ids)

  // One line over the limit is enough to refuse it, however long the history is.
  enough = customer.first_sources_toward(edit tx, bundle.plugin_ids, max_credited_lines + 1)
  offer = quote_from(enough, bundle.price_cents, included)
  if not lists_every_line { return offer }
  quote_from(customer.sources_toward(edit tx, bundle.plugin_ids), bundle.price_cents, included)
}

// A quote reserves nothing.
fn show_quote(user: User, edit tx: Tx, id: Int, bundle_id: Int) -> Quote {
  claim if succeeds { is_within_limit(result.credits) }

  quote_for(edit tx, customers.find(edit tx, user, id), bundle_id, lists_every_line: true)
}

data NewCompletion {
  bundle_id: Int,
  reference: Reference,
  plugin_ids: PluginIds? = none,  // The titles that were quoted.
  paid_cents: Cents,
}

// A store that sends null has lost its list, and shouldn't have the check skipped unnoticed.
NewCompletion is Json { null_is_none = false }

fn NewCompletion.repeats(self, edit tx: Tx, customer_id: Int, earlier: Purchase) -> Bool {
  if @plugin_ids is some(named) and not titles.are_same(earlier.plugin_ids(edit tx), named) {
    return false
  }

  earlier.customer_id == customer_id
    and earlier.bundle_id == some(@bundle_id)
    and earlier.paid_cents == @paid_cents
}

// The developer's store sends this at checkout. The price is worked out again, in the transaction
// that spends the credit, so two checkouts can't both use one quote's credit.
fn complete(developer: Developer, edit tx: Tx, id: Int, new: NewCompletion) -> Created<Receipt> {
  // A checkout that names its titles buys exactly those, or nothing.
  claim before ledger.add_lines(_, _, sold) {
    if new.plugin_ids is some(named) {
      every plugin_id: Int {
        named.has(plugin_id) == any share in sold { share.plugin_id == plugin_id }
      }
    }
  }

  claim before ledger.add_credits(_, _, _, taken) { is_within_limit(taken.credits) }

  // Nothing bounds a history, and other sales may be waiting.
  claim ledger.sources_toward never called

  if new.plugin_ids is some(named) { sales.require_a_plugin(named) }

  user = http.caller_of_staff(developer)
  customer = customers.find(edit tx, user, id)

  // A repeat would otherwise be told that nothing is missing, as if it had never been sold.
  if references.find_purchase(edit tx, user, new.reference) is some(earlier) {
    fail references.already_used(new.repeats(edit tx, id, earlier))
  }

  offer = quote_for(edit tx, customer, new.bundle_id)
  if new.plugin_ids is some(named) and not titles.are_same(offer.plugin_ids(), named) {
    fail error.conflict(
      "those aren't the bundle's titles now, so get a new quote",
      code: "bundle_changed",
    )
  }

  if new.paid_cents != offer.price_cents {
    fail error.conflict("that isn't the price now, so get a new quote", code: "price_changed")
  }

  purchase = sales.record(edit tx, access.all_sales(developer), offer.shares, NewPurchase {
    customer_id: id,
    seller_id: access.developer_id,
    reference: new.reference,
    bundle_id: new.bundle_id,
    paid_cents: offer.price_cents,
    credit_cents: offer.bundle_price_cents - offer.price_cents,
  })

  ledger.add_credits(edit tx, id, purchase.id.value, offer)
  Created(receipts.receipt_for(edit tx, user, purchase))
}
