// Completing a bundle: buying it with credit from earlier purchases.
import error
import json { Json }
import server/db { Tx }
import server/http { Created }
import server/verbs { Verbs }
import ./access { Developer }
import ./customers
import ./ledger
import ./money { Cents }
import ./plugins { PluginIds }
import ./pricing { Quote }
import ./purchases { Purchase }
import ./quotes
import ./receipts { Receipt }
import ./references { Reference }
import ./sales { NewPurchase }
import ./titles { Share }

pub fn add_routes(edit router: http.Router<Text>) {
  router.change("POST /customers/:id/completions", complete)
}

data NewCompletion {
  bundle_id: Int,
  reference: Reference,
  plugin_ids: PluginIds? = none,  // The titles that were quoted.
  paid_cents: Cents,
}

// A store that sends null has lost its list, and shouldn't have the check skipped unnoticed.
NewCompletion is Json { null_is_none = false }

fn NewCompletion.require_a_plugin(self) {
  if @plugin_ids is some(named) { sales.require_a_plugin(named) }
}

fn NewCompletion.repeats(self, edit tx: Tx, customer_id: Int, earlier: Purchase) -> Bool {
  if @plugin_ids is some(named) and not titles.are_same(earlier.plugin_ids(edit tx), named) {
    return false
  }

  earlier.customer_id == customer_id
    and earlier.bundle_id == some(@bundle_id)
    and earlier.paid_cents == @paid_cents
}

spec fn are_the_titles_of(named: [Int], sold: [Share]) -> Bool {
  every plugin_id: Int {
    named.has(plugin_id) == any share in sold { share.plugin_id == plugin_id }
  }
}

// Refuses a checkout whose quote is out of date.
fn NewCompletion.require_match(self, offer: Quote) {
  claim if succeeds and @plugin_ids is some(named) { are_the_titles_of(named, offer.shares) }

  if @plugin_ids is some(named) and not titles.are_same(offer.plugin_ids(), named) {
    fail error.conflict(
      "those aren't the bundle's titles now, so get a new quote",
      code: "bundle_changed",
    )
  }

  if @paid_cents != offer.price_cents {
    fail error.conflict("that isn't the price now, so get a new quote", code: "price_changed")
  }
}

// The developer's store sends this at checkout. The price is worked out again, in the transaction
// that spends the credit, so two checkouts can't both use one quote's credit.
fn complete(developer: Developer, edit tx: Tx, id: Int, new: NewCompletion) -> Created<Receipt> {
  // A checkout that names its titles buys exactly those, or nothing.
  claim before ledger.add_lines(_, _, sold) {
    if new.plugin_ids is some(named) { are_the_titles_of(named, sold) }
  }

  claim before ledger.add_credits(_, _, _, taken) { quotes.is_within_limit(taken.credits) }

  // Nothing bounds a history, and other sales may be waiting.
  claim ledger.sources_toward never called

  new.require_a_plugin()
  user = http.caller_of_staff(developer)
  customer = customers.find(edit tx, user, id)

  // A repeat would otherwise be told that nothing is missing, as if it had never been sold.
  if references.find_purchase(edit tx, user, new.reference) is some(earlier) {
    fail references.already_used(new.repeats(edit tx, id, earlier))
  }

  offer = quotes.for_checkout(edit tx, customer, new.bundle_id)
  new.require_match(offer)

  purchase = sales.record(edit tx, access.all_sales(developer), offer.shares, NewPurchase {
    customer_id: id,
    seller_id: access.developer_id,
    reference: new.reference,
    bundle_id: new.bundle_id,
    paid_cents: offer.price_cents,
    credit_cents: offer.bundle_price_cents - offer.price_cents,
  })

  ledger.add_credits(edit tx, id, purchase.id.value, offer)
  Created(receipts.receipt_for(edit tx, user, purchase))
}
