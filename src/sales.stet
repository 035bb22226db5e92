// Recording a purchase. The developer's store and the resellers report their sales here, once
// they've taken the money.
import error
import json { Json }
import sql
import server/db { Tx }
import server/http { Created }
import server/row
import server/verbs { Verbs }
import ./access { Purchases, Seller }
import ./accounts
import ./addresses { Email }
import ./ledger
import ./money { Cents }
import ./plugins { PluginIds }
import ./purchases { Purchase }
import ./receipts { Receipt }
import ./references { Reference }
import ./titles { Share }

pub fn add_routes(edit router: http.Router<Text>) { router.change("POST /purchases", report_sale) }

// ## What a reported sale and a checkout share

// This isn't part of `PluginIds`, since a bundle may have none.
pub fn require_a_plugin(plugin_ids: [Int]) {
  if plugin_ids.is_empty() { fail error.bad_request("a sale needs a plugin") }
}

pub data NewPurchase {
  customer_id: Int,
  seller_id: Int,
  reference: Reference,
  bundle_id: Int? = none,
  paid_cents: Cents,
  credit_cents: Cents = 0,
}

// A quote reads all of a customer's lines. Each seller has its own count, or a reseller
// could fill what's left to learn how much was bought elsewhere, and to stop anyone else's sales.
const max_lines_per_customer = 10_000

// Adds a purchase, with a line for each share. The caller has found its reference unused. If it's
// been used since, `on conflict` has the transaction run again.
pub fn record(
  edit tx: Tx,
  sales: sql.Writable<Purchases, sql.Everyone>,
  shares: [Share],
  new: NewPurchase,
) -> Purchase {
  purchase = row.required(tx.execute_one<Purchase>("""
    insert into {sales} (customer_id, seller_id, reference, bundle_id, paid_cents, credit_cents)
    values ({new.customer_id}, {new.seller_id}, {new.reference}, {new.bundle_id}, {new.paid_cents},
      {new.credit_cents})
    on conflict (reference, seller_id) do nothing returning *
    """))
  if ledger.count_lines(edit tx, new.customer_id, new.seller_id) + shares.size
      > max_lines_per_customer {
    fail error.conflict("that customer has too many lines from this seller", code: "too_many_lines")
  }

  ledger.add_lines(edit tx, purchase.id.value, shares)
  purchase
}

// ## Reported sales

data NewSale is Json {
  customer_email: Email,
  reference: Reference,
  plugin_ids: PluginIds,
  paid_cents: Cents,
}

fn NewSale.repeats(self, edit tx: Tx, seller: Seller, earlier: Purchase) -> Bool {
  earlier.bundle_id is none
    and earlier.paid_cents == @paid_cents
    and titles.are_same(earlier.plugin_ids(edit tx), @plugin_ids)
    and accounts.has_address(edit tx, seller, earlier.customer_id, @customer_email)
}

// The sale has already happened, so it's recorded at whatever was paid, even if the customer has
// some of its plugins. If one has been canceled since, its share is refunded at once.
fn report_sale(seller: Seller, edit tx: Tx, new: NewSale) -> Created<Receipt> {
  // Otherwise the time of a refusal would show whether the address had an account.
  claim before accounts.find_or_add_customer(_, _, _) {
    references.lock(reference: new.reference) called
      and references.find_purchase(reference: new.reference) returned none
  }

  require_a_plugin(new.plugin_ids)
  shares = titles.share_out(new.paid_cents, plugins.find_titles(edit tx, new.plugin_ids))

  references.lock(edit tx, seller, new.reference)
  if references.find_purchase(edit tx, seller.caller, new.reference) is some(earlier) {
    fail references.already_used(new.repeats(edit tx, seller, earlier))
  }

  customer_id = accounts.find_or_add_customer(edit tx, seller, new.customer_email)
  purchase = record(edit tx, access.sales(seller), shares, NewPurchase {
    customer_id,
    seller_id: access.account_id(seller.caller),
    reference: new.reference,
    paid_cents: new.paid_cents,
  })

  _ = ledger.settle(edit tx, ledger.lines_of_purchase(edit tx, purchase.id.value))
  Created(receipts.receipt_for(edit tx, seller.caller, purchase))
}
