// Refunding a purchase.
import error
import json { Json }
import server/db { Tx }
import server/http
import server/verbs { Verbs }
import ./access { Seller }
import ./customers
import ./ledger
import ./lines { Repayment }
import ./purchases { Purchase }

pub fn add_routes(edit router: http.Router<Text>) {
  // A large completion's refund needs other sales to wait, and it can be a minute before they will.
  router.with(http.Options { time_limit: 2m }, group => {
    group.change("POST /purchases/:id/refund", refund_purchase)
  })
}

data Unwound is Json {
  refunded_cents: Int,
  refunds: List<Repayment>,
  // Left out for a reseller, as it shows what was bought elsewhere.
  removed_plugin_ids: List<Int>?,
}

fn refund_purchase(seller: Seller, edit tx: Tx, id: Int) -> Unwound {
  // Nothing bounds a history, which can go on growing after the purchase.
  claim ledger.lines_of_customer never called

  sales = access.sales(seller)
  purchase = error.found(tx.find<Purchase>(sales, id))
  if purchase.refunded_at is not none {
    fail error.conflict("that purchase is already refunded", code: "already_refunded")
  }

  removed_plugin_ids: List<Int>? = if access.is_developer(seller.caller) {
    customer = customers.find(edit tx, seller.caller, purchase.customer_id)
    lines.lost_with(customer.lines_covering(edit tx), id).keys().sorted()
  } else {
    none
  }

  tx.must_change("update {sales} set refunded_at = now() where id = {id}")
  if purchase.credit_cents > 0 { ledger.return_credits(edit tx, id) }

  // That may have freed cents which an earlier refund held back.
  refunds = ledger.settle(edit tx, ledger.lines_paying_for(edit tx, id))
  Unwound { refunded_cents: lines.total_of(refunds), refunds, removed_plugin_ids }
}
