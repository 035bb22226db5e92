// Refunding a purchase, and keeping track of which refunds have been paid.
import error
import json { Json }
import server/db { Page, Tx }
import server/http
import server/owned
import server/verbs { Verbs }
import ./access { Seller, User }
import ./addresses { Email }
import ./customers
import ./ledger { Refund }
import ./lines { Repayment }
import ./lookups
import ./money { Cents }
import ./purchases { Purchase }

pub fn add_routes(edit router: http.Router<Text>) {
  // A large completion's refund needs other sales to wait, and it can be a minute before they will.
  router.with(http.Options { time_limit: 2m }, group => {
    group.change("POST /purchases/:id/refund", refund_purchase)
  })

  router.read("GET /refunds", list_refunds)
  router.change("POST /refunds/:id/paid", mark_paid)
}

// ## Refunding a purchase

data Unwound is Json {
  refunded_cents: Int,
  refunds: List<Repayment>,
  // Left out for a reseller, as it shows what was bought elsewhere.
  removed_plugin_ids: List<Int>?,
}

fn refund_purchase(seller: Seller, edit tx: Tx, id: Int) -> Unwound {
  // Nothing bounds a history, which can go on growing after the purchase.
  claim ledger.sources_toward never called

  sales = access.sales(seller)
  purchase = error.found(tx.find<Purchase>(sales, id))
  if purchase.refunded_at is not none {
    fail error.conflict("that purchase is already refunded", code: "already_refunded")
  }

  removed_plugin_ids: List<Int>? = if access.is_developer(seller.caller) {
    customer = customers.find(edit tx, seller.caller, purchase.customer_id)
    lines.lost_with(customer.lines_covering(edit tx), id).keys().sorted()
  } else {
    none
  }

  tx.must_change("update {sales} set refunded_at = now() where id = {id}")
  if purchase.credit_cents > 0 { ledger.return_credits(edit tx, id) }

  // That may have freed cents which an earlier refund held back.
  refunds = ledger.settle(edit tx, ledger.lines_paying_for(edit tx, id))
  Unwound { refunded_cents: lines.total_of(refunds), refunds, removed_plugin_ids }
}

// ## Paying refunds
// Whoever made a sale pays its refunds, and then says so here.

// A refund as one caller is shown it. Refund itself isn't Json, so no route can send it whole.
data RefundView {
  id: Int,
  purchase_id: Int,
  customer_id: Int??,  // Left out for a reseller.
  seller_id: Int,
  plugin_id: Int,
  cents: Cents,
  created_at: Moment,
  paid_at: Moment?,
}

RefundView is Json { writes_null = true }

fn view_of(refund: Refund, user: User) -> RefundView {
  RefundView {
    id: refund.id,
    purchase_id: refund.purchase_id,
    customer_id: if access.may_see_customer_ids(user) { some(refund.customer_id) } else { none },
    seller_id: refund.seller_id,
    plugin_id: refund.plugin_id,
    cents: refund.cents,
    created_at: refund.created_at,
    paid_at: refund.paid_at,
  }
}

pub proof fn view_hides_the_customer(reseller: User, refund: Refund, customer_id: Int) {
  require reseller.role == access.reseller_rank
  claim view_of(refund, reseller) == view_of(Refund { ..refund, customer_id }, reseller)
}

data Filter is http.Query {
  is_paid: Bool? = none,
  purchase_id: Int? = none,
  customer_email: Email? = none,
}

fn list_refunds(user: User, filter: Filter, paging: owned.Wanted<100>) -> Page<RefundView> {
  var rows = ledger.refunds_of(access.visible_purchases(user))
  if filter.purchase_id is some(id) { rows = rows.where("purchase_id = {id}") }
  if filter.is_paid is some(is_paid) {
    rows = rows.where(if is_paid { "paid_at is not null" } else { "paid_at is null" })
  }

  page: Page<Refund> = lookups.page_by_customer(user, filter.customer_email, rows, paging.page())
  Page { items: page.items.map(refund => view_of(refund, user)), next: page.next }
}

fn mark_paid(seller: Seller, edit tx: Tx, id: Int) -> RefundView {
  refund = error.found(tx.find<Refund>(ledger.refunds_of(access.sales(seller).read_only()), id))
  if refund.paid_at is not none {
    fail error.conflict("that refund is already paid", code: "already_paid")
  }

  view_of(ledger.mark_paid(edit tx, refund), seller.caller)
}
