// The refunds that are owed. Whoever made a sale pays its refunds, and then says so here.
import error
import json { Json }
import server/db { Page, Tx }
import server/http
import server/owned
import server/verbs { Verbs }
import ./access { Seller, User }
import ./addresses { Email }
import ./ledger { Refund }
import ./lookups
import ./money { Cents }

pub fn add_routes(edit router: http.Router<Text>) {
  router.read("GET /refunds", list_refunds)
  router.change("POST /refunds/:id/paid", mark_paid)
}

// A refund as one caller is shown it. Refund itself isn't Json, so no route can send it whole.
data RefundView {
  id: Int,
  purchase_id: Int,
  customer_id: Int??,  // Left out for a reseller.
  seller_id: Int,
  plugin_id: Int,
  cents: Cents,
  created_at: Moment,
  paid_at: Moment?,
}

RefundView is Json { writes_null = true }

fn view_of(refund: Refund, user: User) -> RefundView {
  RefundView {
    id: refund.id,
    purchase_id: refund.purchase_id,
    customer_id: if access.may_see_customer_ids(user) { some(refund.customer_id) } else { none },
    seller_id: refund.seller_id,
    plugin_id: refund.plugin_id,
    cents: refund.cents,
    created_at: refund.created_at,
    paid_at: refund.paid_at,
  }
}

pub proof fn view_hides_the_customer(reseller: User, refund: Refund, customer_id: Int) {
  require reseller.role == access.reseller_rank
  claim view_of(refund, reseller) == view_of(Refund { ..refund, customer_id }, reseller)
}

data Filter is http.Query {
  is_paid: Bool? = none,
  purchase_id: Int? = none,
  customer_email: Email? = none,
}

fn list_refunds(user: User, filter: Filter, paging: owned.Wanted<100>) -> Page<RefundView> {
  var rows = ledger.refunds_of(access.visible_purchases(user))
  if filter.purchase_id is some(id) { rows = rows.where("purchase_id = {id}") }
  if filter.is_paid is some(is_paid) {
    rows = rows.where(if is_paid { "paid_at is not null" } else { "paid_at is null" })
  }

  page: Page<Refund> = lookups.page_by_customer(user, filter.customer_email, rows, paging.page())
  Page { items: page.items.map(refund => view_of(refund, user)), next: page.next }
}

fn mark_paid(seller: Seller, edit tx: Tx, id: Int) -> RefundView {
  refund = error.found(tx.find<Refund>(ledger.refunds_of(access.sales(seller).read_only()), id))
  if refund.paid_at is not none {
    fail error.conflict("that refund is already paid", code: "already_paid")
  }

  view_of(ledger.mark_paid(edit tx, refund), seller.caller)
}
