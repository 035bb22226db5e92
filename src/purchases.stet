// The purchases that have been recorded, and the routes that list and show them.
import error
import sql { Row }
import server/db { Page, Tx }
import server/http
import server/owned
import server/row_ids { Id }
import server/verbs { Verbs }
import ./access { Purchases, User }
import ./addresses { Email }
import ./ledger
import ./lookups
import ./money { Cents }
import ./receipts { PurchaseView, Receipt }
import ./references { Reference }

pub fn add_routes(edit router: http.Router<Text>) {
  router.read("GET /purchases", list_purchases)
  router.query("GET /purchases/:id", show_purchase)
}

pub data Purchase is Row {
  id: Id<Purchases>,
  customer_id: Int,
  seller_id: Int,
  reference: Text,
  bundle_id: Int?,  // Set if it completed a bundle.
  paid_cents: Cents,
  credit_cents: Cents,
  sold_at: Moment,
  refunded_at: Moment?,
}

// The titles that it was sold with, including any that have since been canceled.
pub fn Purchase.plugin_ids(self, edit tx: Tx) -> List<Int> {
  ledger.plugins_of_purchase(edit tx, @id.value)
}

data Filter is http.Query {
  customer_id: Int? = none,
  customer_email: Email? = none,
  reference: Reference? = none,
}

fn list_purchases(user: User, filter: Filter, paging: owned.Wanted<100>) -> Page<PurchaseView> {
  var rows = access.visible_purchases(user)
  if filter.customer_id is some(id) {
    // Trying each id in turn would find it.
    if not access.may_see_customer_ids(user) { fail error.forbidden() }
    rows = rows.where("customer_id = {id}")
  }

  if filter.reference is some(reference) { rows = rows.where("reference = {reference}") }
  page: Page<Purchase> = lookups.page_by_customer(user, filter.customer_email, rows, paging.page())
  Page { items: page.items.map(purchase => receipts.view_of(purchase, user)), next: page.next }
}

fn show_purchase(user: User, edit tx: Tx, id: Int) -> Receipt {
  purchase = error.found(tx.find<Purchase>(access.visible_purchases(user), id))
  receipts.receipt_for(edit tx, user, purchase)
}
