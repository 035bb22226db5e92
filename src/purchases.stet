// The developer's store and the resellers report their sales, once they've taken the money.
import error
import format
import json { Json }
import sql { Row }
import server/db { Page, Tx }
import server/http { Created }
import server/owned
import server/row_ids { Id }
import server/verbs { Verbs }
import ./access { Purchases, Seller, User }
import ./accounts { Email }
import ./ledger
import ./lines { Line, State }
import ./money { Cents }
import ./plugins { PluginIds }
import ./titles

pub fn add_routes(edit router: http.Router<Text>) {
  router.change("POST /purchases", report_sale)
  router.read("GET /purchases", list_purchases)
  router.query("GET /purchases/:id", show_purchase)
}

// The seller's own order number. It keeps a sale that's reported twice from counting twice.
pub type Reference = Text
  where not it.is_blank() and it.char_count() <= 200, "must be 1 to 200 characters"

pub data Purchase is Row {
  id: Id<Purchases>,
  customer_id: Int,
  seller_id: Int,
  reference: Text,
  paid_cents: Cents,
  sold_at: Moment,
  refunded_at: Moment?,
}

pub Purchase is Json { writes_null = true }

data LineView is Json {
  id: Int,
  plugin_id: Int,
  state: State,
  share_cents: Cents,
  refunded_cents: Cents,
}

fn view_of(line: Line) -> LineView {
  LineView {
    id: line.id,
    plugin_id: line.plugin_id,
    state: line.state(),
    share_cents: line.share_cents,
    refunded_cents: line.refunded_cents,
  }
}

pub data Receipt is Json { purchase: format.Flat<Purchase>, lines: List<LineView> }

pub fn receipt_for(edit tx: Tx, purchase: Purchase) -> Receipt {
  Receipt {
    purchase: format.Flat(purchase),
    lines: ledger.lines_of_purchase(edit tx, purchase.id.value).map(line => view_of(line)),
  }
}

data NewSale is Json {
  customer_email: Email,
  reference: Reference,
  plugin_ids: PluginIds,
  paid_cents: Cents,
}

// The sale has already happened, so it's recorded at whatever was paid, even if the customer has
// some of its plugins. If one has been canceled since, its share is refunded at once.
fn report_sale(seller: Seller, edit tx: Tx, new: NewSale) -> Created<Receipt> {
  if new.plugin_ids.is_empty() { fail error.bad_request("a sale needs a plugin") }

  sold = plugins.find_titles(edit tx, new.plugin_ids)
  customer_id = accounts.find_or_add_customer(edit tx, seller, new.customer_email)
  purchase = tx.execute_one<Purchase>("""
    insert into {access.sales(seller)} (customer_id, seller_id, reference, paid_cents)
    values ({customer_id}, {access.account_id(seller.caller)}, {new.reference}, {new.paid_cents})
    on conflict (seller_id, reference) do nothing returning *
    """)
    else fail error.conflict("that sale is already recorded", code: "reference_taken")
  ledger.add_lines(edit tx, purchase.id.value, titles.share_out(new.paid_cents, sold))
  _ = ledger.settle(edit tx, ledger.lines_of_purchase(edit tx, purchase.id.value))
  Created(receipt_for(edit tx, purchase))
}

data Filter is http.Query { customer_id: Int? = none, reference: Reference? = none }

fn list_purchases(user: User, filter: Filter, paging: owned.Wanted<100>) -> Page<Purchase> {
  var rows = access.visible_purchases(user)
  if filter.customer_id is some(id) { rows = rows.where("customer_id = {id}") }
  if filter.reference is some(reference) { rows = rows.where("reference = {reference}") }
  db.page<Purchase>(rows, "id", paging.page())
}

fn show_purchase(user: User, edit tx: Tx, id: Int) -> Receipt {
  receipt_for(edit tx, error.found(tx.find<Purchase>(access.visible_purchases(user), id)))
}
