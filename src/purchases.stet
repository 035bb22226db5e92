// The developer's store and the resellers report their sales, once they've taken the money.
import error
import format
import json { Json }
import sql { Row }
import server/db { Page, Tx }
import server/http { Created }
import server/owned
import server/row
import server/row_ids { Id }
import server/verbs { Verbs }
import ./access { Purchases, Seller, User }
import ./accounts
import ./addresses { Email }
import ./ledger
import ./lines { Line, State }
import ./lookups
import ./money { Cents }
import ./plugins { PluginIds }
import ./titles { Share }

pub fn add_routes(edit router: http.Router<Text>) {
  router.change("POST /purchases", report_sale)
  router.read("GET /purchases", list_purchases)
  router.query("GET /purchases/:id", show_purchase)
}

// The seller's own order number. It keeps a sale that's reported twice from counting twice.
pub type Reference = Text
  where not it.is_blank() and it.char_count() <= 200, "must be 1 to 200 characters"

pub data Purchase is Row {
  id: Id<Purchases>,
  customer_id: Int,
  seller_id: Int,
  reference: Text,
  bundle_id: Int?,  // Set if it completed a bundle.
  paid_cents: Cents,
  credit_cents: Cents,
  sold_at: Moment,
  refunded_at: Moment?,
}

// A purchase as one caller is shown it. Purchase itself isn't Json, so no route can send it whole.
pub data PurchaseView {
  id: Id<Purchases>,
  customer_id: Int??,  // Left out for a reseller.
  seller_id: Int,
  reference: Text,
  bundle_id: Int?,
  paid_cents: Cents,
  credit_cents: Cents,
  sold_at: Moment,
  refunded_at: Moment?,
}

pub PurchaseView is Json { writes_null = true }

fn Purchase.view_for(self, user: User) -> PurchaseView {
  PurchaseView {
    id: @id,
    customer_id: if access.may_see_customer_ids(user) { some(@customer_id) } else { none },
    seller_id: @seller_id,
    reference: @reference,
    bundle_id: @bundle_id,
    paid_cents: @paid_cents,
    credit_cents: @credit_cents,
    sold_at: @sold_at,
    refunded_at: @refunded_at,
  }
}

pub proof fn view_hides_the_customer(reseller: User, purchase: Purchase, customer_id: Int) {
  require reseller.role == access.reseller_rank
  claim purchase.view_for(reseller) == Purchase { ..purchase, customer_id }.view_for(reseller)
}

pub data LineView is Json {
  id: Int,
  plugin_id: Int,
  state: State,
  share_cents: Cents,
  credited_cents: Cents,
  refunded_cents: Cents,
  value_left_cents: Cents,
}

fn view_of(line: Line) -> LineView {
  LineView {
    id: line.id,
    plugin_id: line.plugin_id,
    state: line.state(),
    share_cents: line.share_cents,
    credited_cents: line.credited_cents,
    refunded_cents: line.refunded_cents,
    value_left_cents: line.value_left(),
  }
}

pub data Receipt is Json {
  purchase: format.Flat<PurchaseView>,
  lines: List<LineView>,
  credits: List<ledger.UsedCredit>,
}

pub fn receipt_for(edit tx: Tx, user: User, purchase: Purchase) -> Receipt {
  Receipt {
    purchase: format.Flat(purchase.view_for(user)),
    lines: ledger.lines_of_purchase(edit tx, purchase.id.value).map(line => view_of(line)),
    credits: if purchase.credit_cents > 0 {
      ledger.credits_toward(edit tx, purchase.id.value)
    } else {
      []
    },
  }
}

pub data NewPurchase {
  customer_id: Int,
  seller_id: Int,
  reference: Reference,
  bundle_id: Int? = none,
  paid_cents: Cents,
  credit_cents: Cents = 0,
}

pub fn find_by_reference(edit tx: Tx, seller: User, reference: Reference) -> Purchase? {
  tx.one<Purchase>("""
    select * from {access.visible_purchases(seller)}
    where reference = {reference} and seller_id = {access.account_id(seller)}
    """)
}

// Whether it was sold with just these titles, in any order.
pub fn Purchase.is_for(self, edit tx: Tx, plugin_ids: PluginIds) -> Bool {
  ledger.plugins_of_purchase(edit tx, @id.value) == Set.of(plugin_ids)
}

// A store drops a sale that's already recorded, so only a true repeat may be told that.
pub fn used_reference(is_repeat: Bool) -> error.Error {
  if is_repeat {
    return error.conflict("that sale is already recorded", code: "reference_taken")
  }

  error.conflict(
    "this sale wasn't recorded, since a different one has that reference",
    code: "reference_mismatch",
  )
}

// If another sale is being reported under this reference, this waits for it. Once that's recorded,
// the transaction is run again, and finds it.
fn lock_reference(edit tx: Tx, seller: Seller, reference: Reference) {
  tx.execute("""
    insert into {access.reference_locks(seller)} (seller_id, reference)
    values ({access.account_id(seller.caller)}, {reference})
    on conflict (seller_id, reference) do nothing
    """)
}

// A quote reads all of a customer's lines. Each seller has its own count, or a reseller
// could fill what's left to learn how much was bought elsewhere, and to stop anyone else's sales.
const max_lines_per_customer = 10_000

// Adds a purchase, with a line for each share. The caller has found its reference unused. If it's
// been used since, `on conflict` has the transaction run again.
pub fn record(
  edit tx: Tx,
  sales: sql.Writable<Purchases, sql.Everyone>,
  shares: [Share],
  new: NewPurchase,
) -> Purchase {
  purchase = row.required(tx.execute_one<Purchase>("""
    insert into {sales} (customer_id, seller_id, reference, bundle_id, paid_cents, credit_cents)
    values ({new.customer_id}, {new.seller_id}, {new.reference}, {new.bundle_id}, {new.paid_cents},
      {new.credit_cents})
    on conflict (reference, seller_id) do nothing returning *
    """))
  if ledger.count_lines(edit tx, new.customer_id, new.seller_id) + shares.size
      > max_lines_per_customer {
    fail error.conflict("that customer has too many lines from this seller", code: "too_many_lines")
  }

  ledger.add_lines(edit tx, purchase.id.value, shares)
  purchase
}

data NewSale is Json {
  customer_email: Email,
  reference: Reference,
  plugin_ids: PluginIds,
  paid_cents: Cents,
}

fn NewSale.repeats(self, edit tx: Tx, seller: Seller, earlier: Purchase) -> Bool {
  earlier.bundle_id is none
    and earlier.paid_cents == @paid_cents
    and earlier.is_for(edit tx, @plugin_ids)
    and accounts.has_address(edit tx, seller, earlier.customer_id, @customer_email)
}

// The sale has already happened, so it's recorded at whatever was paid, even if the customer has
// some of its plugins. If one has been canceled since, its share is refunded at once.
fn report_sale(seller: Seller, edit tx: Tx, new: NewSale) -> Created<Receipt> {
  // Otherwise the time of a refusal would show whether the address had an account.
  claim before accounts.find_or_add_customer(_, _, _) {
    lock_reference(reference: new.reference) called
      and find_by_reference(reference: new.reference) returned none
  }

  if new.plugin_ids.is_empty() { fail error.bad_request("a sale needs a plugin") }

  shares = titles.share_out(new.paid_cents, plugins.find_titles(edit tx, new.plugin_ids))

  lock_reference(edit tx, seller, new.reference)
  if find_by_reference(edit tx, seller.caller, new.reference) is some(earlier) {
    fail used_reference(new.repeats(edit tx, seller, earlier))
  }

  customer_id = accounts.find_or_add_customer(edit tx, seller, new.customer_email)
  purchase = record(edit tx, access.sales(seller), shares, NewPurchase {
    customer_id,
    seller_id: access.account_id(seller.caller),
    reference: new.reference,
    paid_cents: new.paid_cents,
  })

  _ = ledger.settle(edit tx, ledger.lines_of_purchase(edit tx, purchase.id.value))
  Created(receipt_for(edit tx, seller.caller, purchase))
}

data Filter is http.Query {
  customer_id: Int? = none,
  customer_email: Email? = none,
  reference: Reference? = none,
}

fn list_purchases(user: User, filter: Filter, paging: owned.Wanted<100>) -> Page<PurchaseView> {
  var rows = access.visible_purchases(user)
  if filter.customer_id is some(id) {
    // Trying each id in turn would find it.
    if not access.may_see_customer_ids(user) { fail error.forbidden() }
    rows = rows.where("customer_id = {id}")
  }

  if filter.reference is some(reference) { rows = rows.where("reference = {reference}") }
  page: Page<Purchase> = lookups.page_by_customer(user, filter.customer_email, rows, paging.page())
  Page { items: page.items.map(purchase => purchase.view_for(user)), next: page.next }
}

fn show_purchase(user: User, edit tx: Tx, id: Int) -> Receipt {
  receipt_for(edit tx, user, error.found(tx.find<Purchase>(access.visible_purchases(user), id)))
}
