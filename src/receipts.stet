// How a purchase and its lines are shown to a caller.
import format
import json { Json }
import server/db { Tx }
import server/row_ids { Id }
import ./access { Purchases, User }
import ./ledger
import ./lines { Line, State }
import ./money { Cents }
import ./purchases { Purchase }

// A purchase as one caller is shown it. Purchase itself isn't Json, so no route can send it whole.
pub data PurchaseView {
  id: Id<Purchases>,
  customer_id: Int??,  // Left out for a reseller.
  seller_id: Int,
  reference: Text,
  bundle_id: Int?,
  paid_cents: Cents,
  credit_cents: Cents,
  sold_at: Moment,
  refunded_at: Moment?,
}

pub PurchaseView is Json { writes_null = true }

pub fn view_of(purchase: Purchase, user: User) -> PurchaseView {
  PurchaseView {
    id: purchase.id,
    customer_id: if access.may_see_customer_ids(user) { some(purchase.customer_id) } else { none },
    seller_id: purchase.seller_id,
    reference: purchase.reference,
    bundle_id: purchase.bundle_id,
    paid_cents: purchase.paid_cents,
    credit_cents: purchase.credit_cents,
    sold_at: purchase.sold_at,
    refunded_at: purchase.refunded_at,
  }
}

pub proof fn view_hides_the_customer(reseller: User, purchase: Purchase, customer_id: Int) {
  require reseller.role == access.reseller_rank
  claim view_of(purchase, reseller) == view_of(Purchase { ..purchase, customer_id }, reseller)
}

pub data LineView is Json {
  id: Int,
  plugin_id: Int,
  state: State,
  share_cents: Cents,
  credited_cents: Cents,
  refunded_cents: Cents,
  value_left_cents: Cents,
}

fn view_of_line(line: Line) -> LineView {
  LineView {
    id: line.id,
    plugin_id: line.plugin_id,
    state: line.state(),
    share_cents: line.share_cents,
    credited_cents: line.credited_cents,
    refunded_cents: line.refunded_cents,
    value_left_cents: line.value_left(),
  }
}

pub data Receipt is Json {
  purchase: format.Flat<PurchaseView>,
  lines: List<LineView>,
  credits: List<ledger.UsedCredit>,
}

pub fn receipt_for(edit tx: Tx, user: User, purchase: Purchase) -> Receipt {
  Receipt {
    purchase: format.Flat(view_of(purchase, user)),
    lines: ledger.lines_of_purchase(edit tx, purchase.id.value).map(line => view_of_line(line)),
    credits: if purchase.credit_cents > 0 {
      ledger.credits_toward(edit tx, purchase.id.value)
    } else {
      []
    },
  }
}
