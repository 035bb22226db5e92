// The refunds that are owed. Whoever made a sale pays its refunds, and then says so here.
import error
import server/db { Page, Tx }
import server/http
import server/owned
import server/verbs { Verbs }
import ./access { Seller, User }
import ./ledger { Refund }

pub fn add_routes(edit router: http.Router<Text>) {
  router.read("GET /refunds", list_refunds)
  router.change("POST /refunds/:id/paid", mark_paid)
}

data Filter is http.Query { is_paid: Bool? = none, purchase_id: Int? = none }

fn list_refunds(user: User, filter: Filter, paging: owned.Wanted<100>) -> Page<Refund> {
  var rows = ledger.refunds_of(access.visible_purchases(user))
  if filter.purchase_id is some(id) { rows = rows.where("purchase_id = {id}") }
  if filter.is_paid is some(is_paid) {
    rows = rows.where(if is_paid { "paid_at is not null" } else { "paid_at is null" })
  }

  db.page<Refund>(rows, "id", paging.page())
}

fn mark_paid(seller: Seller, edit tx: Tx, id: Int) -> Refund {
  refund = error.found(tx.find<Refund>(ledger.refunds_of(access.sales(seller).read_only()), id))
  if refund.paid_at is not none {
    fail error.conflict("that refund is already paid", code: "already_paid")
  }

  ledger.mark_paid(edit tx, refund)
}
