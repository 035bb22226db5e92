// The refunds that lines are due, and whether each has been paid.
part of ledger

data NewRefund is Row { line_id: Int, cents: Cents }

// Records whatever refund has become due on each of these lines. Every refund is made here.
pub fn settle(edit tx: Tx, affected: [Line]) -> List<Repayment> {
  due = lines.repayments(affected)
  _ = tx.insert_all(
    access.all_refunds(),
    due.map(each => NewRefund { line_id: each.line_id, cents: each.cents }),
  )
  due
}

pub data Refund is Row {
  id: Int,
  purchase_id: Int,
  customer_id: Int,
  seller_id: Int,
  plugin_id: Int,
  cents: Cents,
  created_at: Moment,
  paid_at: Moment?,
}

pub fn refunds_of(purchases: sql.Rows<Purchases>) -> sql.Rows<Refund> {
  """
    select refund.id, line.purchase_id, purchase.customer_id, purchase.seller_id, line.plugin_id,
      refund.cents, refund.created_at, refund.paid_at
    from {access.all_refunds()}
    join {access.all_lines()} on line.id = refund.line_id
    join {purchases} on purchase.id = line.purchase_id
    """
}

pub fn mark_paid(edit tx: Tx, refund: Refund) -> Refund {
  paid_at = row.required(
    tx.execute_one<Moment>(
      "update {access.all_refunds()} set paid_at = now() where id = {refund.id} returning now()"
    )
  )
  Refund { ..refund, paid_at }
}
