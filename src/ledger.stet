// The only module that reaches every customer's lines, credits and refunds, so a handler first
// finds the purchase or the customer through access.stet. Each job has a part in ledger/, and this
// file has what they share.
part ledger/credits, ledger/history, ledger/lines, ledger/refunds, ledger/undelivered

import json { Json }
import sql { Row }
import server/db { Tx }
import server/row
import ./access { Credits, Developer, Lines, Purchases }
import ./lines { Line, Repayment }
import ./money { Cents }
import ./pricing { Source }
import ./titles

// The credits that hold cents now, however often those have been carried. A credit's purchase is
// looked up, and not joined. Until Postgres has statistics for these tables, it can plan that join
// to read every purchase for each line.
fn holdings() -> sql.Rows<Credits> {
  access.all_credits().read_only().where("""
    credit.held_cents > 0 and (
      select refunded_at from {access.all_purchases()} holder where holder.id = credit.purchase_id
    ) is null
    """)
}

// Each line, with how much of its share is credited and how much has been refunded.
fn lines_with_totals() -> sql.Rows<Line> {
  """
    select line.id, line.purchase_id, purchase.customer_id, line.plugin_id, plugin.status,
      line.share_cents, purchase.refunded_at is not null as is_purchase_refunded,
      (select coalesce(sum(cents), 0) from {access.all_refunds()} where line_id = line.id)::bigint
        as refunded_cents,
      (select coalesce(sum(held_cents), 0) from {holdings()} where line_id = line.id)::bigint
        as credited_cents
    from {access.all_lines()}
    join {access.all_purchases()} on purchase.id = line.purchase_id
    join {access.plugins()} on plugin.id = line.plugin_id
    """
}

// The customer's completions that a bundle of these plugins is an upgrade of, if they took credit.
fn upgraded_by(edit tx: Tx, customer_id: Int, plugin_ids: [Int]) -> List<Int> {
  tx.all<Int>("""
    select id from {access.all_purchases()}
    where customer_id = {customer_id} and refunded_at is null and credit_cents > 0 and (
      select count(*) from {access.all_lines()}
      where purchase_id = purchase.id and plugin_id <> all({plugin_ids})
        and (select status from {access.plugins()} where id = line.plugin_id) <> 'canceled') = 0
    """)
}

// One checkout can add thousands of credits to a small table, and Postgres takes a while to notice.
// Meanwhile it may scan them all for each line, or compile even a sale's query. This turns both off
// until the transaction ends.
//
// A pub function begins with this if it reads or writes the credits of one purchase or customer, as
// `lines_with_totals` does for each line. The others touch no credit, or go through every sale of a
// title, for which a scan may be the best plan.
fn steady_plans(edit tx: Tx) {
  _ = tx.one<Text>(
    "select set_config('enable_seqscan', 'off', true) || set_config('jit', 'off', true)"
  )
}
