// What's been paid for titles that are still to come.
part of ledger

// A title that's still to come, with the lines that wait for it and the money that's held for it.
pub data Promise is Json, Row { plugin_id: Int, name: Text, lines: Int, paid_cents: Int }

// `lines.canceling_refunds_what_is_undelivered` says why this is the sum to show.
pub fn promises(_: Developer) -> sql.Rows<Promise> {
  """
    select plugin.id as plugin_id, plugin.name,
      count(sold.id) filter (where not sold.is_purchase_refunded) as lines,
      coalesce(sum(sold.share_cents - sold.refunded_cents), 0)::bigint as paid_cents
    from {access.plugins()} left join {lines_with_totals()} sold on sold.plugin_id = plugin.id
    where plugin.status = 'promised'
    group by plugin.id, plugin.name
    """
}
