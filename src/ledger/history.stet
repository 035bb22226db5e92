// What one customer has, and which of their lines count toward a bundle. package.stet lets only
// customers.stet call these.
part of ledger

// The holders are a `filter`, so that Postgres can't plan to read all of their credits for each
// line.
fn lines_as_sources(upgraded_ids: [Int]) -> sql.Rows<Source> {
  """
    select *, (
      select coalesce(sum(held_cents) filter (where purchase_id = any({upgraded_ids})), 0)
      from {access.all_credits()} where line_id = whole.id and held_cents > 0)::bigint
      as carriable_cents
    from {lines_with_totals()} whole
    """
}

// All of a customer's lines, oldest first, as a bundle of these plugins sees them.
pub fn sources_toward(edit tx: Tx, customer_id: Int, plugin_ids: [Int]) -> List<Source> {
  steady_plans(edit tx)
  sources = lines_as_sources(upgraded_by(edit tx, customer_id, plugin_ids))
  tx.all<Source>("select * from {sources} where customer_id = {customer_id} order by id")
}

fn unrefunded_lines(customer_id: Int) -> sql.Rows<Lines> {
  access.all_lines().read_only().where("""
    line.purchase_id in (
      select purchase.id from {access.all_purchases()}
      where purchase.customer_id = {customer_id} and purchase.refunded_at is null)
    """)
}

// The oldest and the newest unrefunded line for each of a customer's plugins. Those show what they
// have, and whether more than one purchase covers it, however long their history is.
pub fn lines_covering(edit tx: Tx, customer_id: Int) -> List<Line> {
  steady_plans(edit tx)
  tx.all<Line>("""
    select * from {lines_with_totals()}
    where id = any(array(
      select unnest(array[min(id), max(id)]) from {unrefunded_lines(customer_id)}
      group by plugin_id))
    order by id
    """)
}

// The first `most` lines that have cents to give toward a bundle of these plugins, along with
// `lines_covering`, oldest first. A quote that takes credit from no more than `most` comes to the
// same amounts from these as from the whole history.
pub fn first_sources_toward(
  edit tx: Tx,
  customer_id: Int,
  plugin_ids: [Int],
  most: Int,
) -> List<Source> {
  steady_plans(edit tx)
  upgraded_ids = upgraded_by(edit tx, customer_id, plugin_ids)
  sources = lines_as_sources(upgraded_ids)

  // The ids are sorted first, so that no line's credits are added up once there are enough.
  var found = tx.all<Source>("""
    select whole.*
    from (
      select id from {unrefunded_lines(customer_id)}
      where plugin_id = any({plugin_ids}) and share_cents > 0
      union select line_id from {access.all_credits()}
      where purchase_id = any({upgraded_ids}) and held_cents > 0
      order by id) oldest,
      lateral (select * from {sources} where id = oldest.id limit 1) whole
    where whole.status <> 'canceled'
      and (whole.carriable_cents > 0 or whole.credited_cents < whole.share_cents)
    order by oldest.id limit {most}
    """)
  covering_ids = lines_covering(edit tx, customer_id).map(line => line.id)
  found.append(tx.all<Source>("select * from {sources} where id = any({covering_ids})"))
  found.sort_by(source => source.line.id)
  found.dedup_by(source => source.line.id)
  found
}
