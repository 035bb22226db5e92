// Reads and writes the lines of purchases, their credits and their refunds. It reaches every
// customer's, so a handler first finds the purchase or the customer through access.stet.
import json { Json }
import sql { Row }
import server/db { Tx }
import server/row
import ./access { Credits, Developer, Lines, Purchases }
import ./lines { Line, Repayment }
import ./money { Cents }
import ./pricing { Source }
import ./titles

// ## Lines

// The credits that hold cents now, however often those have been carried. A credit's purchase is
// looked up, and not joined. Until Postgres has statistics for these tables, it can plan that join
// to read every purchase for each line.
fn holdings() -> sql.Rows<Credits> {
  access.all_credits().read_only().where("""
    credit.held_cents > 0 and (
      select refunded_at from {access.all_purchases()} holder where holder.id = credit.purchase_id
    ) is null
    """)
}

// Each line, with how much of its share is credited and how much has been refunded.
fn lines_with_totals() -> sql.Rows<Line> {
  """
    select line.id, line.purchase_id, purchase.customer_id, line.plugin_id, plugin.status,
      line.share_cents, purchase.refunded_at is not null as is_purchase_refunded,
      (select coalesce(sum(cents), 0) from {access.all_refunds()} where line_id = line.id)::bigint
        as refunded_cents,
      (select coalesce(sum(held_cents), 0) from {holdings()} where line_id = line.id)::bigint
        as credited_cents
    from {access.all_lines()}
    join {access.all_purchases()} on purchase.id = line.purchase_id
    join {access.plugins()} on plugin.id = line.plugin_id
    """
}

// One checkout can add thousands of credits to a small table, and Postgres takes a while to notice.
// Meanwhile it may scan them all for each line, or compile even a sale's query. This turns both off
// until the transaction ends.
//
// A pub function begins with this if it reads or writes the credits of one purchase or customer, as
// `lines_with_totals` does for each line. The others touch no credit, or go through every sale of a
// title, for which a scan may be the best plan.
fn steady_plans(edit tx: Tx) {
  _ = tx.one<Text>(
    "select set_config('enable_seqscan', 'off', true) || set_config('jit', 'off', true)"
  )
}

pub fn lines_of_purchase(edit tx: Tx, purchase_id: Int) -> List<Line> {
  steady_plans(edit tx)
  tx.all<Line>("select * from {lines_with_totals()} where purchase_id = {purchase_id} order by id")
}

pub fn plugins_of_purchase(edit tx: Tx, purchase_id: Int) -> Set<Int> {
  Set.of(
    tx.all<Int>("select plugin_id from {access.all_lines()} where purchase_id = {purchase_id}")
  )
}

// The purchase's own lines, and those that it took credit from.
pub fn lines_paying_for(edit tx: Tx, purchase_id: Int) -> List<Line> {
  steady_plans(edit tx)
  tx.all<Line>("""
    select * from {lines_with_totals()}
    where id in (
      select id from {access.all_lines()} where purchase_id = {purchase_id}
      union select line_id from {access.all_credits()} where purchase_id = {purchase_id})
    order by id
    """)
}

// The customer's completions that a bundle of these plugins is an upgrade of, if they took credit.
fn upgraded_by(edit tx: Tx, customer_id: Int, plugin_ids: [Int]) -> List<Int> {
  tx.all<Int>("""
    select id from {access.all_purchases()}
    where customer_id = {customer_id} and refunded_at is null and credit_cents > 0 and (
      select count(*) from {access.all_lines()}
      where purchase_id = purchase.id and plugin_id <> all({plugin_ids})
        and (select status from {access.plugins()} where id = line.plugin_id) <> 'canceled') = 0
    """)
}

// The holders are a `filter`, so that Postgres can't plan to read all of their credits for each
// line.
fn lines_as_sources(upgraded_ids: [Int]) -> sql.Rows<Source> {
  """
    select *, (
      select coalesce(sum(held_cents) filter (where purchase_id = any({upgraded_ids})), 0)
      from {access.all_credits()} where line_id = whole.id and held_cents > 0)::bigint
      as carriable_cents
    from {lines_with_totals()} whole
    """
}

// All of a customer's lines, oldest first, as a bundle of these plugins sees them.
pub fn sources_toward(edit tx: Tx, customer_id: Int, plugin_ids: [Int]) -> List<Source> {
  steady_plans(edit tx)
  sources = lines_as_sources(upgraded_by(edit tx, customer_id, plugin_ids))
  tx.all<Source>("select * from {sources} where customer_id = {customer_id} order by id")
}

fn unrefunded_lines(customer_id: Int) -> sql.Rows<Lines> {
  access.all_lines().read_only().where("""
    line.purchase_id in (
      select purchase.id from {access.all_purchases()}
      where purchase.customer_id = {customer_id} and purchase.refunded_at is null)
    """)
}

// The oldest and the newest unrefunded line for each of a customer's plugins. Those show what they
// have, and whether more than one purchase covers it, however long their history is.
pub fn lines_covering(edit tx: Tx, customer_id: Int) -> List<Line> {
  steady_plans(edit tx)
  tx.all<Line>("""
    select * from {lines_with_totals()}
    where id = any(array(
      select unnest(array[min(id), max(id)]) from {unrefunded_lines(customer_id)}
      group by plugin_id))
    order by id
    """)
}

// The first `most` lines that have cents to give toward a bundle of these plugins, along with
// `lines_covering`, oldest first. A quote that takes credit from no more than `most` comes to the
// same amounts from these as from the whole history.
pub fn first_sources_toward(
  edit tx: Tx,
  customer_id: Int,
  plugin_ids: [Int],
  most: Int,
) -> List<Source> {
  steady_plans(edit tx)
  upgraded_ids = upgraded_by(edit tx, customer_id, plugin_ids)
  sources = lines_as_sources(upgraded_ids)

  // The ids are sorted first, so that no line's credits are added up once there are enough.
  var found = tx.all<Source>("""
    select whole.*
    from (
      select id from {unrefunded_lines(customer_id)}
      where plugin_id = any({plugin_ids}) and share_cents > 0
      union select line_id from {access.all_credits()}
      where purchase_id = any({upgraded_ids}) and held_cents > 0
      order by id) oldest,
      lateral (select * from {sources} where id = oldest.id limit 1) whole
    where whole.status <> 'canceled'
      and (whole.carriable_cents > 0 or whole.credited_cents < whole.share_cents)
    order by oldest.id limit {most}
    """)
  covering_ids = lines_covering(edit tx, customer_id).map(line => line.id)
  found.append(tx.all<Source>("select * from {sources} where id = any({covering_ids})"))
  found.sort_by(source => source.line.id)
  found.dedup_by(source => source.line.id)
  found
}

pub const batch_size = 50_000

// A title can have more lines than fit in a request's memory, so this returns just the next batch.
pub fn lines_of_plugin(edit tx: Tx, _: Developer, plugin_id: Int, after_id: Int) -> List<Line> {
  tx.all<Line>("""
    select * from {lines_with_totals()} where plugin_id = {plugin_id} and id > {after_id}
    order by id limit {batch_size}
    """)
}

// The customer's id is in a subquery, or Postgres would plan by how much they've bought from other
// sellers, which the time of a refusal would show.
pub fn count_lines(edit tx: Tx, customer_id: Int, seller_id: Int) -> Int {
  row.required(tx.one<Int>("""
    select count(*) from {access.all_lines()}
    join {access.all_purchases()} on purchase.id = line.purchase_id
    where purchase.customer_id = (select {customer_id}) and purchase.seller_id = {seller_id}
    """))
}

data NewLine is Row { purchase_id: Int, plugin_id: Int, share_cents: Cents }

pub fn add_lines(edit tx: Tx, purchase_id: Int, shares: [titles.Share]) {
  _ = tx.insert_all(
    access.all_lines(),
    shares.map(share => {
      NewLine { purchase_id, plugin_id: share.plugin_id, share_cents: share.cents }
    }),
  )
}

// A title that's still to come, with the lines that wait for it and the money that's held for it.
pub data Promise is Json, Row { plugin_id: Int, name: Text, lines: Int, paid_cents: Int }

// `lines.canceling_refunds_what_is_undelivered` says why this is the sum to show.
pub fn promises(_: Developer) -> sql.Rows<Promise> {
  """
    select plugin.id as plugin_id, plugin.name,
      count(sold.id) filter (where not sold.is_purchase_refunded) as lines,
      coalesce(sum(sold.share_cents - sold.refunded_cents), 0)::bigint as paid_cents
    from {access.plugins()} left join {lines_with_totals()} sold on sold.plugin_id = plugin.id
    where plugin.status = 'promised'
    group by plugin.id, plugin.name
    """
}

// ## Credits
// A credit's row always says what a completion took, and where from. database.stet has its columns.

data NewCredit is Row {
  purchase_id: Int,
  line_id: Int,
  cents: Cents,
  held_cents: Cents,
  source_id: Int?,
  returns_to: Int?,
}

fn new_credit(purchase_id: Int, line_id: Int, cents: Cents, source_id: Int?) -> NewCredit {
  NewCredit { purchase_id, line_id, cents, held_cents: cents, source_id, returns_to: source_id }
}

data Holding is Row { id: Int, line_id: Int, held_cents: Cents }

// Moves the cents that a quote counted to the customer's new completion. Each line's credits are
// added in the order that it gave them, which is the order that they'll be carried on in.
pub fn add_credits(edit tx: Tx, customer_id: Int, purchase_id: Int, offer: pricing.Quote) {
  steady_plans(edit tx)
  used = offer.credits.filter(credit => credit.cents > 0)
  upgraded_ids = upgraded_by(edit tx, customer_id, offer.shares.map(share => share.plugin_id))
  carried_from = used.filter(credit => credit.carried_cents > 0).map(credit => credit.line_id)
  held_by_line = tx.all<Holding>("""
    select id, line_id, held_cents from {access.all_credits()}
    where line_id = any({carried_from}) and held_cents > 0 and purchase_id = any({upgraded_ids})
    order by purchase_id, id
    """)
    .group_by(holding => holding.line_id)

  var added = List<NewCredit>()
  for credit in used {
    if held_by_line.get(credit.line_id) is some(held) {
      for i, cents in pricing.draw_held(credit.carried_cents, held.map(each => each.held_cents)) {
        added.push(new_credit(purchase_id, credit.line_id, cents, held[i].id))
      }
    }

    added.push(new_credit(purchase_id, credit.line_id, credit.cents - credit.carried_cents, none))
  }

  added.retain(credit => credit.cents > 0)
  _ = tx.insert_all(access.all_credits(), added)
  recount_held(edit tx, added.filter_map(credit => credit.source_id))
}

// Has each of these unrefunded credits hold all of its cents that no later one does.
fn recount_held(edit tx: Tx, credit_ids: [Int]) {
  _ = tx.execute("""
    update {access.all_credits()} set held_cents = cents - (
      select coalesce(sum(cents), 0) from {access.all_credits()} later where returns_to = credit.id)
    where id = any({credit_ids})
    """)
}

// Each cent that a refunded completion holds goes back to the last unrefunded one that held it, or
// else to its line. Those that it has passed on stay where they are, and will go back past it.
pub fn return_credits(edit tx: Tx, purchase_id: Int) {
  steady_plans(edit tx)
  earlier_ids = tx.all<Int>("""
    select distinct returns_to from {access.all_credits()}
    where purchase_id = {purchase_id} and returns_to is not null
    """)
  _ = tx.execute("""
    update {access.all_credits()}
    set returns_to = (select returns_to from {access.all_credits()} own where id = credit.returns_to)
    where returns_to = any(array(
      select id from {access.all_credits()} own where purchase_id = {purchase_id}))
    """)
  _ = tx.execute("""
    update {access.all_credits()} set returns_to = null
    where purchase_id = {purchase_id} and returns_to is not null
    """)
  recount_held(edit tx, earlier_ids)
}

// The ids are those of the earlier line.
pub data UsedCredit is Json, Row {
  line_id: Int,
  purchase_id: Int,
  plugin_id: Int,
  cents: Cents,
  carried_cents: Cents,    // How many of those came from earlier completions.
  passed_on_cents: Cents,  // How many went on to later ones, which still hold them.
}

// It has one entry for each line. `onward` is the purchase's credits, and all that were carried
// from them. The `offset` has each step looked up by its index, and not joined.
pub fn credits_toward(edit tx: Tx, purchase_id: Int) -> List<UsedCredit> {
  steady_plans(edit tx)
  tx.all<UsedCredit>("""
    with recursive onward (id, line_id, cents, carried_cents, passed_on_cents) as (
      select id, line_id, cents, case when source_id is null then 0 else cents end, 0::bigint
      from {access.all_credits()} where purchase_id = {purchase_id}
      union all
      select later.id, onward.line_id, 0, 0,
        coalesce((select held_cents from {holdings()} where id = later.id), 0)
      from onward, lateral (
        select id from {access.all_credits()} where source_id = onward.id offset 0) later)
    select used.*, earlier.*
    from (
      select line_id, sum(cents)::bigint as cents, sum(carried_cents)::bigint as carried_cents,
        sum(passed_on_cents)::bigint as passed_on_cents
      from onward group by line_id) used,
      lateral (
        select purchase_id, plugin_id from {access.all_lines()} where id = used.line_id limit 1) earlier
    order by line_id
    """)
}

// ## Refunds

data NewRefund is Row { line_id: Int, cents: Cents }

// Records whatever refund has become due on each of these lines. Every refund is made here.
pub fn settle(edit tx: Tx, affected: [Line]) -> List<Repayment> {
  due = lines.repayments(affected)
  _ = tx.insert_all(
    access.all_refunds(),
    due.map(each => NewRefund { line_id: each.line_id, cents: each.cents }),
  )
  due
}

pub data Refund is Row {
  id: Int,
  purchase_id: Int,
  customer_id: Int,
  seller_id: Int,
  plugin_id: Int,
  cents: Cents,
  created_at: Moment,
  paid_at: Moment?,
}

pub fn refunds_of(purchases: sql.Rows<Purchases>) -> sql.Rows<Refund> {
  """
    select refund.id, line.purchase_id, purchase.customer_id, purchase.seller_id, line.plugin_id,
      refund.cents, refund.created_at, refund.paid_at
    from {access.all_refunds()}
    join {access.all_lines()} on line.id = refund.line_id
    join {purchases} on purchase.id = line.purchase_id
    """
}

pub fn mark_paid(edit tx: Tx, refund: Refund) -> Refund {
  paid_at = row.required(
    tx.execute_one<Moment>(
      "update {access.all_refunds()} set paid_at = now() where id = {refund.id} returning now()"
    )
  )
  Refund { ..refund, paid_at }
}
