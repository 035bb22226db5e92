// Reading the lines of a purchase or a title, and adding new ones.
part of ledger

pub fn lines_of_purchase(edit tx: Tx, purchase_id: Int) -> List<Line> {
  steady_plans(edit tx)
  tx.all<Line>("select * from {lines_with_totals()} where purchase_id = {purchase_id} order by id")
}

pub fn plugins_of_purchase(edit tx: Tx, purchase_id: Int) -> List<Int> {
  tx.all<Int>("select plugin_id from {access.all_lines()} where purchase_id = {purchase_id}")
}

// The purchase's own lines, and those that it took credit from.
pub fn lines_paying_for(edit tx: Tx, purchase_id: Int) -> List<Line> {
  steady_plans(edit tx)
  tx.all<Line>("""
    select * from {lines_with_totals()}
    where id in (
      select id from {access.all_lines()} where purchase_id = {purchase_id}
      union select line_id from {access.all_credits()} where purchase_id = {purchase_id})
    order by id
    """)
}

pub const batch_size = 50_000

// A title can have more lines than fit in a request's memory, so this returns just the next batch.
pub fn lines_of_plugin(edit tx: Tx, _: Developer, plugin_id: Int, after_id: Int) -> List<Line> {
  tx.all<Line>("""
    select * from {lines_with_totals()} where plugin_id = {plugin_id} and id > {after_id}
    order by id limit {batch_size}
    """)
}

// The customer's id is in a subquery, or Postgres would plan by how much they've bought from other
// sellers, which the time of a refusal would show.
pub fn count_lines(edit tx: Tx, customer_id: Int, seller_id: Int) -> Int {
  row.required(tx.one<Int>("""
    select count(*) from {access.all_lines()}
    join {access.all_purchases()} on purchase.id = line.purchase_id
    where purchase.customer_id = (select {customer_id}) and purchase.seller_id = {seller_id}
    """))
}

data NewLine is Row { purchase_id: Int, plugin_id: Int, share_cents: Cents }

pub fn add_lines(edit tx: Tx, purchase_id: Int, shares: [titles.Share]) {
  _ = tx.insert_all(
    access.all_lines(),
    shares.map(share => {
      NewLine { purchase_id, plugin_id: share.plugin_id, share_cents: share.cents }
    }),
  )
}
