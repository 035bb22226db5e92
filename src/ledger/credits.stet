// Taking credit for a completion, and giving it back. A credit's row always says what a completion
// took, and where from. database.stet has its columns.
part of ledger

data NewCredit is Row {
  purchase_id: Int,
  line_id: Int,
  cents: Cents,
  held_cents: Cents,
  source_id: Int?,
  returns_to: Int?,
}

fn new_credit(purchase_id: Int, line_id: Int, cents: Cents, source_id: Int?) -> NewCredit {
  NewCredit { purchase_id, line_id, cents, held_cents: cents, source_id, returns_to: source_id }
}

data Holding is Row { id: Int, line_id: Int, held_cents: Cents }

// Moves the cents that a quote counted to the customer's new completion.
pub fn add_credits(edit tx: Tx, customer_id: Int, purchase_id: Int, offer: pricing.Quote) {
  steady_plans(edit tx)
  held = holdings_to_carry(edit tx, customer_id, offer)
  added = divide_credits(purchase_id, offer.credits, held)
  _ = tx.insert_all(access.all_credits(), added)
  recount_held(edit tx, added.filter_map(credit => credit.source_id))
}

// The credits that hold a quote's carried cents now, with the oldest completion's first.
fn holdings_to_carry(edit tx: Tx, customer_id: Int, offer: pricing.Quote) -> List<Holding> {
  upgraded_ids = upgraded_by(edit tx, customer_id, offer.plugin_ids())
  line_ids = offer.credits.filter(credit => credit.carried_cents > 0).map(credit => credit.line_id)
  tx.all<Holding>("""
    select id, line_id, held_cents from {access.all_credits()}
    where line_id = any({line_ids}) and held_cents > 0 and purchase_id = any({upgraded_ids})
    order by purchase_id, id
    """)
}

// Returns a credit for each place that the quoted cents come from: a line's holdings in turn, and
// then its free cents. That's also the order that they'll be carried on in.
fn divide_credits(purchase_id: Int, quoted: [pricing.Credit], held: [Holding]) -> List<NewCredit> {
  held_by_line = held.group_by(holding => holding.line_id)
  var added = List<NewCredit>()
  for credit in quoted {
    if held_by_line.get(credit.line_id) is some(givers) {
      amounts = pricing.draw_held(credit.carried_cents, givers.map(giver => giver.held_cents))
      for i, cents in amounts {
        added.push(new_credit(purchase_id, credit.line_id, cents, givers[i].id))
      }
    }

    added.push(new_credit(purchase_id, credit.line_id, credit.cents - credit.carried_cents, none))
  }

  added.retain(credit => credit.cents > 0)
  added
}

// Has each of these unrefunded credits hold all of its cents that no later one does.
fn recount_held(edit tx: Tx, credit_ids: [Int]) {
  _ = tx.execute("""
    update {access.all_credits()} set held_cents = cents - (
      select coalesce(sum(cents), 0) from {access.all_credits()} later where returns_to = credit.id)
    where id = any({credit_ids})
    """)
}

// Each cent that a refunded completion holds goes back to the last unrefunded one that held it, or
// else to its line. Those that it has passed on stay where they are, and will go back past it.
pub fn return_credits(edit tx: Tx, purchase_id: Int) {
  steady_plans(edit tx)
  earlier_ids = tx.all<Int>("""
    select distinct returns_to from {access.all_credits()}
    where purchase_id = {purchase_id} and returns_to is not null
    """)
  _ = tx.execute("""
    update {access.all_credits()}
    set returns_to = (select returns_to from {access.all_credits()} own where id = credit.returns_to)
    where returns_to = any(array(
      select id from {access.all_credits()} own where purchase_id = {purchase_id}))
    """)
  _ = tx.execute("""
    update {access.all_credits()} set returns_to = null
    where purchase_id = {purchase_id} and returns_to is not null
    """)
  recount_held(edit tx, earlier_ids)
}

// The ids are those of the earlier line.
pub data UsedCredit is Json, Row {
  line_id: Int,
  purchase_id: Int,
  plugin_id: Int,
  cents: Cents,
  carried_cents: Cents,    // How many of those came from earlier completions.
  passed_on_cents: Cents,  // How many went on to later ones, which still hold them.
}

// It has one entry for each line. `onward` is the purchase's credits, and all that were carried
// from them. The `offset` has each step looked up by its index, and not joined.
pub fn credits_toward(edit tx: Tx, purchase_id: Int) -> List<UsedCredit> {
  steady_plans(edit tx)
  tx.all<UsedCredit>("""
    with recursive onward (id, line_id, cents, carried_cents, passed_on_cents) as (
      select id, line_id, cents, case when source_id is null then 0 else cents end, 0::bigint
      from {access.all_credits()} where purchase_id = {purchase_id}
      union all
      select later.id, onward.line_id, 0, 0,
        coalesce((select held_cents from {holdings()} where id = later.id), 0)
      from onward, lateral (
        select id from {access.all_credits()} where source_id = onward.id offset 0) later)
    select used.*, earlier.*
    from (
      select line_id, sum(cents)::bigint as cents, sum(carried_cents)::bigint as carried_cents,
        sum(passed_on_cents)::bigint as passed_on_cents
      from onward group by line_id) used,
      lateral (
        select purchase_id, plugin_id from {access.all_lines()} where id = used.line_id limit 1) earlier
    order by line_id
    """)
}
