// The price to complete a bundle, worked out on plain values.
part proofs/pricing

import json { Json }
import sql { Row }
import ./lines { Line }
import ./money { Cents }
import ./titles { Share, Title }

// One of a customer's lines, as one bundle sees it.
pub data Source is Row {
  line: Line,
  // How much of it is held by completions that the bundle is an upgrade of.
  carriable_cents: Cents,
} where carriable_cents <= line.credited_cents

// An earlier line that counts toward a bundle, and how much of its value the bundle takes.
pub data Credit is Json {
  line_id: Int,
  purchase_id: Int,
  plugin_id: Int,
  value_left_cents: Cents,  // Its free cents, before this credit.
  cents: Cents,
  carried_cents: Cents,  // How many of those come from earlier completions.
}

pub data Quote is Json {
  bundle_price_cents: Cents,
  credits: List<Credit>,
  price_cents: Cents,
  shares: List<Share>,  // How `price_cents` would be assigned to the bundle's titles.
  missing_plugin_ids: List<Int>,
  missing_list_price_cents: Int,  // What those cost singly.
}

pub fn Quote.plugin_ids(self) -> List<Int> { @shares.map(share => share.plugin_id) }

// A line counts if it's for one of the bundle's titles, and still stands or has cents to carry.
spec fn counts(source: Source, bundle: [Title]) -> Bool {
  (not source.line.is_purchase_refunded or source.carriable_cents > 0)
    and source.line.status != :canceled
    and any title in bundle { title.id == source.line.plugin_id }
}

spec fn is_missing(title: Title, sources: [Source]) -> Bool {
  not (any source in sources { lines.covers(source.line, title.id) })
}

spec fn free(line: Line) -> Int {
  if line.is_purchase_refunded { 0 } else { line.share_cents - line.credited_cents }
}

spec fn usable(source: Source) -> Int { source.carriable_cents + free(source.line) }

// Whether the credit names this line, and says what it had left.
spec fn is_from(credit: Credit, line: Line) -> Bool {
  credit.line_id == line.id
    and credit.purchase_id == line.purchase_id
    and credit.plugin_id == line.plugin_id
    and credit.value_left_cents == free(line)
}

spec fn credit_from(plugin_id: Int, credits: [Credit]) -> Int {
  credits.filter(credit => credit.plugin_id == plugin_id).sum(credit => credit.cents)
}

// What's left to pay of a title's part of the bundle's price, after the credit from that title.
spec fn unpaid(part: Share, credits: [Credit]) -> Int {
  max(part.cents - credit_from(part.plugin_id, credits), 0)
}

spec fn are_distinct(parts: [Share]) -> Bool {
  every i in 0..parts.size {
    every j in 0..i { parts[i].plugin_id != parts[j].plugin_id }
  }
}

// Returns none if the customer has every title. `sources` are their lines, oldest first. A checkout
// passes just those that show what they have and the first that have cents to give, so its quote
// may not list a line that gives nothing.
pub fn quote(bundle_price: Cents, bundle: [Title], sources: [Source]) -> Quote? {
  spec counted = sources.filter(source => counts(source, bundle))
  spec value = counted.sum(source => usable(source))
  spec lacking = bundle.filter(title => is_missing(title, sources))

  claim (result is none) == every title in bundle {
    any source in sources { lines.covers(source.line, title.id) }
  }

  claim if result is some(offer) {
    offer.missing_plugin_ids == lacking.map(title => title.id)
      and offer.missing_list_price_cents == lacking.sum(title => title.price_cents)
  }

  claim if result is some(offer) {
    offer.bundle_price_cents == bundle_price
      and offer.price_cents == max(bundle_price - value, 0)
      and offer.price_cents + offer.credits.sum(credit => credit.cents) == bundle_price
  }

  // Each line is drawn on once. A cent that's been credited before is only taken from a completion
  // that this upgrades, and a refunded purchase gives no others.
  claim if result is some(offer) {
    offer.credits.size == counted.size and every i in 0..counted.size {
      (credit, line) = (offer.credits[i], counted[i].line)
      newly_held = credit.cents - credit.carried_cents
      is_from(credit, line)
        and credit.carried_cents <= counted[i].carriable_cents
        and newly_held >= 0
        and line.credited_cents + newly_held <= line.share_cents
        and (newly_held == 0 or not line.is_purchase_refunded)
    }
  }

  // A line is only drawn on for what the older ones can't pay, and its carried cents go first.
  claim if result is some(offer) {
    every i in 0..counted.size {
      needed = max(bundle_price - counted[..i].sum(source => usable(source)), 0)
      offer.credits[i].cents == min(usable(counted[i]), needed)
        and offer.credits[i].carried_cents == min(counted[i].carriable_cents, needed)
    }
  }

  claim if result is some(offer) {
    offer.shares.sum(share => share.cents) == offer.price_cents
      and offer.shares.size == bundle.size
      and every i in 0..bundle.size { offer.shares[i].plugin_id == bundle[i].id }
  }

  // The payment is shared by what's left to pay for each title.
  claim if result is some(offer) {
    parts = titles.share_out(bundle_price, bundle)
    whole = parts.sum(part => unpaid(part, offer.credits))
    whole == 0 or every i in 0..bundle.size {
      weight = unpaid(parts[i], offer.credits)
      money.is_in_proportion(offer.shares[i].cents, offer.price_cents, weight, whole)
    }
  }

  // No title's share is more than its part of the price, less this quote's credit from it. One
  // whose value is held by a bundle that this doesn't upgrade is charged for again.
  claim if result is some(offer) {
    parts = titles.share_out(bundle_price, bundle)
    not are_distinct(parts)
      or every i in 0..bundle.size { offer.shares[i].cents <= unpaid(parts[i], offer.credits) }
  }

  owned = lines.owned_plugins(sources.map(source => source.line))
  missing = bundle.filter(title => not owned.has(title.id))
  prove missing == lacking
  if missing.is_empty() { return none }
  prove is_missing(missing[0], sources) and bundle.has(missing[0])

  counting = sources.filter(source => {
    line = source.line
    (line.is_active() or (source.carriable_cents > 0 and line.status is not :canceled))
      and bundle.any(title => title.id == line.plugin_id)
  })

  prove counting == counted
  (credits, price_cents) = draw_credit(bundle_price, counting)
  proof unpaid_covers_the_price(titles.share_out(bundle_price, bundle), credits)

  Quote {
    bundle_price_cents: bundle_price,
    shares: titles.share_out(price_cents, less_credit(bundle_price, bundle, credits)),
    credits,
    price_cents,
    missing_plugin_ids: missing.map(title => title.id),
    missing_list_price_cents: missing.sum(title => Int(title.price_cents)),
  }
}

// Whether the line's refunds are what's due. The database sees to that.
spec fn is_settled(line: Line) -> Bool {
  line.refunded_cents
    == if line.status == :canceled {
      line.share_cents
    } else if line.is_purchase_refunded {
      line.share_cents - line.credited_cents
    } else {
      0
    }
}

// A bundle with every plugin that a customer has is an upgrade of all their completions, so it has
// the title of each held cent, and can carry it. Then nothing that they've paid is lost.
pub proof fn buying_in_steps_costs_no_more(price: Cents, bundle: [Title], history: [Source]) {
  require every source in history { is_settled(source.line) }
  require every source in history {
    line = source.line
    if lines.covers(line, line.plugin_id)
        or (line.credited_cents > 0 and line.status != :canceled) {
      source.carriable_cents == line.credited_cents
        and any title in bundle { title.id == line.plugin_id }
    }
  }

  claim if quote(price, bundle, history) is some(offer) {
    kept = history.sum(source => source.line.share_cents - source.line.refunded_cents)
    offer.price_cents == max(price - kept, 0)
  }
}

// Takes value from each line in turn, until the price is met. Also returns what's left to pay.
fn draw_credit(price: Cents, counting: [Source]) -> (List<Credit>, Cents) {
  proved require every source in counting { source.line.status != :canceled }
  claim result.1 == max(price - counting.sum(source => usable(source)), 0)
  claim result.1 + result.0.sum(credit => credit.cents) == price
  claim result.0.size == counting.size
  claim every i in 0..counting.size {
    needed = max(price - counting[..i].sum(source => usable(source)), 0)
    is_from(result.0[i], counting[i].line)
      and result.0[i].cents == min(usable(counting[i]), needed)
      and result.0[i].carried_cents == min(counting[i].carriable_cents, needed)
  }

  var credits = List<Credit>(), unpaid = price
  for source in counting {
    line = source.line
    cents = min(source.carriable_cents + line.value_left(), unpaid)
    unpaid -= cents
    credits.push(Credit {
      line_id: line.id,
      purchase_id: line.purchase_id,
      plugin_id: line.plugin_id,
      value_left_cents: line.value_left(),
      cents,
      carried_cents: min(source.carriable_cents, cents),
    })
  }

  (credits, unpaid)
}

// Returns how many of a line's `carried` cents each of its holdings gives, taking them in turn.
pub fn draw_held(carried: Cents, held: [Cents]) -> List<Cents> {
  claim result.sum() == min(carried, held.sum())
  claim result.size == held.size
  claim every i in 0..held.size { result[i] == min(held[i], max(carried - held[..i].sum(), 0)) }

  var given = List<Cents>(), needed = carried
  for holding in held {
    cents = min(holding, needed)
    needed -= cents
    given.push(cents)
  }

  given
}

// Prices each title at its part of the bundle's price, less the credit from that same title. The
// new payment is shared by these prices, so that a title whose credit covers its part gets none of
// it, and isn't refunded twice if it's canceled.
fn less_credit(bundle_price: Cents, bundle: [Title], credits: [Credit]) -> List<Title> {
  require not bundle.is_empty()
  claim result.size == bundle.size
  claim every i in 0..bundle.size { result[i].id == bundle[i].id }
  claim every i in 0..bundle.size {
    result[i].price_cents == unpaid(titles.share_out(bundle_price, bundle)[i], credits)
  }

  parts = titles.share_out(bundle_price, bundle)
  List.filled_by(bundle.size, i => {
    title = bundle[i]
    credited =
      credits.filter(credit => credit.plugin_id == title.id).sum(credit => Int(credit.cents))
    Title { ..title, price_cents: max(parts[i].cents - credited, 0) }
  })
}
