// Lemmas for the claims on `quote`.
part of pricing

// Each credit is from just one title, so taking it off that title's part counts it at most once.
proof fn unpaid_covers_the_price(parts: [Share], credits: [Credit]) {
  claim if are_distinct(parts) {
    parts.sum(part => unpaid(part, credits))
      >= parts.sum(part => part.cents) - credits.sum(credit => credit.cents)
  }

  if are_distinct(parts) { credit_is_counted_once(parts, credits) }
}

proof fn credit_is_counted_once(parts: [Share], credits: [Credit]) {
  require are_distinct(parts)
  claim parts.sum(part => credit_from(part.plugin_id, credits))
    <= credits.sum(credit => credit.cents)
  decreases parts.size

  if parts.last() is some(last) {
    rest = parts[..parts.size - 1]
    others = credits.filter(credit => credit.plugin_id != last.plugin_id)
    credit_is_counted_once(rest, others)
    prove every part in rest {
      credit_from(part.plugin_id, others) == credit_from(part.plugin_id, credits)
    }
  }
}
