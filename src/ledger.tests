fn quoted(line_id: Int, cents: Cents, carried_cents: Cents) -> pricing.Credit {
  value_left_cents = cents - carried_cents
  pricing.Credit {
    line_id,
    purchase_id: 1,
    plugin_id: line_id,
    value_left_cents,
    cents,
    carried_cents,
  }
}

test "a line gives from its holders in turn and then its free cents, and no credit is empty" {
  held = [
    Holding { id: 11, line_id: 1, held_cents: 5 },
    Holding { id: 12, line_id: 3, held_cents: 6 },
    Holding { id: 13, line_id: 1, held_cents: 4 },
    Holding { id: 14, line_id: 3, held_cents: 1 },
  ]
  added = divide_credits(9, [quoted(1, 12, 9), quoted(2, 0, 0), quoted(3, 2, 2)], held)
  expect added == [
    new_credit(9, 1, 5, 11),
    new_credit(9, 1, 4, 13),
    new_credit(9, 1, 3, none),
    new_credit(9, 3, 2, 12),
  ]
}
