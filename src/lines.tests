// Returns what's due on a line whose share is $100.
fn due(
  status: Status,
  is_purchase_refunded: Bool,
  credited_cents: Cents,
  refunded_cents: Cents,
) -> Int {
  line = Line {
    id: 1,
    purchase_id: 1,
    customer_id: 1,
    is_purchase_refunded,
    plugin_id: 1,
    status,
    share_cents: 10_000,
    credited_cents,
    refunded_cents,
  }

  line.refund_due()
}

test due {
  :released, false, 0, 0         => 0
  :promised, false, 3_000, 0     => 0
  :released, true, 0, 0          => 10_000
  :released, true, 3_000, 0      => 7_000
  :released, true, 3_000, 7_000  => 0
  :released, true, 0, 7_000      => 3_000
  :canceled, false, 3_000, 0     => 10_000
  :canceled, true, 3_000, 7_000  => 3_000
  :canceled, true, 3_000, 10_000 => 0
}
