const echo = Title { id: 1, price_cents: 10_000, status: :released }
const tape = Title { id: 2, price_cents: 10_000, status: :promised }
const room = Title { id: 3, price_cents: 20_000, status: :released }

fn bought(
  id: Int,
  title: Title,
  share_cents: Cents,
  credited_cents: Cents = 0,
  carriable_cents: Cents = 0,
) -> Source {
  line = Line {
    id,
    purchase_id: id,
    customer_id: 1,
    is_purchase_refunded: false,
    plugin_id: title.id,
    status: title.status,
    share_cents,
    credited_cents,
    refunded_cents: 0,
  }

  Source { line, carriable_cents }
}

fn refunded(source: Source) -> Source {
  refunded_cents = source.line.share_cents - source.line.credited_cents
  Source { ..source, line: Line { ..source.line, is_purchase_refunded: true, refunded_cents } }
}

// Returns the price, the credit from each line that counts, and each title's share.
fn figures(price: Cents, bundle: [Title], history: [Source]) -> (Int, List<Int>, List<Int>) {
  offer = quote(price, bundle, history) else panic("a title is missing")
  (
    offer.price_cents,
    offer.credits.map(credit => Int(credit.cents)),
    offer.shares.map(share => Int(share.cents)),
  )
}

test "a new customer pays the bundle's price" {
  expect figures(30_000, [echo, tape, room], []) == (30_000, [], [7_500, 7_500, 15_000])
}

test "all that was paid for a title is credited, and the rest is for the missing ones" {
  history = [bought(1, echo, 9_000)]
  expect figures(30_000, [echo, tape, room], history) == (21_000, [9_000], [0, 7_000, 14_000])
}

test "a title that was bought cheaply doesn't inflate a promised title's share" {
  expect figures(15_000, [echo, tape], [bought(1, echo, 3_000)])
    == (12_000, [3_000], [4_500, 7_500])
}

test "credit stops at the bundle's price, and comes from the oldest lines" {
  history = [bought(1, room, 9_000), bought(2, echo, 9_000), bought(3, echo, 9_000)]
  expect figures(12_000, [echo, tape, room], history) == (0, [9_000, 3_000, 0], [0, 0, 0])
}

test "only the value that's left on a standing line in the bundle counts" {
  history = [
    bought(1, echo, 10_000, 2_500),
    refunded(bought(2, tape, 5_000)),
    bought(3, room, 20_000),
  ]
  expect figures(15_000, [echo, tape], history) == (7_500, [7_500], [0, 7_500])
}

test "a refunded line counts only for the cents that this bundle can carry" {
  history = [
    refunded(bought(1, echo, 9_000, 5_000)),
    refunded(bought(2, echo, 9_000, 5_000, 3_000)),
  ]
  expect figures(15_000, [echo, tape], history) == (12_000, [3_000], [4_500, 7_500])
}

test "a line's holdings give in turn, and only what's needed" {
  expect draw_held(7, [5, 4, 3]) == [5, 2, 0]
}

test "there's no price if nothing is missing" {
  expect quote(15_000, [echo, tape], [bought(1, echo, 1), bought(2, tape, 1)]) is none
  expect quote(15_000, [], []) is none
}

test "no title's share is more than a new customer's would be" (price: Cents, paid: [Cents; 2]) {
  history = [bought(1, echo, paid[0]), bought(2, tape, paid[1])]
  usual = figures(price, [echo, tape, room], []).2
  for i, share in figures(price, [echo, tape, room], history).2 { expect share <= usual[i] }
}
