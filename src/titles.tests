fn priced(prices: [Cents]) -> List<Title> {
  List.filled_by(prices.size, id => Title { id, price_cents: prices[id], status: :promised })
}

test price_without {
  1, 12_000, priced([10_000, 5_000]) => 8_000
  0, 4_000, priced([5_000])          => 0
  0, 100, priced([1, 1, 1])          => 66
  2, 100, priced([1, 1, 1])          => 67
  1, 900, priced([7, 0])             => 900
  1, 901, priced([0, 0])             => 451
}
