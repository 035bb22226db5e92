// Amounts of money, and how a price is shared among the titles that it pays for.
import decimal

// Up to a million dollars.
pub type Cents = Int where 0 <= it <= 100_000_000

// Whether `cents` is less than a cent from `total * weight / whole`.
pub spec fn is_in_proportion(cents: Int, total: Int, weight: Int, whole: Int) -> Bool {
  (cents * whole - total * weight).abs() < whole
}

// Splits `total` in proportion to `weights`, or evenly if they're all zero. Odd cents go to the
// shares that rounding cut the most, and then to the earliest.
pub fn split(total: Cents, weights: [Cents]) -> List<Cents> {
  require not weights.is_empty()
  claim result.size == weights.size
  claim result.sum() == total

  claim if weights.sum() > 0 {
    every i in 0..weights.size {
      is_in_proportion(result[i], total, weights[i], weights.sum())
    }
  }

  claim if weights.sum() == 0 {
    every i in 0..weights.size { is_in_proportion(result[i], total, 1, weights.size) }
  }

  is_even = weights.all(weight => weight == 0)
  parts = weights.map(weight => if is_even { 1 } else { Int(weight) })
  shares = decimal.split_by_weights(total, parts) else panic("some weight is positive")
  shares.map(share => Cents(share))
}
