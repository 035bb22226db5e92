// Amounts of money, and how a price is shared among the titles that it pays for.
import decimal

// Up to a million dollars.
pub type Cents = Int where 0 <= it <= 100_000_000

// Splits `total` in proportion to `weights`, or evenly if they're all zero. Odd cents go to the
// shares that rounding cut the most, and then to the earliest.
pub fn split(total: Cents, weights: [Cents]) -> List<Cents> {
  require not weights.is_empty()
  claim result.size == weights.size
  claim result.sum() == total

  // Each share is less than a cent from its exact proportion.
  claim if weights.sum() > 0 {
    every i in 0..weights.size {
      (result[i] * weights.sum() - total * weights[i]).abs() < weights.sum()
    }
  }

  is_even = weights.all(weight => weight == 0)
  parts = weights.map(weight => if is_even { 1 } else { Int(weight) })
  shares = decimal.split_by_weights(total, parts) else panic("some weight is positive")
  shares.map(share => Cents(share))
}
