// Medians and other quantiles.

// The value that `percent` of the way through the sorted values falls on, or between two of them.
pub fn quantile(values: [F64], percent: Int) -> F64? {
  require 0 <= percent <= 100

  if values.is_empty() { return none }
  sorted = values.sorted_by(value => value.ordered_bits())
  position = (sorted.size - 1) * percent
  (below, above) = (sorted[position / 100], sorted[position.ceil_div(100)])
  below + (above - below) * F64(position % 100) / 100.0
}

pub fn median(values: [F64]) -> F64? { quantile(values, 50) }

// Each value comes with its weight. This is the least that has half of the weight at or below it.
pub fn weighted_median(values: [(F64, F64)]) -> F64? {
  var remaining = values.sum(((_, weight)) => weight) / 2.0
  for (value, weight) in values.sorted_by(((it, _)) => it.ordered_bits()) {
    remaining -= weight
    if remaining <= 0.0 { return value }
  }

  none
}

// Divides, and rounds a half away from zero.
pub fn divide_rounded(amount: Int, by: Int) -> Int {
  require by > 0
  claim (result * by - amount).abs() * 2 <= by

  rounded = (amount.abs() * 2 + by) / (by * 2)
  if amount < 0 { -rounded } else { rounded }
}

expect median([]) is none and median([9.0, -1.0, 4.0]) == 4.0 and median([7.0, 1.0]) == 4.0
expect quantile([30.0, 10.0, 20.0], 100) == 30.0 and quantile([30.0, 10.0, 20.0], 25) == 15.0
expect weighted_median([(9.0, 1.0), (1.0, 1.0), (4.0, 1.0)]) == 4.0 and weighted_median([]) is none
expect weighted_median([(9.0, 1.0), (1.0, 0.4), (4.0, 0.4)]) == 9.0
expect divide_rounded(5, 2) == 3 and divide_rounded(-5, 2) == -3 and divide_rounded(4, 3) == 1
