import random
import ../tests/fractions { exactly }

fn after(values: [F64], returns: [F64], discount: Discount) -> Accuracy {
  accuracy_of(extremes_of(values, returns), discount, 1, 0.0)
}

test "the extremes are over every state" {
  expect extremes_of([1.0, -4.0, 2.0], [3.0, -1.0, -3.5]) == Extremes {
    least_change: -5.5,
    greatest_change: 3.0,
    largest_value: 4.0,
    largest_return: 3.5,
  }
}

test "the bound is the width of the interval, and the correction leads to its middle" {
  accuracy = after([0.0, 0.0], [1.0, 3.0], 0.75)
  expect 6.0 < accuracy.bound < 6.0 + 1e-12
  expect accuracy.correction == 6.0
}

test "when every state changes alike, only rounding is left in the bound" {
  expect 0.0 < after([1.0, 2.0], [6.0, 7.0], 0.5).bound < 1e-13
}

test "the noise grows with the number of transitions" {
  extremes = extremes_of([1.0], [1.0])
  expect accuracy_of(extremes, 0.0, 1_000_000, 0.0).noise > 1_000_000.0 * F64.epsilon()
}

test "nothing is promised after an overflow" {
  expect after([0.0, 0.0], [1.0, each(F64.nan(), F64.infinity(), 1e308)], 0.9).bound
    == F64.infinity()

  // Here it's only the estimate that overflows.
  expect after([0.0], [1e306], 0.999).bound == F64.infinity()
}

test "the bound is never narrower than the interval, in exact fractions" (seed: u32) {
  var rng = random.new(seed)
  discount = [rng.float(), 1.0 - rng.float().ldexp(-40) - F64.epsilon()][rng.below(2)]
  value = rng.float().ldexp(rng.below(2000) - 1070)

  // The changes may be far apart, or so close that the bound is all noise.
  distance = value * rng.float() * [0.0, 1e-15, 1.0][rng.below(3)]
  extremes = extremes_of([value, 0.0], [value * 2.0, value - distance])
  shortfall = value * rng.float() * each(0.0, 1e-15, 1.0)
  accuracy = accuracy_of(extremes, discount, 1, shortfall)
  range = exactly(extremes.greatest_change).minus(exactly(extremes.least_change))
  width =
    exactly(discount).times(range).plus(exactly(2.0 * accuracy.noise)).plus(exactly(shortfall))
  expect not width.over(exactly(1.0).minus(exactly(discount))).is_above(exactly(accuracy.bound))
}
