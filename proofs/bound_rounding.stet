// What the floats in an Accuracy are worth in exact arithmetic, whenever its bound is finite.
import ../engine/bounds { Accuracy, Discount, Extremes }
import ./float_products { by_epsilon, doubled, halved, multiple, padded }
import ./floats { Scale, precision }
import ./integers { cancel, scaled, size, unscaled }

// A finite bound means that nothing overflowed on the way to it.
pub proof fn nothing_overflowed(
  extremes: Extremes,
  discount: Discount,
  width: Size,
  shortfall: F64,
) {
  spec accuracy = bounds.accuracy_of(extremes, discount, width, shortfall)

  require accuracy.bound.is_finite()

  claim extremes.are_finite()
    and extremes.least_change.is_finite()
    and extremes.greatest_change.is_finite()
  claim accuracy.noise.is_finite() and accuracy.spread.is_finite()
  claim bounds.allowance_of(accuracy.noise, shortfall).is_finite()
  claim accuracy.correction.is_finite()
    and (extremes.largest_return + accuracy.correction.abs()).is_finite()
}

// The noise is nearly twice the roundings that `noise_of` counts, and covers underflow.
pub spec fn is_ample(
  scale: Scale,
  noise: Int,
  largest_return: Int,
  largest_value: Int,
  width: Int,
) -> Bool {
  19 * (5 * largest_return + (width + 8) * largest_value) + 9 * precision() * scale.tiny()
      <= 10 * precision() * noise
    and 0 <= 4 * largest_return <= scale.limit()
    and 0 <= 4 * largest_value <= scale.limit()
}

pub proof fn noise_is_ample(scale: Scale, extremes: Extremes, width: Size) {
  spec noise = bounds.noise_of(extremes, width)

  require scale.is_ieee(), noise.is_finite(), width <= 1 << 48
  require extremes.largest_return >= 0.0, extremes.largest_value >= 0.0

  claim is_ample(
    scale,
    scale.exact(noise),
    scale.exact(extremes.largest_return),
    scale.exact(extremes.largest_value),
    width,
  )

  floats.constants(scale)

  // Neither size is negative in exact terms.
  floats.order(scale, 0.0, extremes.largest_return)
  floats.order(scale, 0.0, extremes.largest_value)

  count = F64(width) + 8.0
  for_returns = 5.0 * extremes.largest_return
  for_values = count * extremes.largest_value
  roundings = for_returns + for_values
  prove identical(noise, roundings * F64.epsilon() + F64.smallest_normal())
  prove roundings.is_finite()
    and for_returns.is_finite()
    and for_values.is_finite()
    and count.is_finite()

  floats.conversion(scale, width)
  floats.sum(scale, F64(width), 8.0)
  multiple(scale, 5.0, 5, extremes.largest_return)
  multiple(scale, count, width + 8, extremes.largest_value)

  // Adding the two, scaling by epsilon and adding the last term each round once.
  floats.sum(scale, for_returns, for_values)
  by_epsilon(scale, roundings)
  floats.sum(scale, roundings * F64.epsilon(), F64.smallest_normal())
}

// A shortfall's share of a bound in one step. The bound counts the allowance twice.
pub spec fn share_of(scale: Scale, noise: F64, shortfall: F64) -> Int {
  2 * (scale.exact(bounds.allowance_of(noise, shortfall)) - scale.exact(noise))
}

// The share is at least the shortfall, and ten roundings of it.
pub spec fn pays_for(scale: Scale, share: Int, shortfall: F64) -> Bool {
  shortfall.is_finite() and 0 <= (precision() + 10) * scale.exact(shortfall) <= precision() * share
}

pub proof fn shortfall_is_paid_for(scale: Scale, noise: F64, shortfall: F64) {
  require scale.is_ieee(), bounds.allowance_of(noise, shortfall).is_finite()
  require shortfall >= 0.0, 10 * scale.exact(noise) >= 9 * scale.tiny()

  claim pays_for(scale, share_of(scale, noise, shortfall), shortfall)

  floats.constants(scale)
  floats.order(scale, 0.0, shortfall)
  if shortfall != 0.0 {
    half = 0.5 * shortfall
    total = noise + half
    prove identical(bounds.allowance_of(noise, shortfall), total * (1.0 + 8.0 * F64.epsilon()))
    prove total.is_finite() and half.is_finite()
    halved(scale, shortfall)
    floats.sum(scale, noise, half)
    padded(scale, total, 1.0 + 8.0 * F64.epsilon(), 16)
  }
}

// A return that can't be a tie is below the best by half the margin, the doubt, and seven roundings
// of those. The first two come to less than half of the size at which a return overflows.
pub proof fn shortfall_is_clear(
  scale: Scale,
  found: F64,
  best: F64,
  least_shortfall: F64,
  doubt: F64,
  margin: F64,
) {
  spec clearance = scale.exact(margin) + 2 * scale.exact(doubt)

  require scale.is_ieee(), best.is_finite(), not best - found < least_shortfall
  require bounds.rules_out_a_tie(least_shortfall, doubt, margin)
  require margin > 0.0, doubt.is_finite(), scale.exact(doubt) >= scale.tiny()

  claim 0 < clearance < scale.limit()
  claim if found.is_finite() {
    2 * precision() * (scale.exact(best) - scale.exact(found)) > (precision() + 7) * clearance
  }

  floats.constants(scale)
  total = margin + 2.0 * doubt
  wide = total * (1.0 + 8.0 * F64.epsilon())
  floats.order(scale, 0.0, doubt)
  prove wide.is_finite() and total.is_finite() and margin.is_finite() and (2.0 * doubt).is_finite()
  floats.order(scale, 0.0, margin)
  doubled(scale, doubt)
  floats.sum(scale, margin, 2.0 * doubt)
  padded(scale, total, 1.0 + 8.0 * F64.epsilon(), 16)
  prove precision() * scale.exact(wide) >= (precision() + 11) * clearance

  // Adding nothing shows that a finite float is under the limit.
  floats.sum(scale, wide, 0.0)
  prove (wide + 0.0).is_finite()
  prove scale.exact(wide) < scale.limit()
  if found.is_finite() {
    shortfall = best - found
    floats.order(scale, 0.0, wide)
    prove 2.0 * shortfall > wide > 0.0
    prove shortfall > 0.0
    floats.difference(scale, best, found)
    if shortfall.is_finite() {
      doubled(scale, shortfall)
      if (2.0 * shortfall).is_finite() { floats.order(scale, 2.0 * shortfall, wide) }
    }
  }
}

// The bound is at least the width of MacQueen's interval, despite its own six roundings.
pub proof fn bound_is_wide_enough(
  scale: Scale,
  extremes: Extremes,
  discount: Discount,
  width: Size,
  shortfall: F64,
) {
  spec accuracy = bounds.accuracy_of(extremes, discount, width, shortfall)
  spec one = scale.one()
  spec rate = scale.exact(discount)
  spec range = scale.exact(extremes.greatest_change) - scale.exact(extremes.least_change)
  spec allowance = bounds.allowance_of(accuracy.noise, shortfall)
  spec exact_allowance = scale.exact(allowance)

  require scale.is_ieee(),
    accuracy.bound.is_finite(),
    range >= 0,
    10 * exact_allowance >= 9 * scale.tiny()

  claim scale.exact(accuracy.bound) * (one - rate) >= rate * range + 2 * exact_allowance * one

  nothing_overflowed(extremes, discount, width, shortfall)
  floats.constants(scale)
  floats.order(scale, discount, 1.0)
  prove 0 <= rate < one

  span = extremes.greatest_change - extremes.least_change
  total = accuracy.spread + 2.0 * allowance
  plain = total / (1.0 - discount)
  prove identical(accuracy.spread, discount * span)
  prove identical(accuracy.bound, plain * (1.0 + 4.0 * F64.epsilon()))
  prove plain.is_finite()
    and total.is_finite()
    and span.is_finite()
    and (2.0 * allowance).is_finite()

  // In each line below, the number of roundings so far is what's taken from `precision()`.
  exact = rate * range + 2 * exact_allowance * one
  mul_nonnegative(rate, range)
  mul_monotonic(9 * scale.tiny(), 10 * exact_allowance, one)
  floats.difference(scale, extremes.greatest_change, extremes.least_change)
  floats.product(scale, discount, span)
  mul_monotonic((precision() - 1) * range, precision() * scale.exact(span), rate)
  prove precision() * scale.exact(accuracy.spread) * one
    >= (precision() - 2) * rate * range - scale.tiny() * one

  floats.product(scale, 2.0, allowance)
  prove scale.exact(2.0) * exact_allowance == 2 * one * exact_allowance
  prove precision() * scale.exact(2.0 * allowance) * one
    >= (precision() - 1) * 2 * exact_allowance * one

  floats.sum(scale, accuracy.spread, 2.0 * allowance)
  parts = scale.exact(accuracy.spread) + scale.exact(2.0 * allowance)
  cancel(3 * scale.tiny(), 2 * parts, one)
  mul_monotonic((precision() - 1) * parts, precision() * scale.exact(total), one)

  // That's three roundings before the division.
  prove precision() * scale.exact(total) * one >= (precision() - 3) * exact

  over_remainder(scale, total, discount)
  prove precision() * scale.exact(plain) * (one - rate) >= (precision() - 6) * exact
  cancel(scale.tiny(), scale.exact(plain), one - rate)

  padded(scale, plain, 1.0 + 4.0 * F64.epsilon(), 8)
  mul_monotonic(
    (precision() * 2 + 13) * scale.exact(plain),
    2 * precision() * scale.exact(accuracy.bound),
    one - rate,
  )
}

// Dividing by 1 - discount takes two roundings, and a little for their product.
proof fn over_remainder(scale: Scale, x: F64, discount: Discount) {
  spec quotient = scale.exact(x / (1.0 - discount))
  spec remainder = scale.one() - scale.exact(discount)
  spec top = scale.exact(x) * scale.one()

  require scale.is_ieee(), (x / (1.0 - discount)).is_finite()

  claim 100 * precision() * size(quotient * remainder - top)
    <= 201 * max(size(top), scale.tiny() * scale.one())

  floats.order(scale, discount, 1.0)
  prove 0.0 < 1.0 - discount <= 1.0 and 0 < remainder
  floats.difference(scale, 1.0, discount)
  floats.order(scale, 1.0 - discount, 1.0)
  floats.quotient(scale, x, 1.0 - discount)
  divisor = scale.exact(1.0 - discount)
  mul_monotonic(divisor, scale.one(), scale.tiny())
  scaled(1000 * precision() * (divisor - remainder), 1001 * divisor, size(quotient), size(quotient))
}

// A return plus the correction is the middle of MacQueen's interval, to within what the noise adds
// to each end.
pub proof fn estimate_is_central(
  scale: Scale,
  extremes: Extremes,
  discount: Discount,
  width: Size,
  shortfall: F64,
  best: F64,
) {
  spec accuracy = bounds.accuracy_of(extremes, discount, width, shortfall)
  spec one = scale.one()
  spec rate = scale.exact(discount)
  spec ends = scale.exact(extremes.least_change) + scale.exact(extremes.greatest_change)
  spec largest = scale.exact(extremes.largest_return) + scale.exact(extremes.largest_value)
  spec estimate = best + accuracy.correction

  require scale.is_ieee(), accuracy.bound.is_finite(), best.abs() <= extremes.largest_return
  require 100 * size(ends) <= 201 * largest
  require is_ample(
    scale,
    scale.exact(accuracy.noise),
    scale.exact(extremes.largest_return),
    scale.exact(extremes.largest_value),
    width,
  )

  claim estimate.is_finite()
  claim size(2 * (scale.exact(estimate) - scale.exact(best)) * (one - rate) - rate * ends)
    <= 2 * scale.exact(accuracy.noise) * one

  nothing_overflowed(extremes, discount, width, shortfall)
  floats.constants(scale)
  floats.order(scale, 0.0, discount)
  floats.order(scale, discount, 1.0)
  tiny = scale.tiny()

  shift = discount * (0.5 * (extremes.least_change + extremes.greatest_change))
  prove identical(accuracy.correction, shift / (1.0 - discount))
  discounted_middle(scale, extremes.least_change, extremes.greatest_change, discount, largest)
  over_remainder(scale, shift, discount)
  correction = scale.exact(accuracy.correction)
  scaled(10 * scale.exact(shift), 11 * largest + 10 * tiny, one, one)
  mul_nonnegative(tiny, one)

  floats.order(scale, best, accuracy.correction)
  floats.order(scale, best.abs(), extremes.largest_return)
  floats.sum(scale, extremes.largest_return, accuracy.correction.abs())
  floats.sum(scale, best, accuracy.correction)
  prove estimate.is_finite()
  slip = precision() * (scale.exact(estimate) - scale.exact(best) - correction)
  scaled(slip, scale.exact(extremes.largest_return) + size(correction), one - rate, one - rate)
  mul_monotonic(one - rate, one, scale.exact(extremes.largest_return))
  prove size(correction) * (one - rate) == size(correction * (one - rate))

  mul_monotonic(
    14 * largest + 2 * scale.exact(extremes.largest_return) + 30 * tiny,
    2 * precision() * scale.exact(accuracy.noise),
    one,
  )
}

// Three roundings go into discount * (least + greatest) / 2.
proof fn discounted_middle(
  scale: Scale,
  least: F64,
  greatest: F64,
  discount: Discount,
  largest: Int,
) {
  spec shift = discount * (0.5 * (least + greatest))
  spec ends = scale.exact(least) + scale.exact(greatest)
  spec one = scale.one()
  spec rate = scale.exact(discount)
  spec tiny = scale.tiny()

  require scale.is_ieee(), shift.is_finite(), 0 <= rate < one, 100 * size(ends) <= 201 * largest

  claim 10 * size(scale.exact(shift)) <= 11 * largest + 10 * tiny
  claim 10 * precision() * size(2 * scale.exact(shift) * one - rate * ends)
    <= (62 * largest + 50 * tiny) * one

  floats.constants(scale)
  both = least + greatest
  prove both.is_finite() and (0.5 * both).is_finite()
  floats.sum(scale, least, greatest)
  halved(scale, both)
  middle = scale.exact(0.5 * both)
  scaled(10 * precision() * (2 * middle - ends), 41 * largest + 20 * tiny, rate, one)

  floats.product(scale, discount, 0.5 * both)
  scaled(100 * middle, 101 * largest + tiny, rate, one)
  mul_nonnegative(tiny, one)
  unscaled(10 * scale.exact(shift), 11 * largest + 10 * tiny, one)
}
