// Works out, from one sweep, how far its policy can fall short of the best.
//
// Say that a sweep turns the values v into the returns w, that the changes w - v run from `least`
// to `greatest`, and that rounding has moved no return or change by more than `noise`. Each later
// sweep would change a state by at most `discount` times the greatest change of the one before, and
// each later step of the policy by at least `discount` times the least. Adding those up gives
// MacQueen's bounds, which hold in every state, whatever v was:
//
//     w + (discount * least - noise) / (1 - discount)
//       <= the policy's return <= the best return <=
//     w + (discount * greatest + noise) / (1 - discount)
//
// The bound is the width of that interval, and the estimate is its middle.
//
// With a tie margin, w is still the best returns, but a pick's may be up to `shortfall` lower. The
// policy may give that up at every step, so it adds shortfall / (1 - discount) to the bound. The
// estimate stays where it is.
//
// proofs/true_bound.stet proves this of the code here. proofs/bound_rounding.stet follows the float
// operations one by one, so a change to a formula needs the same change there.

pub type Discount = F64 where 0.0 <= it < 1.0

// The extremes of one sweep, over all of the states.
pub data Extremes {
  least_change: F64,
  greatest_change: F64,
  largest_value: F64,
  largest_return: F64,
}

pub data Accuracy {
  bound: F64,       // This is infinite if anything overflowed.
  floor: F64,       // What the bound would be with no spread. It's infinite if the bound is.
  correction: F64,  // Adding this to a return gives the state's estimate.
  spread: F64,      // The part of the bound that more sweeps would shrink,
  noise: F64,       // and the part that's rounding. Both are before the division by 1 - discount.
}

pub fn extremes_of(values: [F64], returns: [F64]) -> Extremes {
  require values.size == returns.size

  claim result.are_finite() == (values.all(x => x.is_finite()) and returns.all(x => x.is_finite()))
  claim if result.are_finite() { result.cover(values, returns[..]) }
  claim if result.are_finite() and values.size > 0 { result.are_reached(values, returns[..]) }
  claim if values.size == 0 { result.least_change == 0.0 and result.greatest_change == 0.0 }

  first_change = if values.is_empty() { 0.0 } else { returns[0] - values[0] }
  var least_change = first_change, greatest_change = first_change
  var largest_value = 0.0, largest_return = 0.0

  // min and max pass a NaN on, so one can't go unnoticed.
  for state, value in values {
    spec so_far = Extremes { least_change, greatest_change, largest_value, largest_return }

    invariant not largest_value < 0.0 and not largest_return < 0.0
    invariant if state == 0 {
      identical(so_far, Extremes {
        least_change: first_change,
        greatest_change: first_change,
        largest_value: 0.0,
        largest_return: 0.0,
      })
    }

    invariant if so_far.are_finite() and state > 0 {
      so_far.cover(values[..state], returns[..state])
    }

    invariant if so_far.are_finite() and state > 0 {
      so_far.are_reached(values[..state], returns[..state])
    }

    change = returns[state] - value
    least_change = min(least_change, change)
    greatest_change = max(greatest_change, change)
    largest_value = max(largest_value, value.abs())
    largest_return = max(largest_return, returns[state].abs())
  }

  Extremes { least_change, greatest_change, largest_value, largest_return }
}

pub fn accuracy_of(
  extremes: Extremes,
  discount: Discount,
  widest_choice: Size,
  shortfall: F64,
) -> Accuracy {
  claim not result.bound.is_nan() and result.bound != -F64.infinity()

  // An infinite bound would be true, and no use. So would a huge amount of noise.
  claim if extremes.is_moderate() and 0.0 <= shortfall <= 1e20 {
    result.bound
        <= 1.01 * ((result.spread + 2.0 * allowance_of(result.noise, shortfall)) / (1.0 - discount))
          + 1e-30
      and result.bound.is_finite()
      and result.spread <= 1.01 * (extremes.greatest_change - extremes.least_change) + 1e-30
  }

  claim if extremes.is_moderate() { extremes.dwarf(result.noise, widest_choice) }

  noise = noise_of(extremes, widest_choice)
  spread = discount * (extremes.greatest_change - extremes.least_change)
  correction =
    discount * (0.5 * (extremes.least_change + extremes.greatest_change)) / (1.0 - discount)

  allowance = allowance_of(noise, shortfall)
  bound = over_all_steps(spread + 2.0 * allowance, discount)
  has_overflowed =
    not bound.is_finite() or not (extremes.largest_return + correction.abs()).is_finite()
  Accuracy {
    bound: if has_overflowed { F64.infinity() } else { bound },
    floor: if has_overflowed { F64.infinity() } else { over_all_steps(2.0 * allowance, discount) },
    correction,
    spread,
    noise,
  }
}

// A bound counts its allowance twice, once for each end of the interval. The shortfall only lowers
// one end, so half of it goes in. The last factor makes up for the roundings here, and for those in
// a pick's return, which may be larger in size than any that the noise was worked out for.
pub fn allowance_of(noise: F64, shortfall: F64) -> F64 {
  claim if shortfall == 0.0 { identical(result, noise) }
  claim if result.is_finite() { noise.is_finite() and shortfall.is_finite() }
  claim if 0.0 <= noise <= 1e22 and 0.0 <= shortfall <= 1e20 {
    0.0 <= result <= 1.01 * (noise + 0.5 * shortfall) + 1e-30
  }

  if shortfall == 0.0 { noise } else { (noise + 0.5 * shortfall) * (1.0 + 8.0 * F64.epsilon()) }
}

// The most by which a choice's shortfall in a sweep can differ from its true shortfall. Each true
// return lies in MacQueen's interval around the computed one, so this is that interval's width.
pub fn doubt_of(extremes: Extremes, discount: Discount, widest_choice: Size) -> F64 {
  accuracy_of(extremes, discount, widest_choice, 0.0).bound
}

// Whether a choice that a sweep found to be `shortfall` below the best is truly over half the
// margin below it. Doubling is exact where halving could underflow, and a shortfall that overflowed
// is sure to be over half of any finite float. The last factor makes up for the roundings here, and
// for those in a return that's larger in size than any that the noise was worked out for.
pub fn rules_out_a_tie(shortfall: F64, doubt: F64, margin: F64) -> Bool {
  claim if result { doubt < F64.infinity() }

  2.0 * shortfall > (margin + 2.0 * doubt) * (1.0 + 8.0 * F64.epsilon())
}

// What an error in each step adds up to. The last factor makes up for the six roundings on the way
// to the bound itself.
fn over_all_steps(error: F64, discount: Discount) -> F64 {
  error / (1.0 - discount) * (1.0 + 4.0 * F64.epsilon())
}

// The most by which rounding can have moved a state's return and its change.
//
// In units of one rounding, which is half of epsilon, a choice with k transitions and the return q
// picks up these errors, where |v| is the largest value:
//
//     3 (|q| + |v|)   in its expected reward, whose size is at most |q| + |v|
//     3 |v|           in its probabilities, which are merged, totaled and divided
//     (k + 1) |v|     in the weighted sum of the values, and its product with the discount
//     |q|             in adding the reward
//     |q| + |v|       in subtracting the old value
//
// That makes 5 |q| + (k + 8) |v|. A worse choice's error can't lift it above the best one's return
// and error, so only the best counts, and a huge penalty on an unused action costs no precision.
// Counting in whole epsilons doubles the total, which covers the errors' products with each other,
// and the rounding here. The last term covers underflow.
pub fn noise_of(extremes: Extremes, widest_choice: Size) -> F64 {
  claim if extremes.is_moderate() {
    extremes.dwarf(result, widest_choice) and 0.0 <= result <= 1e22
  }

  claim if result.is_finite() { extremes.are_finite() }

  roundings = 5.0 * extremes.largest_return + (F64(widest_choice) + 8.0) * extremes.largest_value
  roundings * F64.epsilon() + F64.smallest_normal()
}

// No change is outside their range, and no value or return is larger than they say.
pub spec fn Extremes.cover(self, values: [F64], returns: [F64]) -> Bool {
  values.size == returns.size
    and 0.0 <= @largest_value
    and 0.0 <= @largest_return
    and @least_change <= @greatest_change
    and every state, value in values {
      @least_change <= returns[state] - value <= @greatest_change
        and value.abs() <= @largest_value
        and returns[state].abs() <= @largest_return
    }
}

// Each of them is some state's.
pub spec fn Extremes.are_reached(self, values: [F64], returns: [F64]) -> Bool {
  values.size == returns.size
    and (any state, value in values { returns[state] - value == @least_change })
    and (any state, value in values { returns[state] - value == @greatest_change })
    and (any value in values { value.abs() == @largest_value })
    and (any state in 0..values.size { returns[state].abs() == @largest_return })
}

pub spec fn Extremes.are_finite(self) -> Bool {
  @largest_value.is_finite() and @largest_return.is_finite()
}

// The prover only follows rounding in numbers that are far from overflow.
pub spec fn Extremes.is_moderate(self) -> Bool {
  0.0 <= @largest_value <= 1e20
    and 0.0 <= @largest_return <= 1e20
    and -1e21 <= @least_change <= @greatest_change <= 1e21
}

// This much noise is only a few roundings of the largest return, and of each transition's value.
pub spec fn Extremes.dwarf(self, noise: F64, widest_choice: Size) -> Bool {
  noise <= 2.3e-16 * (5.0 * @largest_return + (F64(widest_choice) + 8.0) * @largest_value) + 1e-30
}
