// How far a choice's computed return can be from its worth in the exact world.
import ../engine/table { Choice }
import ./exact_worlds { Action }
import ./floats { Scale, precision }
import ./integers { cancel, magnitudes, scaled, size }

// A stored number is within four roundings of the exact one.
pub spec fn is_close(scale: Scale, stored: F64, exact: Int) -> Bool {
  stored.is_finite()
    and precision() * size(scale.exact(stored) - exact) <= 4 * max(size(exact), scale.tiny())
}

// An expected reward may be further off, since each of its products may underflow before it's
// added. That loses about 2^-52 of `tiny` for each outcome, and a list has at most 2^48.
spec fn is_close_reward(scale: Scale, stored: F64, exact: Int) -> Bool {
  stored.is_finite()
    and precision() * size(scale.exact(stored) - exact)
      <= 4 * size(exact) + precision() / 8 * scale.tiny()
}

// The choice stores this action, up to rounding.
pub spec fn stores(scale: Scale, choice: Choice, action: Action) -> Bool {
  choice.targets == action.targets
    and choice.probabilities.size == action.chances.size
    and is_close_reward(scale, choice.reward, action.reward)
    and every at, chance in action.chances { is_close(scale, choice.probabilities[at], chance) }
}

pub spec fn exact_values(scale: Scale, values: [F64]) -> [Int] {
  values.map(value => scale.exact(value))
}

// `exact` has the values of the floats, and none is larger than `largest`, which is far enough from
// overflow that no sum of them reaches it.
pub spec fn are_values(scale: Scale, values: [F64], exact: [Int], largest: Int) -> Bool {
  0 <= 4 * largest <= scale.limit() and exact.size == values.size and every state, value in values {
    value.is_finite() and exact[state] == scale.exact(value) and size(exact[state]) <= largest
  }
}

// The most by which the discounted future of a choice with `width` transitions can be off.
pub spec fn drift(scale: Scale, largest: Int, width: Int) -> Int {
  (15 * largest + 3 * width * largest + (4 * width + 4) * scale.tiny()) / (2 * precision()) + 1
}

// The discounted future that a sweep works out is within `drift` of the exact one.
pub proof fn discounted_future(
  scale: Scale,
  choice: Choice,
  action: Action,
  discount: F64,
  values: [F64],
  exact: [Int],
  largest: Int,
  width: Int,
) {
  spec one = scale.one()
  spec count = choice.targets.size
  spec future = choice.future(values, count)

  require scale.is_ieee(), 0.0 <= discount <= 1.0, count <= width <= 1 << 48
  require action.is_valid(one, values.size), stores(scale, choice, action)
  require are_values(scale, values, exact, largest)

  claim (discount * future).is_finite()
  claim 10 * size(scale.exact(discount * future)) <= 11 * largest + 10 * scale.tiny()
  claim size(
    scale.exact(discount) * action.future(exact, count) - scale.exact(discount * future) * one * one
  ) <= drift(scale, largest, width) * one * one

  floats.constants(scale)
  floats.order(scale, discount, 1.0)
  weighted_sum(scale, choice, action, values, exact, largest, count)

  tiny = scale.tiny()
  rate = scale.exact(discount)
  sum = scale.exact(future)
  slip = 12 * largest + width * (3 * largest + 4 * tiny)
  mul_monotonic(count, width, (3 * largest + 4 * tiny) * one)
  mul_monotonic(width, 1 << 48, 3 * largest + 4 * tiny)
  prove 2 * precision() * size(sum * one - action.future(exact, count)) <= slip * one
  cancel(16 * size(sum), 17 * largest + 2 * tiny, one)

  floats.product(scale, discount, future)
  scaled(sum, size(sum), rate, one)
  prove (discount * future).is_finite()
  product = scale.exact(discount * future)
  prove precision() * size(product * one - rate * sum) <= (size(sum) + tiny) * one
  cancel(precision() * size(product), (precision() + 1) * size(sum) + tiny, one)

  scaled(2 * precision() * (sum * one - action.future(exact, count)), slip * one, rate, one)
  scaled(precision() * (product * one - rate * sum), (size(sum) + tiny) * one, one, one)
  mul_monotonic(
    slip + 2 * (size(sum) + tiny),
    2 * precision() * drift(scale, largest, width),
    one * one,
  )
}

// Each transition adds about one rounding of the largest value to the error in the sum.
proof fn weighted_sum(
  scale: Scale,
  choice: Choice,
  action: Action,
  values: [F64],
  exact: [Int],
  largest: Int,
  count: Int,
) {
  spec one = scale.one()

  require scale.is_ieee(), 0 <= count <= choice.targets.size <= 1 << 48
  require action.is_valid(one, values.size), stores(scale, choice, action)
  require are_values(scale, values, exact, largest)
  decreases count

  claim choice.future(values, count).is_finite()
  claim size(action.future(exact, count)) <= action.mass(count) * largest
  claim 2 * precision()
      * size(scale.exact(choice.future(values, count)) * one - action.future(exact, count))
    <= 12 * action.mass(count) * largest + count * (3 * largest + 4 * scale.tiny()) * one

  floats.constants(scale)
  if count > 0 {
    at = count - 1
    weighted_sum(scale, choice, action, values, exact, largest, at)
    mass_grows(action, count, action.chances.size)
    value = values[choice.targets[at]]
    term(scale, choice.probabilities[at], action.chances[at], value, largest)
    scaled(scale.exact(value), largest, action.chances[at], action.chances[at])
    mul_monotonic(action.mass(count), one, largest)
    mul_monotonic(at, 1 << 48, (3 * largest + 4 * scale.tiny()) * one)
    addition(scale, choice.future(values, at), choice.probabilities[at] * value, largest)
  }
}

proof fn term(scale: Scale, probability: F64, chance: Int, value: F64, largest: Int) {
  spec one = scale.one()

  require scale.is_ieee(), is_close(scale, probability, chance), 0 <= chance <= one
  require value.is_finite(), size(scale.exact(value)) <= largest, 4 * largest <= scale.limit()

  claim (probability * value).is_finite()
  claim 2 * precision() * size(scale.exact(probability * value) * one - chance * scale.exact(value))
    <= 12 * chance * largest + largest * one / 2 + 2 * scale.tiny() * one

  floats.constants(scale)
  floats.product(scale, probability, value)
  stored = scale.exact(probability)
  scaled(scale.exact(value), largest, chance, chance)
  magnitudes(
    precision() * (stored - chance),
    4 * (chance + scale.tiny()),
    scale.exact(value),
    largest,
  )
  mul_monotonic(chance, one, largest)
  mul_monotonic((1 << 60) * scale.tiny(), one, largest)
  mul_monotonic(4 * largest, scale.limit(), one)
  mul_monotonic(1, scale.limit(), one)
  prove precision() * size(scale.exact(probability * value) * one - stored * scale.exact(value))
    <= size(stored * scale.exact(value)) + scale.tiny() * one
}

proof fn addition(scale: Scale, a: F64, b: F64, largest: Int) {
  spec one = scale.one()
  spec total = scale.exact(a) * one + scale.exact(b) * one

  require scale.is_ieee(), a.is_finite(), b.is_finite(), 0 <= 4 * largest <= scale.limit()
  require 4 * size(total) <= 5 * largest * one + 4 * scale.tiny() * one

  claim (a + b).is_finite()
  claim precision() * size(scale.exact(a + b) * one - total) <= size(total)

  floats.constants(scale)
  floats.sum(scale, a, b)
  sum = scale.exact(a) + scale.exact(b)
  cancel(4 * size(sum), 5 * largest + 4 * scale.tiny(), one)
  scaled(precision() * (scale.exact(a + b) - sum), size(sum), one, one)
}

proof fn mass_grows(action: Action, from: Int, to: Int) {
  require every chance in action.chances { chance >= 0 }
  require from <= to
  decreases to - from

  claim action.mass(from) <= action.mass(to)

  if from < to { mass_grows(action, from, to - 1) }
}
