// Checks the outcomes of one action, and reduces them to the numbers that a sweep needs.
//
// Every sum here is exact until its one rounding, apart from products that underflow. So the order
// of the outcomes doesn't matter, and large rewards that cancel leave no error behind. The error
// bound counts on both roundings.
import math { ExactSum }

// How far from 1 an action's probabilities may add up. It's room for the rounding in the caller's
// own arithmetic, and far too little to hide a slip such as 0.333 for a third.
pub const probability_slack = 1e-9

// One thing that may happen after an action. The reward is paid as the world moves to `next`.
pub data Outcome<S> { probability: F64, next: S, reward: F64 = 0.0 }

pub type Finite = F64 where it.is_finite()

// What's wrong with an action's outcomes, and the number at fault.
pub type Flaw = bad_probability(F64) | bad_total(F64) | bad_reward(F64)

Flaw is Shown {
  fn text(self) -> Text {
    match self {
      :bad_probability(probability) => "{probability} isn't a probability"
      :bad_total(total) => "the probabilities add up to {total}, and not to 1"
      :bad_reward(reward) => "a reward is {reward}, which isn't finite"
    }
  }
}

pub spec fn are_probabilities<S>(outcomes: [Outcome<S>]) -> Bool {
  every outcome in outcomes { 0.0 <= outcome.probability <= 1.0 + 1e-9 }
}

// The sum of all of the probabilities, rounded once.
pub spec fn total_of<S>(outcomes: [Outcome<S>]) -> F64 { probability_sum(outcomes).value() }

spec fn probability_sum<S>(outcomes: [Outcome<S>]) -> ExactSum {
  last = outcomes.last() else return ExactSum.new()
  var sum = probability_sum(outcomes[..outcomes.size - 1])
  sum.add(last.probability)
  sum
}

// The mean of the rewards that can happen, weighted by their probabilities.
pub spec fn reward_of<S>(outcomes: [Outcome<S>]) -> F64 {
  mean = half_reward_sum(outcomes).value() / total_of(outcomes) * 2.0
  mean.clamp(-F64.max_value(), F64.max_value())
}

spec fn half_reward_sum<S>(outcomes: [Outcome<S>]) -> ExactSum {
  last = outcomes.last() else return ExactSum.new()
  var sum = half_reward_sum(outcomes[..outcomes.size - 1])
  if last.probability > 0.0 { sum.add_product(last.probability, 0.5 * last.reward) }
  sum
}

pub spec fn is_distribution<S>(outcomes: [Outcome<S>]) -> Bool {
  are_probabilities(outcomes) and (total_of(outcomes) - 1.0).abs() <= 1e-9
}

spec fn have_finite_rewards<S>(outcomes: [Outcome<S>]) -> Bool {
  every outcome in outcomes {
    if outcome.probability > 0.0 { outcome.reward.is_finite() }
  }
}

pub spec fn are_valid<S>(outcomes: [Outcome<S>]) -> Bool {
  opaque
  is_distribution(outcomes) and have_finite_rewards(outcomes)
}

// Returns the sum of the probabilities, which each of them is then divided by.
pub fn total_probability<S>(outcomes: [Outcome<S>]) -> F64 fails Flaw {
  claim (fails :bad_probability(_)) == not are_probabilities(outcomes)
  claim succeeds == is_distribution(outcomes)
  claim if succeeds {
    identical(result, total_of(outcomes)) and (result - 1.0).abs() <= 1e-9
  }

  var sum = ExactSum.new()
  for at, outcome in outcomes {
    invariant identical(sum, probability_sum(outcomes[..at]))

    if not 0.0 <= outcome.probability <= 1.0 + probability_slack {
      fail :bad_probability(outcome.probability)
    }

    sum.add(outcome.probability)
  }

  total = sum.value()
  if not (total - 1.0).abs() <= probability_slack { fail :bad_total(total) }
  total
}

// An outcome that can't happen is left out, since a formula may well give it an infinite reward.
pub fn expected_reward<S>(outcomes: [Outcome<S>], total: F64) -> Finite fails Flaw {
  claim succeeds == have_finite_rewards(outcomes)
  claim if succeeds and identical(total, total_of(outcomes)) {
    identical(F64(result), reward_of(outcomes))
  }

  // The rewards are halved, since probabilities that add up to just over 1 could overflow the sum.
  var sum = ExactSum.new()
  for at, outcome in outcomes {
    invariant identical(sum, half_reward_sum(outcomes[..at]))

    if outcome.probability > 0.0 {
      if not outcome.reward.is_finite() { fail :bad_reward(outcome.reward) }
      sum.add_product(outcome.probability, 0.5 * outcome.reward)
    }
  }

  // The exact mean is within these limits, so only rounding can have taken it past one.
  (sum.value() / total * 2.0).clamp(-F64.max_value(), F64.max_value())
}
