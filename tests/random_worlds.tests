// Makes small worlds that are hard on rounding.
import planning { Outcome }
import random { Rng }
import ./reference { World }

pub type Rewards =
  | zero
  | whole
  | ordinary
  | nearly_equal
  | wide_ranging
  | penalties
  | subnormal
  | enormous
  | greatest

const discounts = [0.0, 1e-9, 0.1, 0.5, 0.75, 0.9, 0.99, 0.999999, 0.9999999999999999]

pub fn random_world(edit rng: Rng, rewards: Rewards) -> World {
  count = 1 + rng.below(4)
  outcomes = List.filled_by(count, _ => {
    action_count = if rng.below(6) == 0 { 0 } else { 1 + rng.below(3) }
    List.filled_by(action_count, _ => random_outcomes(edit rng, count, rewards))
  })

  World { outcomes, discount: discounts[rng.below(discounts.size)] }
}

// A world whose discount may be 1, and a closing value for each state.
pub fn random_season(edit rng: Rng, rewards: Rewards) -> (World, List<F64>) {
  var world = random_world(edit rng, rewards)
  if rng.below(2) == 0 { world.discount = 1.0 }
  kind = if rng.below(2) == 0 { rewards } else { Rewards.all[rng.below(Rewards.all.size)] }
  closing = List.filled_by(world.outcomes.size, _ => random_reward(edit rng, kind))
  (world, closing)
}

pub fn random_outcomes(edit rng: Rng, state_count: Int, rewards: Rewards) -> List<Outcome<Int>> {
  var weights: List<F64> = [0.01 + rng.float()]
  for _ in 0..[0, 0, 1, 2, 5][rng.below(5)] {
    weights.push(rng.float() * [1.0, 1.0, 1.0, 1e-12, 0.0][rng.below(5)])
  }

  // Some totals are nearly as far from 1 as is allowed.
  total = weights.sum() * [1.0, 1.0, 1.0 + 9e-10, 1.0 - 9e-10][rng.below(4)]
  weights.map(weight => Outcome {
    probability: weight / total,
    next: rng.below(state_count),
    reward: random_reward(edit rng, rewards),
  })
}

pub fn random_reward(edit rng: Rng, rewards: Rewards) -> F64 {
  signed = 2.0 * rng.float() - 1.0
  match rewards {
    :zero => 0.0
    :whole => F64(rng.below(3) - 1)
    :ordinary => 10.0 * signed
    :nearly_equal => 1e6 + 1e-9 * signed
    :wide_ranging => signed.ldexp(rng.below(120) - 60)
    :penalties => if rng.below(6) == 0 { -1e30 } else { signed }
    :subnormal => signed * 1e-320
    :enormous => signed * [1e300, 1e306, 1.7e308][rng.below(3)]
    :greatest => [-F64.max_value(), -F64.max_value(), F64.max_value(), signed][rng.below(4)]
  }
}

// A tie margin on the scale of the rewards, or of their rounding, or one that lets everything tie.
pub fn random_margin(edit rng: Rng, rewards: Rewards) -> F64 {
  size = random_reward(edit rng, rewards).abs()
  [size, 0.1 * size, 1e-15 * size, 1.0, F64.max_value()][rng.below(5)]
}
