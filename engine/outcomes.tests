fn with_chances(probabilities: [F64]) -> List<Outcome<Int>> {
  probabilities.map(probability => Outcome { probability, next: 0 })
}

fn paying(prizes: [(F64, F64)]) -> List<Outcome<Int>> {
  prizes.map(((probability, reward)) => Outcome { probability, next: 0, reward })
}

test "probabilities that are off only by rounding are accepted" {
  expect total_probability(with_chances([0.1; 10])) == 1.0
  expect total_probability(with_chances([1.0 / 3.0; 3])) == 1.0
  expect total_probability(with_chances([0.0, 1.0000000000000002])) == 1.0000000000000002
  expect total_probability(with_chances([0.5, 0.4999999995])) succeeds
}

test "a number that isn't a probability is refused, even if the total is right" {
  expect total_probability(with_chances([-0.5, 1.5])) fails :bad_probability(_)
  expect total_probability(with_chances([
    1.0,
    each(-1e-300, 1.1, F64.nan(), F64.infinity()),
  ])) fails :bad_probability(_)
}

test "a total that isn't 1 is refused" {
  expect total_probability(with_chances([])) fails :bad_total(_)
  expect total_probability(with_chances([0.333; 3])) fails :bad_total(_)
  expect total_probability(with_chances([0.5, each(0.499999998, 0.500000002)])) fails :bad_total(_)
}

test "the expected reward is a weighted mean" {
  expect expected_reward(paying([(0.25, 8.0), (0.75, -4.0)]), 1.0) == -1.0
  expect expected_reward(paying([(1.0000000005, 2.0)]), 1.0000000005) == 2.0
}

test "large rewards that cancel don't swallow a small one" {
  expect expected_reward(paying([(0.25, 1e300), (0.5, 3.0), (0.25, -1e300)]), 1.0) == 1.5
}

test "a reward has to be finite, unless it can't happen" {
  reward = each(F64.nan(), F64.infinity(), -F64.infinity())
  expect expected_reward(paying([(1.0, 1.0), (1e-300, reward)]), 1.0) fails :bad_reward(_)
  expect expected_reward(paying([(1.0, 1.0), (0.0, reward)]), 1.0) == 1.0
}

test "the mean of the greatest rewards doesn't overflow" {
  reward = each(1.0, -1.0) * F64.max_value()
  chance = each(1.0, 1.0000000005, 0.9999999995)
  expect (expected_reward(paying([(chance, reward)]), chance) / reward - 1.0).abs() <= F64.epsilon()
}
