// Holds the package's bounds to the exact returns, with no tolerance of the tests' own.
import planning { Outcome }
import random
import ./answers { expect_true_bound }
import ./fractions { exactly }
import ./random_worlds { Rewards, random_margin, random_world }
import ./reference { World }
import ./worlds { surely }

fn expect_true_answer(world: World, tolerance: F64, max_sweeps: Size, tie_margin: F64 = 0.0) {
  answer = world.model().solve(world.discount, tolerance, max_sweeps, tie_margin)
  plan = answer.best_effort()
  if answer is :out_of_sweeps(_) and plan.bound <= tolerance {
    // Only an earlier action that may be a tie keeps such a run going.
    near = exactly(0.501 * tie_margin).plus(exactly(2.001).times(exactly(plan.bound)))
    expect tie_margin > 0.0
      and world.shortfalls(plan.policy()).any(shortfall => not shortfall.is_above(near))
  } else {
    expect (answer is :solved(_)) == (plan.bound <= tolerance)
  }

  expect if answer is :out_of_sweeps(_) {
    plan.sweeps == max_sweeps
  } else {
    plan.sweeps <= max_sweeps
  }

  if plan.bound == F64.infinity() { return }

  best = world.best_returns()
  earned = world.returns(List.filled_by(best.size, state => plan.action(state)))
  for state in 0..best.size {
    expect_true_bound(plan.bound, plan.value(state), earned[state], best[state])
  }
}

test "the bound is true however the run ends" (seed: u32, rewards: Rewards) {
  set_time_limit(120s)
  var rng = random.new(seed)
  world = random_world(edit rng, rewards)
  tolerance = [0.0, 1e-13, 1e-6, 1.0][rng.below(4)]
  expect_true_answer(world, tolerance, [1, 2, 5, 30, 5000][rng.below(5)])
}

test "the bound is true whatever a tie margin gives up" (seed: u32, rewards: Rewards) {
  set_time_limit(120s)
  var rng = random.new(seed)
  world = random_world(edit rng, rewards)
  tolerance = [0.0, 1e-6, 1.0][rng.below(3)]
  max_sweeps = [1, 2, 30, 5000][rng.below(4)]
  expect_true_answer(world, tolerance, max_sweeps, random_margin(edit rng, rewards))
}

test "the bound is true when nothing is left in it but rounding" {
  set_time_limit(120s)
  var rng = random.new(each(0..20))
  expect_true_answer(random_world(edit rng, each(Rewards.all)), 0.0, 5000)
}

test "the bound on a supplied policy's values is true" (seed: u32, rewards: Rewards) {
  set_time_limit(120s)
  var rng = random.new(seed)
  world = random_world(edit rng, rewards)
  policy = world.outcomes.map(actions => {
    if actions.is_empty() { none } else { some(rng.below(actions.size)) }
  })

  tolerance = [0.0, 1e-6][rng.below(2)]
  max_sweeps = [1, 5, 5000][rng.below(3)]
  answer = world.model().evaluate(state => policy[state], world.discount, tolerance, max_sweeps)
  evaluation = answer.best_effort()
  expect (answer is :solved(_)) == (evaluation.bound <= tolerance)
  if evaluation.bound == F64.infinity() { return }
  for state, earned in world.returns(policy) {
    expect_true_bound(evaluation.bound, evaluation.value(state), earned)
  }
}

test "an ordinary tolerance is reached in an ordinary world" (seed: u32) {
  var rng = random.new(seed)
  model = random_world(edit rng, :ordinary).model()
  expect model.solve(discount: 0.99, tolerance: 1e-8) is :solved(_)
}

test "the bound is true, and tight, when the greedy choice is as wrong as it can be" {
  // State 0 picks between losing 1 forever and gaining 1 forever, and one sweep can't tell which.
  outcomes: List<List<List<Outcome<Int>>>> = [
    [surely(1, 0.0), surely(2, 0.0)],
    [surely(1, -1.0)],
    [surely(2, 1.0)],
  ]
  world = World { outcomes, discount: 0.75 }
  plan = world.model().solve(world.discount, 0.0, 1).best_effort()
  expect plan.action(0) == 0 and 6.0 <= plan.bound < 6.000001
  expect_true_answer(world, 0.0, 1)
}

test "the bound covers a better action that rounding hides" {
  // The two ways out of state 0 differ by 0.25, and floats this large are 2 apart.
  outcomes: List<List<List<Outcome<Int>>>> = [
    [surely(2, 1e16), surely(1, 1e16)],
    [surely(2, 0.5)],
    [],
  ]
  world = World { outcomes, discount: 0.5 }
  expect world.model().solve(world.discount, 0.1) is :out_of_precision(plan) and plan.action(0) == 0
  expect_true_answer(world, 0.1, 100)
}

test "the bound covers the rounding in a huge penalty that a tie margin lets in" (seed: u32) {
  var rng = random.new(seed)
  penalty = [0.1, 0.2, 0.7].map(probability => Outcome {
    probability,
    next: 0,
    reward: -1e30 * rng.float(),
  })

  world = World { outcomes: [[penalty, surely(0, 1.0)]], discount: each(0.0, 0.9) }
  expect_true_answer(world, 0.0, 100, 1e30)
}

test "the bound covers rewards that are lost to underflow" {
  listed = List.filled(100, Outcome { probability: 0.01, next: 0, reward: 2e-322 })
  expect_true_answer(World { outcomes: [[surely(0, 0.0), listed]], discount: 0.5 }, 0.0, 100)
}

test "the bound covers the rounding in a long sum" {
  // State 1 leads to one of many states, each of which pays 0.3 and ends in state 0.
  count = 10_000
  var outcomes: List<List<List<Outcome<Int>>>> = [[], []]
  outcomes[1].push(List.filled_by(count, at => Outcome { probability: 1e-4, next: 2 + at }))
  outcomes.grow_by(count, [surely(0, 0.3)])
  plan = World { outcomes, discount: 0.5 }.model().solve(0.5, 0.0).best_effort()
  expect plan.value(1) is some(value) and 1e-14 < (value - 0.15).abs() <= plan.bound < 1e-11
}
