// Holds a season's bounds to the exact returns, with no tolerance of the tests' own.
import random
import ./answers { expect_true_bound }
import ./random_worlds { Rewards, random_margin, random_season, random_world }
import ./reference { World }
import ./worlds { surely }

fn expect_true_season(world: World, closing: [F64], steps: Size, tie_margin: F64 = 0.0) {
  answer =
    world.model().plan_season(steps, world.discount, 1e-9, state => closing[state], tie_margin)
  season = answer.best_effort()
  expect if season.bound <= 1e-9 { answer is :solved(_) } else { answer is :out_of_precision(_) }
  for left in 1..=steps {
    for state, actions in world.outcomes {
      expect match season.action(state, left) {
        some(action) => 0 <= action < actions.size
        none => actions.is_empty() and season.value(state, left) == 0.0
      }
    }
  }

  if season.bound == F64.infinity() { return }

  best = world.season_returns(steps, closing, (state, _) => world.actions(state))
  earned = world.season_returns(steps, closing, (state, left) => {
    [season.action(state, left) else panic("a state has no action")]
  })

  for left in 0..=steps {
    for state in 0..closing.size {
      expect_true_bound(
        season.bound,
        season.value(state, left),
        earned[left][state],
        best[left][state],
      )
    }
  }
}

test "a season's bound is true with any number of steps left" (seed: u32, rewards: Rewards) {
  set_time_limit(120s)
  var rng = random.new(seed)
  (world, closing) = random_season(edit rng, rewards)
  expect_true_season(world, closing, rng.below(7))
}

test "a season's bound is true whatever a tie margin gives up" (seed: u32, rewards: Rewards) {
  set_time_limit(120s)
  var rng = random.new(seed)
  (world, closing) = random_season(edit rng, rewards)
  steps = rng.below(7)
  expect_true_season(world, closing, steps, random_margin(edit rng, rewards))
}

test "a season's bound is true with every kind of reward" {
  set_time_limit(120s)
  var rng = random.new(each(0..10))
  (world, closing) = random_season(edit rng, each(Rewards.all))
  expect_true_season(world, closing, 3)
}

test "the bound on a supplied policy's season is true" (seed: u32, rewards: Rewards) {
  set_time_limit(120s)
  var rng = random.new(seed)
  (world, closing) = random_season(edit rng, rewards)
  steps = rng.below(7)
  policy = List.filled_by(steps + 1, _ => {
    world.outcomes.map(actions => rng.below(max(actions.size, 1)))
  })

  answer = world.model().evaluate_season(
    (state, left) => policy[left][state],
    steps,
    world.discount,
    1e-9,
    state => closing[state],
  )

  found = answer.best_effort()
  expect if found.bound <= 1e-9 { answer is :solved(_) } else { answer is :out_of_precision(_) }
  if found.bound == F64.infinity() { return }
  for left, stage in world.season_returns(steps, closing, (state, n) => [policy[n][state]]) {
    for state, earned in stage {
      expect_true_bound(found.bound, found.value(state, left), earned)
    }
  }
}

test "an ordinary tolerance is reached in an ordinary season" (seed: u32) {
  var rng = random.new(seed)
  expect random_world(edit rng, :ordinary).model().plan_season(365, 1.0, 1e-8) is :solved(_)
}

test "a season's bound covers its last steps, when the discount has shrunk their error since" {
  expect_true_season(World { outcomes: [[surely(0, 0.1)]], discount: 0.0625 }, [1e20], 30)
}

test "a season's bound covers a better action that rounding hides in every step" {
  // Floats this large are 2 apart, so neither reward changes the value.
  world = World { outcomes: [[surely(0, -0.875), surely(0, 0.875)]], discount: 1.0 }
  season = world.model().plan_season(200, 1.0, 0.0, _ => 1e16).best_effort()
  expect season.action(0, 200) == 0 and season.value(0, 200) == 1e16
  expect_true_season(world, [1e16], 200)
}
