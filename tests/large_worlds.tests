// Holds the bounds to exact returns in worlds of hundreds of states, listed or explored.
//
// The reference is too slow for one such world. So each is made of small islands that it can solve,
// and of bridges between them, whose returns follow from those of the states that they lead to.
import planning { Model, Outcome }
import random { Rng }
import ./answers { expect_true_bound }
import ./fractions { Fraction }
import ./random_worlds { Rewards, random_outcomes, random_world }
import ./reference { World }
import ./worlds { certain }

// The islands' states come first, in order. Each later state is a bridge, and leads to earlier
// ones.
type Archipelago { islands: List<World>, whole: World }

// One island has rewards of the given kind. In half of the worlds the rest pay nothing at all, so
// that a bound which overlooked that island's states would be far too small.
fn random_archipelago(edit rng: Rng, rewards: Rewards) -> Archipelago {
  notable = random_world(edit rng, rewards)
  crowd: Rewards = if rng.below(2) == 0 { :zero } else { :whole }
  var islands = List.filled_by([8, 30, 120][rng.below(3)], _ => {
    World { ..random_world(edit rng, crowd), discount: notable.discount }
  })

  var whole = World { outcomes: [], discount: notable.discount }
  islands.insert(rng.below(islands.size + 1), notable)
  for island in islands {
    first = whole.outcomes.size
    for actions in island.outcomes {
      whole.outcomes.push(actions.map(listed => listed.map(outcome => {
        Outcome { ..outcome, next: first + outcome.next }
      })))
    }
  }

  for _ in 0..rng.below(4) {
    earlier = whole.outcomes.size
    whole.outcomes.push(List.filled_by(1 + rng.below(20), _ => {
      random_outcomes(edit rng, earlier, crowd)
    }))
  }

  Archipelago { islands, whole }
}

fn Archipelago.returns(self, policy: [Int?]) -> List<Fraction> {
  var returns = List<Fraction>()
  for island in @islands {
    returns.append(island.returns(policy[returns.size..returns.size + island.outcomes.size]))
  }

  for bridge in returns.size..@whole.outcomes.size {
    returns.push(@whole.worth(bridge, policy[bridge] else panic("a bridge has no action"), returns))
  }

  returns
}

fn Archipelago.best_returns(self) -> List<Fraction> {
  var returns = @islands.flat_map(island => island.best_returns())
  for bridge in returns.size..@whole.outcomes.size {
    var best = @whole.worth(bridge, 0, returns)
    for action in 1..@whole.outcomes[bridge].size {
      worth = @whole.worth(bridge, action, returns)
      if worth.is_above(best) { best = worth }
    }

    returns.push(best)
  }

  returns
}

// Any action that's offered, for the states that a plan says nothing about.
fn random_policy(edit rng: Rng, world: World) -> List<Int?> {
  world.outcomes.map(actions => if actions.is_empty() {
    none
  } else {
    some(rng.below(actions.size))
  })
}

fn expect_true_answers(edit rng: Rng, world: Archipelago, model: Model<Int, Int>) {
  discount = world.whole.discount
  max_sweeps = [1, 2, 5, 30, 300][rng.below(5)]

  var policy = random_policy(edit rng, world.whole)
  evaluation = model.evaluate(state => policy[state], discount, 0.0, max_sweeps).best_effort()
  if evaluation.bound.is_finite() {
    earned = world.returns(policy)
    for state in model.states() {
      expect_true_bound(evaluation.bound, evaluation.value(state), earned[state])
    }
  }

  plan = model.solve(discount, 0.0, max_sweeps).best_effort()
  if not plan.bound.is_finite() { return }
  for state in model.states() { policy[state] = plan.action(state) }
  best = world.best_returns()
  earned = world.returns(policy)
  for state in model.states() {
    expect_true_bound(plan.bound, plan.value(state), earned[state], best[state])
  }
}

fn shuffled_states(edit rng: Rng, world: World) -> List<Int> {
  var states = List.filled_by(world.outcomes.size, state => state)
  rng.shuffle(edit states)
  states
}

test "the bounds are true in a large world, however it's listed" (seed: u32, rewards: Rewards) {
  set_time_limit(120s)
  var rng = random.new(seed)
  world = random_archipelago(edit rng, rewards)
  states = shuffled_states(edit rng, world.whole)
  model = world.whole.model_of(states)
  expect model.states() == states
  expect_true_answers(edit rng, world, model)
}

fn reachable(world: World, starts: [Int]) -> List<Int> {
  var found = copy starts, done = 0
  while done < found.size {
    for listed in world.outcomes[found[done]] {
      for outcome in listed {
        if outcome.probability > 0.0 { found.push_unique(outcome.next) }
      }
    }

    done += 1
  }

  found
}

test "the bounds are true in a large world that was explored" (seed: u32, rewards: Rewards) {
  set_time_limit(120s)
  var rng = random.new(seed)
  world = random_archipelago(edit rng, rewards)
  var starts = shuffled_states(edit rng, world.whole)
  starts.truncate(1 + rng.below(starts.size))
  states = reachable(world.whole, starts)
  expect world.whole.explored(starts, states.size - 1) fails :too_many_states(_)
  model = world.whole.explored(starts, states.size)
  expect model.states() == states
  expect_true_answers(edit rng, world, model)
}

test "one state among thousands is enough to hold the bound up" {
  // Every state stays where it is, and only one of them pays. Its return is twice its reward.
  count = 5000
  payer = each(0, 16, 255, 1024, 4096, count - 1)
  reward = each(1.0, -1.0)
  model = certain(List.filled_by(count, state => {
    List.filled(1, (if state == payer { reward } else { 0.0 }, state))
  }))

  plan = model.solve(0.5, 1e-3).best_effort()
  expect plan.value(payer) is some(value) and (value - 2.0 * reward).abs() <= plan.bound <= 1e-3
}
