// The proof of the bound is about any exact world that the model stores up to rounding. These test
// that the user's own world is one, in the words that the proof uses.
import random
import ./proofs/exact_worlds { Action }
import ./tests/random_worlds { Rewards }
import ./tests/reference

type Listed = List<List<List<Outcome<Int>>>>

// A float, counted in the smallest float above zero.
spec fn whole(x: F64) -> Int { Scale { parts: 1 }.exact(x) }

spec fn total(listed: [Outcome<Int>]) -> Int { listed.sum(outcome => whole(outcome.probability)) }

// At this scale, each probability is still whole once it's divided by its action's total.
spec fn scale_for(world: [List<List<Outcome<Int>>>]) -> Scale {
  var parts = 1
  for actions in world {
    for listed in actions { parts *= total(listed) }
  }

  Scale { parts }
}

spec fn exact_action(scale: Scale, listed: [Outcome<Int>], states: [Int]) -> Action {
  share = scale.parts / max(total(listed), 1)
  reward = listed.sum(outcome => whole(outcome.probability) * whole(outcome.reward))
  var targets = List<u32>(), chances = List<Int>()
  for number, state in states {
    chance = total(listed.filter(outcome => outcome.next == state))
    if chance > 0 {
      targets += [u32(number)]
      chances += [chance * share * whole(1.0)]
    }
  }

  Action { reward: reward * share, targets, chances }
}

spec fn exact_world(
  scale: Scale,
  world: [List<List<Outcome<Int>>>],
  states: [Int],
  discount: F64,
) -> World {
  actions = states.map(state => world[state].map(listed => exact_action(scale, listed, states)))
  World { one: scale.one(), discount: scale.exact(discount), actions }
}

fn is_checked_against(model: Model<Int, Int>, world: Listed, discount: F64) -> Bool {
  spec scale = scale_for(world)

  tested claim true_bound.is_stored(
    scale,
    exact_world(scale, world, model.states(), discount),
    model.table,
    discount,
  )

  true
}

test "a model stores the user's world, to within four roundings" (seed: u32, rewards: Rewards) {
  var rng = random.new(seed)
  world = random_worlds.random_world(edit rng, rewards)
  var states = List.filled_by(world.outcomes.size, state => state)
  rng.shuffle(edit states)
  expect is_checked_against(world.model_of(states), world.outcomes, world.discount)
  expect is_checked_against(
    world.explored(states[..1], states.size),
    world.outcomes,
    world.discount,
  )
}

test "a model stores an action with many outcomes just as closely" (seed: u32) {
  set_time_limit(120s)
  var rng = random.new(seed)

  // A plain sum would drift by many roundings, and lose the small rewards among the large.
  count = 300
  listed = List.filled_by(count, at => Outcome {
    probability: 1.0 / F64(count),
    next: rng.below(2),
    reward: [1e20, rng.float(), -1e20][at % 3],
  })

  world = reference.World { outcomes: [[listed], []], discount: 0.5 }
  expect is_checked_against(world.model(), world.outcomes, world.discount)
}

test "the proof covers an action whose many rewards each underflow when they're weighted" {
  listed = List.filled(100, Outcome { probability: 0.01, next: 1, reward: 2e-322 })
  world = reference.World { outcomes: [[listed], []], discount: 0.5 }
  expect is_checked_against(world.model(), world.outcomes, world.discount)
}

test "the proof covers many outcomes with any rewards" (seed: u32, rewards: Rewards) {
  set_time_limit(120s)
  var rng = random.new(seed)

  // The rewards repeat, so that their roundings pile up, and two of them cancel.
  (a, b) =
    (random_worlds.random_reward(edit rng, rewards), random_worlds.random_reward(edit rng, rewards))
  count = 1 + rng.below(200)
  listed = List.filled_by(count, at => Outcome {
    probability: 1.0 / F64(count),
    next: rng.below(2),
    reward: [a, b, -a][at % 3],
  })

  world = reference.World { outcomes: [[listed], []], discount: 0.5 }
  expect is_checked_against(world.model(), world.outcomes, world.discount)
}
