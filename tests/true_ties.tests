// A solved endless plan passes over no earlier action that's truly within half its margin of the
// best, though the returns that it works out may be off by far more than that.
import planning { Model, Solver }
import random { Rng }
import ./answers { described_plan, solved }
import ./fractions { exactly }
import ./random_worlds { Rewards, random_world }
import ./reference { World }
import ./worlds { certain, surely }

const start = 0
const keep = 0
const sell = 1

// Keeping pays 1 forever, which comes to 10 at a discount of 0.9.
fn sale(price: F64) -> Model<Int, Int> { certain([[(1.0, 1), (price, 2)], [(1.0, 1)], []]) }

test "an income that's listed first is kept over a sale that's worth the same" {
  answer = sale(10.0).solve(0.9, 0.001, tie_margin: each(3e-12, 1e-9, 1e-6, 1e-4))
  expect answer is :solved(plan) and plan.action(start) == keep
}

test "it's kept over a sale that's worse, or better by under half the margin" {
  answer = sale(each(9.9995, 10.0000004)).solve(0.9, 0.001, tie_margin: 1e-6)
  expect answer is :solved(plan) and plan.action(start) == keep
}

test "an income that starts a step later ties too" {
  wait_or_cash = certain([[(0.0, 1), (1.0, 2)], [(1.0, 1)], []])
  answer = wait_or_cash.solve(0.5, 0.001, tie_margin: each(1e-9, 1e-4))
  expect answer is :solved(plan) and plan.action(start) == 0
}

test "with no margin, a run stops at its tolerance whatever ties" {
  expect sale(10.0).solve(0.9, 0.001) is :solved(plan)
    and plan.action(start) == sell
    and plan.sweeps == 88
}

test "a sale that's better by more than the margin is taken" {
  answer = sale(10.0005).solve(0.9, 0.001, tie_margin: 1e-6)
  expect answer is :solved(plan) and plan.action(start) == sell
}

test "a sale that's far better takes no more sweeps than with no margin" {
  model = sale(11.0)
  answer = model.solve(0.9, 0.001, tie_margin: 1e-6)
  expect answer is :solved(plan) and plan.action(start) == sell and plan.sweeps == 88
  expect described_plan(answer, model) == described_plan(model.solve(0.9, 0.001), model)
}

test "a resumed run is out of sweeps until it can tell, even within its tolerance" {
  model = sale(10.0)
  at_once = model.solve(0.9, 0.001, tie_margin: 1e-6)
  expect solved(at_once).action(start) == keep

  var solver = Solver.new(model, 0.9, tie_margin: 1e-6)
  for sweeps in 1..solved(at_once).sweeps {
    expect solver.run(0.001, 1) is :out_of_sweeps(early)
      and (early.bound <= 0.001) == (sweeps >= 88)
  }

  // Once it's solved, running it again takes no more sweeps.
  for sweeps in [1, 0, 1000] {
    expect described_plan(solver.run(0.001, sweeps), model) == described_plan(at_once, model)
  }
}

test "a looser tolerance doesn't settle an open tie" {
  var solver = Solver.new(sale(10.0), 0.9, tie_margin: 1e-6)
  expect solver.run(0.001, 100) is :out_of_sweeps(_)
  expect solver.run(1.0, 0) is :out_of_sweeps(_)
  expect solver.run(1.0) is :solved(plan) and plan.sweeps == 153 and plan.action(start) == keep
}

test "settling a tie can take the bound back over the tolerance" {
  expect sale(10.0).solve(0.9, 0.001, 109, 1e-4) is :out_of_sweeps(open)
    and open.action(start) == sell
    and open.bound < 0.001
  expect sale(10.0).solve(0.9, 0.001, 110, 1e-4) is :out_of_sweeps(tied)
    and tied.action(start) == keep
    and tied.bound > 0.001
  expect sale(10.0).solve(0.9, 0.001, 111, 1e-4) is :solved(plan) and plan.action(start) == keep
}

test "the bound alone decides if the margin is too fine for rounding" {
  expect sale(10.0).solve(0.9, 0.001, tie_margin: 1e-300) is :solved(plan) and plan.sweeps < 1000
  expect sale(10.0).solve(0.9, 1e-15, tie_margin: 1e-300) is :out_of_precision(_)
}

test "the bound alone decides if rounding keeps the values swinging" {
  // States 1 and 2 take turns to pay 1 and -1, which leaves more doubt than the start's shortfall.
  model = certain([[(0.0, 3), (1e-12, 3)], [(1.0, 2)], [(-1.0, 1)], []])
  :out_of_precision(stalled) = model.solve(0.999, 0.0) else panic("precision didn't run out")
  expect model.solve(0.999, 0.001, tie_margin: 1e-15) is :solved(plan)
    and plan.sweeps == stalled.sweeps
}

test "a run that passes over nothing takes no more sweeps, whatever its margin" {
  model = certain([[(1.0, 1), (0.0, 2)], [(1.0, 1)], []])
  expect model.solve(0.9, 0.001, tie_margin: each(1e-300, 1e-9, F64.max_value())) is :solved(plan)
    and plan.sweeps == 88
}

test "an action whose shortfall overflows is no tie" {
  model = certain([[(-F64.max_value(), 2), (1e300, 2)], [(1e298, 1)], []])
  expect model.solve(0.9, 1e297, tie_margin: 1e290) is :solved(plan)
    and plan.sweeps == model.solve(0.9, 1e297).best_effort().sweeps
}

const budget = 5000

// A world with near ties, and settings whose tolerance is no finer than their margin.
type Trial { world: World, margin: F64, tolerance: F64 }

// Some states of a random world can also be sold, for about what they're worth. A sweep knows a
// sale's return at once, and only creeps up on the others, from above or below. It's none if the
// numbers overflow.
fn random_trial(edit rng: Rng, rewards: Rewards) -> Trial? {
  var world = random_world(edit rng, rewards)
  worth = world.model().solve(world.discount, 0.0, budget).best_effort()
  margin = worth.bound * [1.0, 1e2, 1e5][rng.below(3)]
  sold = world.outcomes.size
  for state, edit actions in world.outcomes {
    if actions.is_empty() or rng.below(3) == 0 { continue }
    premium = margin * [-1e3, -1.0, 0.0, 0.0, 0.49, 2.0, 1e3, 1e7][rng.below(8)]
    reward = (worth.value(state) else panic("a state has no value")) + premium
    if not reward.is_finite() { return none }
    actions.insert(rng.below(actions.size + 1), surely(sold, reward))
  }

  world.outcomes.push([])

  // This is the least margin that README.md calls safe.
  least = 3.0 * world.model().solve(world.discount, 0.0, budget).best_effort().bound
  tolerance = max(margin, least) * [1.0, 1e3, 1e6][rng.below(3)]
  if not tolerance.is_finite() { return none }
  Trial { world, margin: max(margin, least), tolerance }
}

test "no solved plan passes over an action within half the margin" (seed: u32, rewards: Rewards) {
  set_time_limit(120s)
  var rng = random.new(seed)
  trial = random_trial(edit rng, rewards) else return
  var solver = Solver.new(trial.world.model(), trial.world.discount, trial.margin)

  // The tolerance tightens, and a run that's cut short is resumed.
  for (tolerance, sweeps) in [(1.0, rng.below(30)), (1.0, 1000), (1e-3, 1000)] {
    :solved(plan) = solver.run(tolerance * trial.tolerance, sweeps) else continue
    for shortfall in trial.world.shortfalls(plan.policy()) {
      expect shortfall.plus(shortfall).is_above(exactly(trial.margin))
    }
  }
}

test "a margin costs no sweeps if no earlier action is near" (seed: u32, rewards: Rewards) {
  set_time_limit(120s)
  var rng = random.new(seed)
  Trial { world, margin, tolerance } = random_trial(edit rng, rewards) else return
  model = world.model()
  answer = model.solve(world.discount, tolerance, budget)
  :solved(plain) = answer else return
  near = exactly(margin).plus(exactly(2.001).times(exactly(plain.bound)))
  if not world.shortfalls(plain.policy()).all(shortfall => shortfall.is_above(near)) { return }

  with_margin = model.solve(world.discount, tolerance, budget, margin)
  expect described_plan(with_margin, model) == described_plan(answer, model)
}
