// The same world and settings give the same answer, to the last bit.
import planning { Answer, Plan, Solver }
import random
import ./random_worlds { Rewards, random_margin, random_world }
import ./reference { World }
import ./worlds { workshop }

// A float prints with enough digits to tell it from every other.
fn described(answer: Answer<Plan<Int, Int>>, world: World) -> Text {
  ending = match answer {
    :solved(_) => "solved"
    :out_of_sweeps(_) => "out of sweeps"
    :out_of_precision(_) => "out of precision"
  }

  plan = answer.best_effort()
  values = List.filled_by(world.outcomes.size, state => plan.value(state))
  "{ending} after {plan.sweeps} sweeps, within {plan.bound}: {plan.policy()} {values}"
}

test "stopping and resuming changes nothing" (seed: u32, rewards: Rewards, budgets: List<u8>) {
  var rng = random.new(seed)
  world = random_world(edit rng, rewards)
  model = world.model()
  tolerance = [0.0, 1e-6][rng.below(2)]
  margin = [0.0, random_margin(edit rng, rewards)][each(0, 1)]
  var solver = Solver.new(model, world.discount, margin)
  for budget in budgets { _ = solver.run(tolerance, budget) }
  at_once = model.solve(world.discount, tolerance, budgets.sum(budget => Int(budget)) + 1, margin)
  expect described(solver.run(tolerance, 1), world) == described(at_once, world)
}

test "the order of an action's outcomes changes nothing" (seed: u32, rewards: Rewards) {
  var rng = random.new(seed)
  world = random_world(edit rng, rewards)
  var shuffled = copy world
  for edit actions in shuffled.outcomes {
    for edit outcomes in actions { rng.shuffle(edit outcomes) }
  }

  expect described(shuffled.model().solve(world.discount, 0.0, 500), world)
    == described(world.model().solve(world.discount, 0.0, 500), world)
}

test "a solver can go on to a tighter tolerance, and leaves its earlier plans as they were" {
  var solver = Solver.new(workshop(), discount: 0.9)
  rough = solver.run(tolerance: 1.0).best_effort()
  fine = solver.run(tolerance: 1e-9).best_effort()
  expect fine.bound <= 1e-9 and fine.sweeps == workshop().solve(0.9, 1e-9).best_effort().sweeps
  expect rough.value(:worn) == workshop().solve(0.9, 1.0).best_effort().value(:worn)
}

test "a solver that has nothing to gain does no more sweeps" {
  var solver = Solver.new(workshop(), discount: 0.9)
  tolerance = each(1e-6, 0.0)
  sweeps = solver.run(tolerance).best_effort().sweeps
  expect solver.run(tolerance).best_effort().sweeps == sweeps
}

test "a solver that ran out of precision can go on to a tolerance that's in reach" {
  var solver = Solver.new(workshop(), discount: 0.9)
  tolerance = 0.9 * solver.run(0.0).best_effort().bound
  expect solver.run(tolerance) is :solved(plan)
    and plan.sweeps == workshop().solve(0.9, tolerance).best_effort().sweeps
}
