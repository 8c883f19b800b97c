// The same world and settings give the same answer, to the last bit.
import planning { Model, Outcome, Solver }
import random { Rng }
import ./answers { described_model, described_plan, solved }
import ./random_worlds { Rewards, random_margin, random_world }
import ./reference { World }
import ./worlds { headings, readme_machine, slips, surely }

test "stopping and resuming changes nothing" (seed: u32, rewards: Rewards, budgets: List<u8>) {
  var rng = random.new(seed)
  world = random_world(edit rng, rewards)
  model = world.model()
  tolerance = [0.0, 1e-6][rng.below(2)]
  margin = [0.0, random_margin(edit rng, rewards)][each(0, 1)]
  var solver = Solver.new(model, world.discount, margin)
  for budget in budgets { _ = solver.run(tolerance, budget) }
  at_once = model.solve(world.discount, tolerance, budgets.sum(budget => Int(budget)) + 1, margin)
  expect described_plan(solver.run(tolerance, 1), model) == described_plan(at_once, model)
}

fn with_outcomes_shuffled(edit rng: Rng, world: World) -> World {
  var shuffled = copy world
  for edit actions in shuffled.outcomes {
    for edit outcomes in actions { rng.shuffle(edit outcomes) }
  }

  shuffled
}

test "the order of outcomes changes nothing in a listed world" (seed: u32, rewards: Rewards) {
  var rng = random.new(seed)
  world = random_world(edit rng, rewards)
  shuffled = with_outcomes_shuffled(edit rng, world)
  margin = [0.0, random_margin(edit rng, rewards)][each(0, 1)]
  expect described_model(shuffled.model(), world.discount, margin)
    == described_model(world.model(), world.discount, margin)
}

test "an explored world answers as one that's listed in its order" (seed: u32, rewards: Rewards) {
  var rng = random.new(seed)
  world = random_world(edit rng, rewards)
  count = world.outcomes.size
  starts = List.filled_by(1 + rng.below(2), _ => rng.below(count))
  explored = with_outcomes_shuffled(edit rng, world).explored(starts, count)
  listed = world.model_of(explored.states())
  margin = [0.0, random_margin(edit rng, rewards)][each(0, 1)]
  expect described_model(explored, world.discount, margin)
    == described_model(listed, world.discount, margin)
}

const gamble = 0
const sell = 1

// State 0 can gamble on states 1 to 3, which each pay 1, or sell for as much. State 4 is the end.
fn gamble_or_sell(chances: [(F64, Int)]) -> World {
  (sale, prize) = (surely(4, 0.9), surely(4, 1.0))
  draw = chances.map(((probability, next)) => Outcome { probability, next })
  World { outcomes: [[draw, sale], [prize], [prize], [prize], []], discount: 0.9 }
}

test "the order that states are found in can decide a tie, unless a margin does" {
  (chances, states, winner) = each(
    ([(0.1, 1), (0.2, 2), (0.7, 3)], [0, 1, 2, 3, 4], gamble),
    ([(0.7, 3), (0.2, 2), (0.1, 1)], [0, 3, 2, 1, 4], sell),
  )

  world = gamble_or_sell(chances)
  (explored, listed) = (world.explored([0], 5), world.model_of(states))
  (margin, action) = each((0.0, winner), (1e-9, gamble))
  answer = explored.solve(0.9, 0.001, tie_margin: margin)
  expect explored.states() == states
  expect answer is :solved(plan) and plan.action(0) == action
  expect explored.plan_season(2, 0.9, 0.001, tie_margin: margin) is :solved(season)
    and season.action(0, 2) == action
  expect described_plan(answer, explored)
    == described_plan(listed.solve(0.9, 0.001, tie_margin: margin), listed)
  expect described_model(explored, world.discount, margin)
    == described_model(listed, world.discount, margin)
}

test "with a margin, the order of outcomes changes no action on an explored grid" {
  forward = Model<(Int, Int), Int>.explore([(0, 0)], headings, slips, 400)
  backward = Model<(Int, Int), Int>.explore(
    [(0, 0)],
    headings,
    (cell, heading) => slips(cell, heading).reversed(),
    400,
  )

  plan = solved(forward.solve(0.9, 0.001, tie_margin: 1e-9))
  other = solved(backward.solve(0.9, 0.001, tie_margin: 1e-9))
  expect plan.action((0, 0)) == 0 and plan.policy() == other.policy()
}

test "a solver can go on to a tighter tolerance, and leaves its earlier plans as they were" {
  var solver = Solver.new(readme_machine(), discount: 0.9)
  rough = solver.run(tolerance: 1.0).best_effort()
  fine = solver.run(tolerance: 1e-9).best_effort()
  expect fine.bound <= 1e-9
    and fine.sweeps == readme_machine().solve(0.9, 1e-9).best_effort().sweeps
  expect rough.value(:worn) == readme_machine().solve(0.9, 1.0).best_effort().value(:worn)
}

test "a solver that has nothing to gain does no more sweeps" {
  var solver = Solver.new(readme_machine(), discount: 0.9)
  tolerance = each(1e-6, 0.0)
  sweeps = solver.run(tolerance).best_effort().sweeps
  expect solver.run(tolerance).best_effort().sweeps == sweeps
}

test "a solver that ran out of precision can go on to a tolerance that's in reach" {
  var solver = Solver.new(readme_machine(), discount: 0.9)
  tolerance = 0.9 * solver.run(0.0).best_effort().bound
  expect solver.run(tolerance) is :solved(plan)
    and plan.sweeps == readme_machine().solve(0.9, tolerance).best_effort().sweeps
}

test "a refused run changes nothing, and a copy of a solver goes on by itself" {
  model = readme_machine()
  var solver = Solver.new(model, 0.9)
  first = solver.run(0.001, 5)
  expect first is :out_of_sweeps(_)
  expect solver.run(-1.0) fails :bad_tolerance(_)
  expect described_plan(solver.run(0.001, 0), model) == described_plan(first, model)

  var twin = copy solver
  last = solver.run(0.001)
  expect solved(last).sweeps == 105 and twin.run(0.001, 0).best_effort().sweeps == 5
  expect described_plan(twin.run(0.001), model) == described_plan(last, model)
}
