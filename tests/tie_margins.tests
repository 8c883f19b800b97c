// A tie margin prefers the action that's listed first. The files about bounds, resuming and
// lengthening try margins in generated worlds too.
import planning { Model, Plan, Season, Solver }
import random
import ./fractions { Fraction, exactly }
import ./random_worlds { Rewards, random_margin, random_season, random_world }
import ./reference { World }
import ./worlds { Machine, certain, headings, readme_machine, slips, slot_machine }

const keep = 0
const change = 1

fn pricing() -> Model<Int, Int> { slot_machine([0.3, 0.30000000000000004]) }

fn ladder() -> Model<Int, Int> { certain([[(0.0, 1), (1e-6, 1), (2e-6, 1)], []]) }

// Each margin, and the rung of the ladder that it picks.
const rungs = [(5e-7, 2), (1e-6, 1), (1.5e-6, 1), (2e-6, 0)]

const green = 0
const ripe = 1
const harvest = 0
const wait = 1

fn orchard() -> Model<Int, Int> { certain([[(4.4999995, 2), (0.0, ripe)], [(5.0, 2)], []]) }

fn plan_of(model: Model<Int, Int>, tie_margin: F64) -> Plan<Int, Int> {
  answer = model.solve(0.9, 0.001, tie_margin: tie_margin)
  expect answer is :solved(_)
  answer.best_effort()
}

fn season_of(model: Model<Int, Int>, steps: Size, tie_margin: F64) -> Season<Int, Int> {
  answer = model.plan_season(steps, 0.9, 0.001, tie_margin: tie_margin)
  expect answer is :solved(_)
  answer.best_effort()
}

test "a margin keeps rounding from overruling the first action" {
  expect pricing().solve(0.9, 0.001) is :solved(plan) and plan.action(0) == change
  expect plan_of(pricing(), each(0.0, -0.0)).action(0) == change
  expect plan_of(pricing(), 1e-9).action(0) == keep

  expect pricing().plan_season(1, 0.9, 0.001) is :solved(season) and season.action(0, 1) == change
  for left in 1..=5 { expect season_of(pricing(), 5, 1e-9).action(0, left) == keep }
}

test "a margin is measured from the best action, so near ties don't chain" {
  (margin, rung) = each(rungs)
  expect plan_of(ladder(), margin).action(0) == rung
  expect season_of(ladder(), 1, margin).action(0, 1) == rung
}

test "a margin compares returns, and not just rewards" {
  expect plan_of(orchard(), 1e-7).action(green) == wait
  expect plan_of(orchard(), 1e-6).action(green) == harvest

  expect season_of(orchard(), 2, 1e-7).action(green, 2) == wait
  expect season_of(orchard(), 2, 1e-6).action(green, 2) == harvest
  expect season_of(orchard(), 2, each(1e-7, 1e-6)).action(green, 1) == harvest
}

test "a solver keeps its margin when it's resumed" {
  at_once = plan_of(orchard(), 1e-6)
  var solver = Solver.new(orchard(), 0.9, tie_margin: 1e-6)
  for _ in 1..at_once.sweeps { expect solver.run(0.001, 1) is :out_of_sweeps(_) }
  :solved(plan) = solver.run(0.001, 1) else panic("the last sweep didn't solve it")
  expect plan.policy() == at_once.policy() and plan.bound == at_once.bound
  expect plan.sweeps == at_once.sweeps
  for state in 0..3 { expect plan.value(state) == at_once.value(state) }
}

test "a margin that gives up more than the tolerance isn't called solved" {
  // A cent in every step comes to ten cents.
  answer = slot_machine([1.0, 1.01]).solve(0.9, 0.05, tie_margin: 0.02)
  expect answer is :out_of_precision(plan)
    and plan.action(0) == 0
    and 0.1 <= plan.bound < 0.100001
    and plan.sweeps == 1
  expect slot_machine([1.0, 1.01]).solve(0.9, 0.100001, tie_margin: 0.02) is :solved(_)
}

test "a wide margin costs nothing if it only ties actions in the early sweeps" {
  // Staying in state 1 comes to 9, but it takes a few sweeps to pull ahead by the margin.
  model = certain([[(0.0, 2), (0.0, 1)], [(1.0, 1)], []])
  expect model.solve(0.9, 0.001, 5, tie_margin: 8.0) is :out_of_sweeps(early)
    and early.action(0) == 0
  (plan, plain) = (plan_of(model, 8.0), plan_of(model, 0.0))
  expect plan.action(0) == 1 and plan.bound == plain.bound and plan.value(0) == plain.value(0)
}

fn resale(machine: Machine) -> F64 {
  if machine == :working { 16.9999995 } else { 0.0 }
}

test "a season's margin holds with each number of steps left, and when it's lengthened" {
  model = readme_machine()
  :solved(plain) = model.plan_season(4, 1.0, 0.001, resale) else panic("it isn't solved")
  :solved(at_once) = model.plan_season(4, 1.0, 0.001, resale, 1e-6) else panic("it isn't solved")
  var grown = model.plan_season(0, 1.0, 0.001, resale, 1e-6).best_effort()
  expect grown.lengthen_to(1) == :solved
  expect grown.lengthen_to(4) == :solved
  expect grown.bound == at_once.bound
  for left in 1..=4 {
    expect plain.action(:worn, left) == if left == 1 { :sell } else { :repair }
    expect at_once.action(:worn, left) == :repair
    expect plain.action(:working, left) == :run and at_once.action(:working, left) == :run
    expect grown.policy(left) == at_once.policy(left)
    for machine in Machine.all {
      expect grown.value(machine, left) == at_once.value(machine, left)
    }
  }
}

test "a season's bound adds up what its margin gives up in each step" {
  var season = slot_machine([1.0, 1.01]).plan_season(0, 1.0, 0.055, tie_margin: 0.02).best_effort()
  expect season.lengthen_to(5) == :solved
  expect season.lengthen_to(6) == :out_of_precision
  expect season.action(0, 6) == 0 and 0.06 <= season.bound < 0.060001
}

test "near ties don't chain from one step to the next" {
  // State 1 gives up 0.75. If that lowered its worth, state 0 would give up 1.5 in all.
  model = certain([[(7.5, 2), (0.0, 1)], [(9.25, 2), (10.0, 2)], []])
  policy = Map.of_pairs([(0, 1), (1, 0)])
  expect model.solve(0.9, 0.0, tie_margin: 1.0).best_effort().policy() == policy
  expect model.plan_season(2, 0.9, 0.0, tie_margin: 1.0).best_effort().policy(2) == policy
}

fn slippery_grid() -> Model<(Int, Int), Int> {
  Model<(Int, Int), Int>.new(List.filled_by(400, at => (at / 20, at % 20)), headings, slips)
}

fn changes_in_corner(tie_margin: F64) -> Int {
  season = slippery_grid().plan_season(60, 0.95, 0.001, tie_margin: tie_margin).best_effort()
  actions = List.filled_by(60, at => season.action((0, 0), at + 1) else panic("there's no action"))
  actions.chunks_by(action => action).size - 1
}

test "a margin steadies the action in the corner of a slippery grid" {
  expect changes_in_corner(0.0) > 0 and changes_in_corner(1e-9) == 0
}

test "a margin of 0 gives the numbers that the package gave before it had margins" {
  plan = readme_machine().solve(0.9, 0.001, tie_margin: 0.0).best_effort()
  expect plan.sweeps == 105 and plan.bound == 0.000986751723752373
  expect plan.value(:worn) == 60.203588256793694

  season = readme_machine().plan_season(4, 0.9, 0.001, tie_margin: 0.0).best_effort()
  expect season.bound == 4.2445713610561674e-13 and season.value(:worn, 4) == 19.066000000000003
}

// The rule for ties, in exact fractions, where the states that actions lead to are worth `later`.
// The package's own returns may each be off by `error`.
fn expect_first_tie(
  world: World,
  later: [Fraction],
  policy: Map<Int, Int>,
  margin: F64,
  error: F64,
) {
  doubt = exactly(error).times(exactly(2.0))
  for state, pick in policy {
    worths = world.actions(state).map(action => world.worth(state, action, later))
    expect not worths.any(worth => worth.minus(worths[pick]).is_above(exactly(margin).plus(doubt)))
    for earlier in worths[..pick] {
      expect worths.any(worth => worth.minus(earlier).is_above(exactly(margin).minus(doubt)))
    }
  }
}

test "a plan picks the first action within the margin" (seed: u32, rewards: Rewards) {
  set_time_limit(120s)
  var rng = random.new(seed)
  world = random_world(edit rng, rewards)
  margin = random_margin(edit rng, rewards)
  plain = world.model().solve(world.discount, 0.0, 5000).best_effort()
  plan = world.model().solve(world.discount, 0.0, 5000, margin).best_effort()
  expect plan.sweeps == plain.sweeps
  if plain.bound == F64.infinity() { return }

  expect_first_tie(world, world.best_returns(), plan.policy(), margin, plain.bound)
  expect plan.policy() != plain.policy() or plan.bound == plain.bound
  for state in 0..world.outcomes.size { expect plan.value(state) == plain.value(state) }
}

test "a season picks the first action within the margin" (seed: u32, rewards: Rewards) {
  set_time_limit(120s)
  var rng = random.new(seed)
  (world, closing) = random_season(edit rng, rewards)
  margin = random_margin(edit rng, rewards)
  model = world.model()
  plain = model.plan_season(4, world.discount, 0.0, state => closing[state]).best_effort()
  season = model.plan_season(4, world.discount, 0.0, state => closing[state], margin).best_effort()
  if plain.bound == F64.infinity() { return }

  best = world.season_returns(3, closing, (state, _) => world.actions(state))
  for left in 1..=4 {
    expect_first_tie(world, best[left - 1], season.policy(left), margin, plain.bound)
    for state in 0..closing.size { expect season.value(state, left) == plain.value(state, left) }
  }

  expect [1, 2, 3, 4].any(left => season.policy(left) != plain.policy(left))
    or season.bound == plain.bound
}

const bad_margins = [-1e-9, F64.nan(), F64.infinity(), -F64.infinity()]

test "a margin has to be finite, and can't be negative" {
  margin = each(bad_margins)
  expect pricing().solve(0.9, 0.001, each(0, 9), margin) fails :bad_tie_margin(_)
  expect Solver.new(pricing(), 0.9, margin) fails :bad_tie_margin(_)
  _ = pricing().solve(0.9, 0.001, tie_margin: margin) catch problem {
    expect "{problem}" == "the tie margin is {margin}, but must be finite and at least 0"
  }
}

test "a season refuses a bad margin even for no steps, and before its closing values" {
  margin = each(bad_margins)
  expect pricing().plan_season(each(0, 2), 0.9, 0.001, tie_margin: margin) fails :bad_tie_margin(_)
  _ = pricing().plan_season(0, 0.9, 0.001, _ => F64.nan(), margin) catch problem {
    expect "{problem}" == "the tie margin is {margin}, but must be finite and at least 0"
  }
}

test "a bad discount or tolerance is reported before a bad margin" {
  expect pricing().solve(2.0, each(0.001, -1.0), tie_margin: -1.0) fails :bad_discount(_)
  expect pricing().solve(0.9, -1.0, tie_margin: -1.0) fails :bad_tolerance(_)
  expect Solver.new(pricing(), 2.0, -1.0) fails :bad_discount(_)
  expect pricing().plan_season(0, 2.0, 0.001, tie_margin: -1.0) fails :bad_discount(_)
  expect pricing().plan_season(0, 0.9, -1.0, tie_margin: -1.0) fails :bad_tolerance(_)
}
