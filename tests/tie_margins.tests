// A tie margin prefers the action that's listed first. The files about bounds, resuming and
// lengthening try margins in generated worlds too.
import planning { Model, Solver }
import random
import ./answers { described_plan, described_season, solved }
import ./fractions { Fraction, exactly }
import ./random_worlds { Rewards, random_margin, random_season, random_world }
import ./reference { World }
import ./worlds { Machine, certain, headings, readme_machine, slips, slot_machine }

const keep = 0
const change = 1

fn pricing() -> Model<Int, Int> { slot_machine([0.3, 0.30000000000000004]) }

fn ladder() -> Model<Int, Int> { certain([[(0.0, 1), (1e-6, 1), (2e-6, 1)], []]) }

// Each margin, and the rung of the ladder that it picks.
const rungs = [(5e-7, 2), (1e-6, 1), (1.5e-6, 1), (2e-6, 0)]

const green = 0
const ripe = 1
const harvest = 0
const wait = 1

fn orchard() -> Model<Int, Int> { certain([[(4.4999995, 2), (0.0, ripe)], [(5.0, 2)], []]) }

test "a margin keeps rounding from overruling the first action" {
  expect pricing().solve(0.9, 0.001) is :solved(plan) and plan.action(0) == change
  expect solved(pricing().solve(0.9, 0.001, tie_margin: each(0.0, -0.0))).action(0) == change
  expect solved(pricing().solve(0.9, 0.001, tie_margin: 1e-9)).action(0) == keep

  expect pricing().plan_season(1, 0.9, 0.001) is :solved(season) and season.action(0, 1) == change
  steady = solved(pricing().plan_season(5, 0.9, 0.001, tie_margin: 1e-9))
  for left in 1..=5 { expect steady.action(0, left) == keep }
}

test "a margin is measured from the best action, so near ties don't chain" {
  (margin, rung) = each(rungs)
  expect solved(ladder().solve(0.9, 0.001, tie_margin: margin)).action(0) == rung
  expect solved(ladder().plan_season(1, 0.9, 0.001, tie_margin: margin)).action(0, 1) == rung
}

test "a margin compares returns, and not just rewards" {
  (margin, action) = each((1e-7, wait), (1e-6, harvest))
  expect solved(orchard().solve(0.9, 0.001, tie_margin: margin)).action(green) == action

  season = solved(orchard().plan_season(2, 0.9, 0.001, tie_margin: margin))
  expect season.action(green, 2) == action and season.action(green, 1) == harvest
}

test "a solver keeps its margin when it's resumed" {
  model = orchard()
  at_once = model.solve(0.9, 0.001, tie_margin: 1e-6)
  var solver = Solver.new(model, 0.9, tie_margin: 1e-6)
  for _ in 1..solved(at_once).sweeps { expect solver.run(0.001, 1) is :out_of_sweeps(_) }
  expect described_plan(solver.run(0.001, 1), model) == described_plan(at_once, model)
}

test "a margin that gives up more than the tolerance isn't called solved" {
  // A cent in every step comes to ten cents.
  answer = slot_machine([1.0, 1.01]).solve(0.9, 0.05, tie_margin: 0.02)
  expect answer is :out_of_precision(plan)
    and plan.action(0) == 0
    and 0.1 <= plan.bound < 0.100001
    and plan.sweeps == 1
  expect slot_machine([1.0, 1.01]).solve(0.9, 0.100001, tie_margin: 0.02) is :solved(_)
}

test "a wide margin costs nothing if it only ties actions in the early sweeps" {
  // Staying in state 1 comes to 9, but it takes a few sweeps to pull ahead by the margin.
  model = certain([[(0.0, 2), (0.0, 1)], [(1.0, 1)], []])
  expect model.solve(0.9, 0.001, 5, tie_margin: 8.0) is :out_of_sweeps(early)
    and early.action(0) == 0
  answer = model.solve(0.9, 0.001, tie_margin: 8.0)
  expect solved(answer).action(0) == 1
  expect described_plan(answer, model) == described_plan(model.solve(0.9, 0.001), model)
}

fn resale(machine: Machine) -> F64 {
  if machine == :working { 16.9999995 } else { 0.0 }
}

test "a season's margin holds with each number of steps left, and when it's lengthened" {
  model = readme_machine()
  plain = solved(model.plan_season(4, 1.0, 0.001, resale))
  at_once = solved(model.plan_season(4, 1.0, 0.001, resale, 1e-6))
  var grown = model.plan_season(0, 1.0, 0.001, resale, 1e-6).best_effort()
  expect grown.lengthen_to(1) == :solved
  expect grown.lengthen_to(4) == :solved
  expect described_season(grown, model) == described_season(at_once, model)
  for left in 1..=4 {
    expect plain.action(:worn, left) == if left == 1 { :sell } else { :repair }
    expect at_once.action(:worn, left) == :repair
    expect plain.action(:working, left) == :run and at_once.action(:working, left) == :run
  }
}

test "a season's bound adds up what its margin gives up in each step" {
  var season = slot_machine([1.0, 1.01]).plan_season(0, 1.0, 0.055, tie_margin: 0.02).best_effort()
  expect season.lengthen_to(5) == :solved
  expect season.lengthen_to(6) == :out_of_precision
  expect season.action(0, 6) == 0 and 0.06 <= season.bound < 0.060001
}

test "near ties don't chain from one step to the next" {
  // State 1 gives up 0.75. If that lowered its worth, state 0 would give up 1.5 in all.
  model = certain([[(7.5, 2), (0.0, 1)], [(9.25, 2), (10.0, 2)], []])
  policy = Map.of_pairs([(0, 1), (1, 0)])
  expect model.solve(0.9, 0.0, tie_margin: 1.0).best_effort().policy() == policy
  expect model.plan_season(2, 0.9, 0.0, tie_margin: 1.0).best_effort().policy(2) == policy
}

fn slippery_grid() -> Model<(Int, Int), Int> {
  Model<(Int, Int), Int>.new(List.filled_by(400, at => (at / 20, at % 20)), headings, slips)
}

fn changes_in_corner(tie_margin: F64) -> Int {
  season = slippery_grid().plan_season(60, 0.95, 0.001, tie_margin: tie_margin).best_effort()
  actions = List.filled_by(60, at => season.action((0, 0), at + 1) else panic("there's no action"))
  actions.chunks_by(action => action).size - 1
}

test "a margin steadies the action in the corner of a slippery grid" {
  expect changes_in_corner(0.0) > 0 and changes_in_corner(1e-9) == 0
}

test "a margin of 0 gives the numbers that the package gave before it had margins" {
  plan = readme_machine().solve(0.9, 0.001, tie_margin: 0.0).best_effort()
  expect plan.sweeps == 105 and plan.bound == 0.000986751723752373
  expect plan.value(:worn) == 60.203588256793694

  season = readme_machine().plan_season(4, 0.9, 0.001, tie_margin: 0.0).best_effort()
  expect season.bound == 4.2445713610561674e-13 and season.value(:worn, 4) == 19.066000000000003
}

// The rule for ties, in exact fractions, where the states that actions lead to are worth `later`.
// The package's own returns may each be off by `error`.
fn expect_first_tie(
  world: World,
  later: [Fraction],
  policy: Map<Int, Int>,
  margin: F64,
  error: F64,
) {
  doubt = exactly(error).times(exactly(2.0))
  for state, pick in policy {
    worths = world.actions(state).map(action => world.worth(state, action, later))
    expect not worths.any(worth => worth.minus(worths[pick]).is_above(exactly(margin).plus(doubt)))
    for earlier in worths[..pick] {
      expect worths.any(worth => worth.minus(earlier).is_above(exactly(margin).minus(doubt)))
    }
  }
}

test "a plan picks the first action within the margin" (seed: u32, rewards: Rewards) {
  set_time_limit(120s)
  var rng = random.new(seed)
  world = random_world(edit rng, rewards)
  margin = random_margin(edit rng, rewards)
  plain = world.model().solve(world.discount, 0.0, 5000).best_effort()
  plan = world.model().solve(world.discount, 0.0, 5000, margin).best_effort()
  expect plan.sweeps == plain.sweeps
  if plain.bound == F64.infinity() { return }

  expect_first_tie(world, world.best_returns(), plan.policy(), margin, plain.bound)
  expect plan.policy() != plain.policy() or plan.bound == plain.bound
  for state in 0..world.outcomes.size { expect plan.value(state) == plain.value(state) }
}

test "a season picks the first action within the margin" (seed: u32, rewards: Rewards) {
  set_time_limit(120s)
  var rng = random.new(seed)
  (world, closing) = random_season(edit rng, rewards)
  margin = random_margin(edit rng, rewards)
  model = world.model()
  plain = model.plan_season(4, world.discount, 0.0, state => closing[state]).best_effort()
  season = model.plan_season(4, world.discount, 0.0, state => closing[state], margin).best_effort()
  if plain.bound == F64.infinity() { return }

  best = world.season_returns(3, closing, (state, _) => world.actions(state))
  for left in 1..=4 {
    expect_first_tie(world, best[left - 1], season.policy(left), margin, plain.bound)
    for state in 0..closing.size { expect season.value(state, left) == plain.value(state, left) }
  }

  expect [1, 2, 3, 4].any(left => season.policy(left) != plain.policy(left))
    or season.bound == plain.bound
}

const bad_margins = [-1e-9, F64.nan(), F64.infinity(), -F64.infinity()]

test "a margin has to be finite, and can't be negative" {
  margin = each(bad_margins)
  expect pricing().solve(0.9, 0.001, each(0, 9), margin) fails :bad_tie_margin(_)
  expect Solver.new(pricing(), 0.9, margin) fails :bad_tie_margin(_)
  _ = pricing().solve(0.9, 0.001, tie_margin: margin) catch problem {
    expect "{problem}" == "the tie margin is {margin}, but must be finite and at least 0"
  }
}

test "a season refuses a bad margin even for no steps, and before its closing values" {
  margin = each(bad_margins)
  expect pricing().plan_season(each(0, 2), 0.9, 0.001, tie_margin: margin) fails :bad_tie_margin(_)
  _ = pricing().plan_season(0, 0.9, 0.001, _ => F64.nan(), margin) catch problem {
    expect "{problem}" == "the tie margin is {margin}, but must be finite and at least 0"
  }
}

test "a bad discount or tolerance is reported before a bad margin" {
  expect pricing().solve(2.0, each(0.001, -1.0), tie_margin: -1.0) fails :bad_discount(_)
  expect pricing().solve(0.9, -1.0, tie_margin: -1.0) fails :bad_tolerance(_)
  expect Solver.new(pricing(), 2.0, -1.0) fails :bad_discount(_)
  expect pricing().plan_season(0, 2.0, 0.001, tie_margin: -1.0) fails :bad_discount(_)
  expect pricing().plan_season(0, 0.9, -1.0, tie_margin: -1.0) fails :bad_tolerance(_)
}
