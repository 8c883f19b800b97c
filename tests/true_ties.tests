// A solved endless plan passes over no earlier action that's truly within half its margin of the
// best, though the returns that it works out may be off by far more than that.
import planning { Model, Solver }
import ./worlds { certain }

const start = 0
const keep = 0
const sell = 1

// Keeping pays 1 forever, which comes to 10 at a discount of 0.9.
fn sale(price: F64) -> Model<Int, Int> { certain([[(1.0, 1), (price, 2)], [(1.0, 1)], []]) }

test "an income that's listed first is kept over a sale that's worth the same" {
  answer = sale(10.0).solve(0.9, 0.001, tie_margin: each(1e-9, 1e-6, 1e-4))
  expect answer is :solved(plan) and plan.action(start) == keep
}

test "it's kept over a sale that's worse, or better by under half the margin" {
  answer = sale(each(9.9995, 10.0000004)).solve(0.9, 0.001, tie_margin: 1e-6)
  expect answer is :solved(plan) and plan.action(start) == keep
}

test "an income that starts a step later ties too" {
  wait_or_cash = certain([[(0.0, 1), (1.0, 2)], [(1.0, 1)], []])
  answer = wait_or_cash.solve(0.5, 0.001, tie_margin: each(1e-9, 1e-4))
  expect answer is :solved(plan) and plan.action(start) == 0
}

test "with no margin, a run stops at its tolerance whatever ties" {
  expect sale(10.0).solve(0.9, 0.001) is :solved(plan)
    and plan.action(start) == sell
    and plan.sweeps == 88
}

test "a sale that's better by more than the margin is taken" {
  answer = sale(10.0005).solve(0.9, 0.001, tie_margin: 1e-6)
  expect answer is :solved(plan) and plan.action(start) == sell
}

test "a sale that's far better takes no more sweeps than with no margin" {
  :solved(plain) = sale(11.0).solve(0.9, 0.001) else panic("it isn't solved")
  :solved(plan) = sale(11.0).solve(0.9, 0.001, tie_margin: 1e-6) else panic("it isn't solved")
  expect plan.action(start) == sell and plan.sweeps == 88 and plan.bound == plain.bound
  for state in 0..3 { expect plan.value(state) == plain.value(state) }
}

test "a resumed run is out of sweeps until it can tell, even within its tolerance" {
  at_once = sale(10.0).solve(0.9, 0.001, tie_margin: 1e-6).best_effort()
  expect at_once.action(start) == keep

  var solver = Solver.new(sale(10.0), 0.9, tie_margin: 1e-6)
  for sweeps in 1..at_once.sweeps {
    expect solver.run(0.001, 1) is :out_of_sweeps(early)
      and (early.bound <= 0.001) == (sweeps >= 88)
  }

  // Once it's solved, running it again takes no more sweeps.
  for budget in [1, 0, 1000] {
    :solved(plan) = solver.run(0.001, budget) else panic("it isn't solved")
    expect plan.policy() == at_once.policy() and plan.bound == at_once.bound
    expect plan.sweeps == at_once.sweeps
    for state in 0..3 { expect plan.value(state) == at_once.value(state) }
  }
}

test "the bound alone decides if the margin is too fine for rounding" {
  expect sale(10.0).solve(0.9, 0.001, tie_margin: 1e-300) is :solved(plan) and plan.sweeps < 1000
  expect sale(10.0).solve(0.9, 1e-15, tie_margin: 1e-300) is :out_of_precision(_)
}
