import planning { Model, Outcome }
import ./answers { solved }
import ./worlds {
  Job, Machine, certain, is_within, machine_with, readme_machine, slot_machine, working_value,
  worn_value,
}

test "a patient owner repairs the machine, even if it could be run while it's worn" {
  model = if each(false, true) { machine_with(:worn, :run, 4.0) } else { readme_machine() }
  plan = solved(model.solve(discount: 0.9, tolerance: 1e-9))
  expect plan.bound <= 1e-9
  expect plan.policy() == Map.of_pairs([(Machine.working, Job.run), (Machine.worn, Job.repair)])
  expect is_within(plan.value(:working), working_value, plan.bound)
  expect is_within(plan.value(:worn), worn_value, plan.bound)
}

test "with no thought for the future, one sweep finds the best reward" {
  plan = solved(readme_machine().solve(discount: 0.0, tolerance: 1e-9))
  expect plan.action(:working) == :sell and plan.value(:working) == 12.0 and plan.sweeps == 1
}

test "a terminal state has no action, and is worth exactly 0" {
  plan = readme_machine().solve(0.9, 1e-9, each(0, 1, 1000)).best_effort()
  expect plan.action(:sold) is none and plan.value(:sold) == 0.0
}

test "a state that isn't in the model has no action and no value" {
  plan = solved(slot_machine([1.0]).solve(0.5, 1e-9))
  expect plan.action(7) is none and plan.value(7) is none
}

test "running out of sweeps is reported, with the bound that was reached" {
  answer = readme_machine().solve(discount: 0.9, tolerance: 1e-9, max_sweeps: 20)
  expect answer is :out_of_sweeps(_)
  plan = answer.best_effort()
  expect plan.sweeps == 20 and 1e-9 < plan.bound < 100.0
  expect is_within(plan.value(:working), working_value, plan.bound)
}

test "running out of precision is reported, with the bound that was reached" {
  answer = readme_machine().solve(discount: 0.9, tolerance: each(0.0, 1e-15))
  expect answer is :out_of_precision(plan) and 1e-15 < plan.bound < 1e-11 and plan.sweeps < 400
}

test "precision isn't blamed for a tolerance that a few more sweeps would reach" {
  // Each state stays where it is. Rounding alone leaves a bound of 6.2e-11.
  islands = certain([[(1.0, 0)], [(2.0, 1)]])
  expect islands.solve(discount: 0.99, tolerance: 7e-11) is :solved(_)
  expect islands.evaluate(_ => 0, discount: 0.99, tolerance: 7e-11) is :solved(_)
}

test "a tie goes to the action that was listed first" {
  expect solved(slot_machine([1.0, 3.0, 2.0, 3.0]).solve(0.9, 1e-9)).action(0) == 1
}

test "a huge penalty on an action that isn't used costs no precision" {
  expect solved(slot_machine([-F64.max_value(), 1.0]).solve(0.9, 1e-12)).action(0) == 1
}

test "a world that mixes quickly is solved quickly, even with a discount near 1" {
  coin = Model<Int, Int>.new(
    [0, 1],
    _ => [0],
    (side, _) => [
      Outcome { probability: 0.75, next: side, reward: F64(side) },
      Outcome { probability: 0.25, next: 1 - side, reward: F64(side) },
    ],
  )

  plan = solved(coin.solve(discount: 0.999999, tolerance: 1e-7))
  expect plan.sweeps < 50 and is_within(plan.value(1), 500_001.0, 1e-3)
}

test "a world with no states, or only terminal ones, is solved" {
  states = List.filled_by(each(0, 2), state => state)
  plan = solved(Model<Int, Int>.new(states, _ => [], (_, _) => []).solve(0.9, 1e-300))
  expect plan.policy().is_empty()
}

test "a discount has to be from 0 to below 1" {
  expect readme_machine().solve(each(1.0, 1.5, -0.1, F64.nan()), 1e-6) fails :bad_discount(_)
}

test "a tolerance has to be finite, and can't be negative" {
  expect readme_machine().solve(0.9, each(-1e-6, F64.nan(), F64.infinity())) fails :bad_tolerance(_)
}

fn refusal(discount: F64, tolerance: F64) -> Text {
  _ = readme_machine().solve(discount, tolerance) catch problem { return "{problem}" }
  "accepted"
}

test "a refusal says which setting is wrong" {
  expect refusal(1.0, 0.1) == "the discount is 1, but must be at least 0 and below 1"
  expect refusal(0.9, -0.1) == "the tolerance is -0.1, but must be finite and at least 0"
}
