import ./answers { solved }
import ./worlds {
  Job, Machine, is_within, machine_with, readme_machine, slot_machine, working_value,
}

test "a policy that never repairs earns less" {
  model = machine_with(:worn, :run, 4.0)
  evaluation = solved(model.evaluate(_ => Job.run, discount: 0.9, tolerance: 1e-9))
  expect is_within(evaluation.value(:worn), 40.0, 1e-9)
  expect is_within(evaluation.value(:working), 19.0 / 0.325, 1e-9)
  expect evaluation.value(:sold) == 0.0
}

test "a plan's own policy can be evaluated" {
  model = readme_machine()
  plan = model.solve(0.9, 1e-3).best_effort()
  expect model.evaluate(state => plan.action(state), 0.9, 1e-9) is :solved(evaluation)
    and is_within(evaluation.value(:working), working_value, 1e-9)
}

test "an evaluation says when sweeps or precision run out" {
  model = machine_with(:worn, :run, 4.0)
  expect model.evaluate(_ => Job.run, 0.9, 1e-9, 3) is :out_of_sweeps(found) and found.sweeps == 3
  expect model.evaluate(_ => Job.run, 0.9, 0.0) is :out_of_precision(_)
}

test "a state that isn't in the model has no value" {
  expect slot_machine([1.0]).evaluate(_ => 0, 0.5, 1e-9).best_effort().value(7) is none
}

fn refusal(policy: Map<Machine, Job>) -> Text {
  _ = readme_machine().evaluate(state => policy.get(state), 0.9, 1e-9) catch problem {
    return "{problem}"
  }

  "accepted"
}

test "a policy needs an action that's offered, in every state but the terminal ones" {
  expect refusal(Map.of_pairs([(:working, :run), (:worn, :repair)])) == "accepted"
  expect refusal(Map.of_pairs([(:working, :run)])) == "in state worn, the policy has no action"
  expect refusal(Map.of_pairs([(:working, :repair), (:worn, :repair)]))
    == "in state working, the policy's action repair isn't offered"
}

test "an evaluation's settings are checked" {
  expect readme_machine().evaluate(_ => Job.sell, 1.0, 1e-9) fails :bad_discount(_)
  expect readme_machine().evaluate(_ => Job.sell, 0.9, -1.0) fails :bad_tolerance(_)
}

data Undecided {}

fn undecided(_machine: Machine) -> Job? { fail Undecided {} }

test "a policy's own failure reaches the caller, unless a setting is refused first" {
  expect readme_machine().evaluate(undecided, 0.9, 0.001) fails Undecided {}
  expect readme_machine().evaluate(undecided, 1.0, 0.001) fails :bad_discount(_)
}
