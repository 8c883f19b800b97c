import planning { BadClosingValue, BadPolicy }
import ./answers { solved }
import ./worlds { Job, Machine, readme_machine, slot_machine }

fn sell_last(machine: Machine, steps_left: Int) -> Job? {
  if steps_left == 1 { :sell } else if machine == :worn { :repair } else { :run }
}

test "a policy is evaluated with every number of steps left, and is asked once for each" {
  var asked = List<(Machine, Int)>()
  answer = readme_machine().evaluate_season(
    (machine, left) => {
      asked.push((machine, left))
      sell_last(machine, left)
    },
    steps: 3,
    discount: 1.0,
    tolerance: 1e-9,
  )

  expect asked == [(:working, 1), (:worn, 1), (:working, 2), (:worn, 2), (:working, 3), (:worn, 3)]
  evaluation = solved(answer)
  expect evaluation.steps() == 3
  for left, (working, worn) in [(0.0, 0.0), (12.0, 12.0), (22.0, 7.0), (28.25, 17.0)] {
    expect evaluation.value(:working, left) == working and evaluation.value(:worn, left) == worn
    expect evaluation.value(:sold, left) == 0.0
  }
}

test "an evaluation has no value outside the season, or in an unknown state" {
  evaluation = slot_machine([1.0]).evaluate_season((_, _) => 0, 3, 1.0, 1e-9).best_effort()
  expect evaluation.value(0, each(-1, 4)) is none and evaluation.value(7, 1) is none
}

test "an evaluation discounts its closing values, and asks for each once" {
  var asked = List<Machine>()
  answer = readme_machine()
    .evaluate_season((machine, _) => sell_last(machine, 2), 1, 0.5, 1e-9, machine => {
      asked.push(machine)
      if machine == :working { 40.0 } else { 8.0 }
    })

  expect asked == [:working, :worn]
  expect answer is :solved(found) and found.value(:worn, 0) == 8.0 and found.value(:worn, 1) == 15.0
}

fn refusal(worn_with_two_left: Job?) -> Text {
  _ = readme_machine().evaluate_season((machine, left) => {
    if (machine, left) == (:worn, 2) { worn_with_two_left } else { sell_last(machine, left) }
  }, 3, 1.0, 1e-9) catch problem {
    return "{problem}"
  }

  "accepted"
}

test "an action that's missing or isn't offered is refused, with its state and the steps left" {
  expect refusal(:sell) == "accepted"
  expect refusal(:run) == "in state worn with 2 steps left, the policy's action run isn't offered"
  expect refusal(none) == "in state worn with 2 steps left, the policy has no action"
}

fn refusal_of_always(job: Job) -> Text {
  _ = readme_machine().evaluate_season((_, _) => job, 3, 0.9, 0.001) catch problem {
    return "{problem}"
  }

  "accepted"
}

test "a policy that's wrong in every step is refused for the fewest steps left" {
  expect refusal_of_always(:run)
    == "in state worn with 1 step left, the policy's action run isn't offered"
}

test "the settings and closing values of an evaluated season are checked" {
  model = readme_machine()
  expect model.evaluate_season(
    sell_last,
    3,
    each(1.0000001, -0.1, F64.nan()),
    1e-9,
  ) fails :bad_discount(_)
  expect model.evaluate_season(sell_last, 3, 1.0, each(-1.0, F64.infinity())) fails :bad_tolerance(
    _
  )
  expect model.evaluate_season(sell_last, 0, 1.0, 1e-9, _ => F64.nan()) fails BadClosingValue {
    state: :working,
    ..,
  }
}

data Undecided {}
data NoPrice {}

fn undecided(_machine: Machine, _steps_left: Int) -> Job? { fail Undecided {} }

fn price(is_known: Bool) -> F64 {
  if is_known { 1.0 } else { fail NoPrice {} }
}

test "the policy and the closing values can each fail in their own way" {
  model = readme_machine()
  expect model.evaluate_season(undecided, 1, 1.0, 1e-9) fails Undecided {}
  expect model.evaluate_season(undecided, 1, 1.0, 1e-9, _ => price(true)) fails Undecided {}
  expect model.evaluate_season(undecided, 1, 1.0, 1e-9, _ => price(false)) fails NoPrice {}
}

// A policy that looks ahead by evaluating another, which is refused.
fn by_a_bad_rule(_machine: Machine, _steps_left: Int) -> Job? {
  _ = readme_machine().evaluate(_ => Job.run, 0.9, 0.001)
  :sell
}

test "a refusal inside the policy isn't mistaken for the season's own" {
  expect readme_machine().evaluate_season(by_a_bad_rule, 1, 1.0, 1e-9) fails BadPolicy(_)
}

test "an evaluated season says when precision runs out, whatever the actions that it leaves pay" {
  model = slot_machine([0.1, 1e308, -1e30])
  expect model.evaluate_season((_, _) => 0, 3, 1.0, 1e-12) is :solved(_)
  expect model.evaluate_season((_, _) => 0, 3, 1.0, 0.0) is :out_of_precision(_)
  expect model.evaluate_season((_, _) => 1, 3, 1.0, 1.0) is :out_of_precision(found)
    and found.bound == F64.infinity()
}
