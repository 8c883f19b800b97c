import planning { BadClosingValue, Model, Season }
import ./answers { solved }
import ./fractions { exactly }
import ./worlds { Job, Machine, readme_machine, slot_machine }

// The action and the value of a working machine, and then of a worn one. These tests' values are
// all exact in floats.
fn row(season: Season<Machine, Job>, steps_left: Int) -> Text {
  [Machine.working, :worn]
    .map(machine => {
      action = season.action(machine, steps_left)?.name else "no action"
      value = season.value(machine, steps_left).map(found => "{found}") else "no value"
      "{action}, {value}"
    })
    .join(" | ")
}

test "the machine is run and repaired while there's time, and sold at the end" {
  season = solved(readme_machine().plan_season(steps: 4, discount: 1.0, tolerance: 1e-9))
  expect season.steps() == 4
  expect row(season, 0) == "no action, 0 | no action, 0"
  expect row(season, 1) == "sell, 12 | sell, 12"
  expect row(season, 2) == "run, 22 | sell, 12"
  expect row(season, 3) == "run, 29.5 | repair, 17"
  expect row(season, 4) == "run, 36.375 | repair, 24.5"
  expect season.policy(2) == Map.of_pairs([(Machine.working, Job.run), (Machine.worn, Job.sell)])
  expect season.policy(0).is_empty()
  for left in 0..=4 {
    expect season.action(:sold, left) is none and season.value(:sold, left) == 0.0
  }
}

test "there's no action and no value outside the season, or in an unknown state" {
  season = readme_machine().plan_season(4, 1.0, 1e-9).best_effort()
  left = each(5, -1, Int.max_value(), Int.min_value())
  expect row(season, left) == "no action, no value | no action, no value"
  expect season.policy(left).is_empty()

  slots = slot_machine([1.0]).plan_season(4, 1.0, 1e-9).best_effort()
  expect slots.action(7, 1) is none and slots.value(7, 1) is none and slots.value(7, 0) is none
}

test "closing values are discounted, and asked for once in each state that isn't terminal" {
  var asked = List<Machine>()
  answer = readme_machine().plan_season(2, 0.5, 1e-9, machine => {
    asked.push(machine)
    match machine {
      :working => 40.0
      :worn => 8.0
      :sold => 1000.0
    }
  })

  season = solved(answer)
  expect asked == [:working, :worn]
  expect row(season, 0) == "no action, 40 | no action, 8" and season.value(:sold, 0) == 0.0
  expect row(season, 1) == "run, 26 | repair, 15"
  expect row(season, 2) == "run, 21.625 | sell, 12"
}

test "a tie in a season goes to the action that was listed first" {
  answer = readme_machine().plan_season(1, 1.0, 1e-9, machine => {
    if machine == :working { 17.0 } else { 0.0 }
  })

  expect answer is :solved(season) and row(season, 1) == "run, 22.75 | repair, 12"
}

test "a season of no steps is exact, however large its closing values" {
  closing = each(0.1, 5e-324, -F64.max_value())
  expect slot_machine([1.0]).plan_season(0, 1.0, 0.0, _ => closing) is :solved(season)
    and season.bound == 0.0
    and season.value(0, 0) == closing
}

test "a season in a world with no states, or only terminal ones, is solved" {
  model = Model<Int, Int>.new(List.filled_by(each(0, 2), state => state), _ => [], (_, _) => [])
  expect model.plan_season(3, 1.0, 1e-300) is :solved(season) and season.policy(3).is_empty()
}

fn refusal(steps: Size, discount: F64, tolerance: F64, worn_value: F64 = 0.0) -> Text {
  _ = readme_machine().plan_season(steps, discount, tolerance, machine => {
    if machine == :worn { worn_value } else { 0.0 }
  }) catch problem {
    return "{problem}"
  }

  "accepted"
}

test "a season's discount is from 0 to 1" {
  expect refusal(2, each(0.0, 1.0), 1e-9) == "accepted"
  discount = each(1.0000001, -0.1, F64.nan())
  expect refusal(2, discount, 1e-9)
    == "the discount is {discount}, but must be at least 0 and at most 1"
}

test "a season's tolerance has to be finite, and can't be negative" {
  tolerance = each(-1.0, F64.infinity(), F64.nan())
  expect refusal(2, 1.0, tolerance)
    == "the tolerance is {tolerance}, but must be finite and at least 0"
}

test "a closing value that isn't finite is refused, even for no steps" {
  value = each(F64.infinity(), -F64.infinity(), F64.nan())
  expect refusal(each(0, 2), 1.0, 1e-9, value)
    == "in state worn, the closing value is {value}, which isn't finite"
  expect readme_machine().plan_season(0, 1.0, 1e-9, _ => value) fails BadClosingValue {
    state: :working,
    ..,
  }
}

data NoPrice {}

fn unknown_price(_machine: Machine) -> F64 { fail NoPrice {} }

test "a failure of the closing values reaches the caller" {
  expect readme_machine().plan_season(1, 1.0, 1e-9, unknown_price) fails NoPrice {}
}

test "the bound covers the rounding that piles up in a long season" {
  season = solved(slot_machine([0.1]).plan_season(100_000, 1.0, 0.001))
  value = season.value(0, 100_000) else panic("the state has no value")
  expect value != 10_000.0
  expect exactly(value).is_within(exactly(0.1).times(exactly(100_000.0)), season.bound)

  strict = slot_machine([0.1]).plan_season(100_000, 1.0, 0.0)
  expect strict is :out_of_precision(_)
  same = strict.best_effort()
  expect same.bound == season.bound
  for left in 0..=100_000 { expect same.value(0, left) == season.value(0, left) }
}

test "a season is solved exactly when its bound is within the tolerance" {
  bound = readme_machine().plan_season(4, 1.0, 0.0).best_effort().bound
  expect readme_machine().plan_season(4, 1.0, bound) is :solved(_)
  expect readme_machine().plan_season(4, 1.0, bound.nextafter(0.0)) is :out_of_precision(_)
}

test "a season that overflows has an infinite bound, and still has its actions" {
  answer = slot_machine([each(1e308, -1e308)]).plan_season(3, each(1.0, 0.0), 1e-9)
  expect answer is :out_of_precision(season)
    and season.bound == F64.infinity()
    and season.action(0, 3) == 0
}

test "a huge penalty on an action that a season doesn't pick costs no precision" {
  plain = slot_machine([1.0]).plan_season(4, 1.0, 1e-9).best_effort()
  answer = slot_machine([each(-1e30, -F64.max_value()), 1.0]).plan_season(4, 1.0, 1e-9)
  expect answer is :solved(season) and season.bound == plain.bound and season.action(0, 4) == 1
}
