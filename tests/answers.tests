// Helpers that unwrap an answer, hold it to its bound, or describe it so that two can be compared.
import planning { Answer, Model, Plan, Season }
import ./fractions { Fraction, exactly }

pub fn solved<T>(take answer: Answer<T>) -> T {
  expect answer is :solved(_)
  answer.best_effort()
}

// What a bound promises of one state, where the policy earns `earned`. An evaluation says nothing
// of the `best` return, so it leaves that out.
pub fn expect_true_bound(bound: F64, value: F64?, earned: Fraction, best: Fraction? = none) {
  estimate = exactly(value else panic("a state has no value"))
  expect estimate.is_within(earned, bound)
  if best is some(most) {
    expect earned.is_within(most, bound) and estimate.is_within(most, bound)
  }
}

// A float prints with enough digits to tell it from every other.
pub fn described_plan<S: Key + Copy + Owned + Shown, A: Equal + Copy + Owned + Shown>(
  answer: Answer<Plan<S, A>>,
  model: Model<S, A>,
) -> Text {
  ending = match answer {
    :solved(_) => "solved"
    :out_of_sweeps(_) => "out of sweeps"
    :out_of_precision(_) => "out of precision"
  }

  plan = answer.best_effort()
  values = model.states().map(state => plan.value(state))
  "{ending} after {plan.sweeps} sweeps, within {plan.bound}: {plan.policy()} {values}"
}

pub fn described_season<S: Key + Copy + Owned + Shown, A: Equal + Copy + Owned + Shown>(
  season: Season<S, A>,
  model: Model<S, A>,
) -> Text {
  stages = List.filled_by(season.steps() + 1, left => {
    values = model.states().map(state => season.value(state, left))
    "{season.policy(left)} {values}"
  })

  "within {season.bound}: {stages}"
}

// All that a model says of a plan, a season, and both evaluations of taking each first action.
pub fn described_model(model: Model<Int, Int>, discount: F64, margin: F64) -> List<Text> {
  season = model.plan_season(3, discount, 0.0, tie_margin: margin).best_effort()
  evaluation = model.evaluate(_ => 0, discount, 0.0, 500).best_effort()
  followed = model.evaluate_season((_, _) => 0, 3, discount, 0.0).best_effort()
  values = model.states().map(state => {
    (evaluation.value(state), List.filled_by(4, left => followed.value(state, left)))
  })

  [
    described_plan(model.solve(discount, 0.0, 500, margin), model),
    described_season(season, model),
    "after {evaluation.sweeps} sweeps, within {evaluation.bound} and {followed.bound}: {values}",
  ]
}
