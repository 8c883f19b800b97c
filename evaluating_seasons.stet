// Works out what the user's own policy earns over a season.
part of planning

// Why a policy can't be followed. The number is the steps left.
pub type BadSeasonPolicy<S, A> = no_action(S, Size) | not_offered(S, Size, A)

BadSeasonPolicy<S: Shown, A: Shown> is Shown {
  fn text(self) -> Text {
    match self {
      :no_action(state, left) =>
        "in state {state} with {left.with_noun("step", "steps")} left, the policy has no action"
      :not_offered(state, left, action) =>
        "in state {state} with {left.with_noun("step", "steps")} left, "
          + "the policy's action {action} isn't offered"
    }
  }
}

// Estimates of one policy's returns over a season. It says nothing of how they compare with the
// best.
pub type SeasonEvaluation<S: Key + Copy + Owned> {
  numbers: Frozen<Map<S, u32>>,
  stages: List<Stage>,  // By the number of steps left.

  // With any number of steps left, each state's value is at most this far from the policy's
  // expected return. It's infinite if the numbers overflowed.
  pub readonly bound: F64,
}

// The season's length.
pub fn SeasonEvaluation.steps(self) -> Size { @stages.size - 1 }

// The estimate of a state's expected return. Returns none if it isn't in the model, or if
// `steps_left` isn't from 0 to the season's length.
pub fn SeasonEvaluation.value(self, state: S, steps_left: Int) -> F64? {
  (try @stages.get(steps_left)).values[try @numbers.get(state)]
}

// Estimates the expected return of following `policy` from each state, with up to `steps` steps
// left. `policy` is given a state and the steps left, once for each state that isn't terminal and
// each number from 1 up. The rest are as in `plan_season`.
pub fn Model.evaluate_season<S: Key + Copy + Owned, A: Equal + Copy + Owned, E>(
  self,
  policy: fn(S, Int) -> A? fails E,
  steps: Size,
  discount: F64,
  tolerance: F64,
  closing_value: fn(S) -> F64 fails E = worth_nothing,
) -> Answer<SeasonEvaluation<S>>
    fails BadSeasonSetting | BadClosingValue<S> | BadSeasonPolicy<S, A> | E {
  check_season_settings(discount, tolerance)
  var stages: List<Stage> = [Stage.closing(@closing_values(closing_value))]
  for left in 0..steps {
    stages.push(stages[left].followed_back(@table, discount, @season_picks(policy, left + 1)))
  }

  bound = stages[steps].bound
  answer(season_ending(bound, tolerance), SeasonEvaluation { numbers: @numbers, stages, bound })
}

// The position of the policy's action in each state, with this many steps left.
fn Model.season_picks<S: Key + Copy + Owned, A: Equal + Copy + Owned, E>(
  self,
  policy: fn(S, Int) -> A? fails E,
  left: Size,
) -> List<Size> fails BadSeasonPolicy<S, A> | E {
  var picks = List<Size>()
  picks.reserve(@numbers.size)
  for state, number in @numbers.value {
    offered = @actions[number]
    if offered.is_empty() {
      picks.push(0)
    } else {
      action = policy(state, left) else fail :no_action(state, left)
      picks.push(offered.find(action) else fail :not_offered(state, left, action))
    }
  }

  picks
}
