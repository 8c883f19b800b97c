// Works out what the user's own policy earns over a season.
part of planning

// Estimates of one policy's returns over a season. It says nothing of how they compare with the
// best.
pub type SeasonEvaluation<S: Key + Copy + Owned> {
  numbers: Frozen<Map<S, u32>>,
  stages: List<Stage>,  // By the number of steps left.

  // With any number of steps left, each state's value is at most this far from the policy's
  // expected return. It's infinite if the numbers overflowed.
  pub readonly bound: F64,
}
  claim @stages.size > 0 and identical(@bound, @stages[@stages.size - 1].bound)

spec fn SeasonEvaluation.is_for<S: Key + Copy + Owned, A: Equal + Copy + Owned, E>(
  self,
  model: Model<S, A>,
  policy: fn(S, Int) -> A? fails E,
  discount: F64,
  closing_value: fn(S) -> F64 fails E,
) -> Bool {
  identical(@numbers, model.numbers)
    and 0.0 <= discount <= 1.0
    and stages.are_linked(@stages, model.table, discount)
    and model.are_closing_values(@stages[0].values, closing_value)
    and every left in 1..@stages.size { model.are_season_picks(@stages[left].picks, policy, left) }
}

// The season's length.
pub fn SeasonEvaluation.steps(self) -> Size { @stages.size - 1 }

// The estimate of a state's expected return. Returns none if it isn't in the model, or if
// `steps_left` isn't from 0 to the season's length.
pub fn SeasonEvaluation.value(self, state: S, steps_left: Int) -> F64? {
  (try @stages.get(steps_left)).values[try @numbers.get(state)]
}

// Estimates the expected return of following `policy` from each state, with up to `steps` steps
// left. `policy` is given a state and the steps left, once for each state that isn't terminal and
// each number from 1 up. The rest are as in `plan_season`.
pub fn Model.evaluate_season<S: Key + Copy + Owned, A: Equal + Copy + Owned, E>(
  self,
  policy: fn(S, Int) -> A? fails E,
  steps: Size,
  discount: F64,
  tolerance: F64,
  closing_value: fn(S) -> F64 fails E = worth_nothing,
) -> Answer<SeasonEvaluation<S>>
    fails BadSeasonSetting | BadClosingValue<S> | BadSeasonPolicy<S, A> | E {
  spec has_discount = 0.0 <= discount <= 1.0
  spec has_tolerance = 0.0 <= tolerance < F64.infinity()

  claim (fails :bad_discount(_)) == not has_discount
  claim (fails :bad_tolerance(_)) == (has_discount and not has_tolerance)
  claim succeeds
    == (has_discount
      and has_tolerance
      and @can_close_with(closing_value)
      and every left in 1..=steps { @can_follow_with(policy, left) })
  claim if succeeds {
    result.found().is_for(self, policy, discount, closing_value)
      and result.found().steps() == steps
      and result.is_decided_by(result.found().bound, tolerance)
  }

  claim terminates

  check_season_settings(discount, tolerance)
  var found: List<Stage> = [Stage.closing(@closing_values(closing_value))]
  for left in 0..steps {
    invariant found.size == left + 1 and stages.are_linked(found, @table, discount)
    invariant every done in 1..=left {
      @can_follow_with(policy, done) and @are_season_picks(found[done].picks, policy, done)
    }

    found.push(found[left].followed_back(@table, discount, @season_picks(policy, left + 1)))
  }

  bound = found[steps].bound
  evaluation = SeasonEvaluation { numbers: @numbers, stages: found, bound }
  answer(season_ending(bound, tolerance), evaluation)
}

// The position of the policy's action in each state, with this many steps left.
fn Model.season_picks<S: Key + Copy + Owned, A: Equal + Copy + Owned, E>(
  self,
  policy: fn(S, Int) -> A? fails E,
  left: Size,
) -> List<Size> fails BadSeasonPolicy<S, A> | E {
  claim succeeds == @can_follow_with(policy, left)
  claim if succeeds {
    @table.offers(result) and @are_season_picks(result, policy, left)
  }

  claim if fails :no_action(state, named) {
    named == left and not @actions_of(state).is_empty() and policy(state, left) returns none
  }

  claim if fails :not_offered(state, named, action) {
    named == left
      and policy(state, left) returns some(chosen)
      and identical(chosen, action)
      and @has(state)
      and not @actions_of(state).has(action)
  }

  match take @read_policy(state => policy(state, left)) {
    :picks(picks) => picks
    :fault(:no_action(state)) => fail :no_action(state, left)
    :fault(:not_offered(state, action)) => fail :not_offered(state, left, action)
  }
}

// With this many steps left, the policy has an offered action in each state that isn't terminal.
spec fn Model.can_follow_with<S: Key + Copy + Owned, A: Equal + Copy + Owned, E>(
  self,
  policy: fn(S, Int) -> A? fails E,
  left: Size,
) -> Bool {
  every state, number in @numbers.value {
    @actions[number].is_empty()
      or (policy(state, left) returns some(action) and @actions[number].has(action))
  }
}

spec fn Model.are_season_picks<S: Key + Copy + Owned, A: Equal + Copy + Owned, E>(
  self,
  picks: [Size],
  policy: fn(S, Int) -> A? fails E,
  left: Size,
) -> Bool {
  picks.size == @numbers.size and every state, number in @numbers.value {
    @actions[number].is_empty()
      or (policy(state, left) returns some(action)
        and @actions[number].find(action) == picks[number])
  }
}
