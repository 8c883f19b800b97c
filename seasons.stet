// Plans a season, which ends after a fixed number of steps.
part of planning

pub data BadClosingValue<S> { state: S, value: F64 }

BadClosingValue<S: Shown> is Shown {
  fn text(self) -> Text {
    "in state {@state}, the closing value is {@value}, which isn't finite"
  }
}

// A policy that depends on the steps left, with an estimate of what each state is then worth.
pub type Season<S: Key + Copy + Owned, A: Equal + Copy + Owned> {
  model: Model<S, A>,
  discount: SeasonDiscount,
  tolerance: F64,
  margin: TieMargin,
  stages: List<Stage>,  // By the number of steps left.

  // From any state with any number of steps left, the policy's expected return is at most this far
  // below the best possible, and the value is at most this far from both. It's infinite if the
  // numbers overflowed.
  pub readonly bound: F64,
}
  claim stages.are_planned(@stages, @model.table, @discount, @margin)
  claim identical(@bound, @stages[@stages.size - 1].bound)

spec fn Season.is_for<S: Key + Copy + Owned, A: Equal + Copy + Owned, E>(
  self,
  model: Model<S, A>,
  discount: F64,
  closing_value: fn(S) -> F64 fails E,
) -> Bool {
  identical(@model, model)
    and identical(F64(@discount), discount)
    and model.are_closing_values(@stages[0].values, closing_value)
}

// The season's length.
pub fn Season.steps(self) -> Size { @stages.size - 1 }

// What to do in a state. Returns none if it's terminal or isn't in the model, or if `steps_left`
// isn't from 1 to the season's length.
pub fn Season.action(self, state: S, steps_left: Int) -> A? {
  claim match result {
    some(action) => 1 <= steps_left <= @steps() and is_among(action, @model.actions_of(state))
    none => not 1 <= steps_left <= @steps() or @model.actions_of(state).is_empty()
  }

  claim if @model.numbers.get(state) is some(number) and result is some(action) {
    identical(action, @model.actions[number][@stages[steps_left].picks[number]])
  }

  if not 1 <= steps_left <= @steps() { return none }
  picked_action(@model.numbers, @model.actions, @stages[steps_left].picks, state)
}

// The estimate of a state's expected return. Returns none if it isn't in the model, or if
// `steps_left` isn't from 0 to the season's length.
pub fn Season.value(self, state: S, steps_left: Int) -> F64? {
  (try @stages.get(steps_left)).values[try @model.numbers.get(state)]
}

// The action of each state that has one with this many steps left, in the model's order.
pub fn Season.policy(self, steps_left: Int) -> Map<S, A> {
  claim every state: S { identical(result.get(state), @action(state, steps_left)) }

  var policy = Map<S, A>()
  for state, _ in @model.numbers.value {
    if @action(state, steps_left) is some(action) { policy[state] = action }
  }

  policy
}

// Works out what to do in each state with up to `steps` steps left, in one sweep for each step.
//
// Each state takes the first listed action whose return is at most `tie_margin` below the best.
// What that gives up in each step counts toward the bound.
//
// `closing_value` is what a state is worth when the steps run out, and with n steps left it counts
// for discount^n of itself. It's called once for each state that isn't terminal.
pub fn Model.plan_season<S: Key + Copy + Owned, A: Equal + Copy + Owned, E>(
  self,
  steps: Size,
  discount: F64,
  tolerance: F64,
  closing_value: fn(S) -> F64 fails E = worth_nothing,
  tie_margin: F64 = 0.0,
) -> Answer<Season<S, A>> fails BadSeasonSetting | BadClosingValue<S> | E {
  spec has_discount = 0.0 <= discount <= 1.0
  spec has_tolerance = 0.0 <= tolerance < F64.infinity()
  spec has_margin = 0.0 <= tie_margin < F64.infinity()

  claim (fails :bad_discount(_)) == not has_discount
  claim (fails :bad_tolerance(_)) == (has_discount and not has_tolerance)
  claim (fails :bad_tie_margin(_)) == (has_discount and has_tolerance and not has_margin)
  claim succeeds
    == (has_discount and has_tolerance and has_margin and @can_close_with(closing_value))
  claim if succeeds {
    result.found().is_for(self, discount, closing_value)
      and result.found().steps() == steps
      and identical(result.found().tolerance, tolerance)
      and identical(F64(result.found().margin), tie_margin)
      and result.is_decided_by(result.found().bound, tolerance)
  }

  claim terminates

  check_season_settings(discount, tolerance, tie_margin)
  closing = Stage.closing(@closing_values(closing_value))
  var season = Season {
    model: self,
    discount,
    tolerance,
    margin: tie_margin,
    stages: [closing],
    bound: closing.bound,
  }

  ending = season.lengthen_to(steps)
  answer(ending, season)
}

// Makes this the season that `plan_season` would give for `steps`, with the same settings and
// closing values, and says whether that's solved. It takes one sweep for each step that's added.
pub fn Season.lengthen_to(edit self, steps: Size) -> Ending fails BadSeasonSetting {
  claim succeeds == (steps >= (old self).steps())
  claim if fails { identical(self, old self) }
  claim if succeeds {
    @steps() == steps and result == if @bound <= @tolerance { :solved } else { :out_of_precision }
  }

  claim identical(@model, old @model)
    and identical(@discount, old @discount)
    and identical(@tolerance, old @tolerance)
    and identical(@margin, old @margin)
    and identical(@stages[0], old @stages[0])
  claim if succeeds { Stage.planned_back.calls.size == steps - (old self).steps() }
  claim terminates

  planned = @steps()
  if steps < planned { fail :too_few_steps(steps, planned) }
  for left in planned..steps {
    invariant @stages.size == left + 1 and identical(@stages[0], old @stages[0])
    invariant stages.are_planned(@stages, @model.table, @discount, @margin)

    @stages.push(@stages[left].planned_back(@model.table, @discount, @margin))
  }

  @bound = @stages[steps].bound
  season_ending(@bound, @tolerance)
}

// The closing value of a season that isn't given any.
pub fn worth_nothing<S>(_state: S) -> F64 { 0.0 }

fn season_ending(bound: F64, tolerance: F64) -> Ending {
  if bound <= tolerance { :solved } else { :out_of_precision }
}

// What each state is worth with no steps left, by its number.
fn Model.closing_values<S: Key + Copy + Owned, A: Equal + Copy + Owned, E>(
  self,
  closing_value: fn(S) -> F64 fails E,
) -> List<F64> fails BadClosingValue<S> | E {
  claim succeeds == @can_close_with(closing_value)
  claim if succeeds {
    @are_closing_values(result, closing_value) and stages.can_close(result, @table)
  }

  claim if fails BadClosingValue { state, value } {
    not @actions_of(state).is_empty()
      and closing_value(state) returns given
      and identical(given, value)
      and not value.is_finite()
  }

  var values = List<F64>()
  for state, number in @numbers.value {
    value = if @actions[number].is_empty() { 0.0 } else { closing_value(state) }
    if not value.is_finite() { fail BadClosingValue { state, value } }
    values.push(value)
  }

  values
}

// In each state that isn't terminal, there's a finite closing value.
spec fn Model.can_close_with<S: Key + Copy + Owned, A: Equal + Copy + Owned, E>(
  self,
  closing_value: fn(S) -> F64 fails E,
) -> Bool {
  every state, number in @numbers.value {
    @actions[number].is_empty() or (closing_value(state) returns value and value.is_finite())
  }
}

spec fn Model.are_closing_values<S: Key + Copy + Owned, A: Equal + Copy + Owned, E>(
  self,
  values: [F64],
  closing_value: fn(S) -> F64 fails E,
) -> Bool {
  values.size == @numbers.size and every state, number in @numbers.value {
    if @actions[number].is_empty() {
      identical(values[number], 0.0)
    } else {
      closing_value(state) returns value and identical(values[number], value)
    }
  }
}
