// Plans a season, which ends after a fixed number of steps.
part of planning

pub type BadSeasonSetting =
  | bad_discount(F64)
  | bad_tolerance(F64)
  | too_few_steps(Size, Size)  // The steps that were asked for, and those that the season has.

BadSeasonSetting is Shown {
  fn text(self) -> Text {
    match self {
      :bad_discount(discount) => "the discount is {discount}, but must be at least 0 and at most 1"
      :bad_tolerance(tolerance) => "{BadSetting.bad_tolerance(tolerance)}"
      :too_few_steps(asked, planned) =>
        "the season's length is already {planned}, so it can't be lengthened to {asked}"
    }
  }
}

fn check_season_settings(discount: F64, tolerance: F64) fails BadSeasonSetting {
  if not 0.0 <= discount <= 1.0 { fail :bad_discount(discount) }
  check_tolerance(tolerance) catch _ { fail :bad_tolerance(tolerance) }
}

pub data BadClosingValue<S> { state: S, value: F64 }

BadClosingValue<S: Shown> is Shown {
  fn text(self) -> Text {
    "in state {@state}, the closing value is {@value}, which isn't finite"
  }
}

// A policy that depends on the steps left, with an estimate of what each state is then worth.
pub type Season<S: Key + Copy + Owned, A: Equal + Copy + Owned> {
  model: Model<S, A>,
  discount: SeasonDiscount,
  tolerance: F64,
  stages: List<Stage>,  // By the number of steps left.

  // From any state with any number of steps left, the policy's expected return is at most this far
  // below the best possible, and the value is at most this far from both. It's infinite if the
  // numbers overflowed.
  pub readonly bound: F64,
}

// The season's length.
pub fn Season.steps(self) -> Size { @stages.size - 1 }

// What to do in a state. Returns none if it's terminal or isn't in the model, or if `steps_left`
// isn't from 1 to the season's length.
pub fn Season.action(self, state: S, steps_left: Int) -> A? {
  if not 1 <= steps_left <= @steps() { return none }
  number = try @model.numbers.get(state)
  offered = @model.actions[number]
  if offered.is_empty() { none } else { offered[@stages[steps_left].picks[number]] }
}

// The estimate of a state's expected return. Returns none if it isn't in the model, or if
// `steps_left` isn't from 0 to the season's length.
pub fn Season.value(self, state: S, steps_left: Int) -> F64? {
  (try @stages.get(steps_left)).values[try @model.numbers.get(state)]
}

// The action of each state that has one with this many steps left, in the model's order.
pub fn Season.policy(self, steps_left: Int) -> Map<S, A> {
  var policy = Map<S, A>()
  for state, _ in @model.numbers.value {
    if @action(state, steps_left) is some(action) { policy[state] = action }
  }

  policy
}

// Works out what to do in each state with up to `steps` steps left, in one sweep for each step. Of
// the actions that come out exactly equal, the one that was listed first is chosen.
//
// `closing_value` is what a state is worth when the steps run out, and with n steps left it counts
// for discount^n of itself. It's called once for each state that isn't terminal.
pub fn Model.plan_season<S: Key + Copy + Owned, A: Equal + Copy + Owned, E>(
  self,
  steps: Size,
  discount: F64,
  tolerance: F64,
  closing_value: fn(S) -> F64 fails E = worth_nothing,
) -> Answer<Season<S, A>> fails BadSeasonSetting | BadClosingValue<S> | E {
  check_season_settings(discount, tolerance)
  closing = Stage.closing(@closing_values(closing_value))
  var season = Season { model: self, discount, tolerance, stages: [closing], bound: closing.bound }
  ending = season.lengthen_to(steps)
  answer(ending, season)
}

// Makes this the season that `plan_season` would give for `steps`, with the same settings and
// closing values, and says whether that's solved. It takes one sweep for each step that's added.
pub fn Season.lengthen_to(edit self, steps: Size) -> Ending fails BadSeasonSetting {
  planned = @steps()
  if steps < planned { fail :too_few_steps(steps, planned) }
  for left in planned..steps {
    @stages.push(@stages[left].planned_back(@model.table, @discount))
  }

  @bound = @stages[steps].bound
  season_ending(@bound, @tolerance)
}

// The closing value of a season that isn't given any.
pub fn worth_nothing<S>(_state: S) -> F64 { 0.0 }

fn season_ending(bound: F64, tolerance: F64) -> Ending {
  if bound <= tolerance { :solved } else { :out_of_precision }
}

// What each state is worth with no steps left, by its number.
fn Model.closing_values<S: Key + Copy + Owned, A: Equal + Copy + Owned, E>(
  self,
  closing_value: fn(S) -> F64 fails E,
) -> List<F64> fails BadClosingValue<S> | E {
  var values = List<F64>()
  for state, number in @numbers.value {
    value = if @actions[number].is_empty() { 0.0 } else { closing_value(state) }
    if not value.is_finite() { fail BadClosingValue { state, value } }
    values.push(value)
  }

  values
}
