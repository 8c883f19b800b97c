// Works out what the user's own policy earns.
part of planning

// Why a policy can't be followed.
pub type BadPolicy<S, A> = no_action(S) | not_offered(S, A)

BadPolicy<S: Shown, A: Shown> is Shown {
  fn text(self) -> Text {
    match self {
      :no_action(state) => "in state {state}, the policy has no action"
      :not_offered(state, action) => "in state {state}, the policy's action {action} isn't offered"
    }
  }
}

// Estimates of one policy's returns. It says nothing of how they compare with the best.
pub type Evaluation<S: Key + Copy + Owned> {
  numbers: Frozen<Map<S, u32>>,
  values: List<F64>,

  // Each state's value is at most this far from the policy's expected return. It's infinite if
  // nothing is known.
  pub readonly bound: F64,
  pub readonly sweeps: Int,
  run: ProofOnly<Iteration>,
  picks: ProofOnly<List<Size>>,
}
  claim @run.has_estimates(@values) and identical(@bound, @run.bound()) and @sweeps == @run.sweeps()

// The run was over the model's table, with only the policy's choices left in it.
spec fn Evaluation.is_for<S: Key + Copy + Owned, A: Equal + Copy + Owned, E>(
  self,
  model: Model<S, A>,
  policy: fn(S) -> A? fails E,
  discount: F64,
) -> Bool {
  identical(@numbers, model.numbers)
    and model.are_picks_of(@picks, policy)
    and @run.table.is_restriction(model.table, @picks)
    and identical(F64(@run.discount), discount)
}

// The estimate of a state's expected return. Returns none if it isn't in the model.
pub fn Evaluation.value(self, state: S) -> F64? { @values[try @numbers.get(state)] }

// Estimates the expected return of following `policy` from each state, to within `tolerance`.
// `policy` is called once for each state that isn't terminal.
pub fn Model.evaluate<S: Key + Copy + Owned, A: Equal + Copy + Owned, E>(
  self,
  policy: fn(S) -> A? fails E,
  discount: F64,
  tolerance: F64,
  max_sweeps: Size = default_max_sweeps,
) -> Answer<Evaluation<S>> fails BadSetting | BadPolicy<S, A> | E {
  claim if succeeds {
    match result {
      :solved(found) => found.bound <= tolerance and found.sweeps <= max_sweeps
      :out_of_sweeps(found) => not found.bound <= tolerance and found.sweeps == max_sweeps
      :out_of_precision(found) => not found.bound <= tolerance and found.sweeps <= max_sweeps
    }
  }

  spec has_discount = 0.0 <= discount < 1.0
  spec has_tolerance = 0.0 <= tolerance < F64.infinity()

  claim (fails :bad_discount(_)) == not has_discount
  claim (fails :bad_tolerance(_)) == (has_discount and not has_tolerance)
  claim succeeds == (has_discount and has_tolerance and @can_follow(policy))
  claim if fails :no_action(state) {
    not @actions_of(state).is_empty() and policy(state) returns none
  }

  claim if fails :not_offered(state, action) {
    policy(state) returns some(chosen)
      and identical(chosen, action)
      and @has(state)
      and not @actions_of(state).has(action)
  }

  claim if succeeds {
    result.found().is_for(self, policy, discount)
      and result.is_explained_by(result.found().run, tolerance)
  }

  claim terminates

  check_settings(discount, tolerance)
  picks = @picks_of(policy)

  // Where there's only one thing to do, the best return is the policy's.
  var iteration = Iteration.new(Frozen.of(@table.restricted_to(picks)), discount)
  ending = iteration.run(tolerance, max_sweeps)
  answer(ending, Evaluation {
    numbers: @numbers,
    values: iteration.estimates(),
    bound: iteration.bound(),
    sweeps: iteration.sweeps(),
    run: proof_only(iteration),
    picks: proof_only(picks),
  })
}

// The position of the policy's action in each state.
fn Model.picks_of<S: Key + Copy + Owned, A: Equal + Copy + Owned, E>(
  self,
  policy: fn(S) -> A? fails E,
) -> List<Size> fails BadPolicy<S, A> | E {
  claim succeeds == @can_follow(policy)
  claim if succeeds { @table.offers(result) and @are_picks_of(result, policy) }
  claim if fails :no_action(state) {
    not @actions_of(state).is_empty() and policy(state) returns none
  }

  claim if fails :not_offered(state, action) {
    policy(state) returns some(chosen)
      and identical(chosen, action)
      and @has(state)
      and not @actions_of(state).has(action)
  }

  var picks = List<Size>()
  for state, number in @numbers.value {
    offered = @actions[number]
    picks.push(if offered.is_empty() { 0 } else { position_of(policy(state), offered, state) })
  }

  picks
}

fn position_of<S: Copy + Owned, A: Equal + Copy + Owned>(chosen: A?, offered: [A], state: S) -> Size
    fails BadPolicy<S, A> {
  action = chosen else fail :no_action(state)
  offered.find(action) else fail :not_offered(state, action)
}

// In each state that isn't terminal, the policy has an action that's offered.
spec fn Model.can_follow<S: Key + Copy + Owned, A: Equal + Copy + Owned, E>(
  self,
  policy: fn(S) -> A? fails E,
) -> Bool {
  every state, number in @numbers.value {
    @actions[number].is_empty()
      or (policy(state) returns some(action) and @actions[number].has(action))
  }
}

spec fn Model.are_picks_of<S: Key + Copy + Owned, A: Equal + Copy + Owned, E>(
  self,
  picks: [Size],
  policy: fn(S) -> A? fails E,
) -> Bool {
  picks.size == @numbers.size and every state, number in @numbers.value {
    @actions[number].is_empty()
      or (policy(state) returns some(action) and @actions[number].find(action) == picks[number])
  }
}
