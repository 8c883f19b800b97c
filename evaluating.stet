// Works out what the user's own policy earns.
part of planning

// Estimates of one policy's returns. It says nothing of how they compare with the best.
pub type Evaluation<S: Key + Copy + Owned> {
  numbers: Frozen<Map<S, u32>>,
  values: List<F64>,

  // Each state's value is at most this far from the policy's expected return. It's infinite if
  // nothing is known.
  pub readonly bound: F64,
  pub readonly sweeps: Int,
  run: ProofOnly<Iteration>,
  picks: ProofOnly<List<Size>>,
}
  claim @run.has_estimates(@values) and identical(@bound, @run.bound()) and @sweeps == @run.sweeps()

// The run was over the model's table, with only the policy's choices left in it.
spec fn Evaluation.is_for<S: Key + Copy + Owned, A: Equal + Copy + Owned, E>(
  self,
  model: Model<S, A>,
  policy: fn(S) -> A? fails E,
  discount: F64,
) -> Bool {
  identical(@numbers, model.numbers)
    and model.are_picks_of(@picks, policy)
    and @run.table.is_restriction(model.table, @picks)
    and identical(F64(@run.discount), discount)
}

// The estimate of a state's expected return. Returns none if it isn't in the model.
pub fn Evaluation.value(self, state: S) -> F64? { @values[try @numbers.get(state)] }

// Estimates the expected return of following `policy` from each state, to within `tolerance`.
// `policy` is called once for each state that isn't terminal.
pub fn Model.evaluate<S: Key + Copy + Owned, A: Equal + Copy + Owned, E>(
  self,
  policy: fn(S) -> A? fails E,
  discount: F64,
  tolerance: F64,
  max_sweeps: Size = default_max_sweeps,
) -> Answer<Evaluation<S>> fails BadSetting | BadPolicy<S, A> | E {
  claim if succeeds {
    match result {
      :solved(found) => found.bound <= tolerance and found.sweeps <= max_sweeps
      :out_of_sweeps(found) => not found.bound <= tolerance and found.sweeps == max_sweeps
      :out_of_precision(found) => not found.bound <= tolerance and found.sweeps <= max_sweeps
    }
  }

  spec has_discount = 0.0 <= discount < 1.0
  spec has_tolerance = 0.0 <= tolerance < F64.infinity()

  claim (fails :bad_discount(_)) == not has_discount
  claim (fails :bad_tolerance(_)) == (has_discount and not has_tolerance)
  claim succeeds == (has_discount and has_tolerance and @can_follow(policy))
  claim if fails :no_action(state) {
    not @actions_of(state).is_empty() and policy(state) returns none
  }

  claim if fails :not_offered(state, action) {
    policy(state) returns some(chosen)
      and identical(chosen, action)
      and @has(state)
      and not @actions_of(state).has(action)
  }

  claim if succeeds {
    result.found().is_for(self, policy, discount)
      and result.is_explained_by(result.found().run, tolerance)
  }

  claim terminates

  check_settings(discount, tolerance)
  picks = match take @read_policy(policy) {
    :picks(read) => read
    :fault(fault) => fail fault
  }

  // Where there's only one thing to do, the best return is the policy's.
  var iteration = Iteration.new(Frozen.of(@table.restricted_to(picks)), discount)
  ending = iteration.run(tolerance, max_sweeps)
  answer(ending, Evaluation {
    numbers: @numbers,
    values: iteration.estimates(),
    bound: iteration.bound(),
    sweeps: iteration.sweeps(),
    run: proof_only(iteration),
    picks: proof_only(picks),
  })
}
