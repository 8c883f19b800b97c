// Finds a policy for a Model.
part of planning

pub const default_max_sweeps = 100_000

// A policy, with an estimate of what each state is worth.
pub type Plan<S: Key + Copy + Owned, A: Equal + Copy + Owned> {
  numbers: Frozen<Map<S, u32>>,
  actions: Frozen<List<List<A>>>,
  picks: List<Size>,
  values: List<F64>,

  // From any state, the policy's expected return is at most this far below the best possible, and
  // the state's value is at most this far from both. It's infinite if nothing is known.
  pub readonly bound: F64,
  pub readonly sweeps: Int,   // This includes a Solver's earlier runs.
  run: ProofOnly<Iteration>,  // The run as it was when it made this plan.
}
  claim are_numbered(@numbers)
    and @actions.size == @numbers.size
    and has_choices(@run.table, @actions)
  claim @picks == @run.picks and @run.has_estimates(@values)
  claim identical(@bound, @run.bound()) and @sweeps == @run.sweeps()

// What a run over the model's table has found so far.
fn Plan.of(model: Model<S, A>, iteration: Iteration) -> Plan<S, A> {
  proved require identical(iteration.table, model.table)

  Plan {
    numbers: model.numbers,
    actions: model.actions,
    picks: iteration.picks,
    values: iteration.estimates(),
    bound: iteration.bound(),
    sweeps: iteration.sweeps(),
    run: proof_only(iteration),
  }
}

spec fn Plan.is_for(self, model: Model<S, A>, discount: F64) -> Bool {
  identical(@numbers, model.numbers)
    and identical(@actions, model.actions)
    and identical(@run.table, model.table)
    and identical(F64(@run.discount), discount)
}

spec fn Plan.is_finished(self, tolerance: F64) -> Bool {
  @bound <= tolerance and not @run.is_settling_a_tie()
}

// What to do in a state. Returns none if it's terminal, or isn't in the model.
pub fn Plan.action(self, state: S) -> A? {
  claim match @numbers.get(state) {
    some(number) => if result is some(chosen) {
      any action in @actions[number] { identical(action, chosen) }
    } else {
      @actions[number].is_empty()
    }
    none => result is none
  }

  claim if @numbers.get(state) is some(number) and result is some(chosen) {
    identical(chosen, @actions[number][@picks[number]])
  }

  picked_action(@numbers, @actions, @picks, state)
}

// The estimate of a state's expected return. Returns none if it isn't in the model.
pub fn Plan.value(self, state: S) -> F64? { @values[try @numbers.get(state)] }

// The action of each state that isn't terminal, in the model's order.
pub fn Plan.policy(self) -> Map<S, A> {
  claim every state: S { identical(result.get(state), @action(state)) }

  var policy = Map<S, A>()
  for state, _ in @numbers.value {
    if @action(state) is some(action) { policy[state] = action }
  }

  policy
}

// Looks for a policy whose expected return from every state is within `tolerance` of the best. A
// reward that's n steps after the first counts for discount^n of itself.
//
// Each state takes the first listed action whose return is at most `tie_margin` below the best.
// What that gives up counts toward the bound, so keep the margin well under tolerance * (1 -
// discount). With a margin, a plan isn't solved until it's sure that no earlier action is truly
// within half the margin of the best, unless precision runs out before it can tell.
pub fn Model.solve(
  self,
  discount: F64,
  tolerance: F64,
  max_sweeps: Size = default_max_sweeps,
  tie_margin: F64 = 0.0,
) -> Answer<Plan<S, A>> fails BadSetting {
  spec has_discount = 0.0 <= discount < 1.0
  spec has_tolerance = 0.0 <= tolerance < F64.infinity()
  spec has_margin = 0.0 <= tie_margin < F64.infinity()

  claim succeeds == (has_discount and has_tolerance and has_margin)
  claim (fails :bad_discount(_)) == not has_discount
  claim (fails :bad_tie_margin(_)) == (has_discount and has_tolerance and not has_margin)
  claim if succeeds {
    match result {
      :solved(plan) => plan.is_finished(tolerance) and plan.sweeps <= max_sweeps
      :out_of_sweeps(plan) => not plan.is_finished(tolerance) and plan.sweeps == max_sweeps
      :out_of_precision(plan) => not plan.bound <= tolerance and plan.sweeps <= max_sweeps
    }
  }

  claim if succeeds {
    result.found().is_for(self, discount) and result.is_explained_by(result.found().run, tolerance)
  }

  claim if succeeds { identical(F64(result.found().run.margin), tie_margin) }
  claim terminates

  check_settings(discount, tolerance, tie_margin)
  var iteration = Iteration.new(@table, discount, tie_margin)
  ending = iteration.run(tolerance, max_sweeps)
  answer(ending, Plan.of(self, iteration))
}

// Solves a model in several runs, such as a few sweeps in each frame of a game. Splitting the work
// up doesn't change the answer.
pub type Solver<S: Key + Copy + Owned, A: Equal + Copy + Owned> {
  model: Model<S, A>,
  iteration: Iteration,
}
  claim identical(@iteration.table, @model.table)

// `tie_margin` is as in `solve`, and holds for every run.
pub fn Solver.new(model: Model<S, A>, discount: F64, tie_margin: F64 = 0.0) -> Solver<S, A>
    fails BadSetting {
  claim succeeds == (0.0 <= discount < 1.0 and 0.0 <= tie_margin < F64.infinity())
  claim (fails :bad_discount(_)) == not 0.0 <= discount < 1.0
  claim if succeeds {
    identical(result.model, model)
      and identical(F64(result.iteration.discount), discount)
      and identical(F64(result.iteration.margin), tie_margin)
  }

  check_settings(discount, tie_margin: tie_margin)
  Solver { model, iteration: Iteration.new(model.table, discount, tie_margin) }
}

// Goes on from where the last run stopped, for at most `max_sweeps` more sweeps.
pub fn Solver.run(
  edit self,
  tolerance: F64,
  max_sweeps: Size = default_max_sweeps,
) -> Answer<Plan<S, A>> fails BadSetting {
  spec limit = (old self).iteration.sweeps() + max_sweeps

  claim succeeds == (0.0 <= tolerance < F64.infinity())
  claim if succeeds {
    match result {
      :solved(plan) => plan.is_finished(tolerance) and plan.sweeps <= limit
      :out_of_sweeps(plan) => not plan.is_finished(tolerance) and plan.sweeps == limit
      :out_of_precision(plan) => not plan.bound <= tolerance and plan.sweeps <= limit
    }
  }

  claim if succeeds {
    result.found().is_for(@model, @iteration.discount)
      and result.is_explained_by(result.found().run, tolerance)
  }

  claim identical(@model, old @model) and identical(@iteration.discount, old @iteration.discount)
  claim identical(@iteration.margin, old @iteration.margin)
  claim if succeeds { identical(result.found().run.margin, @iteration.margin) }
  claim terminates

  check_settings(tolerance: tolerance)
  ending = @iteration.run(tolerance, max_sweeps)
  answer(ending, Plan.of(@model, @iteration))
}
