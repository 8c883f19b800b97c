// The package's main promises, as lemmas about its public calls. None of this is compiled.
//
// They judge an answer by a `world` in exact arithmetic, which is any that the model stores up to
// rounding. There the answer's policy earns `earned`, and the policy `rival_picks` earns `rival`.
// That may be any policy, so it may be the best.
part of planning

// The model stores this world, and floats round as IEEE 754 says.
spec fn Model.stands_for(self, scale: Scale, world: World, discount: F64) -> Bool {
  scale.is_ieee() and true_bound.is_stored(scale, world, @table, discount)
}

// When it's solved, no policy earns over `tolerance` more than the plan's, from any state.
internal proof fn solved_is_within_tolerance<S: Key + Copy + Owned, A: Equal + Copy + Owned>(
  model: Model<S, A>,
  discount: F64,
  tolerance: F64,
  max_sweeps: Size,
  tie_margin: F64,
  plan: Plan<S, A>,
  scale: Scale,
  world: World,
  earned: [Int],
  rival_picks: [Size],
  rival: [Int],
  state: S,
) {
  require model.solve(discount, tolerance, max_sweeps, tie_margin) returns :solved(found)
    and identical(found, plan)
  require model.stands_for(scale, world, discount)
  require world.earns(plan.picks, earned), world.earns(rival_picks, rival)

  claim if model.numbers.get(state) is some(number) {
    rival[number] - earned[number] <= scale.exact(tolerance)
  }

  plan_bound_is_true(model, discount, plan, scale, world, earned, rival_picks, rival, state)
  floats.order(scale, plan.bound, tolerance)
}

// This covers each plan that `solve` or a Solver gives, however its run ended.
internal proof fn plan_bound_is_true<S: Key + Copy + Owned, A: Equal + Copy + Owned>(
  model: Model<S, A>,
  discount: F64,
  plan: Plan<S, A>,
  scale: Scale,
  world: World,
  earned: [Int],
  rival_picks: [Size],
  rival: [Int],
  state: S,
) {
  require plan.is_for(model, discount), plan.bound != F64.infinity()
  require model.stands_for(scale, world, discount)
  require world.earns(plan.picks, earned), world.earns(rival_picks, rival)

  claim if model.numbers.get(state) is some(number) {
    plan.value(state) is some(value)
      and true_bound.is_true(scale, plan.bound, value, earned[number], rival[number])
  }

  if model.numbers.get(state) is some(number) {
    iteration.bound_is_true(plan.run, plan.values, scale, world, earned, rival_picks, rival, number)
  }
}

// This covers each evaluation, however its run ended.
internal proof fn evaluation_bound_is_true<S: Key + Copy + Owned, A: Equal + Copy + Owned>(
  model: Model<S, A>,
  policy: fn(S) -> A?,
  discount: F64,
  evaluation: Evaluation<S>,
  scale: Scale,
  world: World,
  earned: [Int],
  state: S,
) {
  require evaluation.is_for(model, policy, discount), evaluation.bound != F64.infinity()
  require model.stands_for(scale, world, discount), world.earns(evaluation.picks, earned)

  claim if model.numbers.get(state) is some(number) {
    evaluation.value(state) is some(value)
      and value.is_finite()
      and integers.size(scale.exact(value) - earned[number]) <= scale.exact(evaluation.bound)
  }

  run = evaluation.run
  restricted = world.restricted_to(evaluation.picks)

  // The run's table stores the world in which the policy's action is the only one.
  prove true_bound.is_stored(scale, restricted, run.table, discount)
  prove restricted.earns(run.picks, earned)
  if model.numbers.get(state) is some(number) {
    iteration.bound_is_true(
      run, evaluation.values, scale, restricted, earned, run.picks, earned, number,
    )
  }
}

// A plan's action is one of the state's own, which `Model.follows` says are those the user listed.
internal proof fn plan_picks_a_listed_action<S: Key + Copy + Owned, A: Equal + Copy + Owned>(
  model: Model<S, A>,
  discount: F64,
  plan: Plan<S, A>,
  state: S,
) {
  require plan.is_for(model, discount)

  claim match plan.action(state) {
    some(action) => is_among(action, model.actions_of(state))
    none => model.actions_of(state).is_empty()
  }
}

// `solve` never passes over an earlier action that's within the tie margin of the best, and never
// picks one that isn't. The returns are those of its last sweep.
internal proof fn solve_picks_the_first_tie<S: Key + Copy + Owned, A: Equal + Copy + Owned>(
  model: Model<S, A>,
  discount: F64,
  tolerance: F64,
  max_sweeps: Size,
  tie_margin: F64,
) {
  claim if model.solve(discount, tolerance, max_sweeps, tie_margin) returns given {
    spec plan = given.found()

    plan.sweeps == 0 or plan.run.has_picked(model.table, discount, tie_margin, plan.picks)
  }
}

// Unless precision ran out, a solved plan with a margin picks nothing over an earlier action whose
// true return is within half the margin of the best. The solver may have been run before.
internal proof fn run_keeps_true_ties<S: Key + Copy + Owned, A: Equal + Copy + Owned>(
  solver: Solver<S, A>,
  tolerance: F64,
  max_sweeps: Size,
  plan: Plan<S, A>,
  scale: Scale,
  world: World,
  best_picks: [Size],
  best: [Int],
) {
  spec margin = solver.iteration.margin

  require solver.after_run(tolerance, max_sweeps) returns :solved(found) and identical(found, plan)
  require margin > 0.0, not plan.run.is_at_rounding_limit()
  require solver.model.stands_for(scale, world, solver.iteration.discount)
  require world.earns_most(best_picks, best)

  claim plan.passes_over_no_tie(world, best, scale.exact(margin))

  settled_plan_keeps_true_ties(plan, scale, world, best_picks, best)
}

// The same is true of `solve`.
internal proof fn solve_keeps_true_ties<S: Key + Copy + Owned, A: Equal + Copy + Owned>(
  model: Model<S, A>,
  discount: F64,
  tolerance: F64,
  max_sweeps: Size,
  tie_margin: F64,
  plan: Plan<S, A>,
  scale: Scale,
  world: World,
  best_picks: [Size],
  best: [Int],
) {
  require model.solve(discount, tolerance, max_sweeps, tie_margin) returns :solved(found)
    and identical(found, plan)
  require tie_margin > 0.0, not plan.run.is_at_rounding_limit()
  require model.stands_for(scale, world, discount), world.earns_most(best_picks, best)

  claim plan.passes_over_no_tie(world, best, scale.exact(tie_margin))

  settled_plan_keeps_true_ties(plan, scale, world, best_picks, best)
}

proof fn settled_plan_keeps_true_ties<S: Key + Copy + Owned, A: Equal + Copy + Owned>(
  plan: Plan<S, A>,
  scale: Scale,
  world: World,
  best_picks: [Size],
  best: [Int],
) {
  require scale.is_ieee(), true_bound.is_stored(scale, world, plan.run.table, plan.run.discount)
  require plan.bound.is_finite(), plan.run.margin > 0.0, not plan.run.progress.has_open_tie
  require world.earns_most(best_picks, best)

  claim plan.passes_over_no_tie(world, best, scale.exact(plan.run.margin))

  prove every state, pick in plan.picks {
    every position in 0..pick {
      world.is_no_tie(state, position, best, scale.exact(plan.run.margin))
    }
  } by {
    iteration.passed_over_is_no_tie(plan.run, scale, world, best_picks, best, state, position)
  }
}

// Each action that's listed before its state's pick is truly over half the margin below the best.
spec fn Plan.passes_over_no_tie(self, world: World, best: [Int], margin: Int) -> Bool {
  every state, pick in @picks {
    every position in 0..pick { world.is_no_tie(state, position, best, margin) }
  }
}

// A claim can't make a call that edits, so this runs a copy. Only claims call it.
fn Solver.after_run(self, tolerance: F64, max_sweeps: Size) -> Answer<Plan<S, A>> fails BadSetting {
  var solver = self
  solver.run(tolerance, max_sweeps)
}
