// The terms that claims use to describe an Iteration, and its lemmas. None of this is compiled.
part of iteration

spec fn latest_accuracy(
  table: Table,
  discount: Discount,
  values: [F64],
  bests: [F64],
  shortfall: F64,
) -> Accuracy {
  require values.size == bests.size

  bounds.accuracy_of(bounds.extremes_of(values, bests), discount, table.widest_choice, shortfall)
}

// A tie is open, and rounding doesn't yet keep more sweeps from settling it.
pub spec fn Iteration.is_settling_a_tie(self) -> Bool {
  claim if result { @margin > 0.0 }

  @progress.has_open_tie and not @is_at_rounding_limit()
}

// There has been a sweep. Either its spread is down to rounding, or the spread hasn't halved for
// 1.4 / (1 - discount) sweeps.
pub spec fn Iteration.is_at_rounding_limit(self) -> Bool {
  if @sweeps() == 0 { return false }
  accuracy = latest_accuracy(@table, @discount, @values, @returns, @shortfalls.picked)
  not accuracy.spread > accuracy.noise or @progress.is_stalled(@discount)
}

// There has been a sweep. Either its spread is down to rounding and the rest of its bound is too
// much for the tolerance, or the spread hasn't halved for 1.4 / (1 - discount) sweeps.
pub spec fn Iteration.is_out_of_precision(self, tolerance: F64) -> Bool {
  if @sweeps() == 0 { return false }
  accuracy = latest_accuracy(@table, @discount, @values, @returns, @shortfalls.picked)
  (not accuracy.spread > accuracy.noise and @is_too_coarse_for(tolerance))
    or @progress.is_stalled(@discount)
}

// The bound has overflowed, or would miss the tolerance even if only rounding and the shortfall
// were left in it.
spec fn Iteration.is_too_coarse_for(self, tolerance: F64) -> Bool {
  noise = latest_accuracy(@table, @discount, @values, @returns, @shortfalls.picked).noise
  allowance = bounds.allowance_of(noise, @shortfalls.picked)
  @bound() == F64.infinity()
    or not 2.0 * allowance / (1.0 - @discount) * (1.0 + 4.0 * F64.epsilon()) <= tolerance
}

pub spec fn Iteration.has_estimates(self, estimates: [F64]) -> Bool {
  estimates.size == @returns.size and every state, estimate in estimates {
    identical(
      estimate,
      if @table.choice_count(state) == 0 {
        0.0
      } else {
        @returns[state] + @progress.latest.correction
      },
    )
  }
}

// Each pick is the first within `margin` of the best, by the values that the latest sweep was
// given.
pub spec fn Iteration.has_picked(
  self,
  table: Table,
  discount: F64,
  margin: F64,
  picks: [Size],
) -> Bool {
  table.is_swept(discount, margin, @values, @returns, picks)
}

// A finite bound is true of the run's picks and estimates, however many sweeps it has taken.
pub proof fn bound_is_true(
  run: Iteration,
  estimates: [F64],
  scale: Scale,
  world: World,
  earned: [Int],
  rival_picks: [Size],
  rival: [Int],
  state: Int,
) {
  require scale.is_ieee(), true_bound.is_stored(scale, world, run.table, run.discount)
  require run.bound().is_finite(), run.has_estimates(estimates), 0 <= state < estimates.size
  require world.earns(run.picks, earned), world.earns(rival_picks, rival)

  claim true_bound.is_true(scale, run.bound(), estimates[state], earned[state], rival[state])

  true_bound.bound_is_true(run.latest_sweep(scale, world), earned, rival_picks, rival, state)
}

// With no tie open, a choice before a pick is truly over half the margin below its state's best.
pub proof fn passed_over_is_no_tie(
  run: Iteration,
  scale: Scale,
  world: World,
  best_picks: [Size],
  best: [Int],
  state: Int,
  position: Int,
) {
  require scale.is_ieee(), true_bound.is_stored(scale, world, run.table, run.discount)
  require run.bound().is_finite(), run.margin > 0.0, not run.progress.has_open_tie
  require world.earns_most(best_picks, best)
  require 0 <= state < run.picks.size, 0 <= position < run.picks[state]

  claim world.is_no_tie(state, position, best, scale.exact(run.margin))

  if run.shortfalls.passed_over is :least(least) {
    sweep = run.latest_sweep(scale, world)
    true_bound.passed_over_is_no_tie(sweep, least, best_picks, best, state, position)
  }
}

spec fn Iteration.latest_sweep(self, scale: Scale, world: World) -> Sweep {
  Sweep {
    scale,
    world,
    table: @table.value,
    discount: @discount,
    margin: @margin,
    values: @values,
    bests: @returns,
    picks: @picks,
    shortfall: @shortfalls.picked,
    extremes: bounds.extremes_of(@values, @returns),
  }
}
