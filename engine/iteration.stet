// Repeats sweeps until the bound is met and no tie is open, or sweeps or precision run out.
import ../proofs/exact_worlds { World }
import ../proofs/floats { Scale }
import ../proofs/true_bound { Sweep }
import ./bounds { Accuracy, Discount }
import ./table { Table, TieMargin }

pub type Ending = solved | out_of_sweeps | out_of_precision

// The state of a run. `returns`, `picks` and `bound` all come from the latest sweep.
pub type Iteration {
  pub readonly table: Frozen<Table>,
  pub readonly discount: Discount,
  pub readonly margin: TieMargin,
  anchor: Size,  // The state that `values` are measured from.
  values: List<F64>,
  returns: List<F64>,
  pub readonly picks: List<Size>,
  sacrifice: ProofOnly<F64> = proof_only(0.0),
  nearest_miss: ProofOnly<F64> = proof_only(F64.infinity()),

  // There's a margin, and a choice that was passed over may truly be within half of it of the best.
  pub readonly has_open_tie: Bool = false,
  correction: F64 = 0.0,
  pub readonly bound: F64 = F64.infinity(),
  pub readonly sweeps: Int = 0,
  progress: Progress = Progress {},
}
  claim @table.offers(@picks) and @values.size == @picks.size and @returns.size == @picks.size
  claim @sweeps == @progress.spreads.size
  claim if @sweeps == 0 {
    @bound == F64.infinity() and not @progress.is_mostly_noise and not @has_open_tie
  } else {
    spec accuracy = latest_accuracy(@table, @discount, @values, @returns, @sacrifice)

    @table.is_swept(@discount, @margin, @values, @returns, @picks)
      and @table.is_followed(@discount, @values, @returns, @picks, @sacrifice)
      and 0.0 <= @sacrifice <= @margin
      and identical(@bound, accuracy.bound)
      and identical(@correction, accuracy.correction)
      and identical(@progress.spreads[@sweeps - 1], accuracy.spread)
      and identical(@progress.floor, accuracy.floor)
      and @progress.is_mostly_noise == not accuracy.spread > accuracy.noise
  }

  claim if @sweeps > 0 {
    spec doubt =
      bounds.doubt_of(bounds.extremes_of(@values, @returns), @discount, @table.widest_choice)

    (@margin == 0.0 or @table.is_nearest_miss(@discount, @values, @returns, @picks, @nearest_miss))
      and @has_open_tie == may_miss_a_tie(@picks, @nearest_miss, doubt, @margin)
  }

spec fn latest_accuracy(
  table: Table,
  discount: Discount,
  values: [F64],
  bests: [F64],
  sacrifice: F64,
) -> Accuracy {
  require values.size == bests.size

  bounds.accuracy_of(bounds.extremes_of(values, bests), discount, table.widest_choice, sacrifice)
}

// A tie is open, and rounding doesn't yet keep more sweeps from settling it.
pub spec fn Iteration.is_settling_a_tie(self) -> Bool {
  claim if result { @margin > 0.0 }

  @has_open_tie and not @is_at_rounding_limit()
}

// There has been a sweep. Either its spread is down to rounding, or the spread hasn't halved for
// 1.4 / (1 - discount) sweeps.
pub spec fn Iteration.is_at_rounding_limit(self) -> Bool {
  if @sweeps == 0 { return false }
  accuracy = latest_accuracy(@table, @discount, @values, @returns, @sacrifice)
  not accuracy.spread > accuracy.noise or @progress.is_stalled(@discount)
}

// There has been a sweep. Either its spread is down to rounding and the rest of its bound is too
// much for the tolerance, or the spread hasn't halved for 1.4 / (1 - discount) sweeps.
pub spec fn Iteration.is_out_of_precision(self, tolerance: F64) -> Bool {
  if @sweeps == 0 { return false }
  accuracy = latest_accuracy(@table, @discount, @values, @returns, @sacrifice)
  (not accuracy.spread > accuracy.noise and @is_too_coarse_for(tolerance))
    or @progress.is_stalled(@discount)
}

// The bound has overflowed, or would miss the tolerance even if only rounding and the sacrifice
// were left in it.
spec fn Iteration.is_too_coarse_for(self, tolerance: F64) -> Bool {
  noise = latest_accuracy(@table, @discount, @values, @returns, @sacrifice).noise
  allowance = bounds.with_sacrifice(noise, @sacrifice)
  @bound == F64.infinity()
    or not 2.0 * allowance / (1.0 - @discount) * (1.0 + 4.0 * F64.epsilon()) <= tolerance
}

pub fn Iteration.new(
  take table: Frozen<Table>,
  discount: Discount,
  margin: TieMargin = 0.0,
) -> Iteration {
  claim identical(result.table, table)
    and identical(result.discount, discount)
    and identical(result.margin, margin)
    and result.sweeps == 0

  count = table.state_count()
  Iteration {
    anchor: first_terminal(table) else 0,
    table,
    discount,
    margin,
    values: List.filled(count, 0.0),
    returns: List.filled(count, 0.0),
    picks: List<Size>.filled(count, 0),
  }
}

fn first_terminal(table: Table) -> Size? {
  for state in 0..table.state_count() {
    if table.choice_count(state) == 0 { return state }
  }

  none
}

pub fn Iteration.run(edit self, tolerance: F64, max_sweeps: Size) -> Ending {
  claim (result == :solved) == (@bound <= tolerance and not @is_settling_a_tie())
  claim 0 <= @sweeps - old @sweeps <= max_sweeps
  claim if result == :out_of_sweeps { @sweeps - old @sweeps == max_sweeps }
  claim result == :solved or (result == :out_of_precision) == @is_out_of_precision(tolerance)
  claim if result == :out_of_precision { not @bound <= tolerance }
  claim if (old @bound <= tolerance and not (old self).is_settling_a_tie())
      or (old self).is_out_of_precision(tolerance) {
    identical(self, old self)
  }

  claim identical(@table, old @table) and identical(@discount, old @discount)
  claim identical(@margin, old @margin)
  claim terminates

  // A run that's still making progress never gives up on a tolerance that rounding leaves room for.
  claim if result == :out_of_precision {
    @is_too_coarse_for(tolerance) or @progress.is_stalled(@discount)
  }

  for done in 0..max_sweeps {
    invariant @sweeps == old @sweeps + done

    if @is_solved(tolerance) or @progress.has_ended(tolerance, @discount) { break }
    @sweep()
  }

  if @is_solved(tolerance) { return :solved }
  if @progress.has_ended(tolerance, @discount) { :out_of_precision } else { :out_of_sweeps }
}

// Once rounding keeps sweeps from settling a tie, the bound alone decides.
fn Iteration.is_solved(self, tolerance: F64) -> Bool {
  @bound <= tolerance
    and (not @has_open_tie or @progress.is_mostly_noise or @progress.has_stalled(@discount))
}

fn Iteration.sweep(edit self) {
  claim @sweeps == old @sweeps + 1

  // The bounds hold for any values, and shifting them all alike doesn't slow the run. So they're
  // kept near zero, where they round least. A terminal anchor is worth 0, and shifts nothing.
  for state, edit value in @values { value = @returns[state] - @returns[@anchor] }

  ties = @table.sweep(@discount, @margin, @values, edit @returns, edit @picks)
  extremes = bounds.extremes_of(@values, @returns)
  accuracy = bounds.accuracy_of(extremes, @discount, @table.widest_choice, ties.sacrifice)
  doubt = bounds.doubt_of(extremes, @discount, @table.widest_choice)
  @sacrifice = proof_only(ties.sacrifice)
  @nearest_miss = proof_only(ties.nearest_miss)
  @has_open_tie = may_miss_a_tie(@picks, ties.nearest_miss, doubt, @margin)
  @bound = accuracy.bound
  @correction = accuracy.correction
  @sweeps += 1
  @progress.record(accuracy)
}

// Even an infinite miss isn't clear of the widest margins, so this also asks whether any choice was
// passed over.
fn may_miss_a_tie(picks: [Size], nearest_miss: F64, doubt: F64, margin: TieMargin) -> Bool {
  margin > 0.0
    and not bounds.is_clear_miss(nearest_miss, doubt, margin)
    and picks.any(pick => pick > 0)
}

// Each state's expected return, to within `bound`.
pub fn Iteration.estimates(self) -> List<F64> {
  claim @has_estimates(result)

  List.filled_by(@returns.size, state => {
    if @table.choice_count(state) == 0 { 0.0 } else { @returns[state] + @correction }
  })
}

pub spec fn Iteration.has_estimates(self, estimates: [F64]) -> Bool {
  estimates.size == @returns.size and every state, estimate in estimates {
    identical(
      estimate,
      if @table.choice_count(state) == 0 { 0.0 } else { @returns[state] + @correction },
    )
  }
}

// Each pick is the first within `margin` of the best, by the values that the latest sweep was
// given.
pub spec fn Iteration.has_picked(
  self,
  table: Table,
  discount: F64,
  margin: F64,
  picks: [Size],
) -> Bool {
  table.is_swept(discount, margin, @values, @returns, picks)
}

// A finite bound is true of the run's picks and estimates, however many sweeps it has taken.
pub proof fn bound_is_true(
  run: Iteration,
  estimates: [F64],
  scale: Scale,
  world: World,
  earned: [Int],
  rival_picks: [Size],
  rival: [Int],
  state: Int,
) {
  require scale.is_ieee(), true_bound.is_stored(scale, world, run.table, run.discount)
  require run.bound.is_finite(), run.has_estimates(estimates), 0 <= state < estimates.size
  require world.earns(run.picks, earned), world.earns(rival_picks, rival)

  claim true_bound.is_true(scale, run.bound, estimates[state], earned[state], rival[state])

  true_bound.bound_is_true(run.latest_sweep(scale, world), earned, rival_picks, rival, state)
}

// With no tie open, a choice before a pick is truly over half the margin below its state's best.
pub proof fn miss_is_true(
  run: Iteration,
  scale: Scale,
  world: World,
  best_picks: [Size],
  best: [Int],
  state: Int,
  position: Int,
) {
  require scale.is_ieee(), true_bound.is_stored(scale, world, run.table, run.discount)
  require run.bound.is_finite(), run.margin > 0.0, not run.has_open_tie
  require world.earns_most(best_picks, best)
  require 0 <= state < run.picks.size, 0 <= position < run.picks[state]

  claim world.misses(state, position, best, scale.exact(run.margin))

  sweep = run.latest_sweep(scale, world)
  true_bound.miss_is_true(sweep, run.nearest_miss, best_picks, best, state, position)
}

spec fn Iteration.latest_sweep(self, scale: Scale, world: World) -> Sweep {
  Sweep {
    scale,
    world,
    table: @table.value,
    discount: @discount,
    tie_margin: @margin,
    values: @values,
    bests: @returns,
    picks: @picks,
    sacrifice: @sacrifice,
    extremes: bounds.extremes_of(@values, @returns),
  }
}

// Watches for the point where rounding keeps more sweeps from helping.
type Progress {
  milestone: F64 = F64.infinity(),  // The spread when it had last halved.
  sweeps_since: Int = 0,
  is_mostly_noise: Bool = false,
  floor: F64 = 0.0,
  spreads: ProofOnly<List<F64>> = proof_only([]),  // One for each sweep.
}
  claim 0 <= @sweeps_since <= @spreads.size
  claim identical(@milestone, @spreads.get(@spreads.size - @sweeps_since - 1) else F64.infinity())
  claim every spread in @spreads[@spreads.size - @sweeps_since..] { not spread <= 0.5 * @milestone }

spec fn Progress.is_stalled(self, discount: F64) -> Bool {
  F64(@sweeps_since) * (1.0 - discount) >= 1.4
}

fn Progress.record(edit self, accuracy: Accuracy) {
  claim identical(@spreads, old @spreads + [accuracy.spread])
  claim (@sweeps_since == 0) == (accuracy.spread <= 0.5 * old @milestone)
  claim @sweeps_since == 0 or @sweeps_since == old @sweeps_since + 1
  claim @is_mostly_noise == not accuracy.spread > accuracy.noise
  claim identical(@floor, accuracy.floor)

  @spreads = proof_only(@spreads + [accuracy.spread])
  if accuracy.spread <= 0.5 * @milestone {
    @milestone = accuracy.spread
    @sweeps_since = 0
  } else {
    @sweeps_since += 1
  }

  // No number of sweeps could take more than a third off the bound. It's written with `not` so as
  // to be true of the NaN that an overflow leaves.
  @is_mostly_noise = not accuracy.spread > accuracy.noise
  @floor = accuracy.floor
}

fn Progress.has_ended(self, tolerance: F64, discount: Discount) -> Bool {
  @has_stalled(discount) or (@is_mostly_noise and not @floor <= tolerance)
}

// In a world with cycles, rounding can keep the values swinging forever. Exact sweeps shrink the
// spread by the discount, so this many would have quartered it, since 1.4 is more than ln 4.
fn Progress.has_stalled(self, discount: Discount) -> Bool {
  F64(@sweeps_since) * (1.0 - discount) >= 1.4
}
