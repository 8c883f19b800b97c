// A choice that a sweep rules out as a tie is truly over half the margin below the best.
part of true_bound

pub spec fn Sweep.doubt(self) -> F64 { bounds.doubt_of(@extremes, @discount, @table.widest_choice) }

pub proof fn passed_over_is_no_tie(
  sweep: Sweep,
  least_shortfall: F64,
  best_picks: [Size],
  best: [Int],
  state: Int,
  position: Int,
) {
  spec scale = sweep.scale
  spec world = sweep.world

  require sweep.is_bounded(), world.earns_most(best_picks, best)
  require 0 <= state < sweep.values.size, 0 <= position < sweep.table.choice_count(state)
  require not sweep.bests[state]
      - sweep.table.return_of(state, position, sweep.discount, sweep.values)
    < least_shortfall
  require sweep.margin > 0.0, bounds.rules_out_a_tie(least_shortfall, sweep.doubt(), sweep.margin)

  claim world.is_no_tie(state, position, best, scale.exact(sweep.margin))

  sweep_has_room(sweep)

  // An infinite doubt rules out no tie. Saying so keeps this proof quick.
  prove sweep.doubt() < F64.infinity()
  doubt_is_wide_enough(sweep)
  values = sweep.exact_values()
  winners = range_list(0, values.size).map(s => sweep.winner(s))
  (least, greatest, noise) = (sweep.change(-1), sweep.change(1), sweep.noise())

  // A choice's shortfall hardly depends on whether it's worked out from `values` or `best`.
  prove every s in 0..values.size {
    0 <= winners[s] < max(world.actions[s].size, 1)
      and sweep.is_near(s, best_picks[s], 1, noise)
      and sweep.is_near(s, winners[s], -1, noise)
  } by {
    step_is_near(sweep, s, best_picks[s])
    step_is_near(sweep, s, winners[s])
  }

  exact_worlds.shortfall_is_near(
    world, best_picks, best, winners, values, least, greatest, noise, state, position,
  )

  // From `values`, the choice is below the winner by half the margin and the doubt, less the noise.
  candidate_is_valid(sweep, state, position)
  choices.choice_is_far(
    sweep.candidate(state, position),
    least_shortfall,
    sweep.doubt(),
    sweep.margin,
  )

  square = world.one * world.one
  beyond_doubt(
    world,
    greatest - least,
    noise,
    scale.exact(sweep.doubt()),
    scale.exact(sweep.margin),
    world.step(state, winners[state], values) - world.step(state, position, values),
    best[state] * square - world.step(state, position, best),
  )
}

proof fn doubt_is_wide_enough(sweep: Sweep) {
  spec scale = sweep.scale
  spec one = scale.one()
  spec rate = scale.exact(sweep.discount)
  spec doubt = scale.exact(sweep.doubt())
  spec range = sweep.change(1) - sweep.change(-1)

  require sweep.is_bounded(), sweep.has_room(), sweep.doubt().is_finite(), sweep.values.size > 0

  claim 0 <= rate < one and doubt >= scale.tiny()
  claim doubt * (one - rate) >= rate * range + 2 * sweep.noise() * one

  width = sweep.table.widest_choice
  bound_rounding.nothing_overflowed(sweep.extremes, sweep.discount, width, 0.0)
  floats.constants(scale)
  floats.order(scale, 0.0, sweep.discount)
  floats.order(scale, sweep.discount, 1.0)
  floats.order(scale, sweep.extremes.least_change, sweep.extremes.greatest_change)
  mul_nonnegative(width, scale.exact(sweep.extremes.largest_value))
  bound_rounding.bound_is_wide_enough(scale, sweep.extremes, sweep.discount, width, 0.0)
  mul_nonnegative(rate, range)
  cancel(scale.tiny(), doubt, one - rate)
}

// The doubt covers both the noise in a sweep's own shortfall, and how far that is from the true
// one.
proof fn beyond_doubt(
  world: World,
  range: Int,
  noise: Int,
  doubt: Int,
  margin: Int,
  shortfall: Int,
  true_shortfall: Int,
) {
  spec one = world.one
  spec square = one * one
  spec rest = one - world.discount

  require 0 <= world.discount < one, doubt * rest >= world.discount * range + 2 * noise * one
  require 2 * shortfall > (margin + 2 * doubt - 4 * noise) * square
  require (shortfall - true_shortfall) * rest <= world.discount * (range + 2 * noise) * square

  claim 2 * true_shortfall > margin * square

  // What's left of the doubt after that noise is enough for the difference between the two.
  mul_monotonic(world.discount * (range + 2 * noise), (doubt - 2 * noise) * rest, square)
  cancel(shortfall - true_shortfall, (doubt - 2 * noise) * square, rest)
}
