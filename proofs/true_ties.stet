// A choice that a sweep finds to be a clear miss is truly over half the margin below the best.
part of true_bound

pub spec fn Sweep.doubt(self) -> F64 { bounds.doubt_of(@extremes, @discount, @table.widest_choice) }

pub proof fn miss_is_true(
  sweep: Sweep,
  miss: F64,
  best_picks: [Size],
  best: [Int],
  state: Int,
  position: Int,
) {
  spec scale = sweep.scale
  spec world = sweep.world
  spec extremes = sweep.extremes

  require sweep.is_bounded(), world.earns_most(best_picks, best)
  require 0 <= state < sweep.values.size, 0 <= position < sweep.table.choice_count(state)
  require not sweep.bests[state]
      - sweep.table.return_of(state, position, sweep.discount, sweep.values)
    < miss
  require sweep.tie_margin > 0.0, bounds.is_clear_miss(miss, sweep.doubt(), sweep.tie_margin)

  claim world.misses(state, position, best, scale.exact(sweep.tie_margin))

  sweep_has_room(sweep)
  doubt_is_wide_enough(sweep)
  values = sweep.exact_values()
  winners = range_list(0, values.size).map(s => sweep.winner(s))
  (least, greatest, noise) = (sweep.change(-1), sweep.change(1), sweep.noise())

  // The gap between two choices hardly depends on whether it's worked out from `values` or `best`.
  prove every s in 0..values.size {
    sweep.is_near(s, best_picks[s], 1) and sweep.has_won(s, winners[s])
  } by {
    step_is_near(sweep, s, best_picks[s])
    winner_is_near(sweep, s)
  }

  exact_worlds.gap_is_near(
    world, best_picks, best, winners, values, least, greatest, noise, state, position,
  )

  // From `values`, the choice is below the winner by half the margin and the doubt, less the noise.
  choice_is_far(
    scale,
    world,
    sweep.table.choice(state, position),
    world.actions[state][position],
    sweep.discount,
    sweep.values,
    values,
    extremes,
    sweep.table.widest_choice,
    noise,
    sweep.bests[state],
    miss,
    sweep.doubt(),
    sweep.tie_margin,
  )

  square = world.one * world.one
  beyond_doubt(
    world,
    greatest - least,
    noise,
    scale.exact(sweep.doubt()),
    scale.exact(sweep.tie_margin),
    world.step(state, winners[state], values) - world.step(state, position, values),
    best[state] * square - world.step(state, position, best),
  )
}

// The position of a choice whose computed return is the state's best.
spec fn Sweep.winner(self, state: Int) -> Int {
  if not 0 <= state < min(@table.state_count(), @bests.size) { return 0 }
  range_list(0, @table.choice_count(state)).find_where(position => {
    identical(@bests[state], @table.return_of(state, position, @discount, @values))
  }) else 0
}

// Unlike a pick, this choice is no further below the best return than rounding can take it.
spec fn Sweep.has_won(self, state: Int, position: Int) -> Bool {
  require 0 <= state < @values.size, @bests.size == @values.size

  square = @world.one * @world.one
  step = @world.step(state, position, @exact_values())
  0 <= position < max((@world.actions.get(state) else []).size, 1)
    and step >= (@scale.exact(@bests[state]) - @noise()) * square
    and step >= (@scale.exact(@values[state]) + @change(-1) - @noise()) * square
}

proof fn winner_is_near(sweep: Sweep, state: Int) {
  spec scale = sweep.scale

  require sweep.is_bounded(), sweep.has_room(), 0 <= state < sweep.values.size
  require is_covered(scale, sweep.extremes, sweep.values[state], sweep.bests[state])

  claim sweep.has_won(state, sweep.winner(state))

  floats.constants(scale)
  square = sweep.world.one * sweep.world.one
  margin = sweep.noise() - slack(scale, sweep.extremes)
  if sweep.table.choice_count(state) == 0 {
    mul_nonnegative(sweep.table.widest_choice, scale.exact(sweep.extremes.largest_value))
    staying(scale, sweep.discount, sweep.values[state], margin)
  } else {
    choosing(sweep, state, sweep.winner(state))
  }

  (value, best) = (scale.exact(sweep.values[state]), scale.exact(sweep.bests[state]))
  prove sweep.world.step(state, sweep.winner(state), sweep.exact_values())
    >= (best - margin) * square
  mul_monotonic(best - sweep.noise(), best - margin, square)
  mul_monotonic(value + sweep.change(-1) - sweep.noise(), best - margin, square)
}

proof fn doubt_is_wide_enough(sweep: Sweep) {
  spec scale = sweep.scale
  spec one = scale.one()
  spec rate = scale.exact(sweep.discount)
  spec doubt = scale.exact(sweep.doubt())
  spec range = sweep.change(1) - sweep.change(-1)

  require sweep.is_bounded(), sweep.has_room(), sweep.doubt().is_finite(), sweep.values.size > 0

  claim 0 <= rate < one and doubt >= scale.tiny()
  claim doubt * (one - rate) >= rate * range + 2 * sweep.noise() * one

  width = sweep.table.widest_choice
  bound_rounding.nothing_overflowed(sweep.extremes, sweep.discount, width, 0.0)
  floats.constants(scale)
  floats.order(scale, 0.0, sweep.discount)
  floats.order(scale, sweep.discount, 1.0)
  floats.order(scale, sweep.extremes.least_change, sweep.extremes.greatest_change)
  mul_nonnegative(width, scale.exact(sweep.extremes.largest_value))
  bound_rounding.bound_is_wide_enough(scale, sweep.extremes, sweep.discount, width, 0.0)
  mul_nonnegative(rate, range)
  cancel(scale.tiny(), doubt, one - rate)
}

// This follows `choice_is_near`, for a choice whose return may be far larger in size than the best.
proof fn choice_is_far(
  scale: Scale,
  world: World,
  choice: Choice,
  action: Action,
  discount: F64,
  values: [F64],
  exact: [Int],
  extremes: Extremes,
  width: Int,
  noise: Int,
  kept: F64,
  miss: F64,
  doubt: F64,
  margin: F64,
) {
  spec largest = scale.exact(extremes.largest_value)
  spec largest_return = scale.exact(extremes.largest_return)
  spec computed = choice.computed_return(discount, values)
  spec best = scale.exact(kept)
  spec reach = scale.exact(margin) + 2 * scale.exact(doubt)

  require scale.is_ieee(), 0.0 <= discount <= 1.0, choice.targets.size <= width <= 1 << 48
  require world.one == scale.one(), world.discount == scale.exact(discount)
  require action.is_valid(world.one, values.size), stores(scale, choice, action)
  require are_values(scale, values, exact, largest)
  require is_ample(scale, noise, largest_return, largest, width)
  require kept.is_finite(), size(best) <= largest_return, not computed > kept
  require not kept - computed < miss, bounds.is_clear_miss(miss, doubt, margin)
  require margin > 0.0, doubt.is_finite(), scale.exact(doubt) >= scale.tiny()

  claim 2 * world.worth(action, exact) < (2 * (best + noise) - reach) * world.one * world.one

  floats.constants(scale)
  sweep_rounding.discounted_future(scale, choice, action, discount, values, exact, largest, width)
  future = discount * choice.future(values, choice.targets.size)
  floats.sum(scale, choice.reward, future)
  bound_rounding.miss_is_clear(scale, computed, kept, miss, doubt, margin)
  mul_nonnegative(width, largest)
  mul_monotonic(width, 1 << 48, scale.tiny())

  center = action.reward + scale.exact(future)
  drift = sweep_rounding.drift(scale, largest, width)

  // A return that overflowed is below the best by more than half of any reach.
  prove computed.is_finite() or scale.exact(choice.reward) + scale.exact(future) <= -scale.limit()

  // Taking that case apart keeps this proof quick.
  prove 2 * (center + drift) < 2 * (best + noise) - reach by { cases computed.is_finite() }
  mul_monotonic(2 * (center + drift) + 1, 2 * (best + noise) - reach, world.one * world.one)
}

// The doubt covers both the noise in a sweep's own gap, and how far that is from the true gap.
proof fn beyond_doubt(
  world: World,
  range: Int,
  noise: Int,
  doubt: Int,
  margin: Int,
  gap: Int,
  true_gap: Int,
) {
  spec one = world.one
  spec square = one * one
  spec rest = one - world.discount

  require 0 <= world.discount < one, doubt * rest >= world.discount * range + 2 * noise * one
  require 2 * gap > (margin + 2 * doubt - 4 * noise) * square
  require (gap - true_gap) * rest <= world.discount * (range + 2 * noise) * square

  claim 2 * true_gap > margin * square

  // What's left of the doubt after that noise is enough for the difference between the gaps.
  mul_monotonic(world.discount * (range + 2 * noise), (doubt - 2 * noise) * rest, square)
  cancel(gap - true_gap, (doubt - 2 * noise) * square, rest)
}
