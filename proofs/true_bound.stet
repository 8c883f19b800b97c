// Puts the other proofs together: the bound that one sweep gives is true, rounding included.
part true_ties

import ../engine/bounds { Accuracy, Discount, Extremes }
import ../engine/table { Choice, Table, is_within }
import ./bound_rounding { is_ample, pays_for }
import ./exact_worlds { Action, World }
import ./floats { Scale, precision }
import ./integers { cancel, scaled, size }
import ./sweep_rounding { are_values, stores }

// The world has this discount, and the table stores its actions, up to rounding.
pub spec fn is_stored(scale: Scale, world: World, table: Table, discount: F64) -> Bool {
  world.is_valid()
    and world.one == scale.one()
    and world.discount == scale.exact(discount)
    and world.actions.size == table.state_count()
    and every state, offered in world.actions {
      offered.size == table.choice_count(state) and every position, action in offered {
        stores(scale, table.choice(state, position), action)
      }
    }
}

// What a bound promises about one state, where the policy earns `earned` and any other `rival`.
// The best policy is one such rival, so the estimate is within the bound of its return too.
pub spec fn is_true(scale: Scale, bound: F64, estimate: F64, earned: Int, rival: Int) -> Bool {
  estimate.is_finite()
    and rival - earned <= scale.exact(bound)
    and size(scale.exact(estimate) - earned) <= scale.exact(bound)
    and rival - scale.exact(estimate) <= scale.exact(bound)
}

// A sweep of the table that turned `values` into `bests` and `picks`, and the exact world that it's
// judged by.
pub spec data Sweep {
  scale: Scale,
  world: World,
  table: Table,
  discount: Discount,
  tie_margin: F64,
  values: List<F64>,
  bests: List<F64>,
  picks: List<Size>,
  sacrifice: F64,
  extremes: Extremes,
}

pub spec fn Sweep.accuracy(self) -> Accuracy {
  bounds.accuracy_of(@extremes, @discount, @table.widest_choice, @sacrifice)
}

pub spec fn Sweep.is_bounded(self) -> Bool {
  @scale.is_ieee()
    and is_stored(@scale, @world, @table, @discount)
    and @table.is_swept(@discount, @tie_margin, @values, @bests, @picks)
    and @table.is_followed(@discount, @values, @bests, @picks, @sacrifice)
    and @sacrifice >= 0.0
    and identical(@extremes, bounds.extremes_of(@values, @bests))
    and @accuracy().bound.is_finite()
}

pub proof fn bound_is_true(
  sweep: Sweep,
  earned: [Int],
  rival_picks: [Size],
  rival: [Int],
  state: Int,
) {
  spec scale = sweep.scale
  spec world = sweep.world
  spec extremes = sweep.extremes

  require sweep.is_bounded(), 0 <= state < sweep.values.size
  require world.earns(sweep.picks, earned), world.earns(rival_picks, rival)

  spec accuracy = sweep.accuracy()
  spec estimate = if sweep.table.choice_count(state) == 0 {
    0.0
  } else {
    sweep.bests[state] + accuracy.correction
  }

  claim is_true(scale, accuracy.bound, estimate, earned[state], rival[state])

  width = sweep.table.widest_choice
  bound_rounding.nothing_overflowed(extremes, sweep.discount, width, sweep.sacrifice)
  floats.constants(scale)
  floats.order(scale, sweep.discount, 1.0)
  mul_nonnegative(width, scale.exact(extremes.largest_value))
  sweep_has_room(sweep)

  // Each step of either policy is where `macqueen` needs it to be.
  prove every s in 0..sweep.values.size {
    sweep.is_near(s, sweep.picks[s], -1)
      and sweep.is_near(s, sweep.picks[s], 1)
      and sweep.is_near(s, rival_picks[s], 1)
  } by {
    step_is_near(sweep, s, sweep.picks[s])
    step_is_near(sweep, s, rival_picks[s])
  }

  values = sweep.exact_values()
  bests = sweep.bests.map(best => scale.exact(best))
  (least, greatest, noise) = (sweep.change(-1), sweep.change(1), sweep.noise())
  exact_worlds.macqueen(
    world,
    sweep.picks,
    earned,
    values,
    bests,
    least,
    sweep.reach(-1),
    -1,
    state,
  )
  exact_worlds.macqueen(world, sweep.picks, earned, values, bests, greatest, noise, 1, state)
  exact_worlds.macqueen(world, rival_picks, rival, values, bests, greatest, noise, 1, state)

  // The bound is that interval's width, and the estimate is near its middle.
  ends_are_small(scale, extremes, sweep.values, sweep.bests)
  floats.order(scale, extremes.least_change, extremes.greatest_change)
  bound_rounding.bound_is_wide_enough(scale, extremes, sweep.discount, width, sweep.sacrifice)
  bound_rounding.estimate_is_central(
    scale,
    extremes,
    sweep.discount,
    width,
    sweep.sacrifice,
    sweep.bests[state],
  )
  bound = scale.exact(accuracy.bound)
  middle = scale.exact(sweep.bests[state] + accuracy.correction)
  within_interval(
    world,
    least,
    greatest,
    noise,
    sweep.cost(),
    bound,
    middle - bests[state],
    earned[state] - bests[state],
    rival[state] - bests[state],
  )
}

spec fn Sweep.exact_values(self) -> [Int] { @values.map(value => @scale.exact(value)) }

spec fn Sweep.noise(self) -> Int { @scale.exact(@accuracy().noise) }

spec fn Sweep.cost(self) -> Int {
  bound_rounding.cost_of(@scale, @accuracy().noise, @sacrifice)
}

// How far a pick's exact worth can be from the best return. A sacrifice only ever lowers it.
spec fn Sweep.reach(self, sign: Int) -> Int {
  if sign > 0 { @noise() } else { @noise() + @cost() }
}

spec fn Sweep.change(self, sign: Int) -> Int {
  @scale.exact(if sign > 0 { @extremes.greatest_change } else { @extremes.least_change })
}

// The noise is ample for values and returns of the size that the sweep has, and so is the cost for
// its sacrifice.
spec fn Sweep.has_room(self) -> Bool {
  largest = @scale.exact(@extremes.largest_value)
  are_values(@scale, @values, @exact_values(), largest)
    and pays_for(@scale, @cost(), @sacrifice)
    and is_ample(
      @scale,
      @noise(),
      @scale.exact(@extremes.largest_return),
      largest,
      @table.widest_choice,
    )
}

proof fn sweep_has_room(sweep: Sweep) {
  spec scale = sweep.scale
  spec extremes = sweep.extremes

  require sweep.is_bounded(), sweep.values.size > 0

  claim sweep.has_room()
  claim every s in 0..sweep.values.size {
    is_covered(scale, extremes, sweep.values[s], sweep.bests[s])
  }

  width = sweep.table.widest_choice
  bound_rounding.nothing_overflowed(extremes, sweep.discount, width, sweep.sacrifice)
  bound_rounding.noise_is_ample(scale, extremes, width)
  mul_nonnegative(width, scale.exact(extremes.largest_value))
  bound_rounding.sacrifice_is_paid_for(scale, sweep.accuracy().noise, sweep.sacrifice)
  prove every s in 0..sweep.values.size {
    is_covered(scale, extremes, sweep.values[s], sweep.bests[s])
  } by {
    covered(scale, extremes, sweep.values[s], sweep.bests[s])
  }
}

// On the side that `sign` gives, a choice's exact worth is within reach of the state's best
// return, and of its value plus the extreme change.
spec fn Sweep.is_near(self, state: Int, position: Int, sign: Int) -> Bool {
  require 0 <= state < @values.size, @bests.size == @values.size

  square = @world.one * @world.one
  step = @world.step(state, position, @exact_values())
  sign * (step - @scale.exact(@bests[state]) * square) <= @reach(sign) * square
    and sign * (step - (@scale.exact(@values[state]) + @change(sign)) * square)
      <= @reach(sign) * square
}

// The most that rounding adds to a state's change.
pub spec fn slack(scale: Scale, sweep: Extremes) -> Int {
  (scale.exact(sweep.largest_return) + scale.exact(sweep.largest_value)) / precision()
}

// What the extremes say of one state, in exact terms.
spec fn is_covered(scale: Scale, sweep: Extremes, value: F64, best: F64) -> Bool {
  change = scale.exact(best) - scale.exact(value)
  value.is_finite()
    and best.is_finite()
    and size(scale.exact(value)) <= scale.exact(sweep.largest_value)
    and size(scale.exact(best)) <= scale.exact(sweep.largest_return)
    and scale.exact(sweep.least_change) <= change + slack(scale, sweep)
    and change - slack(scale, sweep) <= scale.exact(sweep.greatest_change)
}

proof fn covered(scale: Scale, sweep: Extremes, value: F64, best: F64) {
  require scale.is_ieee(), sweep.are_finite()
  require sweep.least_change.is_finite(), sweep.greatest_change.is_finite()
  require sweep.least_change <= best - value <= sweep.greatest_change
  require value.abs() <= sweep.largest_value, best.abs() <= sweep.largest_return

  claim is_covered(scale, sweep, value, best)
  claim 1000 * size(scale.exact(best - value))
    <= 1001 * (scale.exact(sweep.largest_return) + scale.exact(sweep.largest_value))

  floats.order(scale, value, best)
  floats.order(scale, value.abs(), sweep.largest_value)
  floats.order(scale, best.abs(), sweep.largest_return)
  floats.difference(scale, best, value)
  floats.order(scale, sweep.least_change, best - value)
  floats.order(scale, best - value, sweep.greatest_change)
}

proof fn ends_are_small(scale: Scale, sweep: Extremes, values: [F64], bests: [F64]) {
  spec largest = scale.exact(sweep.largest_return) + scale.exact(sweep.largest_value)

  require scale.is_ieee(),
    sweep.are_finite(),
    sweep.cover(values, bests),
    sweep.are_reached(values, bests)
  require sweep.least_change.is_finite(), sweep.greatest_change.is_finite()

  claim 100 * size(scale.exact(sweep.least_change) + scale.exact(sweep.greatest_change))
    <= 201 * largest

  prove every s in 0..values.size {
    (bests[s] - values[s] != sweep.least_change
        or 1000 * size(scale.exact(sweep.least_change)) <= 1001 * largest)
      and (bests[s] - values[s] != sweep.greatest_change
        or 1000 * size(scale.exact(sweep.greatest_change)) <= 1001 * largest)
  } by {
    covered(scale, sweep, values[s], bests[s])
    floats.order(scale, sweep.least_change, bests[s] - values[s])
  }
}

// No choice's exact worth is much above the state's best return, and the pick's isn't much below.
proof fn step_is_near(sweep: Sweep, state: Int, position: Int) {
  spec scale = sweep.scale
  spec world = sweep.world

  require sweep.is_bounded(), sweep.has_room()
  require 0 <= state < sweep.values.size, 0 <= position < max(sweep.table.choice_count(state), 1)
  require is_covered(scale, sweep.extremes, sweep.values[state], sweep.bests[state])

  claim sweep.is_near(state, position, 1)
  claim position != sweep.picks[state] or sweep.is_near(state, position, -1)

  floats.constants(scale)
  square = world.one * world.one
  margin = sweep.noise() - slack(scale, sweep.extremes)
  if sweep.table.choice_count(state) == 0 {
    mul_nonnegative(sweep.table.widest_choice, scale.exact(sweep.extremes.largest_value))
    staying(scale, sweep.discount, sweep.values[state], margin)
  } else {
    choosing(sweep, state, position)
  }

  mul_nonnegative(sweep.cost(), square)
  step = world.step(state, position, sweep.exact_values())
  (value, best) = (scale.exact(sweep.values[state]), scale.exact(sweep.bests[state]))
  prove step <= (best + margin) * square
  prove position != sweep.picks[state] or step >= (best - margin - sweep.cost()) * square
  mul_monotonic(margin, sweep.noise(), square)

  // The slack that was held back covers the rounding in the state's change.
  mul_monotonic(best + margin, value + sweep.change(1) + sweep.noise(), square)
  mul_monotonic(value + sweep.change(-1) - sweep.noise(), best - margin, square)
}

// A terminal state's return has just one rounding.
proof fn staying(scale: Scale, discount: Discount, value: F64, margin: Int) {
  spec one = scale.one()
  spec best = scale.exact(discount * value)

  require scale.is_ieee(), (discount * value).is_finite()
  require size(scale.exact(value)) + scale.tiny() <= precision() * margin

  claim size(scale.exact(discount) * one * scale.exact(value) - best * one * one)
    <= margin * one * one

  floats.order(scale, discount, 1.0)
  floats.product(scale, discount, value)
  scaled(scale.exact(value), size(scale.exact(value)), scale.exact(discount), one)
  mul_monotonic(size(scale.exact(value)) + scale.tiny(), precision() * margin, one)
  scaled(scale.exact(discount) * scale.exact(value) - best * one, margin * one, one, one)
}

proof fn choosing(sweep: Sweep, state: Int, position: Int) {
  spec scale = sweep.scale
  spec world = sweep.world
  spec exact = sweep.exact_values()

  require sweep.is_bounded(), sweep.has_room()
  require 0 <= state < sweep.values.size, 0 <= position < sweep.table.choice_count(state)
  require is_covered(scale, sweep.extremes, sweep.values[state], sweep.bests[state])

  spec action = world.actions[state][position]
  spec square = world.one * world.one
  spec best = scale.exact(sweep.bests[state])
  spec margin = sweep.noise() - slack(scale, sweep.extremes)

  claim world.worth(action, exact) <= (best + margin) * square
  claim position != sweep.picks[state]
    or world.worth(action, exact) >= (best - margin - sweep.cost()) * square
  claim not identical(
    sweep.table.return_of(state, position, sweep.discount, sweep.values),
    sweep.bests[state],
  ) or world.worth(action, exact) >= (best - margin) * square

  choice_is_near(
    scale,
    world,
    sweep.table.choice(state, position),
    action,
    sweep.discount,
    sweep.values,
    exact,
    sweep.extremes,
    sweep.table.widest_choice,
    sweep.noise(),
    sweep.bests[state],
    sweep.sacrifice,
    sweep.cost(),
  )
}

// This counts the roundings that the comment on `rounding_allowance` lists. `kept` is the return of
// the state's pick, or at most `sacrifice` above it. Another choice may have a huge penalty, and
// even a return that overflows downward.
pub proof fn choice_is_near(
  scale: Scale,
  world: World,
  choice: Choice,
  action: Action,
  discount: F64,
  values: [F64],
  exact: [Int],
  extremes: Extremes,
  width: Int,
  noise: Int,
  kept: F64,
  sacrifice: F64,
  cost: Int,
) {
  spec largest = scale.exact(extremes.largest_value)
  spec largest_return = scale.exact(extremes.largest_return)
  spec computed = choice.computed_return(discount, values)
  spec square = world.one * world.one
  spec best = scale.exact(kept)
  spec margin = noise - slack(scale, extremes)

  require scale.is_ieee(), 0.0 <= discount <= 1.0, choice.targets.size <= width <= 1 << 48
  require world.one == scale.one(), world.discount == scale.exact(discount)
  require action.is_valid(world.one, values.size), stores(scale, choice, action)
  require are_values(scale, values, exact, largest)
  require is_ample(scale, noise, largest_return, largest, width)
  require kept.is_finite(), size(best) <= largest_return, not computed > kept
  require pays_for(scale, cost, sacrifice)

  claim world.worth(action, exact) <= (best + margin) * square
  claim not is_within(computed, kept, sacrifice)
    or world.worth(action, exact) >= (best - margin - cost) * square
  claim not identical(computed, kept) or world.worth(action, exact) >= (best - margin) * square

  floats.constants(scale)
  sweep_rounding.discounted_future(scale, choice, action, discount, values, exact, largest, width)
  future = discount * choice.future(values, choice.targets.size)
  floats.sum(scale, choice.reward, future)
  if computed.is_finite() { floats.order(scale, computed, kept) }
  mul_nonnegative(width, largest)
  mul_monotonic(width, 1 << 48, scale.tiny())
  mul_monotonic(width, 1 << 48, largest)
  mul_nonnegative(world.one, world.one)

  center = action.reward + scale.exact(future)
  drift = sweep_rounding.drift(scale, largest, width)

  // The margin covers the drift, the reward's own roundings, and what underflow took from it.
  prove precision() * (margin - drift)
    >= 7 * largest_return + 6 * largest + precision() / 2 * scale.tiny()
  mul_monotonic(center + drift, best + margin, square)
  if identical(computed, kept) { mul_monotonic(best - margin, center - drift, square) }
  if is_within(computed, kept, sacrifice) {
    shortfall_is_paid_for(scale, computed, kept, sacrifice, cost)
    mul_monotonic(best - margin - cost, center - drift, square)
  }
}

// The cost covers a pick's exact shortfall, and the roundings of a return that's that much larger.
proof fn shortfall_is_paid_for(scale: Scale, found: F64, best: F64, sacrifice: F64, cost: Int) {
  require scale.is_ieee(), best.is_finite()
  require is_within(found, best, sacrifice), pays_for(scale, cost, sacrifice)

  claim found.is_finite()
  claim (precision() + 8) * (scale.exact(best) - scale.exact(found)) <= precision() * cost

  if not identical(found, best) {
    floats.difference(scale, best, found)
    floats.order(scale, best - found, sacrifice)
  }
}

// Two returns in MacQueen's interval are within its width of each other, and of its middle. The
// last three are measured from the sweep's own return.
proof fn within_interval(
  world: World,
  least: Int,
  greatest: Int,
  noise: Int,
  cost: Int,
  bound: Int,
  middle: Int,
  earned: Int,
  rival: Int,
) {
  spec one = world.one
  spec discount = world.discount
  spec rest = one - discount

  require 0 <= discount < one, least <= greatest, noise >= 0, cost >= 0
  require discount * least - (noise + cost) * one
    <= earned * rest
    <= discount * greatest + noise * one
  require rival * rest <= discount * greatest + noise * one
  require bound * rest >= discount * (greatest - least) + (2 * noise + cost) * one
  require size(2 * middle * rest - discount * (least + greatest)) <= 2 * noise * one

  claim rival - earned <= bound and size(middle - earned) <= bound and rival - middle <= bound
}
