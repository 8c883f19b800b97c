// Puts the other proofs together: the bound that one sweep gives is true, rounding included.
part true_ties

import ../engine/bounds { Accuracy, Discount, Extremes }
import ../engine/table { Table }
import ./bound_rounding { is_ample, pays_for }
import ./choices { Candidate, change_noise }
import ./exact_worlds { World }
import ./floats { Scale, precision }
import ./integers { cancel, scaled, size }
import ./sweep_rounding { are_values, stores }

// The world has this discount, and the table stores its actions, up to rounding.
pub spec fn is_stored(scale: Scale, world: World, table: Table, discount: F64) -> Bool {
  world.is_valid()
    and world.one == scale.one()
    and world.discount == scale.exact(discount)
    and world.actions.size == table.state_count()
    and every state, offered in world.actions {
      offered.size == table.choice_count(state) and every position, action in offered {
        stores(scale, table.choice(state, position), action)
      }
    }
}

// What a bound promises about one state, where the policy earns `earned` and any other `rival`.
// The best policy is one such rival, so the estimate is within the bound of its return too.
pub spec fn is_true(scale: Scale, bound: F64, estimate: F64, earned: Int, rival: Int) -> Bool {
  estimate.is_finite()
    and rival - earned <= scale.exact(bound)
    and size(scale.exact(estimate) - earned) <= scale.exact(bound)
    and rival - scale.exact(estimate) <= scale.exact(bound)
}

// A sweep of the table that turned `values` into `returns` and `picks`, and the exact world that
// it's judged by.
pub spec data Sweep {
  scale: Scale,
  world: World,
  table: Table,
  discount: Discount,
  margin: F64,
  values: List<F64>,
  bests: List<F64>,
  picks: List<Size>,
  shortfall: F64,
  extremes: Extremes,
}

pub spec fn Sweep.accuracy(self) -> Accuracy {
  bounds.accuracy_of(@extremes, @discount, @table.widest_choice, @shortfall)
}

pub spec fn Sweep.is_bounded(self) -> Bool {
  @scale.is_ieee()
    and is_stored(@scale, @world, @table, @discount)
    and @table.is_swept(@discount, @margin, @values, @bests, @picks)
    and @table.is_followed(@discount, @values, @bests, @picks, @shortfall)
    and @shortfall >= 0.0
    and identical(@extremes, bounds.extremes_of(@values, @bests))
    and @accuracy().bound.is_finite()
}

pub proof fn bound_is_true(
  sweep: Sweep,
  earned: [Int],
  rival_picks: [Size],
  rival: [Int],
  state: Int,
) {
  spec scale = sweep.scale
  spec world = sweep.world
  spec extremes = sweep.extremes

  require sweep.is_bounded(), 0 <= state < sweep.values.size
  require world.earns(sweep.picks, earned), world.earns(rival_picks, rival)

  spec accuracy = sweep.accuracy()
  spec estimate = if sweep.table.choice_count(state) == 0 {
    0.0
  } else {
    sweep.bests[state] + accuracy.correction
  }

  claim is_true(scale, accuracy.bound, estimate, earned[state], rival[state])

  width = sweep.table.widest_choice
  bound_rounding.nothing_overflowed(extremes, sweep.discount, width, sweep.shortfall)
  floats.constants(scale)
  floats.order(scale, sweep.discount, 1.0)
  mul_nonnegative(width, scale.exact(extremes.largest_value))
  sweep_has_room(sweep)

  (least, greatest) = (sweep.change(-1), sweep.change(1))
  (noise, share) = (sweep.noise(), sweep.shortfall_share())

  // Each step of either policy is where `macqueen` needs it to be.
  prove every s in 0..sweep.values.size {
    sweep.is_near(s, sweep.picks[s], -1, noise + share)
      and sweep.is_near(s, sweep.picks[s], 1, noise)
      and sweep.is_near(s, rival_picks[s], 1, noise)
  } by {
    step_is_near(sweep, s, sweep.picks[s])
    step_is_near(sweep, s, rival_picks[s])
  }

  values = sweep.exact_values()
  bests = sweep_rounding.exact_values(scale, sweep.bests)
  exact_worlds.macqueen(world, sweep.picks, earned, values, bests, least, noise + share, -1, state)
  exact_worlds.macqueen(world, sweep.picks, earned, values, bests, greatest, noise, 1, state)
  exact_worlds.macqueen(world, rival_picks, rival, values, bests, greatest, noise, 1, state)

  // The bound is that interval's width, and the estimate is near its middle.
  ends_are_small(scale, extremes, sweep.values, sweep.bests)
  floats.order(scale, extremes.least_change, extremes.greatest_change)
  bound_rounding.bound_is_wide_enough(scale, extremes, sweep.discount, width, sweep.shortfall)
  bound_rounding.estimate_is_central(
    scale,
    extremes,
    sweep.discount,
    width,
    sweep.shortfall,
    sweep.bests[state],
  )
  bound = scale.exact(accuracy.bound)
  middle = scale.exact(sweep.bests[state] + accuracy.correction)
  within_interval(
    world,
    least,
    greatest,
    noise,
    share,
    bound,
    middle - bests[state],
    earned[state] - bests[state],
    rival[state] - bests[state],
  )
}

spec fn Sweep.exact_values(self) -> [Int] { sweep_rounding.exact_values(@scale, @values) }

spec fn Sweep.noise(self) -> Int { @scale.exact(@accuracy().noise) }

spec fn Sweep.shortfall_share(self) -> Int {
  bound_rounding.share_of(@scale, @accuracy().noise, @shortfall)
}

spec fn Sweep.change(self, sign: Int) -> Int {
  @scale.exact(if sign > 0 { @extremes.greatest_change } else { @extremes.least_change })
}

// The noise is ample for values and returns of the size that the sweep has, and so is the share for
// its shortfall.
spec fn Sweep.has_room(self) -> Bool {
  largest = @scale.exact(@extremes.largest_value)
  are_values(@scale, @values, @exact_values(), largest)
    and pays_for(@scale, @shortfall_share(), @shortfall)
    and is_ample(
      @scale,
      @noise(),
      @scale.exact(@extremes.largest_return),
      largest,
      @table.widest_choice,
    )
}

proof fn sweep_has_room(sweep: Sweep) {
  spec scale = sweep.scale
  spec extremes = sweep.extremes

  require sweep.is_bounded(), sweep.values.size > 0

  claim sweep.has_room()
  claim every s in 0..sweep.values.size {
    is_covered(scale, extremes, sweep.values[s], sweep.bests[s])
  }

  width = sweep.table.widest_choice
  bound_rounding.nothing_overflowed(extremes, sweep.discount, width, sweep.shortfall)
  bound_rounding.noise_is_ample(scale, extremes, width)
  mul_nonnegative(width, scale.exact(extremes.largest_value))
  bound_rounding.shortfall_is_paid_for(scale, sweep.accuracy().noise, sweep.shortfall)
  prove every s in 0..sweep.values.size {
    is_covered(scale, extremes, sweep.values[s], sweep.bests[s])
  } by {
    covered(scale, extremes, sweep.values[s], sweep.bests[s])
  }
}

// On the side that `sign` gives, a choice's exact worth is within `reach` of the state's best
// return, and of its value plus the extreme change.
spec fn Sweep.is_near(self, state: Int, position: Int, sign: Int, reach: Int) -> Bool {
  require 0 <= state < @values.size, @bests.size == @values.size

  square = @world.one * @world.one
  step = @world.step(state, position, @exact_values())
  sign * (step - @scale.exact(@bests[state]) * square) <= reach * square
    and sign * (step - (@scale.exact(@values[state]) + @change(sign)) * square) <= reach * square
}

// What the extremes say of one state, in exact terms.
spec fn is_covered(scale: Scale, extremes: Extremes, value: F64, best: F64) -> Bool {
  change = scale.exact(best) - scale.exact(value)
  value.is_finite()
    and best.is_finite()
    and size(scale.exact(value)) <= scale.exact(extremes.largest_value)
    and size(scale.exact(best)) <= scale.exact(extremes.largest_return)
    and scale.exact(extremes.least_change) <= change + change_noise(scale, extremes)
    and change - change_noise(scale, extremes) <= scale.exact(extremes.greatest_change)
}

proof fn covered(scale: Scale, extremes: Extremes, value: F64, best: F64) {
  require scale.is_ieee(), extremes.are_finite()
  require extremes.least_change.is_finite(), extremes.greatest_change.is_finite()
  require extremes.least_change <= best - value <= extremes.greatest_change
  require value.abs() <= extremes.largest_value, best.abs() <= extremes.largest_return

  claim is_covered(scale, extremes, value, best)
  claim 1000 * size(scale.exact(best - value))
    <= 1001 * (scale.exact(extremes.largest_return) + scale.exact(extremes.largest_value))

  floats.order(scale, value, best)
  floats.order(scale, value.abs(), extremes.largest_value)
  floats.order(scale, best.abs(), extremes.largest_return)
  floats.difference(scale, best, value)
  floats.order(scale, extremes.least_change, best - value)
  floats.order(scale, best - value, extremes.greatest_change)
}

proof fn ends_are_small(scale: Scale, extremes: Extremes, values: [F64], bests: [F64]) {
  spec largest = scale.exact(extremes.largest_return) + scale.exact(extremes.largest_value)

  require scale.is_ieee(),
    extremes.are_finite(),
    extremes.cover(values, bests),
    extremes.are_reached(values, bests)
  require extremes.least_change.is_finite(), extremes.greatest_change.is_finite()

  claim 100 * size(scale.exact(extremes.least_change) + scale.exact(extremes.greatest_change))
    <= 201 * largest

  prove every s in 0..values.size {
    (bests[s] - values[s] != extremes.least_change
        or 1000 * size(scale.exact(extremes.least_change)) <= 1001 * largest)
      and (bests[s] - values[s] != extremes.greatest_change
        or 1000 * size(scale.exact(extremes.greatest_change)) <= 1001 * largest)
  } by {
    covered(scale, extremes, values[s], bests[s])
    floats.order(scale, extremes.least_change, bests[s] - values[s])
  }
}

// The position of a choice whose computed return is the state's best.
spec fn Sweep.winner(self, state: Int) -> Int {
  if not 0 <= state < min(@table.state_count(), @bests.size) { return 0 }
  range_list(0, @table.choice_count(state)).find_where(position => {
    identical(@bests[state], @table.return_of(state, position, @discount, @values))
  }) else 0
}

spec fn Sweep.candidate(self, state: Int, position: Int) -> Candidate {
  require @is_bounded(), 0 <= state < @values.size, 0 <= position < @table.choice_count(state)

  Candidate {
    scale: @scale,
    world: @world,
    choice: @table.choice(state, position),
    action: @world.actions[state][position],
    discount: @discount,
    values: @values,
    extremes: @extremes,
    width: @table.widest_choice,
    noise: @noise(),
    best: @bests[state],
  }
}

proof fn candidate_is_valid(sweep: Sweep, state: Int, position: Int) {
  require sweep.is_bounded(), sweep.has_room()
  require 0 <= state < sweep.values.size, 0 <= position < sweep.table.choice_count(state)
  require is_covered(sweep.scale, sweep.extremes, sweep.values[state], sweep.bests[state])

  spec candidate = sweep.candidate(state, position)

  claim candidate.is_valid()
  claim candidate.worth() == sweep.world.step(state, position, sweep.exact_values())

  prove candidate.action.is_valid(sweep.world.one, sweep.values.size)
  prove stores(sweep.scale, candidate.choice, candidate.action)
  prove candidate.choice.targets.size <= candidate.width <= 1 << 48
  prove not candidate.computed() > candidate.best
}

// No choice's exact worth is much above the state's best return. The winner's isn't much below it,
// and the pick's is only lower by the shortfall's share.
proof fn step_is_near(sweep: Sweep, state: Int, position: Int) {
  spec scale = sweep.scale
  spec world = sweep.world
  spec noise = sweep.noise()

  require sweep.is_bounded(), sweep.has_room()
  require 0 <= state < sweep.values.size, 0 <= position < max(sweep.table.choice_count(state), 1)
  require is_covered(scale, sweep.extremes, sweep.values[state], sweep.bests[state])

  claim sweep.is_near(state, position, 1, noise)
  claim position != sweep.winner(state) or sweep.is_near(state, position, -1, noise)
  claim position != sweep.picks[state]
    or sweep.is_near(state, position, -1, noise + sweep.shortfall_share())

  floats.constants(scale)
  square = world.one * world.one
  step = world.step(state, position, sweep.exact_values())
  (value, best) = (scale.exact(sweep.values[state]), scale.exact(sweep.bests[state]))
  return_noise = noise - change_noise(scale, sweep.extremes)
  if sweep.table.choice_count(state) == 0 {
    mul_nonnegative(sweep.table.widest_choice, scale.exact(sweep.extremes.largest_value))
    staying(scale, sweep.discount, sweep.values[state], return_noise)
  } else {
    candidate = sweep.candidate(state, position)
    candidate_is_valid(sweep, state, position)
    choices.choice_is_near(candidate, sweep.shortfall, sweep.shortfall_share())

    // These put that lemma's claims in the terms that are used here.
    prove candidate.return_noise() == return_noise
    prove candidate.worth() <= (best + return_noise) * square
    prove position != sweep.winner(state) or identical(candidate.computed(), candidate.best)
  }

  mul_nonnegative(sweep.shortfall_share(), square)
  prove step <= (best + return_noise) * square
  prove position != sweep.winner(state) or step >= (best - return_noise) * square
  prove position != sweep.picks[state]
    or step >= (best - return_noise - sweep.shortfall_share()) * square
  mul_monotonic(return_noise, noise, square)

  // The rest of the noise covers the rounding in the state's change.
  mul_monotonic(best + return_noise, value + sweep.change(1) + noise, square)
  mul_monotonic(value + sweep.change(-1) - noise, best - return_noise, square)
}

// A terminal state's return has just one rounding.
proof fn staying(scale: Scale, discount: Discount, value: F64, return_noise: Int) {
  spec one = scale.one()
  spec best = scale.exact(discount * value)

  require scale.is_ieee(), (discount * value).is_finite()
  require size(scale.exact(value)) + scale.tiny() <= precision() * return_noise

  claim size(scale.exact(discount) * one * scale.exact(value) - best * one * one)
    <= return_noise * one * one

  floats.order(scale, discount, 1.0)
  floats.product(scale, discount, value)
  scaled(scale.exact(value), size(scale.exact(value)), scale.exact(discount), one)
  mul_monotonic(size(scale.exact(value)) + scale.tiny(), precision() * return_noise, one)
  scaled(scale.exact(discount) * scale.exact(value) - best * one, return_noise * one, one, one)
}

// Two returns in MacQueen's interval are within its width of each other, and of its middle. The
// last three are measured from the sweep's own return.
proof fn within_interval(
  world: World,
  least: Int,
  greatest: Int,
  noise: Int,
  share: Int,
  bound: Int,
  middle: Int,
  earned: Int,
  rival: Int,
) {
  spec one = world.one
  spec discount = world.discount
  spec rest = one - discount

  require 0 <= discount < one, least <= greatest, noise >= 0, share >= 0
  require discount * least - (noise + share) * one
    <= earned * rest
    <= discount * greatest + noise * one
  require rival * rest <= discount * greatest + noise * one
  require bound * rest >= discount * (greatest - least) + (2 * noise + share) * one
  require size(2 * middle * rest - discount * (least + greatest)) <= 2 * noise * one

  claim rival - earned <= bound and size(middle - earned) <= bound and rival - middle <= bound
}
