// How a choice's worth in the exact world compares with the best return that a sweep found for its
// state. Endless plans and seasons both rest on this.
import ../engine/bounds { Extremes }
import ../engine/table { Choice, is_within }
import ./bound_rounding { is_ample, pays_for }
import ./exact_worlds { Action, World }
import ./floats { Scale, precision }
import ./integers { size }
import ./sweep_rounding { are_values, exact_values, stores }

// One choice in a sweep from `values`, and the exact action that it stores.
pub spec data Candidate {
  scale: Scale,
  world: World,
  choice: Choice,
  action: Action,
  discount: F64,
  values: List<F64>,
  extremes: Extremes,
  width: Int,
  noise: Int,
  best: F64,  // The return that the sweep kept for the choice's state.
}

pub spec fn Candidate.computed(self) -> F64 { @choice.computed_return(@discount, @values) }

pub spec fn Candidate.worth(self) -> Int { @world.worth(@action, exact_values(@scale, @values)) }

// The choice stores its action, the noise is ample for the sweep, and `best` is no less than the
// choice's return. That may have a huge penalty, and even overflow downward.
pub spec fn Candidate.is_valid(self) -> Bool {
  largest_value = @scale.exact(@extremes.largest_value)
  largest_return = @scale.exact(@extremes.largest_return)
  @scale.is_ieee()
    and 0.0 <= @discount <= 1.0
    and @choice.targets.size <= @width <= 1 << 48
    and @world.one == @scale.one()
    and @world.discount == @scale.exact(@discount)
    and @action.is_valid(@world.one, @values.size)
    and stores(@scale, @choice, @action)
    and are_values(@scale, @values, exact_values(@scale, @values), largest_value)
    and is_ample(@scale, @noise, largest_return, largest_value, @width)
    and @best.is_finite()
    and size(@scale.exact(@best)) <= largest_return
    and not @computed() > @best
}

// The part of the noise that covers the rounding in a state's change. The rest is for its return.
pub spec fn change_noise(scale: Scale, extremes: Extremes) -> Int {
  (scale.exact(extremes.largest_return) + scale.exact(extremes.largest_value)) / precision()
}

pub spec fn Candidate.return_noise(self) -> Int { @noise - change_noise(@scale, @extremes) }

// What the sweep adds to the choice's reward.
spec fn Candidate.future(self) -> F64 { @discount * @choice.future(@values, @choice.targets.size) }

spec fn Candidate.center(self) -> Int { @action.reward + @scale.exact(@future()) }

spec fn Candidate.drift(self) -> Int {
  sweep_rounding.drift(@scale, @scale.exact(@extremes.largest_value), @width)
}

// This counts the roundings that the comment on `noise_of` lists.
proof fn worth_is_centered(candidate: Candidate) {
  spec scale = candidate.scale
  spec largest_value = scale.exact(candidate.extremes.largest_value)
  spec largest_return = scale.exact(candidate.extremes.largest_return)
  spec square = candidate.world.one * candidate.world.one
  spec future = candidate.future()

  require candidate.is_valid()

  claim future.is_finite() and scale.adds(candidate.choice.reward, future)
  claim 10 * size(scale.exact(future)) <= 11 * largest_value + 10 * scale.tiny()
  claim size(candidate.worth() - candidate.center() * square) <= candidate.drift() * square

  // The noise covers the drift, the reward's own roundings, and what underflow took from it.
  claim precision() * (candidate.return_noise() - candidate.drift())
    >= 7 * largest_return + 6 * largest_value + precision() / 2 * scale.tiny()

  floats.constants(scale)
  sweep_rounding.discounted_future(
    scale,
    candidate.choice,
    candidate.action,
    candidate.discount,
    candidate.values,
    exact_values(scale, candidate.values),
    largest_value,
    candidate.width,
  )
  floats.sum(scale, candidate.choice.reward, future)
  mul_monotonic(candidate.width, 1 << 48, scale.tiny())
}

// No choice is worth much more than the best return. One whose return is that, or at most
// `shortfall` below it, isn't worth much less.
pub proof fn choice_is_near(candidate: Candidate, shortfall: F64, share: Int) {
  spec scale = candidate.scale
  spec computed = candidate.computed()
  spec square = candidate.world.one * candidate.world.one
  spec best = scale.exact(candidate.best)
  spec return_noise = candidate.return_noise()

  require candidate.is_valid(), pays_for(scale, share, shortfall)

  claim candidate.worth() <= (best + return_noise) * square
  claim not is_within(computed, candidate.best, shortfall)
    or candidate.worth() >= (best - return_noise - share) * square
  claim not identical(computed, candidate.best)
    or candidate.worth() >= (best - return_noise) * square

  floats.constants(scale)
  worth_is_centered(candidate)
  if computed.is_finite() { floats.order(scale, computed, candidate.best) }
  mul_nonnegative(candidate.world.one, candidate.world.one)

  (center, drift) = (candidate.center(), candidate.drift())
  mul_monotonic(center + drift, best + return_noise, square)
  if identical(computed, candidate.best) {
    mul_monotonic(best - return_noise, center - drift, square)
  }

  if is_within(computed, candidate.best, shortfall) {
    exact_shortfall_is_paid_for(scale, computed, candidate.best, shortfall, share)
    mul_monotonic(best - return_noise - share, center - drift, square)
  }
}

// The share covers a pick's exact shortfall, and the roundings of a return that's that much larger.
proof fn exact_shortfall_is_paid_for(
  scale: Scale,
  found: F64,
  best: F64,
  shortfall: F64,
  share: Int,
) {
  require scale.is_ieee(), best.is_finite()
  require is_within(found, best, shortfall), pays_for(scale, share, shortfall)

  claim found.is_finite()
  claim (precision() + 8) * (scale.exact(best) - scale.exact(found)) <= precision() * share

  if not identical(found, best) {
    floats.difference(scale, best, found)
    floats.order(scale, best - found, shortfall)
  }
}

// A choice that can't be a tie is worth less than the best return by half the margin and the doubt,
// less the noise. Its own return may be far larger in size than the best.
pub proof fn choice_is_far(candidate: Candidate, least_shortfall: F64, doubt: F64, margin: F64) {
  spec scale = candidate.scale
  spec computed = candidate.computed()
  spec square = candidate.world.one * candidate.world.one
  spec clearance = scale.exact(margin) + 2 * scale.exact(doubt)
  spec ceiling = 2 * (scale.exact(candidate.best) + candidate.noise) - clearance

  require candidate.is_valid(), not candidate.best - computed < least_shortfall
  require bounds.rules_out_a_tie(least_shortfall, doubt, margin)
  require margin > 0.0, doubt.is_finite(), scale.exact(doubt) >= scale.tiny()

  claim 2 * candidate.worth() < ceiling * square

  floats.constants(scale)
  worth_is_centered(candidate)
  bound_rounding.shortfall_is_clear(scale, computed, candidate.best, least_shortfall, doubt, margin)

  // A return that overflowed is below the best by more than half of any clearance.
  prove computed.is_finite()
    or scale.exact(candidate.choice.reward) + scale.exact(candidate.future()) <= -scale.limit()

  highest = candidate.center() + candidate.drift()

  // Taking that case apart keeps this proof quick.
  prove 2 * highest < ceiling by { cases computed.is_finite() }
  mul_monotonic(2 * highest + 1, ceiling, square)
}
