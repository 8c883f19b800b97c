// A season's bound is true, rounding included. By induction on the steps left, no policy
// earns more than a certain lead above a value, and the season's own earns at most another below
// it. Together, those two leads are within the stage's own bound.
import ../engine/bounds
import ../engine/stages { SeasonDiscount, Stage }
import ../engine/table { Table, TieMargin, is_within }
import ./bound_rounding { is_ample, pays_for }
import ./choices { Candidate }
import ./exact_worlds { World }
import ./float_products
import ./floats { Scale, precision }
import ./integers { cancel, size }
import ./sweep_rounding { are_values, exact_values }
import ./true_bound

// With these closing values, a policy that takes picks[n] with n steps left then earns expected[n].
pub spec fn earns(
  scale: Scale,
  world: World,
  closing: [F64],
  picks: [List<Size>],
  expected: [List<Int>],
) -> Bool {
  expected.size == picks.size > 0
    and expected[0] == exact_values(scale, closing)
    and every left in 1..picks.size {
      world.earns_before(picks[left], expected[left - 1], expected[left])
    }
}

pub spec fn picks_of(season: [Stage]) -> [List<Size>] { season.map(stage => stage.picks) }

// The stages of a season, and the exact world that they're judged by.
pub spec data Run {
  scale: Scale,
  world: World,
  table: Table,
  discount: SeasonDiscount,
  stages: List<Stage>,
}

pub spec fn Run.is_valid(self) -> Bool {
  @scale.is_ieee()
    and true_bound.is_stored(@scale, @world, @table, @discount)
    and stages.are_linked(@stages, @table, @discount)
}

// With this many steps left, each value is its state's best return.
spec fn Run.is_best(self, left: Int) -> Bool {
  require @is_valid(), 0 < left < @stages.size

  every state, value in @stages[left].values {
    @table.is_best(state, @discount, @stages[left - 1].values, value)
  }
}

pub proof fn plan_is_true(
  run: Run,
  margin: TieMargin,
  earned: [List<Int>],
  rival_picks: [List<Size>],
  rival: [List<Int>],
  left: Int,
  state: Int,
) {
  require run.is_valid(), stages.are_planned(run.stages, run.table, run.discount, margin)

  spec bound = run.stages[run.stages.size - 1].bound

  require bound != F64.infinity()
  require earns(run.scale, run.world, run.stages[0].values, picks_of(run.stages), earned)
  require earns(run.scale, run.world, run.stages[0].values, rival_picks, rival)
  require 0 <= left < min(run.stages.size, rival.size), 0 <= state < run.table.state_count()

  spec value = run.stages[left].values[state]

  claim true_bound.is_true(run.scale, bound, value, earned[left][state], rival[left][state])

  value_is_true(run, earned, left, state)
  bound_covers(run, left, run.stages.size - 1)
  leads_fit(run, left)
  stays_near(run, picks_of(run.stages), earned, -1, left)
  stays_near(run, rival_picks, rival, 1, left)
}

// Whatever the stages' picks are, their values are within the bound of what they earn.
pub proof fn value_is_true(run: Run, earned: [List<Int>], left: Int, state: Int) {
  require run.is_valid()

  spec bound = run.stages[run.stages.size - 1].bound

  require bound != F64.infinity()
  require earns(run.scale, run.world, run.stages[0].values, picks_of(run.stages), earned)
  require 0 <= left < run.stages.size, 0 <= state < run.table.state_count()

  spec value = run.stages[left].values[state]

  claim value.is_finite() and bound.is_finite()
  claim size(run.scale.exact(value) - earned[left][state]) <= run.scale.exact(bound)

  bound_covers(run, left, run.stages.size - 1)
  leads_fit(run, left)
  stays_near(run, picks_of(run.stages), earned, 1, left)
  stays_near(run, picks_of(run.stages), earned, -1, left)
}

// A stage's bound is at least the own bound of each stage up to it.
proof fn bound_covers(run: Run, left: Int, top: Int) {
  require run.is_valid(), 0 <= left <= top < run.stages.size
  require run.stages[top].bound != F64.infinity()
  decreases top

  claim run.stages[top].bound.is_finite() and run.stages[left].own_bound.is_finite()
  claim run.scale.exact(run.stages[left].own_bound) <= run.scale.exact(run.stages[top].bound)

  if top > 0 {
    bound_covers(run, min(left, top - 1), top - 1)
    floats.order(run.scale, run.stages[top - 1].bound, run.stages[top].bound)
    floats.order(run.scale, run.stages[top].own_bound, run.stages[top].bound)
  }
}

spec fn Run.noise(self, left: Int) -> F64 {
  require @is_valid(), 0 < left < @stages.size

  @stages[left].noise(@stages[left - 1], @table)
}

spec fn Run.shortfall_share(self, left: Int) -> Int {
  require @is_valid(), 0 < left < @stages.size

  bound_rounding.share_of(@scale, @noise(left), @stages[left].shortfall)
}

// What one sweep adds to the lead on the side that `sign` gives. A shortfall only lowers returns.
spec fn Run.reach(self, left: Int, sign: Int) -> Int {
  require @is_valid(), 0 < left < @stages.size

  @scale.exact(@noise(left)) + if sign > 0 { 0 } else { @shortfall_share(left) }
}

// How far a return can be above its value, if `sign` is 1, or below it, if it's -1.
spec fn Run.lead(self, left: Int, sign: Int) -> Int {
  require @is_valid(), 0 <= left < @stages.size
  decreases left

  if left == 0 {
    0
  } else {
    discounted(@world, @lead(left - 1, sign)) + @reach(left, sign)
  }
}

// Rounding down loses nothing, since returns and values are whole.
spec fn discounted(world: World, lead: Int) -> Int {
  opaque

  claim if world.one > 0 and world.discount >= 0 and lead >= 0 {
    0 <= result and result * world.one <= world.discount * lead < (result + 1) * world.one
  }

  world.discount * lead / max(world.one, 1)
}

proof fn leads_fit(run: Run, left: Int) {
  require run.is_valid(), 0 <= left < run.stages.size, run.stages[left].own_bound.is_finite()
  decreases left

  claim run.lead(left, 1) >= 0 and run.lead(left, -1) >= 0
  claim run.lead(left, 1) + run.lead(left, -1) <= run.scale.exact(run.stages[left].own_bound)

  floats.constants(run.scale)
  if left > 0 {
    (stage, last) = (run.stages[left], run.stages[left - 1])
    allowance = stage.allowance(last, run.table)
    has_room(run, left)
    leads_fit(run, left - 1)
    own_bound_is_wide_enough(run.scale, last.own_bound, run.discount, allowance)
    leads_add_up(
      run.world,
      run.lead(left - 1, 1),
      run.lead(left - 1, -1),
      run.scale.exact(allowance),
      run.scale.exact(last.own_bound),
      run.scale.exact(stage.own_bound),
    )
  }
}

proof fn leads_add_up(
  world: World,
  above: Int,
  below: Int,
  allowance: Int,
  last_bound: Int,
  own_bound: Int,
) {
  require world.one > 0, world.discount >= 0, above >= 0, below >= 0, above + below <= last_bound
  require world.discount * last_bound + 2 * allowance * world.one <= own_bound * world.one

  claim discounted(world, above) + discounted(world, below) + 2 * allowance <= own_bound
}

// On the side that `sign` gives, no return is over `lead` from its value.
spec fn is_near(scale: Scale, stage: Stage, expected: [Int], sign: Int, lead: Int) -> Bool {
  expected.size == stage.values.size and every state, value in stage.values {
    value.is_finite() and sign * (expected[state] - scale.exact(value)) <= lead
  }
}

// The stages' own picks stay near on both sides. If their values are the best, no others get far
// above.
proof fn stays_near(run: Run, picks: [List<Size>], expected: [List<Int>], sign: Int, left: Int) {
  require run.is_valid(), earns(run.scale, run.world, run.stages[0].values, picks, expected)
  require 0 <= left < min(run.stages.size, picks.size), run.stages[left].own_bound.is_finite()
  require sign == 1 or sign == -1
  require picks == picks_of(run.stages)
    or (sign == 1 and every n in 1..run.stages.size { run.is_best(n) })
  decreases left

  claim is_near(run.scale, run.stages[left], expected[left], sign, run.lead(left, sign))

  if left > 0 {
    stage = run.stages[left]
    has_room(run, left)
    stays_near(run, picks, expected, sign, left - 1)
    prove every state, value in stage.values {
      sign * (expected[left][state] - run.scale.exact(value)) <= run.lead(left, sign)
    } by {
      state_stays_near(run, picks[left], expected[left - 1], expected[left], sign, left, state)
    }
  }
}

proof fn state_stays_near(
  run: Run,
  picks: [Size],
  later: [Int],
  expected: [Int],
  sign: Int,
  left: Int,
  state: Int,
) {
  require run.is_valid(), 0 < left < run.stages.size, 0 <= state < run.table.state_count()

  spec scale = run.scale
  spec stage = run.stages[left]
  spec last = run.stages[left - 1]

  require run.world.earns_before(picks, later, expected), sign == 1 or sign == -1
  require stage.own_bound.is_finite(), is_near(scale, last, later, sign, run.lead(left - 1, sign))
  require picks == stage.picks or (sign == 1 and run.is_best(left))

  claim sign * (expected[state] - scale.exact(stage.values[state])) <= run.lead(left, sign)

  floats.constants(scale)
  has_room(run, left)
  noise = stage.noise(last, run.table)
  leads_fit(run, left)
  leads_fit(run, left - 1)
  if run.table.choice_count(state) == 0 {
    stages.terminal_is_zero(run.stages, run.table, run.discount, left, state)
    floats.order(scale, stage.values[state], 0.0)
  } else {
    action = run.world.actions[state][picks[state]]
    exact = exact_values(scale, last.values)
    found = run.table.return_of(state, picks[state], run.discount, last.values)
    if picks == stage.picks {
      prove is_within(found, stage.values[state], stage.shortfall)
    } else {
      prove run.table.is_best(state, run.discount, last.values, stage.values[state])
    }

    prove not found > stage.values[state]
    candidate = Candidate {
      scale,
      world: run.world,
      choice: run.table.choice(state, picks[state]),
      action,
      discount: run.discount,
      values: last.values,
      extremes: bounds.extremes_of(last.values, stage.values),
      width: run.table.widest_choice,
      noise: scale.exact(noise),
      best: stage.values[state],
    }

    choices.choice_is_near(candidate, stage.shortfall, run.shortfall_share(left))
    lead = run.lead(left - 1, sign)
    exact_worlds.worth_lead(run.world, action, later, exact, sign, lead)
    own = run.reach(left, sign) - choices.change_noise(scale, candidate.extremes)
    value = scale.exact(stage.values[state])
    prove identical(run.noise(left), noise)

    // Taking one side at a time keeps this proof quick.
    if sign > 0 {
      prove run.world.worth(action, exact) <= (value + own) * run.world.one * run.world.one
    } else {
      prove run.world.worth(action, exact) >= (value - own) * run.world.one * run.world.one
    }

    prove sign * run.world.worth(action, exact)
      <= (sign * value + own) * run.world.one * run.world.one

    errors_add_up(
      run.world,
      sign * expected[state],
      sign * run.world.worth(action, exact),
      sign * value,
      own,
      lead,
    )
  }
}

// A return's error is what's passed on to it, and the sweep's own.
proof fn errors_add_up(world: World, expected: Int, worth: Int, value: Int, own: Int, lead: Int) {
  spec one = world.one

  require one > 0, world.discount >= 0, lead >= 0
  require expected * one * one - worth <= world.discount * lead * one
  require worth <= (value + own) * one * one

  claim expected - value <= discounted(world, lead) + own
}

// A finite bound means that nothing overflowed, and that the noise is ample for the sweep.
proof fn has_room(run: Run, left: Int) {
  require run.is_valid(), 0 < left < run.stages.size, run.stages[left].own_bound.is_finite()

  spec scale = run.scale
  spec stage = run.stages[left]
  spec last = run.stages[left - 1]
  spec noise = stage.noise(last, run.table)
  spec extremes = bounds.extremes_of(last.values, stage.values)
  spec largest_value = scale.exact(extremes.largest_value)
  spec largest_return = scale.exact(extremes.largest_return)

  claim last.own_bound.is_finite()
    and noise.is_finite()
    and 10 * scale.exact(noise) >= 9 * scale.tiny()
  claim is_ample(scale, scale.exact(noise), largest_return, largest_value, run.table.widest_choice)
  claim are_values(scale, last.values, exact_values(scale, last.values), largest_value)
  claim are_values(scale, stage.values, exact_values(scale, stage.values), largest_return)
  claim pays_for(scale, run.shortfall_share(left), stage.shortfall)

  bound_rounding.noise_is_ample(scale, extremes, run.table.widest_choice)
  bound_rounding.shortfall_is_paid_for(scale, noise, stage.shortfall)

  // The extremes hold in exact terms too, on both sides of the sweep.
  none_is_larger(scale, last.values, extremes.largest_value)
  none_is_larger(scale, stage.values, extremes.largest_return)
}

proof fn none_is_larger(scale: Scale, values: [F64], largest: F64) {
  require scale.is_ieee(), largest.is_finite(), 0 <= 4 * scale.exact(largest) <= scale.limit()
  require every value in values { value.abs() <= largest }

  claim are_values(scale, values, exact_values(scale, values), scale.exact(largest))

  prove every value in values { size(scale.exact(value)) <= scale.exact(largest) } by {
    floats.order(scale, value, largest)
    floats.order(scale, value.abs(), largest)
  }
}

// The new bound is at least discount * last_bound + 2 * allowance, despite its own roundings.
proof fn own_bound_is_wide_enough(
  scale: Scale,
  last_bound: F64,
  discount: SeasonDiscount,
  allowance: F64,
) {
  spec wider = stages.own_bound_after(last_bound, discount, allowance)
  spec one = scale.one()
  spec exact = scale.exact(discount) * scale.exact(last_bound) + 2 * scale.exact(allowance) * one

  require scale.is_ieee(), wider.is_finite()
  require scale.exact(last_bound) >= 0, 10 * scale.exact(allowance) >= 9 * scale.tiny()

  claim scale.exact(wider) * one >= exact and scale.exact(wider) >= 0

  floats.constants(scale)
  floats.order(scale, 0.0, discount)
  total = discount * last_bound + 2.0 * allowance
  prove identical(wider, total * (1.0 + 4.0 * F64.epsilon()))
  prove total.is_finite() and (discount * last_bound).is_finite() and (2.0 * allowance).is_finite()

  // In each line below, the number of roundings so far is what's taken from `precision()`.
  mul_nonnegative(scale.exact(discount), scale.exact(last_bound))
  mul_monotonic(9 * scale.tiny(), 10 * scale.exact(allowance), one)
  mul_nonnegative(scale.tiny(), one)
  floats.product(scale, discount, last_bound)
  floats.product(scale, 2.0, allowance)
  prove scale.exact(2.0) * scale.exact(allowance) == 2 * one * scale.exact(allowance)
  parts = scale.exact(discount * last_bound) + scale.exact(2.0 * allowance)
  prove precision() * parts * one >= (precision() - 2) * exact

  floats.sum(scale, discount * last_bound, 2.0 * allowance)
  cancel(3 * scale.tiny(), 2 * parts, one)
  mul_monotonic((precision() - 1) * parts, precision() * scale.exact(total), one)

  // That's three roundings for the last factor to make up for.
  prove precision() * scale.exact(total) * one >= (precision() - 3) * exact
  float_products.padded(scale, total, 1.0 + 4.0 * F64.epsilon(), 8)
  mul_monotonic((precision() + 6) * scale.exact(total), precision() * scale.exact(wider), one)
}
