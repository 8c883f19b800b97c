// Works a season out backward from its end, with one sweep for each step.
//
// In exact arithmetic that would give the true returns, so all that's lost is rounding. A sweep
// adds at most `noise` to the error in its values, and passes on `discount` of the error that it's
// given. The policy may earn that much less than a value, and the best policy that much more, so
//
//     own bound = discount * the last stage's own bound + 2 * noise
//
// is the most by which it can fall short. The season's bound is the greatest of those.
//
// With a tie margin, the values are still the best returns. A pick's may be up to the sweep's
// shortfall lower, so the allowance takes the place of the noise.
//
// proofs/season_bound.stet proves this, and follows the float operations one by one.
import ./bounds
import ./table { Table, TieMargin }

pub type SeasonDiscount = F64 where 0.0 <= it <= 1.0

// A season with some number of steps left.
pub data Stage {
  values: List<F64>,
  picks: List<Size>,  // This is empty with no steps left.
  own_bound: F64,     // The bound for this stage alone.
  bound: F64,         // The bound for this stage, and all of those with fewer steps left.
  shortfall: ProofOnly<F64> = proof_only(0.0),
}

// The stage with no steps left. Its values are given, so they have no error.
pub fn Stage.closing(take values: List<F64>) -> Stage {
  Stage { values, picks: [], own_bound: 0.0, bound: 0.0 }
}

// The stage with one more step left, in which each state takes the first choice that ties with its
// best.
pub fn Stage.planned_back(
  self,
  table: Table,
  discount: SeasonDiscount,
  margin: TieMargin,
) -> Stage {
  require @values.size == table.state_count()

  claim result.is_back_from(self, table, discount)
  claim table.is_swept(discount, margin, @values, result.values, result.picks)
  claim result.shortfall <= margin

  var values = List.filled(@values.size, 0.0), picks = List<Size>.filled(@values.size, 0)
  shortfalls = table.sweep(discount, margin, @values, edit values, edit picks)
  @earlier_stage(values, picks, shortfalls.picked, table, discount)
}

// The stage with one more step left, in which each state takes the choice that it's given.
pub fn Stage.followed_back(
  self,
  table: Table,
  discount: SeasonDiscount,
  take picks: List<Size>,
) -> Stage {
  require @values.size == table.state_count(), picks.size == @values.size

  claim result.picks == picks and result.shortfall == 0.0
  claim if table.offers(picks) { result.is_back_from(self, table, discount) }

  values = table.follow(discount, @values, picks)
  @earlier_stage(values, picks, 0.0, table, discount)
}

// The stage with one more step left, from the values and picks that a sweep of this one gave.
fn Stage.earlier_stage(
  self,
  take values: List<F64>,
  take picks: List<Size>,
  shortfall: F64,
  table: Table,
  discount: SeasonDiscount,
) -> Stage {
  noise = bounds.noise_of(bounds.extremes_of(@values, values), table.widest_choice)
  own_bound = own_bound_after(@own_bound, discount, bounds.allowance_of(noise, shortfall))
  Stage {
    values,
    picks,
    own_bound,
    bound: max(@bound, own_bound),
    shortfall: proof_only(shortfall),
  }
}

// A stage's own bound, from that of the stage with one step fewer left. The last factor makes up
// for the roundings here. An overflow can leave a NaN, which is no bound.
pub fn own_bound_after(last_bound: F64, discount: SeasonDiscount, allowance: F64) -> F64 {
  claim result.is_finite() or result == F64.infinity()
  claim if result.is_finite() { last_bound.is_finite() and allowance.is_finite() }

  wider = (discount * last_bound + 2.0 * allowance) * (1.0 + 4.0 * F64.epsilon())
  if wider.is_finite() { wider } else { F64.infinity() }
}

// This has one more step left than `last`, in which each state takes its pick.
pub spec fn Stage.is_back_from(self, last: Stage, table: Table, discount: SeasonDiscount) -> Bool {
  table.is_followed(discount, last.values, @values, @picks, @shortfall)
    and @shortfall >= 0.0
    and identical(@own_bound, own_bound_after(last.own_bound, discount, @allowance(last, table)))
    and identical(@bound, max(last.bound, @own_bound))
}

pub spec fn Stage.noise(self, last: Stage, table: Table) -> F64 {
  require @values.size == last.values.size

  bounds.noise_of(bounds.extremes_of(last.values, @values), table.widest_choice)
}

pub spec fn Stage.allowance(self, last: Stage, table: Table) -> F64 {
  require @values.size == last.values.size

  bounds.allowance_of(@noise(last, table), @shortfall)
}

// There's a finite value for each state, and a terminal state's is 0.
pub spec fn can_close(values: [F64], table: Table) -> Bool {
  values.size == table.state_count() and every state, value in values {
    value.is_finite() and (table.choice_count(state) > 0 or value == 0.0)
  }
}

// These are the stages of one season, from no steps left up, whatever their picks are.
pub spec fn are_linked(stages: [Stage], table: Table, discount: SeasonDiscount) -> Bool {
  stages.size > 0
    and can_close(stages[0].values, table)
    and identical(stages[0], Stage.closing(stages[0].values))
    and (every stage in stages { stage.values.size == table.state_count() })
    and every left in 1..stages.size {
      stages[left].is_back_from(stages[left - 1], table, discount)
    }
}

// Each stage's picks also tie with the best, and depend on nothing but the stage below it.
pub spec fn are_planned(
  stages: [Stage],
  table: Table,
  discount: SeasonDiscount,
  margin: TieMargin,
) -> Bool {
  are_linked(stages, table, discount) and every left in 1..stages.size {
    identical(stages[left], stages[left - 1].planned_back(table, discount, margin))
      and table.is_swept(
        discount,
        margin,
        stages[left - 1].values,
        stages[left].values,
        stages[left].picks,
      )
  }
}

// Two plans with the same closing values agree for as long as they both last.
pub proof fn plans_agree(
  a: [Stage],
  b: [Stage],
  table: Table,
  discount: SeasonDiscount,
  margin: TieMargin,
  left: Int,
) {
  require are_planned(a, table, discount, margin), are_planned(b, table, discount, margin)
  require identical(a[0].values, b[0].values), 0 <= left < min(a.size, b.size)
  decreases left

  claim identical(a[left], b[left])

  if left > 0 { plans_agree(a, b, table, discount, margin, left - 1) }
}

// This holds even after an overflow.
pub proof fn terminal_is_zero(
  stages: [Stage],
  table: Table,
  discount: SeasonDiscount,
  left: Int,
  state: Size,
) {
  require are_linked(stages, table, discount), 0 <= left < stages.size
  require state < table.state_count(), table.choice_count(state) == 0
  decreases left

  claim stages[left].values[state] == 0.0

  if left > 0 {
    terminal_is_zero(stages, table, discount, left - 1, state)

    // A step only discounts what a terminal state was worth.
    prove identical(stages[left].values[state], discount * stages[left - 1].values[state])
  }
}
