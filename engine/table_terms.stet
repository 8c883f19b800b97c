// The terms that claims use to describe a Table. None of this is compiled.
part of table

// One choice, as the claims see it.
pub spec data Choice { reward: F64, targets: List<u32>, probabilities: List<F64> }
  where targets.size == probabilities.size

// The weighted sum of the values of the first `count` targets, as floats work it out.
pub spec fn Choice.future(self, values: [F64], count: Int) -> F64 {
  if count <= 0 or count > @targets.size { return 0.0 }
  value = values.get(@targets[count - 1]) else 0.0
  @future(values, count - 1) + @probabilities[count - 1] * value
}

pub spec fn Choice.computed_return(self, discount: F64, values: [F64]) -> F64 {
  @reward + discount * @future(values, @targets.size)
}

pub spec fn Table.choice(self, state: Int, position: Int) -> Choice {
  require 0 <= state < @state_count(), 0 <= position < @choice_count(state)

  claim result.targets.size <= @widest_choice

  @choice_at(@choice_starts[state] + position)
}

spec fn Table.choice_at(self, choice: Int) -> Choice {
  require 0 <= choice < @rewards.size

  start = @transition_starts[choice]
  end = @transition_starts[choice + 1]
  Choice {
    reward: @rewards[choice],
    targets: @targets[start..end],
    probabilities: @probabilities[start..end],
  }
}

// The number of choices that the state that's being built has so far.
pub spec fn Table.open_choices(self) -> Int {
  @rewards.size - @choice_starts[@choice_starts.size - 1]
}

// That state has gained `count` choices, and the finished states have the ones that they had.
pub spec fn Table.has_added(self, earlier: Table, count: Int) -> Bool {
  @choice_starts == earlier.choice_starts and @rewards.size == earlier.rewards.size + count
}

// There's a pick for each state, which is one of its choices, or 0 if it has none.
pub spec fn Table.offers(self, picks: [Size]) -> Bool {
  picks.size == @state_count()
    and every state, pick in picks { pick < max(@choice_count(state), 1) }
}

pub spec fn Table.is_restriction(self, whole: Table, picks: [Size]) -> Bool {
  whole.offers(picks)
    and @state_count() == picks.size
    and every state, pick in picks { @keeps_only(whole, state, pick) }
}

spec fn Table.keeps_only(self, whole: Table, state: Int, pick: Int) -> Bool {
  require 0 <= state < min(@state_count(), whole.state_count())

  if whole.choice_count(state) == 0 { return @choice_count(state) == 0 }
  @choice_count(state) == 1
    and 0 <= pick < whole.choice_count(state)
    and identical(@choice(state, 0), whole.choice(state, pick))
}

pub spec fn Table.return_of(self, state: Int, position: Int, discount: F64, values: [F64]) -> F64 {
  require 0 <= state < @state_count(), 0 <= position < @choice_count(state)

  @choice(state, position).computed_return(discount, values)
}

// `best` is the return of one of the state's choices, and no other's is higher.
pub spec fn Table.is_best(self, state: Int, discount: F64, values: [F64], best: F64) -> Bool {
  require 0 <= state < @state_count(), values.size == @state_count()

  count = @choice_count(state)
  if count == 0 { return identical(best, discount * values[state]) }
  (any position in 0..count {
    identical(best, @return_of(state, position, discount, values))
  }) and every position in 0..count { not @return_of(state, position, discount, values) > best }
}

// A return is the best one, or is at most `distance` below it.
pub spec fn is_within(found: F64, best: F64, distance: F64) -> Bool {
  claim if result { not found > best }

  identical(found, best) or 0.0 < best - found <= distance
}

// Floats that differ never subtract to 0, however close they are.
proof fn shortfall_is_positive(found: F64, best: F64) {
  claim found > best or found == best or not best - found <= 0.0
}

// The choice at `pick` is within the margin of `best`, and none before it is.
pub spec fn Table.is_first_tie(
  self,
  state: Int,
  discount: F64,
  margin: F64,
  values: [F64],
  best: F64,
  pick: Int,
) -> Bool {
  require 0 <= state < @state_count()

  if @choice_count(state) == 0 { return pick == 0 }
  0 <= pick < @choice_count(state)
    and is_within(@return_of(state, pick, discount, values), best, margin)
    and every position in 0..pick {
      @return_of(state, position, discount, values) != best
        and not best - @return_of(state, position, discount, values) <= margin
    }
}

// The choice at `pick` is exactly this far below `best`.
pub spec fn Table.falls_short_by(
  self,
  state: Int,
  discount: F64,
  values: [F64],
  best: F64,
  pick: Int,
  shortfall: F64,
) -> Bool {
  require 0 <= state < @state_count()

  0 <= pick < @choice_count(state)
    and identical(best - @return_of(state, pick, discount, values), shortfall)
}

// None of the choices before `pick` is less than `least` below `best`.
spec fn Table.all_fall_short_by(
  self,
  state: Int,
  discount: F64,
  values: [F64],
  best: F64,
  pick: Int,
  least: F64,
) -> Bool {
  require 0 <= state < @state_count()

  pick <= @choice_count(state) and every position in 0..pick {
    not best - @return_of(state, position, discount, values) < least
  }
}

// If `least` is also finite, one of those choices is exactly that far below.
spec fn Table.is_least_before(
  self,
  state: Int,
  discount: F64,
  values: [F64],
  best: F64,
  pick: Int,
  least: F64,
) -> Bool {
  require 0 <= state < @state_count()

  @all_fall_short_by(state, discount, values, best, pick, least)
    and (least == F64.infinity() or any position in 0..pick {
      @falls_short_by(state, discount, values, best, position, least)
    })
}

// `passed_over` was measured, and is true of the choices before all of these picks.
pub spec fn Table.passes_over(
  self,
  discount: F64,
  values: [F64],
  bests: [F64],
  picks: [Size],
  passed_over: PassedOver,
) -> Bool {
  @state_count() == bests.size == picks.size and match passed_over {
    :not_measured => false
    :nothing => every pick in picks { pick == 0 }
    :least(least) => (any pick in picks { pick > 0 })
      and (every state, pick in picks {
        @all_fall_short_by(state, discount, values, bests[state], pick, least)
      })
      and (least == F64.infinity() or any state, pick in picks {
        any position in 0..pick {
          @falls_short_by(state, discount, values, bests[state], position, least)
        }
      })
  }
}

pub spec fn Table.is_swept(
  self,
  discount: F64,
  margin: F64,
  values: [F64],
  bests: [F64],
  picks: [Size],
) -> Bool {
  @state_count() == values.size == bests.size == picks.size and every state in 0..@state_count() {
    @is_best(state, discount, values, bests[state])
      and @is_first_tie(state, discount, margin, values, bests[state], picks[state])
  }
}

// Each result is the return of the state's pick, or at most `shortfall` above it. The pick needn't
// be its best choice.
pub spec fn Table.is_followed(
  self,
  discount: F64,
  values: [F64],
  results: [F64],
  picks: [Size],
  shortfall: F64,
) -> Bool {
  @offers(picks) and values.size == results.size == picks.size and every state, pick in picks {
    if @choice_count(state) == 0 {
      identical(results[state], discount * values[state])
    } else {
      is_within(@return_of(state, pick, discount, values), results[state], shortfall)
    }
  }
}
