// A world as plain numbers, and the sweep over it.
//
// States are numbered from 0. A choice is one action of one state, and a transition is one state
// that a choice may lead to. Each kind is stored in order in flat lists, so a sweep goes through
// every list once, from start to end.
part table_terms

import math

// How far below the best return a choice's may be, and still tie with it.
pub type TieMargin = F64 where 0.0 <= it < F64.infinity()

// What a sweep found of how far choices are below their states' best returns.
pub data Shortfalls {
  picked: F64,  // The greatest shortfall of any pick.
  passed_over: PassedOver,
}

// The choices that are listed before a pick.
pub type PassedOver =
  | not_measured  // With a margin of 0, a sweep doesn't look at them again.
  | nothing       // There are none.
  | least(F64)    // The least of their shortfalls. It's infinite only if they all overflowed.

// A state's first choice that ties. No choice before it has a shortfall below `least_before`.
data Tie { position: Size, shortfall: F64, least_before: F64 }

pub data Transition { target: u32, probability: F64 }

// State s has the choices from choice_starts[s] up to choice_starts[s + 1], and a choice's
// transitions are found in the same way. A state with no choices is terminal.
pub type Table {
  choice_starts: List<Size> = [0],
  rewards: List<F64> = [],
  transition_starts: List<Size> = [0],
  targets: List<u32> = [],
  probabilities: List<F64> = [],
  pub readonly widest_choice: Size = 0,  // The most transitions that any choice has.
}
  claim are_starts(@choice_starts, @rewards.size)
  claim are_starts(@transition_starts, @targets.size)
  claim @transition_starts.size == @rewards.size + 1 and @probabilities.size == @targets.size

  // The noise in bounds.stet relies on no choice being wider than `widest_choice`.
  claim every choice in 0..@rewards.size {
    @transition_starts[choice + 1] - @transition_starts[choice] <= @widest_choice
  }

  // If it were wider than every choice, a large world would lose precision for nothing.
  claim @widest_choice <= @targets.size
  claim @widest_choice == 0 or any choice in 0..@rewards.size {
    @transition_starts[choice + 1] - @transition_starts[choice] == @widest_choice
  }

spec fn are_starts(starts: [Size], item_count: Int) -> Bool {
  starts.size > 0
    and (every start in starts { start <= item_count })
    and every i in 1..starts.size { starts[i - 1] <= starts[i] }
}

pub fn Table.new() -> Table { Table {} }

pub fn Table.state_count(self) -> Size { @choice_starts.size - 1 }

pub fn Table.transition_count(self) -> Size { @targets.size }

pub fn Table.choice_count(self, state: Size) -> Size {
  @choice_starts[state + 1] - @choice_starts[state]
}

// Adds a choice to the state that's being built. Transitions to the same state become one, and
// each probability is divided by `total`.
pub fn Table.add_choice(edit self, reward: F64, take transitions: List<Transition>, total: F64) {
  claim @has_added(old self, 1)

  transitions.sort_by(transition => transition.target)
  for run in transitions.chunks_by(transition => transition.target) {
    @targets.push(run[0].target)
    @probabilities.push(combined_probability(run) / total)
  }

  @end_choice(reward)
}

fn Table.end_choice(edit self, reward: F64) {
  @widest_choice = max(@widest_choice, @targets.size - @transition_starts[@rewards.size])
  @rewards.push(reward)
  @transition_starts.push(@targets.size)
}

fn combined_probability(run: [Transition]) -> F64 {
  if run is [only] { return only.probability }
  math.exact_sum(run.map(transition => transition.probability))
}

// Ends the state that's being built. It has the choices that were added since the last one ended.
pub fn Table.end_state(edit self) { @choice_starts.push(@rewards.size) }

// The same world, with only the choice at position picks[s] left in each state s that has any.
pub fn Table.restricted_to(self, picks: [Size]) -> Table {
  claim if @offers(picks) { result.is_restriction(self, picks) }

  var table = Table.new()
  for state in 0..@state_count() {
    invariant table.state_count() == state and table.open_choices() == 0
    invariant table.transition_starts[table.rewards.size] == table.targets.size
    invariant if @offers(picks) {
      every done in 0..state { table.keeps_only(self, done, picks[done]) }
    }

    if @choice_count(state) > 0 {
      table.copy_choice(self, @choice_starts[state] + picks[state])
    }

    table.end_state()
  }

  table
}

fn Table.copy_choice(edit self, from: Table, choice: Size) {
  require choice < from.rewards.size, @transition_starts[@rewards.size] == @targets.size

  claim @has_added(old self, 1) and @transition_starts[@rewards.size] == @targets.size
  claim identical(@choice_at(old @rewards.size), from.choice_at(choice))
  claim every earlier in 0..old @rewards.size {
    identical(@choice_at(earlier), (old self).choice_at(earlier))
  }

  start = from.transition_starts[choice]
  end = from.transition_starts[choice + 1]
  @targets.extend(from.targets[start..end])
  @probabilities.extend(from.probabilities[start..end])
  @end_choice(from.rewards[choice])
}

// Looks one step ahead from every state, supposing that the states are then worth `values`. Writes
// each state's best return to `returns`, and the position of the first choice that ties with it to
// `picks`.
pub fn Table.sweep(
  self,
  discount: F64,
  margin: TieMargin,
  values: [F64],
  edit returns: [F64],
  edit picks: [Size],
) -> Shortfalls {
  require values.size == @state_count(), returns.size == values.size, picks.size == values.size

  claim @is_swept(discount, margin, values, returns[..], picks)
  claim @is_followed(discount, values, returns[..], picks, result.picked)
  claim 0.0 <= result.picked <= margin
  claim result.picked == 0.0 or any state in 0..@state_count() {
    @falls_short_by(state, discount, values, returns[state], picks[state], result.picked)
  }

  claim if margin > 0.0 {
    @passes_over(discount, values, returns[..], picks, result.passed_over)
  } else {
    result.passed_over is :not_measured
  }

  // The margin changes no return, and a margin of 0 changes no pick.
  claim every state in 0..@state_count() {
    identical(returns[state], @best_choice(state, discount, values).0)
      and (margin > 0.0 or picks[state] == @best_choice(state, discount, values).1)
  }

  // These only become a PassedOver at the end, since keeping one in the loop is slower.
  var picked = 0.0, least = F64.infinity(), has_passed_over = false
  for state in 0..@state_count() {
    invariant 0.0 <= picked <= margin
    invariant every done in 0..state {
      @is_first_tie(done, discount, margin, values, returns[done], picks[done])
        and (@choice_count(done) == 0
          or is_within(@return_of(done, picks[done], discount, values), returns[done], picked))
    }

    // The greatest shortfall is one that some pick really has.
    invariant picked == 0.0 or any done in 0..state {
      @falls_short_by(done, discount, values, returns[done], picks[done], picked)
    }

    invariant margin == 0.0 or has_passed_over == any done in 0..state { picks[done] > 0 }
    invariant margin == 0.0 or every done in 0..state {
      @all_fall_short_by(done, discount, values, returns[done], picks[done], least)
    }

    invariant least == F64.infinity() or any done in 0..state {
      any position in 0..picks[done] {
        @falls_short_by(done, discount, values, returns[done], position, least)
      }
    }

    (best, winner) = @best_choice(state, discount, values)

    // The winner is already the first of those that are exactly equal.
    if margin == 0.0 {
      (returns[state], picks[state]) = (best, winner)
      continue
    }

    tie = @first_tie(state, discount, margin, values, best, winner)
    (returns[state], picks[state]) = (best, tie.position)
    if tie.shortfall > picked { picked = tie.shortfall }
    if tie.position > 0 {
      has_passed_over = true
      if tie.least_before < least { least = tie.least_before }
    }
  }

  if margin == 0.0 { return Shortfalls { picked, passed_over: :not_measured } }
  Shortfalls { picked, passed_over: if has_passed_over { :least(least) } else { :nothing } }
}

// The returns of a sweep in which each state s has to take the choice at position picks[s].
pub fn Table.follow(self, discount: F64, values: [F64], picks: [Size]) -> List<F64> {
  require values.size == @state_count(), picks.size == values.size

  claim result.size == values.size
  claim if @offers(picks) { @is_followed(discount, values, result, picks, 0.0) }

  List.filled_by(values.size, state => {
    if @choice_count(state) == 0 { return discount * values[state] }
    @choice_return(@choice_starts[state] + picks[state], discount, values)
  })
}

// Of choices that tie, the first wins.
inline fn Table.best_choice(self, state: Size, discount: F64, values: [F64]) -> (F64, Size) {
  require state < @state_count()

  claim if values.size == @state_count() { @is_best(state, discount, values, result.0) }
  claim if @choice_count(state) == 0 { result.1 == 0 }
  claim if @choice_count(state) > 0 {
    result.1 < @choice_count(state)
      and identical(result.0, @return_of(state, result.1, discount, values))
  }

  claim every position in 0..@choice_count(state) {
    not @return_of(state, position, discount, values) > result.0
  }

  claim every position in 0..result.1 { @return_of(state, position, discount, values) != result.0 }

  claim every position in 0..result.1 {
    not result.0 - @return_of(state, position, discount, values) <= 0.0
  } by {
    shortfall_is_positive(@return_of(state, position, discount, values), result.0)
  }

  first = @choice_starts[state]
  count = @choice_count(state)

  // A terminal state stays as it is, and pays nothing.
  if count == 0 { return (discount * values[state], 0) }

  var best = @choice_return(first, discount, values), pick = 0
  for position in 1..count {
    candidate = @choice_return(first + position, discount, values)
    if candidate > best { (best, pick) = (candidate, position) }
  }

  (best, pick)
}

// The first choice that's within `margin` of `best`, which is the return of the choice at `winner`.
inline fn Table.first_tie(
  self,
  state: Size,
  discount: F64,
  margin: TieMargin,
  values: [F64],
  best: F64,
  winner: Size,
) -> Tie {
  proved require state < @state_count(), @is_first_tie(state, discount, 0.0, values, best, winner)

  claim @is_first_tie(state, discount, margin, values, best, result.position)
  claim 0.0 <= result.shortfall <= margin
  claim if result.shortfall == 0.0 {
    result.position == winner
  } else {
    @falls_short_by(state, discount, values, best, result.position, result.shortfall)
  }

  claim not result.least_before.is_nan()
  claim @is_least_before(state, discount, values, best, result.position, result.least_before)

  var least_before = F64.infinity()
  for position in 0..winner {
    // Each choice so far has been passed over, and counted.
    invariant every earlier in 0..position {
      not best - @return_of(state, earlier, discount, values) <= margin
    }

    invariant @is_least_before(state, discount, values, best, position, least_before)

    // Nearby floats subtract exactly, where `best - margin` could round to a wider margin.
    shortfall = best - @choice_return(@choice_starts[state] + position, discount, values)
    prove identical(shortfall, best - @return_of(state, position, discount, values))
    if shortfall <= margin { return Tie { position, shortfall, least_before } }
    if shortfall < least_before { least_before = shortfall }
  }

  Tie { position: winner, shortfall: 0.0, least_before }
}

// `noise_of` in bounds.stet counts the operations here, so change the two together.
inline fn Table.choice_return(self, choice: Size, discount: F64, values: [F64]) -> F64 {
  require choice < @rewards.size

  claim identical(result, @choice_at(choice).computed_return(discount, values))

  var future = 0.0
  for at in @transition_starts[choice]..@transition_starts[choice + 1] {
    invariant identical(future, @choice_at(choice).future(values, at - @transition_starts[choice]))

    future += @probabilities[at] * values[@targets[at]]
  }

  @rewards[choice] + discount * future
}
