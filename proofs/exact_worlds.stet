// Worlds in exact arithmetic, and MacQueen's bounds on their returns. Nothing here has floats.
//
// Every number is a whole count of 1 / `one`. That loses nothing, since a world of fractions has
// returns that are fractions, and `one` can be a common denominator of them all. A product of two
// numbers counts in 1 / one^2, so the other side of its equation is multiplied by `one` to match.
import ./integers { cancel }

pub spec data Action { reward: Int, targets: List<u32>, chances: List<Int> }

// The actions of state s are actions[s]. A state with none is terminal.
pub spec data World { one: Int, discount: Int, actions: List<List<Action>> }

// The sum of the first `count` chances.
pub spec fn Action.mass(self, count: Int) -> Int {
  if count <= 0 { 0 } else { @mass(count - 1) + (@chances.get(count - 1) else 0) }
}

// The sum of the first `count` chances, each times the value of its target.
pub spec fn Action.future(self, values: [Int], count: Int) -> Int {
  if count <= 0 { return 0 }
  target = @targets.get(count - 1) else 0
  @future(values, count - 1) + (@chances.get(count - 1) else 0) * (values.get(target) else 0)
}

pub spec fn Action.is_valid(self, one: Int, state_count: Int) -> Bool {
  @targets.size == @chances.size
    and (every target in @targets { target < state_count })
    and (every chance in @chances { chance >= 0 })
    and @mass(@chances.size) == one
}

pub spec fn World.is_valid(self) -> Bool {
  0 <= @discount <= @one and every offered in @actions {
    every action in offered { action.is_valid(@one, @actions.size) }
  }
}

// The action's reward, plus the discounted value of where it leads. This counts in 1 / one^3.
pub spec fn World.worth(self, action: Action, values: [Int]) -> Int {
  action.reward * @one * @one + @discount * action.future(values, action.chances.size)
}

// Taking the action at picks[s] in each state s has the expected returns `values`. These are
// Bellman's equations for that policy, which have just one solution.
pub spec fn World.earns(self, picks: [Size], values: [Int]) -> Bool {
  picks.size == @actions.size
    and values.size == @actions.size
    and every state, offered in @actions {
      if offered.is_empty() {
        picks[state] == 0 and values[state] == 0
      } else {
        picks[state] < offered.size
          and values[state] * @one * @one == @worth(offered[picks[state]], values)
      }
    }
}

// `values` are the best possible returns: the policy `picks` earns them, and no action improves on
// them.
pub spec fn World.earns_most(self, picks: [Size], values: [Int]) -> Bool {
  @earns(picks, values) and every state, offered in @actions {
    every action in offered { @worth(action, values) <= values[state] * @one * @one }
  }
}

// An action's true return is over half of `margin` below its state's, where `best` has the best
// possible returns.
pub spec fn World.is_no_tie(self, state: Int, position: Int, best: [Int], margin: Int) -> Bool {
  square = @one * @one
  2 * ((best.get(state) else 0) * square - @step(state, position, best)) > margin * square
}

// Taking the action at picks[s] in each state s, and then earning `later`, has the expected returns
// `values`.
pub spec fn World.earns_before(self, picks: [Size], later: [Int], values: [Int]) -> Bool {
  @actions.size == picks.size == later.size == values.size and every state, offered in @actions {
    if offered.is_empty() {
      values[state] == 0
    } else {
      picks[state] < offered.size
        and values[state] * @one * @one == @worth(offered[picks[state]], later)
    }
  }
}

// The same world, with only the action at picks[s] left in each state s that has any.
pub spec fn World.restricted_to(self, picks: [Size]) -> World {
  claim result.one == @one and result.discount == @discount and result.actions.size == @actions.size
  claim every state in 0..@actions.size { result.actions[state] == @only(state, picks) }

  World { ..self, actions: range_list(0, @actions.size).map(state => @only(state, picks)) }
}

pub spec fn World.only(self, state: Int, picks: [Size]) -> List<Action> {
  offered = @actions.get(state) else []
  action = offered.get(picks.get(state) else 0) else return []
  [action]
}

// The worth of a state's pick. Like a sweep, this takes a terminal state to stay as it is.
pub spec fn World.step(self, state: Int, pick: Int, values: [Int]) -> Int {
  offered = @actions.get(state) else []
  action = offered.get(pick) else return @discount * @one * (values.get(state) else 0)
  @worth(action, values)
}

// MacQueen's bound on any policy, from any `values`. With a `sign` of 1 it's the upper bound: if no
// step of the policy is over `reach` above `results`, or over `change + reach` above `values`, then
// it earns at most results + (discount * change + reach) / (1 - discount). With -1 it's the lower.
pub proof fn macqueen(
  world: World,
  picks: [Size],
  earned: [Int],
  values: [Int],
  results: [Int],
  change: Int,
  reach: Int,
  sign: Int,
  state: Int,
) {
  spec one = world.one

  require world.is_valid(), world.earns(picks, earned), sign == 1 or sign == -1
  require world.discount < one
  require values.size == earned.size, results.size == earned.size, 0 <= state < earned.size
  require every s in 0..earned.size {
    sign * (world.step(s, picks[s], values) - results[s] * one * one) <= reach * one * one
      and sign * (world.step(s, picks[s], values) - (values[s] + change) * one * one)
        <= reach * one * one
  }

  claim sign * (earned[state] - results[state]) * (one - world.discount)
    <= sign * world.discount * change + reach * one

  // Where the policy is furthest ahead of `values`, one step explains all but `discount` of that.
  top = furthest(earned, values, sign, earned.size)
  lead = sign * (earned[top] - values[top])
  one_step(world, picks, earned, values, sign, lead, top)

  // So that lead is at most (change + reach) / (1 - discount).
  cancel(lead * one, (sign * change + reach) * one + world.discount * lead, one)
  prove lead * (one - world.discount) <= (sign * change + reach) * one

  // Any other state gains at most the reach, and `discount` of that lead.
  one_step(world, picks, earned, values, sign, lead, state)
  gain = sign * (earned[state] - results[state])
  cancel(gain * one, reach * one + world.discount * lead, one)
}

// Say that a step from `values` changes each state by at most `greatest + noise` under the best
// policy, and by at least `least - noise` under `winners`. Then an action's shortfall from the
// winner overstates its true one by at most discount * (greatest - least + 2 noise) / (1 -
// discount).
pub proof fn shortfall_is_near(
  world: World,
  best_picks: [Size],
  best: [Int],
  winners: [Int],
  values: [Int],
  least: Int,
  greatest: Int,
  noise: Int,
  state: Int,
  position: Int,
) {
  spec one = world.one
  spec square = one * one

  require world.is_valid(), world.discount < one, world.earns_most(best_picks, best)
  require values.size == best.size, winners.size == best.size
  require 0 <= state < best.size, 0 <= position < world.actions[state].size
  require every s in 0..best.size {
    0 <= winners[s] < max(world.actions[s].size, 1)
      and world.step(s, best_picks[s], values) <= (values[s] + greatest + noise) * square
      and world.step(s, winners[s], values) >= (values[s] + least - noise) * square
  }

  spec shortfall = world.step(state, winners[state], values) - world.step(state, position, values)
  spec true_shortfall = best[state] * square - world.step(state, position, best)

  claim (shortfall - true_shortfall) * (one - world.discount)
    <= world.discount * (greatest - least + 2 * noise) * square

  // As in `macqueen`, the best returns are at most (greatest + noise) / (1 - discount) ahead.
  top = furthest(best, values, 1, best.size)
  lead = best[top] - values[top]
  one_step(world, best_picks, best, values, 1, lead, top)
  cancel(lead * one, (greatest + noise) * one + world.discount * lead, one)

  // No winner improves on them, so they're at most (noise - least) / (1 - discount) behind.
  bottom = furthest(best, values, -1, best.size)
  lag = values[bottom] - best[bottom]
  best_lags(world, best_picks, best, values, lag, bottom, winners[bottom])
  cancel(lag * one, (noise - least) * one + world.discount * lag, one)

  // The winner's worth can fall by `discount` of the one, and the action's rise by that of the
  // other.
  best_lags(world, best_picks, best, values, lag, state, winners[state])
  worth_lead(world, world.actions[state][position], best, values, 1, lead)

  // Together, the lead and the lag are at most (greatest - least + 2 noise) / (1 - discount).
  rest = one - world.discount
  mul_monotonic(shortfall - true_shortfall, world.discount * (lead + lag) * one, rest)
  mul_monotonic((lead + lag) * rest, (greatest - least + 2 * noise) * one, world.discount * one)
}

// If the best returns lag `values` by at most `lag`, they lag any step from them by `discount` of
// it.
proof fn best_lags(
  world: World,
  best_picks: [Size],
  best: [Int],
  values: [Int],
  lag: Int,
  state: Int,
  position: Int,
) {
  require world.is_valid(), world.earns_most(best_picks, best)
  require values.size == best.size, 0 <= state < best.size
  require 0 <= position < max(world.actions[state].size, 1)
  require every s in 0..best.size { values[s] - best[s] <= lag }

  claim world.step(state, position, values) - best[state] * world.one * world.one
    <= world.discount * lag * world.one

  if not world.actions[state].is_empty() {
    worth_lead(world, world.actions[state][position], best, values, -1, lag)
  }
}

// Of the first `count` states, one where sign * (a - b) is greatest.
spec fn furthest(a: [Int], b: [Int], sign: Int, count: Int) -> Int {
  require 1 <= count <= a.size, a.size == b.size

  claim 0 <= result < count
  claim every s in 0..count { sign * (a[s] - b[s]) <= sign * (a[result] - b[result]) }

  if count == 1 { return 0 }
  top = furthest(a, b, sign, count - 1)
  last = count - 1
  if sign * (a[last] - b[last]) > sign * (a[top] - b[top]) { last } else { top }
}

// If the returns lead `values` by at most `lead`, they lead a step from them by `discount` of it.
proof fn one_step(
  world: World,
  picks: [Size],
  earned: [Int],
  values: [Int],
  sign: Int,
  lead: Int,
  state: Int,
) {
  spec one = world.one

  require world.is_valid(), world.earns(picks, earned), sign == 1 or sign == -1
  require values.size == earned.size, 0 <= state < earned.size
  require every s in 0..earned.size { sign * (earned[s] - values[s]) <= lead }

  claim sign * (earned[state] * one * one - world.step(state, picks[state], values))
    <= world.discount * lead * one

  if not world.actions[state].is_empty() {
    worth_lead(world, world.actions[state][picks[state]], earned, values, sign, lead)
  }
}

// If `a` leads `b` by at most `lead`, an action's worth leads by at most `discount` of that.
pub proof fn worth_lead(world: World, action: Action, a: [Int], b: [Int], sign: Int, lead: Int) {
  require action.is_valid(world.one, a.size), a.size == b.size, world.discount >= 0
  require every s in 0..a.size { sign * (a[s] - b[s]) <= lead }

  claim sign * (world.worth(action, a) - world.worth(action, b))
    <= world.discount * lead * world.one

  count = action.chances.size
  future_lead(action, world.one, a, b, sign, lead, count)
}

proof fn future_lead(
  action: Action,
  one: Int,
  a: [Int],
  b: [Int],
  sign: Int,
  lead: Int,
  count: Int,
) {
  require action.is_valid(one, a.size), a.size == b.size, 0 <= count <= action.chances.size
  require every s in 0..a.size { sign * (a[s] - b[s]) <= lead }
  decreases count

  claim sign * (action.future(a, count) - action.future(b, count)) <= lead * action.mass(count)

  if count > 0 { future_lead(action, one, a, b, sign, lead, count - 1) }
}

// The definitions agree with the world that tests/reference.tests solves by hand, here in halves.
// If no returns met them, everything above would be true of nothing.
pub proof fn example() {
  spec stay = Action { reward: 2, targets: [0], chances: [2] }
  spec cross = Action { reward: 0, targets: [1], chances: [2] }
  spec gamble = Action { reward: 28, targets: [0, 2], chances: [1, 1] }
  spec world = World { one: 2, discount: 1, actions: [[stay, cross], [gamble], []] }

  claim world.is_valid()
  claim world.earns([0, 0, 0], [4, 29, 0]) and world.earns([1, 0, 0], [16, 32, 0])
  claim not world.earns([1, 0, 0], [16, 33, 0])
  claim world.earns_most([1, 0, 0], [16, 32, 0]) and not world.earns_most([0, 0, 0], [4, 29, 0])
  claim world.is_no_tie(0, 0, [16, 32, 0], 11) and not world.is_no_tie(0, 0, [16, 32, 0], 12)
  claim world.earns_before([0, 0, 0], [8, 0, 0], [6, 30, 0])
  claim not world.earns_before([1, 0, 0], [8, 0, 0], [6, 30, 0])
}
