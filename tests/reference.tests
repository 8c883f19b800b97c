// The true returns of a small world. This shares no code or method with the package: it solves each
// policy's linear equations in exact fractions, and finds the best by policy iteration.
import planning { Model, Outcome }
import ./fractions { Fraction, exactly }
import ./worlds { surely }

// The outcomes of action a in state s are outcomes[s][a].
pub data World { outcomes: List<List<List<Outcome<Int>>>>, discount: F64 }

pub fn World.model(self) -> Model<Int, Int> {
  @model_of(List.filled_by(@outcomes.size, state => state))
}

pub fn World.model_of(self, states: [Int]) -> Model<Int, Int> {
  Model<Int, Int>.new(states, state => @actions(state), (state, action) => @outcomes[state][action])
}

pub fn World.explored(self, starts: [Int], max_states: Size) -> Model<Int, Int> {
  Model<Int, Int>.explore(
    starts,
    state => @actions(state),
    (state, action) => @outcomes[state][action],
    max_states,
  )
}

pub fn World.actions(self, state: Int) -> List<Int> {
  List.filled_by(@outcomes[state].size, action => action)
}

// An action's expected return, if the states that it leads to are worth `values`.
pub fn World.worth(self, state: Int, action: Int, values: [Fraction]) -> Fraction {
  var sum = exactly(0.0), total = exactly(0.0)
  for outcome in @outcomes[state][action] {
    gain = exactly(outcome.reward).plus(exactly(@discount).times(values[outcome.next]))
    sum = sum.plus(exactly(outcome.probability).times(gain))
    total = total.plus(exactly(outcome.probability))
  }

  sum.over(total)
}

// An action's return is a sum of a coefficient times each state's value, and then a constant.
fn World.terms(self, state: Int, action: Int?) -> List<Fraction> {
  var terms = List.filled(@outcomes.size + 1, exactly(0.0)), total = exactly(0.0)
  listed = @outcomes[state][action else return terms]
  for outcome in listed { total = total.plus(exactly(outcome.probability)) }
  for outcome in listed {
    chance = exactly(outcome.probability).over(total)
    terms[outcome.next] = terms[outcome.next].plus(chance.times(exactly(@discount)))
    terms[@outcomes.size] = terms[@outcomes.size].plus(chance.times(exactly(outcome.reward)))
  }

  terms
}

// The expected return from each state. Each equation in turn is solved for its own state, and put
// into the others.
pub fn World.returns(self, policy: [Int?]) -> List<Fraction> {
  count = @outcomes.size
  var rows = List.filled_by(count, state => @terms(state, policy[state]))
  for state in 0..count {
    leaving = exactly(1.0).minus(rows[state][state])
    rows[state][state] = exactly(0.0)
    solved = rows[state].map(term => term.over(leaving))
    rows[state] = solved
    for edit row in rows {
      weight = replace(edit row[state], exactly(0.0))
      for at, edit term in row { term = term.plus(weight.times(solved[at])) }
    }
  }

  rows.map(row => row[count])
}

pub fn World.best_returns(self) -> List<Fraction> {
  var policy = List<Int?>()
  for actions in @outcomes {
    policy.push(if actions.is_empty() { none } else { 0 })
  }

  loop {
    returns = @returns(policy)
    var has_improved = false
    for state, actions in @outcomes {
      for action in 0..actions.size {
        if @worth(state, action, returns).is_above(returns[state]) {
          policy[state] = action
          has_improved = true
        }
      }
    }

    if not has_improved { return returns }
  }
}

// How far each action that's listed before the policy's is below its state's best.
pub fn World.shortfalls(self, policy: Map<Int, Int>) -> List<Fraction> {
  best = @best_returns()
  var shortfalls = List<Fraction>()
  for state, pick in policy {
    for earlier in 0..pick {
      shortfalls.push(best[state].minus(@worth(state, earlier, best)))
    }
  }

  shortfalls
}

// Each state's expected return with n steps left is at [n][state]. It's that of the best among the
// actions that are `allowed` in a state with some steps left.
pub fn World.season_returns(
  self,
  steps: Int,
  closing: [F64],
  allowed: fn(Int, Int) -> List<Int>,
) -> List<List<Fraction>> {
  var returns = List<List<Fraction>>()
  for left in 0..=steps {
    stage = List.filled_by(@outcomes.size, state => {
      if @outcomes[state].is_empty() { return exactly(0.0) }
      if left == 0 { return exactly(closing[state]) }
      var worths = allowed(state, left).map(action => @worth(state, action, returns[left - 1]))
      worths.sort_with((a, b) => a.is_above(b))
      worths[0]
    })

    returns.push(stage)
  }

  returns
}

test "the reference agrees with a world that was solved by hand" {
  (stay, cross) = (surely(0, 1.0), surely(1, 0.0))
  back = Outcome { probability: 0.5, next: 0, reward: 26.0 }
  leave = Outcome { probability: 0.5, next: 2, reward: 2.0 }
  world = World { outcomes: [[stay, cross], [[back, leave]], []], discount: 0.5 }
  expect world.returns([0, 0, none]) == [2.0, 14.5, 0.0].map(exactly)
  expect world.best_returns() == [8.0, 16.0, 0.0].map(exactly)

  season = world.season_returns(2, [4.0, 0.0, 99.0], (state, _) => world.actions(state))
  expect season[1] == [3.0, 15.0, 0.0].map(exactly) and season[2] == [7.5, 14.75, 0.0].map(exactly)
}
