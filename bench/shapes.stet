// Times the package on worlds that are each large in a different way. Its arguments are how many
// of the plentiful thing each world has, and a tie margin, which may be left out.
import planning { Model, Outcome }

const discount = 0.99
const sweeps = 20

// Only the first `busy` states have a choice. Each of their actions has `outcomes` equally likely
// outcomes, which are scattered over the states.
data Shape { name: Str, states: Int, busy: Int, actions: Int, outcomes: Int }

fn shapes(many: Int) -> List<Shape> {
  [
    Shape { name: "states", states: many, busy: many, actions: 2, outcomes: 1 },
    Shape { name: "actions", states: 4, busy: 2, actions: many, outcomes: 1 },
    Shape { name: "outcomes", states: many, busy: 2, actions: 1, outcomes: many },
    Shape { name: "merged outcomes", states: 4, busy: 2, actions: 1, outcomes: many },
  ]
}

fn Shape.action_count(self, state: Int) -> Int {
  if state < @busy { @actions } else { 1 }
}

// Each action is better than the one before. The states that aren't busy stay where they are, at
// different rewards, so no world is solved before its sweeps are used up.
fn Shape.results(self, state: Int, action: Int) -> List<Outcome<Int>> {
  if state >= @busy {
    return [Outcome { probability: 1.0, next: state, reward: F64(state % 2) }]
  }

  List.filled_by(@outcomes, at => Outcome {
    probability: 1.0 / F64(@outcomes),
    next: (state + at * 7919) % @states,
    reward: F64(action + state % 2),
  })
}

fn Shape.time(self, tie_margin: F64) {
  started = Clock.monotonic()
  model = Model<Int, Int>.explore(
    List.filled_by(@states, state => state),
    state => List.filled_by(@action_count(state), action => action),
    (state, action) => @results(state, action),
    max_states: @states,
  )

  built = Clock.monotonic()
  plan = model.solve(discount, 0.0, sweeps, tie_margin).best_effort()
  solved = Clock.monotonic()
  policy = plan.policy()
  evaluation = model.evaluate(state => policy.get(state), discount, 0.0, sweeps).best_effort()
  Console.print(
    "many {@name}: {model.transition_count()} transitions, {plan.sweeps} + {evaluation.sweeps} "
      + "sweeps, built in {built - started}, solved in {solved - built}, "
      + "evaluated in {Clock.monotonic() - solved}"
  )
}

fn main() -> u8 {
  many = Env.args().first()?.to_int() else 0
  if not 4 <= many <= 1 << 32 {
    Log.line("give a size, from 4 to 2^32")
    return 2
  }

  var tie_margin = 0.0
  if Env.args().get(1) is some(given) {
    tie_margin = given.to_float() else {
      Log.line("the tie margin isn't a number")
      return 2
    }
  }

  for shape in shapes(many) { shape.time(tie_margin) }
  0
}
