// Times a season on a ring of states. Its two arguments are the numbers of states and of steps.
import planning { Model, Outcome }

// An action is a stride, which is taken four times in five. Some states pay more than others.
fn ring(size: Int) -> Model<Int, Int> {
  Model<Int, Int>.new(
    List.filled_by(size, state => state),
    _ => [1, 2, 3, 4],
    (state, stride) => [(stride, 0.8), (0, 0.1), (5, 0.1)].map(((moved, probability)) => {
      Outcome { probability, next: (state + moved) % size, reward: 0.1 * F64(1 + state % 7) }
    }),
  )
}

fn plan_at_once(model: Model<Int, Int>, steps: Size) -> F64 {
  model.plan_season(steps, 1.0, 0.0).best_effort().bound
}

// Adds a step and reads an action, as a game might in each frame.
fn plan_by_frames(model: Model<Int, Int>, steps: Size) -> F64 {
  var season = model.plan_season(0, 1.0, 0.0).best_effort()
  for length in 1..=steps {
    _ = season.lengthen_to(length)
    if season.action(0, length) is none { panic("a step that was added has no action") }
  }

  season.bound
}

fn evaluate(model: Model<Int, Int>, steps: Size) -> F64 {
  model.evaluate_season((_, left) => 1 + left % 4, steps, 1.0, 0.0).best_effort().bound
}

fn report<E>(name: Str, work: fn() -> F64 fails E) fails E {
  started = Clock.monotonic()
  bound = work()
  Console.print("{name} in {Clock.monotonic() - started}, to within {bound}")
}

fn main() -> u8 {
  states = Env.args().get(0)?.to_int() else 0
  steps = Env.args().get(1)?.to_int() else 0
  if not 1 <= states <= 1 << 32 or not 1 <= steps <= 1 << 32 {
    Log.line("give the numbers of states and of steps, each from 1 to 2^32")
    return 2
  }

  model = ring(states)
  report("planned", () => plan_at_once(model, steps))
  report("lengthened", () => plan_by_frames(model, steps))
  report("evaluated", () => evaluate(model, steps))
  0
}
