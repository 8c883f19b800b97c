// Times the package on a slippery square grid, whose far corner is the goal. Its arguments are
// the length of a side, and a tie margin, which may be left out.
import planning { Model, Outcome }

const directions = [(0, 1), (1, 0), (0, -1), (-1, 0)]

// Every step costs 1, and one in five slips to the left or the right.
fn steps(side: Int, cell: (Int, Int), heading: Int) -> List<Outcome<(Int, Int)>> {
  [(0, 0.8), (1, 0.1), (3, 0.1)].map(((turn, probability)) => {
    (dx, dy) = directions[(heading + turn) % 4]
    next = ((cell.0 + dx).clamp(0, side - 1), (cell.1 + dy).clamp(0, side - 1))
    Outcome { probability, next, reward: -1.0 }
  })
}

fn grid(side: Int) -> Model<(Int, Int), Int> {
  Model<(Int, Int), Int>.new(
    List.filled_by(side * side, at => (at / side, at % side)),
    cell => if cell == (side - 1, side - 1) { [] } else { [0, 1, 2, 3] },
    (cell, heading) => steps(side, cell, heading),
  )
}

fn main() -> u8 {
  side = Env.args().first()?.to_int() else 0
  if not 2 <= side <= 65_536 {
    Log.line("give the length of the grid's side, from 2 to 65536")
    return 2
  }

  var tie_margin = 0.0
  if Env.args().get(1) is some(given) {
    tie_margin = given.to_float() else {
      Log.line("the tie margin isn't a number")
      return 2
    }
  }

  started = Clock.monotonic()
  model = grid(side)
  built = Clock.monotonic()
  Console.print(
    "built {side * side} states and {model.transition_count()} transitions in {built - started}"
  )

  answer = model.solve(discount: 0.95, tolerance: 1e-6, tie_margin: tie_margin)
  elapsed = Clock.monotonic() - built
  :solved(plan) = answer else {
    Log.line("the grid wasn't solved")
    return 1
  }

  each_ns = elapsed.float_seconds() * 1e9 / F64(plan.sweeps) / F64(model.transition_count())
  Console.print(
    "solved with {plan.sweeps} sweeps in {elapsed}, or {each_ns.to_fixed(2)} ns a transition"
  )
  0
}
