// Small worlds whose answers can be worked out by hand.
import planning { Model, Outcome }
import ./reference { World }

pub type Machine = working | worn | scrapped
pub type Job = run | repair | sell

pub fn jobs(machine: Machine) -> List<Job> {
  match machine {
    :working => [:run, :sell]
    :worn => [:run, :repair, :sell]
    :scrapped => []
  }
}

pub fn results(machine: Machine, job: Job) -> List<Outcome<Machine>> {
  match (machine, job) {
    (:working, :run) => [
      Outcome { probability: 0.75, next: :working, reward: 10.0 },
      Outcome { probability: 0.25, next: :worn, reward: 10.0 },
    ]
    (_, :run) => [Outcome { probability: 1.0, next: machine, reward: 4.0 }]
    (_, :repair) => [Outcome { probability: 1.0, next: :working, reward: -5.0 }]
    (_, :sell) => [Outcome { probability: 1.0, next: :scrapped, reward: 12.0 }]
  }
}

pub fn workshop() -> Model<Machine, Job> { Model.new(Machine.all, jobs, results) }

// At a discount of 0.9 it pays to repair. Then worn = 0.9 working - 5, and
// working = 10 + 0.9 (0.75 working + 0.25 worn).
pub const working_value = 8.875 / 0.1225
pub const worn_value = 0.9 * working_value - 5.0

// The README's machine, which can't be run once it's worn.
pub fn readme_machine() -> Model<Machine, Job> {
  Model<Machine, Job>.new(
    Machine.all,
    machine => jobs(machine).filter(job => machine != :worn or job != :run),
    results,
  )
}

// A world of one state, in which action i always pays rewards[i].
pub fn slot_machine(rewards: [F64]) -> Model<Int, Int> {
  Model<Int, Int>.new(
    [0],
    _ => List.filled_by(rewards.size, arm => arm),
    (next, arm) => { [Outcome { probability: 1.0, next, reward: rewards[arm] }] },
  )
}

// In state s, action a pays moves[s][a].0 and leads to moves[s][a].1.
pub fn certain(moves: [List<(F64, Int)>]) -> Model<Int, Int> {
  outcomes = moves.map(offered => offered.map(((reward, next)) => List.filled(1, Outcome {
    probability: 1.0,
    next,
    reward,
  })))

  World { outcomes, discount: 0.9 }.model()
}

// The grid of bench/main.stet, 20 by 20. Its headings are right, down, left and up, and the first
// two lead toward the goal.
pub fn headings(cell: (Int, Int)) -> List<Int> {
  if cell == (19, 19) { [] } else { [0, 1, 2, 3] }
}

pub fn slips(cell: (Int, Int), heading: Int) -> List<Outcome<(Int, Int)>> {
  [(0, 0.8), (1, 0.1), (3, 0.1)].map(((turn, probability)) => {
    (dx, dy) = [(0, 1), (1, 0), (0, -1), (-1, 0)][(heading + turn) % 4]
    next = ((cell.0 + dx).clamp(0, 19), (cell.1 + dy).clamp(0, 19))
    Outcome { probability, next, reward: -1.0 }
  })
}

pub fn is_within(value: F64?, expected: F64, bound: F64) -> Bool {
  value is some(found) and (found - expected).abs() <= bound
}
