// Small worlds whose answers can be worked out by hand.
import planning { Model, Outcome }

// The outcomes of an action that has only one.
pub fn surely<S: Copy + Owned>(next: S, reward: F64 = 0.0) -> List<Outcome<S>> {
  [Outcome { probability: 1.0, next, reward }]
}

pub type Machine = working | worn | sold
pub type Job = run | repair | sell

pub fn jobs(machine: Machine) -> List<Job> {
  match machine {
    :working => [:run, :sell]
    :worn => [:repair, :sell]
    :sold => []
  }
}

pub fn results(_machine: Machine, job: Job) -> List<Outcome<Machine>> {
  match job {
    :run => [
      Outcome { probability: 0.75, next: :working, reward: 10.0 },
      Outcome { probability: 0.25, next: :worn, reward: 10.0 },
    ]
    :repair => surely(Machine.working, -5.0)
    :sell => surely(Machine.sold, 12.0)
  }
}

// The machine of README.md.
pub fn readme_machine() -> Model<Machine, Job> { Model.new(Machine.all, jobs, results) }

// At a discount of 0.9 it pays to repair. Then worn = 0.9 working - 5, and
// working = 10 + 0.9 (0.75 working + 0.25 worn).
pub const working_value = 8.875 / 0.1225
pub const worn_value = 0.9 * working_value - 5.0

// That machine with one more job in one state, which pays `reward` and leaves it as it is.
pub fn machine_with(state: Machine, extra: Job, reward: F64) -> Model<Machine, Job> {
  Model<Machine, Job>.new(
    Machine.all,
    machine => if machine == state { jobs(machine) + [extra] } else { jobs(machine) },
    (machine, job) => {
      if (machine, job) == (state, extra) { surely(state, reward) } else { results(machine, job) }
    },
  )
}

// In state s, action a pays moves[s][a].0 and leads to moves[s][a].1.
pub fn certain(moves: [List<(F64, Int)>]) -> Model<Int, Int> {
  Model<Int, Int>.new(
    List.filled_by(moves.size, state => state),
    state => List.filled_by(moves[state].size, action => action),
    (state, action) => surely(moves[state][action].1, moves[state][action].0),
  )
}

// A world of one state, in which action i always pays rewards[i].
pub fn slot_machine(rewards: [F64]) -> Model<Int, Int> {
  certain([rewards.map(reward => (reward, 0))])
}

// The grid of bench/main.stet, 20 by 20. Its headings are right, down, left and up, and the first
// two lead toward the goal.
pub fn headings(cell: (Int, Int)) -> List<Int> {
  if cell == (19, 19) { [] } else { [0, 1, 2, 3] }
}

pub fn slips(cell: (Int, Int), heading: Int) -> List<Outcome<(Int, Int)>> {
  [(0, 0.8), (1, 0.1), (3, 0.1)].map(((turn, probability)) => {
    (dx, dy) = [(0, 1), (1, 0), (0, -1), (-1, 0)][(heading + turn) % 4]
    next = ((cell.0 + dx).clamp(0, 19), (cell.1 + dy).clamp(0, 19))
    Outcome { probability, next, reward: -1.0 }
  })
}

pub fn is_within(value: F64?, expected: F64, bound: F64) -> Bool {
  value is some(found) and (found - expected).abs() <= bound
}
