import planning { BadModel, Model, Outcome }
import ./reference { World }
import ./worlds { Job, Machine, is_within, jobs, results, surely, working_value }

type Move = rest | leap

fn moves(_state: Str) -> List<Move> { [:rest, :leap] }

// Every action stays where it is, apart from a leap from the ledge.
fn with_leap(leap: [Outcome<Text>]) -> Model<Text, Move> fails BadModel<Text, Move> {
  states: List<Text> = ["ground", "ledge"]
  Model.new(
    states,
    state => moves(state),
    (state, move) => {
      if state == "ledge" and move == :leap { copy leap } else { surely(state) }
    },
  )
}

fn to(next: Str, probability: F64, reward: F64 = 0.0) -> Outcome<Text> {
  Outcome { probability, next, reward }
}

fn refusal(leap: [Outcome<Text>]) -> Text {
  _ = with_leap(leap) catch problem { return "{problem}" }
  "accepted"
}

test "invalid probabilities are refused, naming the state and the action" {
  expect with_leap([to("ground", 0.5)]) fails :bad_outcomes("ledge", :leap, :bad_total(_))
  expect refusal([to("ground", 0.5), to("ledge", 0.25)])
    == "in state ledge, action leap: the probabilities add up to 0.75, and not to 1"
  expect refusal([]) == "in state ledge, action leap: the probabilities add up to 0, and not to 1"
  expect refusal([to("ground", -0.5), to("ground", 1.5)])
    == "in state ledge, action leap: -0.5 isn't a probability"
  expect refusal([to("ground", F64.nan())])
    == "in state ledge, action leap: NaN isn't a probability"
}

test "a reward that isn't finite is refused" {
  expect refusal([to("ground", 1.0, -F64.infinity())])
    == "in state ledge, action leap: a reward is -Infinity, which isn't finite"
}

test "the greatest penalty is accepted, even if its probabilities add up to just over 1" {
  chances = [0.1, 0.3, 1.0 - 0.1 - 0.3]
  expect refusal(chances.map(chance => to("ground", chance, -F64.max_value()))) == "accepted"
}

test "an outcome outside the world is refused, unless it can't happen" {
  expect refusal([to("moon", 1e-300), to("ground", 1.0)])
    == "in state ledge, action leap: it leads to moon, which isn't one of the states"
  expect refusal([to("moon", 0.0), to("ground", 1.0)]) == "accepted"
}

test "outcomes that lead to the same state are one transition" {
  model = with_leap([to("ground", 0.25, 1.0), to("ledge", 0.5), to("ground", 0.25, 2.0)])
  expect model.transition_count() == 5
}

test "a state that's listed twice counts once" {
  model = Model<Int, Int>.new([3, 1, 3], _ => [0], (next, _) => surely(next))
  expect model.states() == [3, 1] and model.transition_count() == 2
}

test "the caller's functions are each asked once" {
  var states = List<Machine>(), pairs = List<(Machine, Job)>(), decided = List<Machine>()
  model = Model<Machine, Job>.explore(
    [:working, :working],
    machine => {
      states.push(machine)
      jobs(machine)
    },
    (machine, job) => {
      pairs.push((machine, job))
      results(machine, job)
    },
    max_states: 3,
  )

  _ = model.evaluate(machine => {
    decided.push(machine)
    Job.sell
  }, discount: 0.9, tolerance: 1e-6)

  expect states == [:working, :worn, :sold] and decided == [:working, :worn]
  expect pairs.size == 4 and Set.of(pairs).size == 4
}

data NoForecast {}

fn forecast(_state: Int, _action: Int) -> List<Outcome<Int>> { fail NoForecast {} }

test "the caller's own failure is passed on" {
  expect Model<Int, Int>.new([0], _ => [0], forecast) fails NoForecast {}
}

test "exploring finds the states that can be reached, nearest first" {
  expect Model<Machine, Job>.explore([:sold], jobs, results, 9).states() == [:sold]
  model = Model<Machine, Job>.explore([:worn], jobs, results, max_states: 3)
  expect model.states() == [:worn, :working, :sold]
  expect model.solve(0.9, 1e-9) is :solved(plan)
    and is_within(plan.value(:working), working_value, 1e-9)
}

test "exploring stops at its limit" {
  expect Model<Machine, Job>.explore([:worn], jobs, results, max_states: 2) fails :too_many_states(
    2
  )
}

fn exploring_refusal(max_states: Size) -> Text {
  _ = Model<Machine, Job>.explore([:working], jobs, results, max_states) catch problem {
    return "{problem}"
  }

  "accepted"
}

test "a world that's over the limit is refused with that limit" {
  expect exploring_refusal(2) == "the world has more states than the limit of 2"
}

test "exploring from no starts finds no states, even with a limit of 0" {
  expect Model<Machine, Job>.explore([], jobs, results, max_states: 0).states().is_empty()
}

// Counts up with some probability, and otherwise stays.
fn counter(up: F64, stay: F64) -> Model<Int, Int> fails BadModel<Int, Int> {
  Model<Int, Int>.explore(
    [0],
    _ => [0],
    (count, _) => [
      Outcome { probability: up, next: count + 1 },
      Outcome { probability: stay, next: count },
    ],
    max_states: 100,
  )
}

test "exploring follows only what can happen, and checks the probabilities" {
  expect counter(0.0, 1.0).states() == [0]
  expect counter(1e-300, 1.0) fails :too_many_states(100)
  expect counter(0.5, 0.25) fails :bad_outcomes(0, 0, :bad_total(_))
}

test "exploring names invalid probabilities, and doesn't blame its limit for where they lead" {
  // These are weights, which the caller forgot to divide by their total.
  scattered = List.filled_by(10, next => Outcome { probability: 2.0, next })
  expect Model<Int, Int>.explore(
    [0],
    _ => [7],
    (_, _) => scattered,
    max_states: 5,
  ) fails :bad_outcomes(0, 7, :bad_probability(_))
}

test "a flaw is found and named wherever it is" {
  // There are 40 states in a ring, and each has 20 actions.
  flawed = (each(0, 17, 39), each(0, 9, 19))
  probability = each(0.999, 1.001, -1.0, F64.nan())
  outcomes = List.filled_by(40, state => List.filled_by(20, action => {
    listed: List<Outcome<Int>> = [
      Outcome {
        probability: if (state, action) == flawed { probability } else { 1.0 },
        next: (state + 1) % 40,
      },
    ]
    listed
  }))

  world = World { outcomes, discount: 0.5 }
  expect world.model() fails :bad_outcomes(state, action, _) and (state, action) == flawed
  expect world.explored([5], 40) fails :bad_outcomes(state, action, _) and (state, action) == flawed
}
