// Turns the user's states, actions and outcomes into a checked Model.
part of planning

// A world that has been checked. It never changes, and its copies share their memory.
pub type Model<S: Key + Copy + Owned, A: Equal + Copy + Owned> {
  numbers: Frozen<Map<S, u32>>,    // Each state's number in the table.
  actions: Frozen<List<List<A>>>,  // The actions of each state, by its number.
  table: Frozen<Table>,
}

// Why a world was refused.
pub type BadModel<S, A> =
  | bad_outcomes(S, A, Flaw)
  | unknown_state(S, A, S)  // The last is where the action leads.
  | too_many_states(Size)

BadModel<S: Shown, A: Shown> is Shown {
  fn text(self) -> Text {
    match self {
      :bad_outcomes(state, action, flaw) => "in state {state}, action {action}: {flaw}"
      :unknown_state(state, action, next) =>
        "in state {state}, action {action}: it leads to {next}, which isn't one of the states"
      :too_many_states(limit) => "the world has more states than the limit of {limit}"
    }
  }
}

// States are numbered in 32 bits, which leaves less memory for a sweep to read.
const most_states = 1 << 32

// Builds the world that has these states. A state with no actions is terminal, and is worth 0.
// `actions` is called once for each state, and `outcomes_of` once for each of its actions.
pub fn Model.new<S: Key + Copy + Owned, A: Equal + Copy + Owned, E>(
  states: [S],
  actions: fn(S) -> List<A> fails E,
  outcomes_of: fn(S, A) -> List<Outcome<S>> fails E,
) -> Model<S, A> fails BadModel<S, A> | E {
  build(states, actions, outcomes_of, most_states, finds_states: false)
}

// Builds the world that can be reached from `starts`, as `new` does for a list of every state. It
// fails once it has found more than `max_states`, since a slip can make a world endless.
pub fn Model.explore<S: Key + Copy + Owned, A: Equal + Copy + Owned, E>(
  starts: [S],
  actions: fn(S) -> List<A> fails E,
  outcomes_of: fn(S, A) -> List<Outcome<S>> fails E,
  max_states: Size,
) -> Model<S, A> fails BadModel<S, A> | E {
  build(starts, actions, outcomes_of, min(max_states, most_states), finds_states: true)
}

fn build<S: Key + Copy + Owned, A: Equal + Copy + Owned, E>(
  starts: [S],
  actions: fn(S) -> List<A> fails E,
  outcomes_of: fn(S, A) -> List<Outcome<S>> fails E,
  max_states: Size,
  finds_states: Bool,
) -> Model<S, A> fails BadModel<S, A> | E {
  var numbers = Map<S, u32>(), waiting = Deque<S>()
  for state in starts {
    add_state<S, A>(edit numbers, edit waiting, state, max_states)
  }

  var table = Table.new(), offered = List<List<A>>()
  while waiting.pop_front() is some(state) {
    choices = actions(state)
    for action in choices {
      listed = outcomes_of(state, action)
      for outcome in listed {
        if finds_states and outcome.probability > 0.0 {
          add_state<S, A>(edit numbers, edit waiting, outcome.next, max_states)
        }
      }

      add_action(edit table, numbers, state, action, listed)
    }

    table.end_state()
    offered.push(choices)
  }

  Model { numbers: Frozen.of(numbers), actions: Frozen.of(offered), table: Frozen.of(table) }
}

// Numbers a state if it's new. States wait in the order of their numbers, which is the table's.
fn add_state<S: Key + Copy + Owned, A: Copy + Owned>(
  edit numbers: Map<S, u32>,
  edit waiting: Deque<S>,
  state: S,
  max_states: Size,
) fails BadModel<S, A> {
  require max_states <= most_states

  if numbers.has(state) { return }
  if numbers.size >= max_states { fail :too_many_states(max_states) }
  numbers[state] = u32(numbers.size)
  waiting.push_back(state)
}

spec fn stays_within<S: Key + Copy + Owned>(listed: [Outcome<S>], numbers: Map<S, u32>) -> Bool {
  every outcome in listed { outcome.probability == 0.0 or numbers.has(outcome.next) }
}

fn add_action<S: Key + Copy + Owned, A: Copy + Owned>(
  edit table: Table,
  numbers: Map<S, u32>,
  state: S,
  action: A,
  listed: [Outcome<S>],
) fails BadModel<S, A> {
  claim if not outcomes.are_probabilities(listed) { fails :bad_outcomes(_, _, :bad_probability(_)) }
  claim if fails :bad_outcomes(named_state, named_action, _) {
    identical(named_state, state) and identical(named_action, action)
  }

  claim (fails :bad_outcomes(_, _, _)) == not outcomes.are_valid(listed)
  claim succeeds == (outcomes.are_valid(listed) and stays_within(listed, numbers))

  total = outcomes.total_probability(listed) catch flaw { fail :bad_outcomes(state, action, flaw) }
  reward = outcomes.expected_reward(listed, total) catch flaw {
    fail :bad_outcomes(state, action, flaw)
  }

  var transitions = List<Transition>()
  for outcome in listed {
    // What can't happen may lead anywhere, as a formula's does at the edge of its world.
    if outcome.probability == 0.0 { continue }
    target = numbers.get(outcome.next) else fail :unknown_state(state, action, outcome.next)
    transitions.push(Transition { target, probability: outcome.probability })
  }

  table.add_choice(reward, transitions, total)
}

// The states, in the order that they were first listed or found.
pub fn Model.states(self) -> List<S> { @numbers.keys() }

// The number of transitions that a sweep reads. An action has one for each state that it may lead
// to.
pub fn Model.transition_count(self) -> Size { @table.transition_count() }
