// Turns the user's states, actions and outcomes into a checked Model.
part of planning

// A world that has been checked. It never changes, and its copies share their memory.
pub type Model<S: Key + Copy + Owned, A: Equal + Copy + Owned> {
  numbers: Frozen<Map<S, u32>>,    // Each state's number in the table.
  actions: Frozen<List<List<A>>>,  // The actions of each state, by its number.
  table: Frozen<Table>,
}
  claim are_numbered(@numbers) and @actions.size == @numbers.size
  claim has_choices(@table, @actions)

spec fn are_numbered<S: Key + Copy + Owned>(numbers: Map<S, u32>) -> Bool {
  every at, entry in numbers.entry_list() { entry.value == at }
}

// The table has the same states, and a choice for each of their actions.
spec fn has_choices<A: Copy + Owned>(table: Table, actions: [List<A>]) -> Bool {
  table.state_count() == actions.size
    and every number, offered in actions { table.choice_count(number) == offered.size }
}

// Why a world was refused.
pub type BadModel<S, A> =
  | bad_outcomes(S, A, Flaw)
  | unknown_state(S, A, S)  // The last is where the action leads.
  | too_many_states(Size)

BadModel<S: Shown, A: Shown> is Shown {
  fn text(self) -> Text {
    match self {
      :bad_outcomes(state, action, flaw) => "in state {state}, action {action}: {flaw}"
      :unknown_state(state, action, next) =>
        "in state {state}, action {action}: it leads to {next}, which isn't one of the states"
      :too_many_states(limit) => "the world has more states than the limit of {limit}"
    }
  }
}

pub spec fn Model.has(self, state: S) -> Bool { @numbers.has(state) }

// Each state of the model has just the actions that the user lists for it, in the same order. Each
// of those has valid outcomes, and none that can happen leads outside the model.
pub spec fn Model.follows<S: Key + Copy + Owned, A: Equal + Copy + Owned, E>(
  self,
  actions: fn(S) -> List<A> fails E,
  outcomes_of: fn(S, A) -> List<Outcome<S>> fails E,
) -> Bool {
  every state, number in @numbers.value {
    is_checked(state, @actions[number], @numbers, actions, outcomes_of)
  }
}

spec fn is_checked<S: Key + Copy + Owned, A: Equal + Copy + Owned, E>(
  state: S,
  offered: [A],
  numbers: Map<S, u32>,
  actions: fn(S) -> List<A> fails E,
  outcomes_of: fn(S, A) -> List<Outcome<S>> fails E,
) -> Bool {
  actions(state) returns choices
    and identical(choices, offered)
    and every action in offered { is_sound(state, action, numbers, outcomes_of) }
}

spec fn is_sound<S: Key + Copy + Owned, A: Equal + Copy + Owned, E>(
  state: S,
  action: A,
  numbers: Map<S, u32>,
  outcomes_of: fn(S, A) -> List<Outcome<S>> fails E,
) -> Bool {
  outcomes_of(state, action) returns listed
    and outcomes.are_valid(listed)
    and stays_within(listed, numbers)
}

// The user lists this action for the state, and its outcomes aren't valid.
pub spec fn is_flawed<S: Key + Copy + Owned, A: Equal + Copy + Owned, E>(
  state: S,
  action: A,
  actions: fn(S) -> List<A> fails E,
  outcomes_of: fn(S, A) -> List<Outcome<S>> fails E,
) -> Bool {
  actions(state) returns choices
    and is_among(action, choices)
    and outcomes_of(state, action) returns listed
    and not outcomes.are_valid(listed)
}

// The user lists this action for the state, and it may lead to `next`.
pub spec fn may_lead<S: Key + Copy + Owned, A: Equal + Copy + Owned, E>(
  state: S,
  action: A,
  next: S,
  actions: fn(S) -> List<A> fails E,
  outcomes_of: fn(S, A) -> List<Outcome<S>> fails E,
) -> Bool {
  actions(state) returns choices
    and is_among(action, choices)
    and outcomes_of(state, action) returns listed
    and reaches(listed, next)
}

spec fn is_among<A: Copy + Owned>(action: A, choices: [A]) -> Bool {
  any choice in choices { identical(choice, action) }
}

spec fn reaches<S: Key + Copy + Owned>(listed: [Outcome<S>], next: S) -> Bool {
  any outcome in listed { outcome.probability > 0.0 and outcome.next == next }
}

// States are numbered in 32 bits, which leaves less memory for a sweep to read.
const most_states = 1 << 32

// Builds the world that has these states. A state with no actions is terminal, and is worth 0.
// `actions` is called once for each state, and `outcomes_of` once for each of its actions.
pub fn Model.new<S: Key + Copy + Owned, A: Equal + Copy + Owned, E>(
  states: [S],
  actions: fn(S) -> List<A> fails E,
  outcomes_of: fn(S, A) -> List<Outcome<S>> fails E,
) -> Model<S, A> fails BadModel<S, A> | E {
  claim if succeeds { result.follows(actions, outcomes_of) }
  claim if succeeds {
    every state: S { result.has(state) == states.has(state) }
  }

  // A world is only refused for a fault that it has.
  claim if fails :bad_outcomes(state, action, _) {
    states.has(state) and is_flawed(state, action, actions, outcomes_of)
  }

  claim if fails :unknown_state(state, action, next) {
    states.has(state)
      and may_lead(state, action, next, actions, outcomes_of)
      and not states.has(next)
  }

  claim if fails :too_many_states(_) { states.size > 1 << 32 }

  build(states, actions, outcomes_of, most_states, finds_states: false)
}

// Builds the world that can be reached from `starts`, as `new` does for a list of every state. It
// fails once it has found more than `max_states`, since a slip can make a world endless.
pub fn Model.explore<S: Key + Copy + Owned, A: Equal + Copy + Owned, E>(
  starts: [S],
  actions: fn(S) -> List<A> fails E,
  outcomes_of: fn(S, A) -> List<Outcome<S>> fails E,
  max_states: Size,
) -> Model<S, A> fails BadModel<S, A> | E {
  claim if succeeds { result.follows(actions, outcomes_of) }
  claim if succeeds {
    every state in starts { result.has(state) }
  }

  claim if succeeds { result.states().size <= max_states }
  claim if fails :bad_outcomes(state, action, _) { is_flawed(state, action, actions, outcomes_of) }
  claim never fails :unknown_state(_, _, _)

  build(starts, actions, outcomes_of, min(max_states, most_states), finds_states: true)
}

fn build<S: Key + Copy + Owned, A: Equal + Copy + Owned, E>(
  starts: [S],
  actions: fn(S) -> List<A> fails E,
  outcomes_of: fn(S, A) -> List<Outcome<S>> fails E,
  max_states: Size,
  finds_states: Bool,
) -> Model<S, A> fails BadModel<S, A> | E {
  claim if succeeds { result.follows(actions, outcomes_of) }
  claim if succeeds {
    every state in starts { result.numbers.has(state) }
  }

  claim if succeeds and not finds_states {
    every state: S {
      if result.has(state) { starts.has(state) }
    }
  }

  claim if succeeds { result.numbers.size <= max_states }
  claim if fails :bad_outcomes(state, action, _) {
    (finds_states or starts.has(state)) and is_flawed(state, action, actions, outcomes_of)
  }

  claim if fails :unknown_state(state, action, next) {
    not finds_states
      and starts.has(state)
      and may_lead(state, action, next, actions, outcomes_of)
      and not starts.has(next)
  }

  claim if fails :too_many_states(_) { finds_states or starts.size > max_states }

  var found = Found<S> { numbers: Map(), waiting: Deque() }
  for at, state in starts {
    invariant found.waiting.size == found.numbers.size <= min(at, max_states)
    invariant every known: S { found.numbers.has(known) == starts[..at].has(known) }

    found.add<A>(state, max_states)
  }

  spec listed = found.numbers

  var table = Table.new(), offered = List<List<A>>()
  while found.next() is some(state) {
    invariant offered.size == found.numbers.size - found.waiting.size
    invariant found.numbers.size <= max_states
    invariant every start in starts { found.numbers.has(start) }
    invariant finds_states or identical(found.numbers, listed)
    invariant has_choices(table, offered) and table.open_choices() == 0
    invariant every number, stored in offered {
      is_checked(
        found.numbers.entry_list()[number].key,
        stored,
        found.numbers,
        actions,
        outcomes_of,
      )
    }

    choices = actions(state)
    add_actions(edit table, edit found, state, choices, outcomes_of, max_states, finds_states)
    table.end_state()
    offered.push(choices)
  }

  Model { numbers: Frozen.of(found.numbers), actions: Frozen.of(offered), table: Frozen.of(table) }
}

// The states that are known so far, and those of them whose actions are still to be added.
type Found<S: Key + Copy + Owned> { numbers: Map<S, u32>, waiting: Deque<S> }
  claim are_numbered(@numbers)

  // States wait in the order of their numbers, which is the table's.
  claim @waiting.size <= @numbers.size and every at, state in @waiting.items() {
    identical(state, @numbers.entry_list()[@numbers.size - @waiting.size + at].key)
  }

// No state was lost, renumbered or taken off the queue, and none was added past the limit.
spec fn Found.extends(self, earlier: Found<S>, max_states: Int) -> Bool {
  earlier.numbers.entry_list().is_prefix_of(@numbers.entry_list())
    and (every state: S {
      if earlier.numbers.has(state) { @numbers.has(state) }
    })
    and @numbers.size - @waiting.size == earlier.numbers.size - earlier.waiting.size
    and @numbers.size <= max(earlier.numbers.size, max_states)
}

// Numbers a state if it's new.
fn Found.add<S: Key + Copy + Owned, A: Copy + Owned>(edit self, state: S, max_states: Size)
    fails BadModel<S, A> {
  require max_states <= most_states

  claim @extends(old self, max_states)
  claim if succeeds {
    every known: S {
      @numbers.has(known) == (known == state or (old @numbers).has(known))
    }
  }

  claim @numbers.size <= old @numbers.size + 1
  claim if fails problem {
    problem is :too_many_states(_) and old @numbers.size >= max_states
  }

  if @numbers.has(state) { return }
  if @numbers.size >= max_states { fail :too_many_states(max_states) }
  @numbers[state] = u32(@numbers.size)
  @waiting.push_back(state)
}

fn Found.next(edit self) -> S? {
  claim identical(@numbers, old @numbers)
  claim match result {
    some(state) => @waiting.size == old @waiting.size - 1
      and identical(state, @numbers.entry_list()[@numbers.size - old @waiting.size].key)
    none => @waiting.size == 0 and old @waiting.size == 0
  }

  @waiting.pop_front()
}

fn add_actions<S: Key + Copy + Owned, A: Equal + Copy + Owned, E>(
  edit table: Table,
  edit found: Found<S>,
  state: S,
  choices: [A],
  outcomes_of: fn(S, A) -> List<Outcome<S>> fails E,
  max_states: Size,
  finds_states: Bool,
) fails BadModel<S, A> | E {
  claim found.extends(old found, max_states) and (finds_states or identical(found, old found))
  claim if succeeds { table.has_added(old table, choices.size) }
  claim if succeeds {
    every action in choices { is_sound(state, action, found.numbers, outcomes_of) }
  }

  claim if fails :bad_outcomes(named, action, _) {
    named == state
      and is_among(action, choices)
      and outcomes_of(state, action) returns listed
      and not outcomes.are_valid(listed)
  }

  claim if fails :unknown_state(named, action, next) {
    named == state
      and is_among(action, choices)
      and outcomes_of(state, action) returns listed
      and reaches(listed, next)
      and not finds_states
      and not found.numbers.has(next)
  }

  claim if fails :too_many_states(_) { finds_states }

  for at, action in choices {
    invariant found.extends(old found, max_states) and (finds_states or identical(found, old found))
    invariant table.has_added(old table, at)
    invariant every earlier in choices[..at] {
      is_sound(state, earlier, found.numbers, outcomes_of)
    }

    listed = outcomes_of(state, action)
    if finds_states { found.add_reached<A>(listed, max_states) }
    add_action(edit table, found.numbers, state, action, listed)
  }
}

fn Found.add_reached<S: Key + Copy + Owned, A: Copy + Owned>(
  edit self,
  listed: [Outcome<S>],
  max_states: Size,
) fails BadModel<S, A> {
  claim @extends(old self, max_states)
  claim if succeeds { stays_within(listed, @numbers) }
  claim if fails problem { problem is :too_many_states(_) }

  for at, outcome in listed {
    invariant @extends(old self, max_states) and stays_within(listed[..at], @numbers)

    if outcome.probability > 0.0 { @add<A>(outcome.next, max_states) }
  }
}

spec fn stays_within<S: Key + Copy + Owned>(listed: [Outcome<S>], numbers: Map<S, u32>) -> Bool {
  every outcome in listed {
    if outcome.probability > 0.0 { numbers.has(outcome.next) }
  }
}

fn add_action<S: Key + Copy + Owned, A: Copy + Owned>(
  edit table: Table,
  numbers: Map<S, u32>,
  state: S,
  action: A,
  listed: [Outcome<S>],
) fails BadModel<S, A> {
  claim if not outcomes.are_probabilities(listed) { fails :bad_outcomes(_, _, :bad_probability(_)) }
  claim if fails :bad_outcomes(named_state, named_action, _) {
    identical(named_state, state) and identical(named_action, action)
  }

  claim (fails :bad_outcomes(_, _, _)) == not outcomes.are_valid(listed)
  claim succeeds == (outcomes.are_valid(listed) and stays_within(listed, numbers))
  claim if succeeds { table.has_added(old table, 1) }
  claim if fails :unknown_state(named_state, named_action, next) {
    identical(named_state, state)
      and identical(named_action, action)
      and reaches(listed, next)
      and not numbers.has(next)
  }

  claim never fails :too_many_states(_)

  total = outcomes.total_probability(listed) catch flaw { fail :bad_outcomes(state, action, flaw) }
  reward = outcomes.expected_reward(listed, total) catch flaw {
    fail :bad_outcomes(state, action, flaw)
  }

  var transitions = List<Transition>()
  for outcome in listed {
    // What can't happen may lead anywhere, as a formula's does at the edge of its world.
    if outcome.probability == 0.0 { continue }
    target = numbers.get(outcome.next) else fail :unknown_state(state, action, outcome.next)
    transitions.push(Transition { target, probability: outcome.probability })
  }

  table.add_choice(reward, transitions, total)
}

// The states, in the order that they were first listed or found.
pub fn Model.states(self) -> List<S> { @numbers.keys() }

// The number of transitions that a sweep reads. An action has one for each state that it may lead
// to.
pub fn Model.transition_count(self) -> Size { @table.transition_count() }
