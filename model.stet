// A checked world, the two ways to make one, and what they promise.
part of planning

// A world that has been checked. It never changes, and its copies share their memory.
pub type Model<S: Key + Copy + Owned, A: Equal + Copy + Owned> {
  numbers: Frozen<Map<S, u32>>,    // Each state's number in the table.
  actions: Frozen<List<List<A>>>,  // The actions of each state, by its number.
  table: Frozen<Table>,
}
  claim are_numbered(@numbers) and @actions.size == @numbers.size
  claim has_choices(@table, @actions)

// Why a world was refused.
pub type BadModel<S, A> =
  | bad_outcomes(S, A, Flaw)
  | unknown_state(S, A, S)  // The last is where the action leads.
  | too_many_states(Size)

BadModel<S: Shown, A: Shown> is Shown {
  fn text(self) -> Text {
    match self {
      :bad_outcomes(state, action, flaw) => "in state {state}, action {action}: {flaw}"
      :unknown_state(state, action, next) =>
        "in state {state}, action {action}: it leads to {next}, which isn't one of the states"
      :too_many_states(limit) => "the world has more states than the limit of {limit}"
    }
  }
}

// States are numbered in 32 bits, which leaves less memory for a sweep to read.
const most_states = 1 << 32

// Builds the world that has these states. A state with no actions is terminal, and is worth 0.
// `actions` is called once for each state, and `outcomes_of` once for each of its actions.
pub fn Model.new<S: Key + Copy + Owned, A: Equal + Copy + Owned, E>(
  states: [S],
  actions: fn(S) -> List<A> fails E,
  outcomes_of: fn(S, A) -> List<Outcome<S>> fails E,
) -> Model<S, A> fails BadModel<S, A> | E {
  claim if succeeds { result.follows(actions, outcomes_of) }
  claim if succeeds {
    every state: S { result.has(state) == states.has(state) }
  }

  // A world is only refused for a fault that it has.
  claim if fails :bad_outcomes(state, action, _) {
    states.has(state) and is_flawed(state, action, actions, outcomes_of)
  }

  claim if fails :unknown_state(state, action, next) {
    states.has(state)
      and may_lead(state, action, next, actions, outcomes_of)
      and not states.has(next)
  }

  claim if fails :too_many_states(_) { states.size > 1 << 32 }

  build(states, actions, outcomes_of, most_states, finds_states: false)
}

// Builds the world that can be reached from `starts`, as `new` does for a list of every state. It
// fails once it has found more than `max_states`, since a slip can make a world endless.
//
// It's the model that `new` builds from the states in the order that they're found. The order of
// outcomes can change that order, and so the last digits of an answer and the winner of a tie.
pub fn Model.explore<S: Key + Copy + Owned, A: Equal + Copy + Owned, E>(
  starts: [S],
  actions: fn(S) -> List<A> fails E,
  outcomes_of: fn(S, A) -> List<Outcome<S>> fails E,
  max_states: Size,
) -> Model<S, A> fails BadModel<S, A> | E {
  claim if succeeds { result.follows(actions, outcomes_of) }
  claim if succeeds {
    every state in starts { result.has(state) }
  }

  claim if succeeds { result.states().size <= max_states }
  claim if fails :bad_outcomes(state, action, _) { is_flawed(state, action, actions, outcomes_of) }
  claim never fails :unknown_state(_, _, _)

  // The states that can be reached are the smallest region that encloses the starts. The model has
  // no others, and a world is only too large if they're over the limit.
  claim every region: List<S> {
    if encloses(region, starts, actions, outcomes_of) {
      (if succeeds { are_within(result.numbers, region) })
        and (if fails :too_many_states(_) { region.size > min(max_states, 1 << 32) })
    }
  }

  build(starts, actions, outcomes_of, min(max_states, most_states), finds_states: true)
}

// The states, in the order that they were first listed or found.
pub fn Model.states(self) -> List<S> { @numbers.keys() }

// The number of transitions that a sweep reads. An action has one for each state that it may lead
// to.
pub fn Model.transition_count(self) -> Size { @table.transition_count() }

spec fn are_numbered<S: Key + Copy + Owned>(numbers: Map<S, u32>) -> Bool {
  every at, entry in numbers.entry_list() { entry.value == at }
}

// The table has the same states, and a choice for each of their actions.
spec fn has_choices<A: Copy + Owned>(table: Table, actions: [List<A>]) -> Bool {
  table.state_count() == actions.size
    and every number, offered in actions { table.choice_count(number) == offered.size }
}

spec fn Model.has(self, state: S) -> Bool { @numbers.has(state) }

spec fn Model.actions_of(self, state: S) -> List<A> {
  number = @numbers.get(state) else return []
  @actions[number]
}

// Each state of the model has just the actions that the user lists for it, in the same order. Each
// of those has valid outcomes, and none that can happen leads outside the model.
spec fn Model.follows<S: Key + Copy + Owned, A: Equal + Copy + Owned, E>(
  self,
  actions: fn(S) -> List<A> fails E,
  outcomes_of: fn(S, A) -> List<Outcome<S>> fails E,
) -> Bool {
  every state, number in @numbers.value {
    is_checked(state, @actions[number], @numbers, actions, outcomes_of)
  }
}

spec fn is_checked<S: Key + Copy + Owned, A: Equal + Copy + Owned, E>(
  state: S,
  offered: [A],
  numbers: Map<S, u32>,
  actions: fn(S) -> List<A> fails E,
  outcomes_of: fn(S, A) -> List<Outcome<S>> fails E,
) -> Bool {
  actions(state) returns choices
    and identical(choices, offered)
    and every action in offered { is_sound(state, action, numbers, outcomes_of) }
}

spec fn is_sound<S: Key + Copy + Owned, A: Equal + Copy + Owned, E>(
  state: S,
  action: A,
  numbers: Map<S, u32>,
  outcomes_of: fn(S, A) -> List<Outcome<S>> fails E,
) -> Bool {
  outcomes_of(state, action) returns listed
    and outcomes.are_valid(listed)
    and stays_within(listed, numbers)
}

spec fn stays_within<S: Key + Copy + Owned>(listed: [Outcome<S>], numbers: Map<S, u32>) -> Bool {
  every outcome in listed {
    if outcome.probability > 0.0 { numbers.has(outcome.next) }
  }
}

// The region has the starts, and no action whose outcomes are valid can lead out of it.
spec fn encloses<S: Key + Copy + Owned, A: Equal + Copy + Owned, E>(
  region: [S],
  starts: [S],
  actions: fn(S) -> List<A> fails E,
  outcomes_of: fn(S, A) -> List<Outcome<S>> fails E,
) -> Bool {
  (every start in starts { region.has(start) }) and every state in region {
    if actions(state) returns choices { keep_to(region, state, choices, outcomes_of) }
  }
}

spec fn keep_to<S: Key + Copy + Owned, A: Equal + Copy + Owned, E>(
  region: [S],
  state: S,
  choices: [A],
  outcomes_of: fn(S, A) -> List<Outcome<S>> fails E,
) -> Bool {
  every action in choices {
    if outcomes_of(state, action) returns listed and outcomes.are_valid(listed) {
      lead_into(listed, region)
    }
  }
}

spec fn lead_into<S: Key + Copy + Owned>(listed: [Outcome<S>], region: [S]) -> Bool {
  every outcome in listed {
    if outcome.probability > 0.0 { region.has(outcome.next) }
  }
}

spec fn are_within<S: Key + Copy + Owned>(numbers: Map<S, u32>, region: [S]) -> Bool {
  every state, _ in numbers { region.has(state) }
}

// The user lists this action for the state, and its outcomes aren't valid.
spec fn is_flawed<S: Key + Copy + Owned, A: Equal + Copy + Owned, E>(
  state: S,
  action: A,
  actions: fn(S) -> List<A> fails E,
  outcomes_of: fn(S, A) -> List<Outcome<S>> fails E,
) -> Bool {
  actions(state) returns choices
    and is_among(action, choices)
    and outcomes_of(state, action) returns listed
    and not outcomes.are_valid(listed)
}

// The user lists this action for the state, and it may lead to `next`.
spec fn may_lead<S: Key + Copy + Owned, A: Equal + Copy + Owned, E>(
  state: S,
  action: A,
  next: S,
  actions: fn(S) -> List<A> fails E,
  outcomes_of: fn(S, A) -> List<Outcome<S>> fails E,
) -> Bool {
  actions(state) returns choices
    and is_among(action, choices)
    and outcomes_of(state, action) returns listed
    and reaches(listed, next)
}

spec fn is_among<A: Copy + Owned>(action: A, choices: [A]) -> Bool {
  any choice in choices { identical(choice, action) }
}

spec fn reaches<S: Key + Copy + Owned>(listed: [Outcome<S>], next: S) -> Bool {
  any outcome in listed { outcome.probability > 0.0 and outcome.next == next }
}
