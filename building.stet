// Turns the user's states, actions and outcomes into a checked Model.
part of planning

fn build<S: Key + Copy + Owned, A: Equal + Copy + Owned, E>(
  starts: [S],
  actions: fn(S) -> List<A> fails E,
  outcomes_of: fn(S, A) -> List<Outcome<S>> fails E,
  max_states: Size,
  finds_states: Bool,
) -> Model<S, A> fails BadModel<S, A> | E {
  claim if succeeds { result.follows(actions, outcomes_of) }
  claim if succeeds {
    every state in starts { result.numbers.has(state) }
  }

  claim if succeeds and not finds_states {
    every state: S {
      if result.has(state) { starts.has(state) }
    }
  }

  claim if succeeds { result.numbers.size <= max_states }
  claim if fails :bad_outcomes(state, action, _) {
    (finds_states or starts.has(state)) and is_flawed(state, action, actions, outcomes_of)
  }

  claim if fails :unknown_state(state, action, next) {
    not finds_states
      and starts.has(state)
      and may_lead(state, action, next, actions, outcomes_of)
      and not starts.has(next)
  }

  claim if fails :too_many_states(_) { finds_states or starts.size > max_states }
  claim every region: List<S> {
    if encloses(region, starts, actions, outcomes_of) {
      (if succeeds { are_within(result.numbers, region) })
        and (if fails :too_many_states(_) { region.size > max_states })
    }
  }

  var found = Found<S> { numbers: Map(), waiting: Deque() }
  for at, state in starts {
    invariant found.waiting.size == found.numbers.size <= min(at, max_states)
    invariant every known: S { found.numbers.has(known) == starts[..at].has(known) }

    found.add<A>(state, max_states)
  }

  spec listed = found.numbers

  var table = Table.new(), offered = List<List<A>>()
  while found.next() is some(state) {
    invariant offered.size == found.numbers.size - found.waiting.size
    invariant found.numbers.size <= max_states
    invariant every start in starts { found.numbers.has(start) }
    invariant finds_states or identical(found.numbers, listed)
    invariant has_choices(table, offered) and table.open_choices() == 0
    invariant every number, stored in offered {
      is_checked(
        found.numbers.entry_list()[number].key,
        stored,
        found.numbers,
        actions,
        outcomes_of,
      )
    }

    invariant every region: List<S> {
      if encloses(region, starts, actions, outcomes_of) { are_within(found.numbers, region) }
    }

    choices = actions(state)
    add_actions(edit table, edit found, state, choices, outcomes_of, max_states, finds_states)
    table.end_state()
    offered.push(choices)
  }

  Model { numbers: Frozen.of(found.numbers), actions: Frozen.of(offered), table: Frozen.of(table) }
}

// The states that are known so far, and those of them whose actions are still to be added.
type Found<S: Key + Copy + Owned> { numbers: Map<S, u32>, waiting: Deque<S> }
  claim are_numbered(@numbers)

  // States wait in the order of their numbers, which is the table's.
  claim @waiting.size <= @numbers.size and every at, state in @waiting.items() {
    identical(state, @numbers.entry_list()[@numbers.size - @waiting.size + at].key)
  }

// No state was lost, renumbered or taken off the queue, and none was added past the limit.
spec fn Found.extends(self, earlier: Found<S>, max_states: Int) -> Bool {
  earlier.numbers.entry_list().is_prefix_of(@numbers.entry_list())
    and (every state: S {
      if earlier.numbers.has(state) { @numbers.has(state) }
    })
    and @numbers.size - @waiting.size == earlier.numbers.size - earlier.waiting.size
    and @numbers.size <= max(earlier.numbers.size, max_states)
}

// Numbers a state if it's new.
fn Found.add<S: Key + Copy + Owned, A: Copy + Owned>(edit self, state: S, max_states: Size)
    fails BadModel<S, A> {
  require max_states <= most_states

  claim @extends(old self, max_states)
  claim if succeeds {
    every known: S {
      @numbers.has(known) == (known == state or (old @numbers).has(known))
    }
  }

  claim @numbers.size <= old @numbers.size + 1
  claim if fails problem {
    problem is :too_many_states(_) and old @numbers.size >= max_states
  }

  claim every region: List<S> {
    if are_within(old @numbers, region) and region.has(state) {
      are_within(@numbers, region) and (succeeds or region.size > max_states)
    }
  }

  if @numbers.has(state) { return }
  prove every region: List<S> {
    if are_within(@numbers, region) and region.has(state) { region.size > @numbers.size }
  } by {
    pigeonhole(@numbers.keys(), known => known, region)
  }

  if @numbers.size >= max_states { fail :too_many_states(max_states) }
  @numbers[state] = u32(@numbers.size)
  @waiting.push_back(state)
}

fn Found.next(edit self) -> S? {
  claim identical(@numbers, old @numbers)
  claim match result {
    some(state) => @waiting.size == old @waiting.size - 1
      and identical(state, @numbers.entry_list()[@numbers.size - old @waiting.size].key)
    none => @waiting.size == 0 and old @waiting.size == 0
  }

  @waiting.pop_front()
}

fn add_actions<S: Key + Copy + Owned, A: Equal + Copy + Owned, E>(
  edit table: Table,
  edit found: Found<S>,
  state: S,
  choices: [A],
  outcomes_of: fn(S, A) -> List<Outcome<S>> fails E,
  max_states: Size,
  finds_states: Bool,
) fails BadModel<S, A> | E {
  claim found.extends(old found, max_states) and (finds_states or identical(found, old found))
  claim if succeeds { table.has_added(old table, choices.size) }
  claim if succeeds {
    every action in choices { is_sound(state, action, found.numbers, outcomes_of) }
  }

  claim if fails :bad_outcomes(named, action, _) {
    named == state
      and is_among(action, choices)
      and outcomes_of(state, action) returns listed
      and not outcomes.are_valid(listed)
  }

  claim if fails :unknown_state(named, action, next) {
    named == state
      and is_among(action, choices)
      and outcomes_of(state, action) returns listed
      and reaches(listed, next)
      and not finds_states
      and not found.numbers.has(next)
  }

  claim if fails :too_many_states(_) { finds_states }
  claim every region: List<S> {
    if are_within(old found.numbers, region) and keep_to(region, state, choices, outcomes_of) {
      are_within(found.numbers, region)
        and (if fails :too_many_states(_) { region.size > max_states })
    }
  }

  for action in choices {
    listed = outcomes_of(state, action)
    (total, reward) = check_outcomes(state, action, listed)
    if finds_states { found.add_reached<A>(listed, max_states) }
    table.add_choice(reward, transitions_of(state, action, listed, found.numbers), total)
  }
}

fn Found.add_reached<S: Key + Copy + Owned, A: Copy + Owned>(
  edit self,
  listed: [Outcome<S>],
  max_states: Size,
) fails BadModel<S, A> {
  claim @extends(old self, max_states)
  claim if succeeds { stays_within(listed, @numbers) }
  claim if fails problem { problem is :too_many_states(_) }
  claim every region: List<S> {
    if are_within(old @numbers, region) and lead_into(listed, region) {
      are_within(@numbers, region) and (succeeds or region.size > max_states)
    }
  }

  for outcome in listed {
    if outcome.probability > 0.0 { @add<A>(outcome.next, max_states) }
  }
}

// Returns the total of an action's probabilities, and its expected reward.
fn check_outcomes<S: Key + Copy + Owned, A: Copy + Owned>(
  state: S,
  action: A,
  listed: [Outcome<S>],
) -> (F64, F64) fails BadModel<S, A> {
  claim succeeds == outcomes.are_valid(listed)
  claim if not outcomes.are_probabilities(listed) { fails :bad_outcomes(_, _, :bad_probability(_)) }
  claim if fails problem {
    problem is :bad_outcomes(named_state, named_action, _)
      and identical(named_state, state)
      and identical(named_action, action)
  }

  total = outcomes.total_probability(listed) catch flaw { fail :bad_outcomes(state, action, flaw) }
  reward = outcomes.expected_reward(listed, total) catch flaw {
    fail :bad_outcomes(state, action, flaw)
  }

  (total, reward)
}

fn transitions_of<S: Key + Copy + Owned, A: Copy + Owned>(
  state: S,
  action: A,
  listed: [Outcome<S>],
  numbers: Map<S, u32>,
) -> List<Transition> fails BadModel<S, A> {
  claim succeeds == stays_within(listed, numbers)
  claim if fails problem {
    problem is :unknown_state(named_state, named_action, next)
      and identical(named_state, state)
      and identical(named_action, action)
      and reaches(listed, next)
      and not numbers.has(next)
  }

  var transitions = List<Transition>()
  for outcome in listed {
    // What can't happen may lead anywhere, as a formula's does at the edge of its world.
    if not outcome.probability > 0.0 { continue }
    target = numbers.get(outcome.next) else fail :unknown_state(state, action, outcome.next)
    transitions.push(Transition { target, probability: outcome.probability })
  }

  transitions
}
