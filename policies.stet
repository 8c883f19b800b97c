// Turns the user's actions into picks and back. A pick is an action's position among those that its
// state offers, and is 0 in a terminal state.
part of planning

// Why a policy can't be followed.
pub type BadPolicy<S, A> = no_action(S) | not_offered(S, A)

BadPolicy<S: Shown, A: Shown> is Shown {
  fn text(self) -> Text {
    match self {
      :no_action(state) => "in state {state}, the policy has no action"
      :not_offered(state, action) => "in state {state}, the policy's action {action} isn't offered"
    }
  }
}

// Why a policy can't be followed. The number is the steps left.
pub type BadSeasonPolicy<S, A> = no_action(S, Size) | not_offered(S, Size, A)

BadSeasonPolicy<S: Shown, A: Shown> is Shown {
  fn text(self) -> Text {
    match self {
      :no_action(state, left) =>
        "in state {state} with {left.with_noun("step", "steps")} left, the policy has no action"
      :not_offered(state, left, action) =>
        "in state {state} with {left.with_noun("step", "steps")} left, "
          + "the policy's action {action} isn't offered"
    }
  }
}

// The action at a state's pick. Returns none if the state is terminal, or isn't in the model.
fn picked_action<S: Key + Copy + Owned, A: Equal + Copy + Owned>(
  numbers: Map<S, u32>,
  actions: [List<A>],
  picks: [Size],
  state: S,
) -> A? {
  number = try numbers.get(state)
  offered = actions[number]
  if offered.is_empty() { none } else { offered[picks[number]] }
}

// A fault is returned, since a failure couldn't be told from a BadPolicy that the policy fails
// with.
type Reading<S, A> = picks(List<Size>) | fault(BadPolicy<S, A>)

// The policy's pick in each state, or its first fault.
fn Model.read_policy<S: Key + Copy + Owned, A: Equal + Copy + Owned, E>(
  self,
  policy: fn(S) -> A? fails E,
) -> Reading<S, A> fails E {
  claim (succeeds and result is :picks(_)) == @can_follow(policy)
  claim if succeeds {
    match result {
      :picks(picks) => @table.offers(picks) and @are_picks_of(picks, policy)
      :fault(:no_action(state)) => not @actions_of(state).is_empty() and policy(state) returns none
      :fault(:not_offered(state, action)) => policy(state) returns some(chosen)
        and identical(chosen, action)
        and @has(state)
        and not @actions_of(state).has(action)
    }
  }

  var picks = List<Size>()
  picks.reserve(@numbers.size)
  for state, number in @numbers.value {
    offered = @actions[number]
    if offered.is_empty() {
      picks.push(0)
    } else {
      action = policy(state) else return :fault(:no_action(state))
      picks.push(offered.find(action) else return :fault(:not_offered(state, action)))
    }
  }

  :picks(picks)
}

// In each state that isn't terminal, the policy has an action that's offered.
spec fn Model.can_follow<S: Key + Copy + Owned, A: Equal + Copy + Owned, E>(
  self,
  policy: fn(S) -> A? fails E,
) -> Bool {
  every state, number in @numbers.value {
    @actions[number].is_empty()
      or (policy(state) returns some(action) and @actions[number].has(action))
  }
}

spec fn Model.are_picks_of<S: Key + Copy + Owned, A: Equal + Copy + Owned, E>(
  self,
  picks: [Size],
  policy: fn(S) -> A? fails E,
) -> Bool {
  picks.size == @numbers.size and every state, number in @numbers.value {
    @actions[number].is_empty()
      or (policy(state) returns some(action) and @actions[number].find(action) == picks[number])
  }
}
