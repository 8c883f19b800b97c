fn to(target: u32, probability: F64) -> Transition { Transition { target, probability } }

fn swept(table: Table, discount: F64, values: [F64]) -> (List<F64>, List<Size>) {
  var returns = List.filled(values.size, 0.0), picks = List<Size>.filled(values.size, 0)
  expect table.sweep(discount, 0.0, values, edit returns, edit picks).picked == 0.0
  (returns, picks)
}

// State 0 can take 1 and stay, or gamble on reaching state 1, which is terminal.
fn stay_or_gamble() -> Table {
  var table = Table.new()
  table.add_choice(1.0, [to(0, 1.0)], 1.0)
  table.add_choice(2.0, [to(1, 0.75), to(0, 0.25)], 1.0)
  table.end_state()
  table.end_state()
  table
}

test "a sweep takes the choice with the best reward and future" {
  expect swept(stay_or_gamble(), 0.5, [0.0, 0.0]) == ([2.0, 0.0], [1, 0])
  expect swept(stay_or_gamble(), 0.5, [8.0, 0.0]) == ([5.0, 0.0], [0, 0])
  expect swept(stay_or_gamble(), 0.5, [8.0, 8.0]) == ([6.0, 4.0], [1, 0])
}

test "the first of the best choices wins a tie" {
  var table = Table.new()
  for reward in [-3.0, -1.0, -2.0, -1.0] { table.add_choice(reward, [to(0, 1.0)], 1.0) }
  table.end_state()
  expect swept(table, 0.5, [0.0]) == ([-1.0], [1])
}

// Sweeps a world whose state s has a choice for each of rewards[s], and nothing to come after it.
fn swept_within(margin: TieMargin, rewards: [List<F64>]) -> (List<F64>, List<Size>, Shortfalls) {
  var table = Table.new()
  for offered in rewards {
    for reward in offered { table.add_choice(reward, [to(0, 1.0)], 1.0) }
    table.end_state()
  }

  var returns = List.filled(rewards.size, 0.0), picks = List<Size>.filled(rewards.size, 0)
  found = table.sweep(0.5, margin, List.filled(rewards.size, 0.0), edit returns, edit picks)
  (returns, picks, found)
}

fn shortfalls(picked: F64, passed_over: PassedOver) -> Shortfalls {
  Shortfalls { picked, passed_over }
}

test "a sweep picks the first choice within the margin, and keeps the best return" {
  expect swept_within(0.5, [[1.0, 2.0, 3.0]]) == ([3.0], [2], shortfalls(0.0, :least(1.0)))
  expect swept_within(each(1.0, 1.5), [[1.0, 2.0, 3.0]])
    == ([3.0], [1], shortfalls(1.0, :least(2.0)))
  expect swept_within(each(2.0, 1e300), [[1.0, 2.0, 3.0]])
    == ([3.0], [0], shortfalls(2.0, :nothing))
}

test "a sweep finds the greatest shortfall of any state's pick" {
  expect swept_within(4.0, [[1.0, 2.0], [0.0, 3.0], [], [9.0, 5.0]])
    == ([2.0, 3.0, 0.0, 9.0], [0, 0, 0, 0], shortfalls(3.0, :nothing))
}

test "a sweep finds the least shortfall before any pick, and ignores choices after one" {
  expect swept_within(0.5, [[0.0, 4.0], [1.0, 0.0, 3.0, 2.0], [0.0, 5.0]])
    == ([4.0, 3.0, 5.0], [1, 2, 1], shortfalls(0.0, :least(2.0)))
}

test "a shortfall that overflows, or isn't measured, is told apart from there being none" {
  expect swept_within(0.5, [[-F64.max_value(), 1e300]]).2.passed_over == :least(F64.infinity())
  expect swept_within(0.0, [[1.0, 2.0]]).2.passed_over == :not_measured
}

test "rounding doesn't widen the margin where floats are far apart" {
  expect swept_within(1.5, [[1e16 - 2.0, 1e16]]) == ([1e16], [1], shortfalls(0.0, :least(2.0)))
}

test "transitions to the same state are merged, and scaled by the total" {
  var table = Table.new()
  table.add_choice(0.0, [to(1, 0.5), to(0, 0.5), to(1, 1.0)], 2.0)
  expect table.targets == [0, 1] and table.probabilities == [0.25, 0.75]
  expect table.widest_choice == 2
}
