fn to(target: u32, probability: F64) -> Transition { Transition { target, probability } }

fn swept(table: Table, discount: F64, values: [F64]) -> (List<F64>, List<Size>) {
  var returns = List.filled(values.size, 0.0), picks = List<Size>.filled(values.size, 0)
  table.sweep(discount, values, edit returns, edit picks)
  (returns, picks)
}

// State 0 can take 1 and stay, or gamble on reaching state 1, which is terminal.
fn stay_or_gamble() -> Table {
  var table = Table.new()
  table.add_choice(1.0, [to(0, 1.0)], 1.0)
  table.add_choice(2.0, [to(1, 0.75), to(0, 0.25)], 1.0)
  table.end_state()
  table.end_state()
  table
}

test "a sweep takes the choice with the best reward and future" {
  expect swept(stay_or_gamble(), 0.5, [0.0, 0.0]) == ([2.0, 0.0], [1, 0])
  expect swept(stay_or_gamble(), 0.5, [8.0, 0.0]) == ([5.0, 0.0], [0, 0])
  expect swept(stay_or_gamble(), 0.5, [8.0, 8.0]) == ([6.0, 4.0], [1, 0])
}

test "the first of the best choices wins a tie" {
  var table = Table.new()
  for reward in [-3.0, -1.0, -2.0, -1.0] { table.add_choice(reward, [to(0, 1.0)], 1.0) }
  table.end_state()
  expect swept(table, 0.5, [0.0]) == ([-1.0], [1])
}

test "transitions to the same state are merged, and scaled by the total" {
  var table = Table.new()
  table.add_choice(0.0, [to(1, 0.5), to(0, 0.5), to(1, 1.0)], 2.0)
  expect table.targets == [0, 1] and table.probabilities == [0.25, 0.75]
  expect table.widest_choice == 2
}
