import random
import ./table { Transition }

// Each state has one choice, which pays a reward and leads to one state.
fn chain(steps: [(F64, u32)]) -> Frozen<Table> {
  var table = Table.new()
  for (reward, target) in steps {
    table.add_choice(reward, [Transition { target, probability: 1.0 }], 1.0)
    table.end_state()
  }

  Frozen.of(table)
}

// Two states that never meet, which is as slow as a world can be.
fn islands() -> Frozen<Table> { chain([(1.0, 0), (2.0, 1)]) }

test "a run stops at the first sweep that meets the tolerance" {
  var iteration = Iteration.new(islands(), 0.5)
  expect iteration.run(0.01, 1000) == :solved
  expect iteration.sweeps() == 8 and 0.005 < iteration.bound() <= 0.01
  expect iteration.estimates()[0].is_near(2.0, 0.01) and iteration.estimates()[1].is_near(4.0, 0.01)
}

test "the last sweep of the budget may still succeed" {
  var enough = Iteration.new(islands(), 0.5), too_few = Iteration.new(islands(), 0.5)
  expect enough.run(0.01, 8) == :solved
  expect too_few.run(0.01, 7) == :out_of_sweeps and too_few.sweeps() == 7
}

test "nothing is promised before the first sweep" {
  var iteration = Iteration.new(islands(), 0.5)
  expect iteration.run(1e300, 0) == :out_of_sweeps and iteration.bound() == F64.infinity()
}

test "precision runs out once the bound is mostly rounding" {
  var iteration = Iteration.new(islands(), 0.5)
  expect iteration.run(0.0, 1000) == :out_of_precision
  expect iteration.sweeps() < 55 and iteration.bound() < 1e-13
}

test "precision runs out when rounding keeps the values swinging" {
  var iteration = Iteration.new(chain([(1.0, 1), (-1.0, 0)]), 0.999)
  expect iteration.run(0.0, 100_000) == :out_of_precision
  expect iteration.progress.sweeps_since >= 1400 and iteration.bound() < 1e-9
}

test "slow progress isn't mistaken for none" {
  var iteration = Iteration.new(islands(), 0.999)
  expect iteration.run(1e-7, 100_000) == :solved
}

test "precision runs out when the values overflow" {
  var iteration = Iteration.new(chain([(1e307, 0), (-1e307, 1)]), 0.999)
  expect iteration.run(1.0, 1000) == :out_of_precision and iteration.bound() == F64.infinity()
}

test "precision runs out when only the estimates overflow, however loose the tolerance" {
  var iteration = Iteration.new(chain([(1e306, 0)]), 0.999)
  expect iteration.run(1e300, 1000) == :out_of_precision and iteration.sweeps() == 1
}

fn random_run(seed: u32) -> Iteration {
  var rng = random.new(seed), table = Table.new()
  count = 1 + rng.below(30)
  for _ in 0..count {
    for _ in 0..rng.below(4) {
      transitions = List.filled_by(1 + rng.below(3), _ => {
        Transition { target: u32(rng.below(count)), probability: 0.01 + rng.float() }
      })

      total = transitions.sum(transition => transition.probability)
      table.add_choice(20.0 * rng.float() - 10.0, transitions, total)
    }

    table.end_state()
  }

  Iteration.new(Frozen.of(table), [0.0, 0.1, 0.5, 0.9, 0.99][rng.below(5)])
}

test "when precision has run out, sweeping on gains little" (seed: u32) {
  var iteration = random_run(seed)
  expect iteration.run(0.0, 100_000) == :out_of_precision
  reached = iteration.bound()
  for _ in 0..500 {
    iteration.sweep()
    expect iteration.bound() >= 0.66 * reached
  }
}

test "a run meets any tolerance that more sweeps would, unless it stalls" (seed: u32) {
  var stubborn = random_run(seed)
  _ = stubborn.run(0.0, 100_000)
  for _ in 0..500 { stubborn.sweep() }

  // The noise moves in its last few digits from one sweep to the next.
  tolerance = stubborn.bound() * (1.0 + 1e-9)
  var iteration = random_run(seed)
  expect iteration.run(tolerance, 100_000) == :solved
    or F64(iteration.progress.sweeps_since) * (1.0 - iteration.discount) >= 1.4
}
