# planning
Works out what to do in each state of a finite world whose actions have uncertain results (a Markov decision process), by value iteration. It returns a policy, an estimate of each state's value, and a bound on how far the policy's expected return can fall short of the best, with rounding allowed for. A plan can go on forever, or for a season with a fixed number of steps.

Add it to your program with `stet add PATH/TO/THIS/FOLDER local/planning`.

```stet
import local/planning { Model, Outcome }

type Machine = working | worn | sold
type Job = run | repair | sell

// A state with no actions is terminal, and is worth 0.
fn jobs(machine: Machine) -> List<Job> {
  match machine {
    :working => [:run, :sell]
    :worn => [:repair, :sell]
    :sold => []
  }
}

fn outcomes(_machine: Machine, job: Job) -> List<Outcome<Machine>> {
  match job {
    :run => [
      Outcome { probability: 0.75, next: :working, reward: 10.0 },
      Outcome { probability: 0.25, next: :worn, reward: 10.0 },
    ]
    :repair => [Outcome { probability: 1.0, next: :working, reward: -5.0 }]
    :sell => [Outcome { probability: 1.0, next: :sold, reward: 12.0 }]
  }
}

fn main() {
  model = Model.new(Machine.all, jobs, outcomes)
  match model.solve(discount: 0.9, tolerance: 1e-6) {
    // This prints Map { working: run, worn: repair }.
    :solved(plan) => Console.print("{plan.policy()}")
    :out_of_sweeps(plan) | :out_of_precision(plan) => Console.print("only within {plan.bound}")
  }
}
```

demo/main.stet plans a warehouse's restocking, and compares the plan with a rule of thumb. Then it plans the warehouse's last week as a season.

## The calls
A state is any type that can be a Map's key, such as a number, a text, a variant, or a tuple or record of those. It can't hold a float or a borrow, so use `x.bits()` for a float, and a Text for a Str. An action is any type that has `==` and holds no borrow.

| Call | What it does |
|-|-|
| `Model.new(states, actions, outcomes)` | Checks a world and stores it. An outcome that leads outside `states` is refused. |
| `Model.explore(starts, actions, outcomes, max_states)` | The same, for the states that can be reached from `starts`. `model.states()` lists them. |
| `model.solve(discount, tolerance, max_sweeps, tie_margin)` | Looks for the best policy, and answers with a `Plan`. `max_sweeps` is 100,000 if you leave it out, and `tie_margin` is 0. |
| `model.evaluate(policy, discount, tolerance, max_sweeps)` | Answers with an `Evaluation` of your own function from a state to an action. |
| `Solver.new(model, discount, tie_margin)`, `solver.run(tolerance, max_sweeps)` | Solves in several runs, such as a few sweeps in each frame of a game. Each run goes on from the last, with the same margin. |
| `plan.action(state)`, `plan.policy()` | What to do in one state, or a Map for all of them. A terminal state has no action. |
| `plan.value(state)`, `plan.bound`, `plan.sweeps` | The estimate, the bound and the work done. An `Evaluation` has these three too. |

An answer is `:solved`, `:out_of_sweeps` or `:out_of_precision`. Each holds what was found, and `answer.best_effort()` takes it out of any of them.

- **The bound** is true in all three cases. From every state, the policy's expected return is at most `bound` below the best possible, and the state's value is within `bound` of both. An evaluation's bound is only about its values. An infinite bound means that nothing is known, because there has been no sweep or the numbers overflowed.
- **The discount** is at least 0 and below 1. An action's own reward counts in full, the next is multiplied by the discount, and so on.
- **The tolerance** is in the units of the rewards. A tolerance of 0 runs until sweeps or precision run out.
- **Probabilities** can't be negative, and an action's have to add up to within 1e-9 of 1. Each is then divided by their total. A refusal reads like `in state worn, action repair: the probabilities add up to 0.75, and not to 1`. It always holds the state and the action, but only prints them if both can be printed. So declare a record with `data`, or give it a line for `Shown`.
- **Ties** go to the action that you listed first. With no margin, that's for returns that come out exactly equal, so rounding can decide a tie, but it does so in the same way each time.
- **The order of outcomes** changes nothing in a listed world. An explored world answers exactly as a listed one does that has the same states, in the order of `model.states()`. There, the order of outcomes can change the order of the states, and so the last digits and the winner of a tie. A margin settles such a tie.
- **The tie margin** widens what counts as a tie, as in `model.solve(0.9, 0.001, tie_margin: 1e-9)`. Each state takes the first listed action whose return is at most the margin below the best there. A return is the action's expected reward, plus the discounted best worth of where it leads, as the last sweep worked it out. The margin is always measured from the best, so near ties don't chain. It's in the units of the rewards, and has to be finite and at least 0, or it's refused with `:bad_tie_margin`. An evaluation picks nothing, so it takes none.
- **With a margin, a solved plan keeps true ties.** It never passes over an earlier action whose true return is within half your margin of the true best. A true return counts where the action leads at its best possible worth. So the run sweeps on past your tolerance while an action that it passed over is too near the best to tell. If your budget ends first, it's `:out_of_sweeps` even with a bound within your tolerance, and a Solver can go on. If precision runs out first, the bound alone decides whether it's solved, so don't go below [the least safe margin](#the-least-safe-margin).
- **What a margin gives up counts toward the bound.** It adds the most that any state's action is below its best, divided by 1 - discount. If that's too much for your tolerance, you still get the margin's actions, but the run sweeps on until it's `:out_of_precision` or `:out_of_sweeps`. To rule that out, keep the margin well under tolerance × (1 - discount). A margin that changes no action costs no precision.

## Seasons
A season ends after a fixed number of steps, so its plan depends on how many are left. It works on any model, such as the one above:

```stet
// What a machine fetches if it's still unsold when the steps run out.
fn scrap_value(machine: Machine) -> F64 { if machine == :working { 2.0 } else { 0.0 } }

fn plan_the_last_days(model: Model<Machine, Job>) {
  answer = model.plan_season(steps: 4, discount: 1.0, tolerance: 1e-9, closing_value: scrap_value)
  if answer is :out_of_precision(rough) { Console.print("only within {rough.bound}") }

  var season = answer.best_effort()
  Console.print("{season.policy(4)}")  // Map { working: run, worn: repair }
  Console.print("{season.policy(1)}")  // Map { working: sell, worn: sell }

  // This takes three more sweeps.
  if season.lengthen_to(7) != :solved { Console.print("only within {season.bound}") }
}
```

| Call | What it does |
|-|-|
| `model.plan_season(steps, discount, tolerance, closing_value, tie_margin)` | Answers with a `Season`. `steps` may be 0. |
| `season.action(state, steps_left)`, `season.policy(steps_left)` | What to do in one state, or a Map for all of them. There's no action with 0 left, or outside the season. |
| `season.value(state, steps_left)`, `season.steps()`, `season.bound` | The estimate, the length and the bound. A `SeasonEvaluation` has these three too. |
| `season.lengthen_to(steps)` | Turns it, in place, into the season that you'd have planned at that length, and returns `:solved` or `:out_of_precision`. A shorter length is refused. |
| `model.evaluate_season(policy, steps, discount, tolerance, closing_value)` | Answers with a `SeasonEvaluation` of your own function from a state and the steps left to an action. |

- **The discount** is from 0 to 1, both included.
- **Closing values** are 0 if you leave them out, and have to be finite. With n steps left, one counts for discount^n of itself. You're asked once for each state that isn't terminal. A terminal state is always worth 0.
- **The bound** covers every state with any number of steps left, and the best possible includes policies that change as the end nears. An answer is `:solved` if that's within the tolerance, and otherwise `:out_of_precision`. Either holds the whole season. It's never `:out_of_sweeps`.
- **The tie margin** picks as above with each number of steps left, and a season keeps it when it's lengthened. It changes no value, but each step adds to the bound the most that any state gave up in it, discounted. So keep the margin well under the tolerance divided by the steps.
- **Refusals** are a `BadSeasonSetting`, a `BadClosingValue` or a `BadSeasonPolicy`, which reads like `in state worn with 2 steps left, the policy's action run isn't offered`.

**Time and memory.** Each step takes one sweep. Beyond the model, a season or its evaluation takes 16 bytes for each state in each step, and up to about 100 more for each step. In bench/seasons.stet, 365 steps of 100,000 states and 1.2 million transitions took 1.1 seconds and 590 MB, whether they were planned at once or added one at a time. A copy of a season takes as much again, so keep it in one `var` or field, and lengthen it there.

**Precision.** With no tie margin, a season's bound is all rounding. It's at most about 1e-14, times the size of the largest value, times the number of steps or 1 / (1 - discount), whichever is less. The demo's warehouse reaches 4e-11 over a week and 3e-8 over a year, and 100,000 steps that each pay 0.1 reach 3e-6. Past about ten outcomes, the bound grows in step with the most that any action of the model has. A huge penalty on an action that isn't picked costs nothing, but a huge closing value raises the bound even in a state that the policy avoids.

## Speed and precision of endless plans
A sweep is one pass over the transitions, on one core. With a tie margin, it looks again at the actions that are listed before each state's best. At worst, each further digit of accuracy takes about 2.3 / (1 - discount) sweeps. A world that soon ends, or soon forgets where it started, needs far fewer.

bench/main.stet times a slippery grid. With a million states and 12 million transitions, it took 1 second to build, 9 seconds to solve (328 sweeps) and 370 MB. Its many near ties take 476 sweeps to settle with a margin of 1e-9. A margin takes no more sweeps if each action that would be passed over without it is truly below the best by more than about the margin plus twice the tolerance. bench/shapes.stet times worlds with very many actions or outcomes.

The least bound that can be reached is roughly 1e-14 / (1 - discount), times the gap between the values of the best and worst states plus the size of the rewards that the policy earns. These raise it:
- **A state that's worth a huge penalty,** even if the policy avoids it. One that's worth -1e9 keeps the bound near 1e-4 at a discount of 0.9. Put the penalty on the actions that lead there, since an action that isn't picked costs no precision.
- **An action with many outcomes.** Past about a hundred, the least bound grows in step with their number.
- **Fixed cycles,** in which rounding keeps the values swinging. Two states that take turns to pay 1 and -1 stall near 2e-10 at a discount of 0.999, and near 2e-6 at 0.99999.

### The least safe margin
A margin is safe if it's at least three times that least bound, which is the one that `solve` reaches with a tolerance of 0 and no margin. Where a state can earn 1 forever or end, that's about 3e-12 at a discount of 0.9, and 3e-8 at 0.999. With a finer margin, precision may run out before the run can tell a tie. It can then be `:solved`, within your tolerance, and still pass over an action that's as good.

## What's proved, and what's tested
The proofs of generic code are for the types that this project uses, which are Ints and pairs of Ints. Those about your functions cover ones that have no effects. None says that a call can't panic: indexes into the model's lists are checked at run time.

### An endless plan's bound
**The bound is proved true of the real code, rounding included, given the two conditions below.** With any tie margin, however a run ended, and from every state, no policy earns more than a finite `bound` above the plan's. The state's value is within `bound` of what the plan earns, and of the best. So a plan from `solve` that's `:solved` is within your tolerance of the best. An evaluation's values are within its bound of what your policy earns. guarantees.stet states these, and proofs/ has the argument.

The two conditions are only tested:
1. **Floats follow IEEE 754.** Adding, subtracting, multiplying or dividing is off by at most one rounding, and comparing floats or converting a count is exact. proofs/floats.stet says just what's assumed.
2. **The model stores your world.** Each action's stored targets are yours, and its stored probabilities and expected reward are within four roundings of the exact ones. The reward may be off by a further 2^-1025, for products that underflow. That covers merging outcomes, dividing by their total, and std's exact sums.

In the proof, a policy has one fixed action for each state, and its return is the solution of Bellman's equations. It's a standard result, and not proved here, that this is its expected return and that no other kind of policy does better.

### Seasons
**A season's bound is proved in the same way, given the same two conditions.** With any tie margin, and from every state with any number of steps left, no policy earns more than a finite `bound` above the season's, and the value is within `bound` of what the season earns, and of the best. An evaluated season's values are within its bound of what your policy earns. Here a policy has one action for each state and number of steps left. That chance or a longer memory does no better is again a standard result. season_guarantees.stet states these.

These are proved with neither condition:
- **Lengthening.** A lengthened season has exactly the actions, values and bound of one that was planned at that length, and takes one sweep for each step that's added. Only a shorter length is refused, and that changes nothing.
- **Actions.** A season's action is one of those that you listed for the state. It has none only in a terminal or unknown state, with 0 left, or outside the season. `season.policy` agrees with `season.action`.
- **Endings.** An answer has the length that you asked for. It's `:solved` if its bound is within the tolerance, and otherwise `:out_of_precision`.
- **Failing.** `plan_season` and `evaluate_season` fail exactly when a setting is out of range, one of your functions fails, or a state that isn't terminal has a closing value that isn't finite or gets no offered action from your policy.

These are only tested: the precision that a season reaches, the words of its refusals, and how often your functions are asked. Its bound is also held to exact fractions in small generated worlds. Under a time limit, a script plans, lengthens and evaluates a million steps, and 250,000 states. Memory was measured by hand.

### Ties
**A state takes the first action that you listed whose computed return is within your margin of the best computed return.** With a margin of 0, that's the first of the best. This is proved with neither condition, of a plan once there has been a sweep, and of a season with each number of steps left. So is that a Solver and a lengthened season keep their margin.

**Unless precision ran out, a solved endless plan with a margin above 0 passes over no earlier action whose true return is within half the margin of the true best.** This is proved given the two conditions, of `solve` and of each run of a Solver. Precision has run out once the part of the bound that more sweeps would shrink is at most half of the allowance for rounding, or the run has stalled. That a safe margin keeps true ties even then is only tested, against exact fractions. So is that a margin takes no more sweeps where no earlier action is near the best.

An earlier action that's truly within your whole margin can still be passed over:
- **An endless run is only sure of half the margin.** An action that's further below the best may go either way.
- **Rounding decides a gap that equals the margin.** If the actions pay 9.99 and 10, a margin of 0.01 ties them with some numbers of steps left, and not with others. Give a little more than the gap that you mean to ignore.

It's proved that the bound counts enough for what a margin gives up. That it counts only what the actions did give up, and not the whole margin, is only tested.

### Also proved, of models and endless plans
- **Building.** Each state of a model has just the actions that you listed for it, in your order. Every one of those has probabilities from 0 to 1 + 1e-9, whose sum is within 1e-9 of 1, and no outcome that can happen has a reward that isn't finite or leads outside the model. The sums are those of std's `ExactSum`, which is trusted to add. `Model.new` has exactly the states that you listed. `Model.explore` has exactly the states that can be reached from your starts, and at most `max_states` of them.
- **Refusing.** A refusal for bad outcomes or an unknown state names a state and one of its actions that has such a fault. Otherwise `Model.new` only refuses a list of over 2^32 states, and `Model.explore` only refuses if valid actions reach more states than that or than `max_states`.
- **Actions.** A plan's action is one of those that you listed for the state, and it has none only in a terminal or unknown state. `plan.policy()` agrees with `plan.action`.
- **Endings.** An answer is `:solved` exactly when its bound is within the tolerance, and either no tie is open or precision has run out. A tie can only be open in a plan with a margin above 0. A run never takes more sweeps than its budget, and is `:out_of_sweeps` only if it took them all.
- **Precision.** A bound has a part that more sweeps would shrink, an allowance for rounding, and what the margin gave up. An answer that isn't solved is `:out_of_precision` exactly when there has been a sweep, and one of these holds:
  - The part that would shrink is at most half of the allowance, and the bound would miss your tolerance even without it, or has overflowed.
  - The run has stalled, which means that this part hasn't halved for 1.4 / (1 - discount) sweeps.
  - The allowance has overflowed.
- **Rounding.** After a sweep whose values, returns and margin are at most 1e20 in size, the bound is finite. Its allowance for each step is only a few roundings of the largest value or return, for each transition of the action that has the most.
- **Ending and failing.** `solve` and `solver.run` always end, and so does `evaluate` if your policy does. They fail exactly when a setting is out of range, or when the policy fails or has no offered action in a state that isn't terminal. An action that's missing or isn't offered is reported with its state.

### Only tested, of models and endless plans
- **That a run gets anywhere.** Ordinary worlds reach ordinary tolerances, and in those, with no tie margin, sweeping on after precision has run out takes at most a third off the bound. That isn't so of every run that stalls in a world with fixed cycles.
- **The bound, from end to end,** with neither condition assumed. Policies, values and evaluations are held to returns worked out in exact fractions. The generated worlds have up to hundreds of states, are listed or explored, and have near ties and rewards from subnormal to overflowing.
- **Repeating.** Resuming changes no answer, and nor does the order of an action's outcomes in a listed world. An explored world's plans, seasons and evaluations are exactly those of one that's listed in its order.
- **That a margin changes nothing else.** After the same sweeps, it changes no value, and no bound unless it changes an action, in a plan or a season. With a margin of 0, the machine above gets exactly the numbers that it did before there were margins.
- **Linear time.** Under time limits, scripts solve a grid of 250,000 states, and build, sweep and evaluate worlds with a million states, a million actions in one state, and a million outcomes of one action. That catches work that grows with the square of any of those, but not a small slowdown.
