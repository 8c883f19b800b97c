# planning
This package works out what to do in a world where actions have uncertain results, such as when a warehouse should restock or how a game's opponent should move. You list the states, the actions and each action's possible outcomes (a finite Markov decision process). It uses value iteration to find a *policy*, which is an action for each state. It also tells you how far that policy can fall short of the best, with rounding allowed for.

## Build a model and solve it
Add the package to your program with `stet add PATH/TO/THIS/FOLDER local/planning`. This program decides whether to run, repair or sell a machine:

```stet
import local/planning { Model, Outcome }

type Machine = working | worn | sold
type Job = run | repair | sell

// A state with no actions is terminal, and is worth 0.
fn jobs(machine: Machine) -> List<Job> {
  match machine {
    :working => [:run, :sell]
    :worn => [:repair, :sell]
    :sold => []
  }
}

fn outcomes(_machine: Machine, job: Job) -> List<Outcome<Machine>> {
  match job {
    :run => [
      Outcome { probability: 0.75, next: :working, reward: 10.0 },
      Outcome { probability: 0.25, next: :worn, reward: 10.0 },
    ]
    :repair => [Outcome { probability: 1.0, next: :working, reward: -5.0 }]
    :sell => [Outcome { probability: 1.0, next: :sold, reward: 12.0 }]
  }
}

fn main() {
  model = Model.new(Machine.all, jobs, outcomes)
  match model.solve(discount: 0.9, tolerance: 1e-6) {
    :solved(plan) => Console.print("{plan.policy()}")
    :out_of_sweeps(plan) | :out_of_precision(plan) => Console.print("only within {plan.bound}")
  }
}
```
```text
Map { working: run, worn: repair }
```

demo/main.stet is a larger example, which plans a warehouse's restocking.

### The model
`Model.new` takes your list of states. If you'd rather not list them, `Model.explore(starts, actions, outcomes, max_states)` finds those that can be reached, and `model.states()` gives them in order.

A state is any type that can be a Map's key, and an action is any type that has `==`. Neither can hold a borrow, so use a Text for a Str. A state can't hold a float either, so use `x.bits()`.

An action's probabilities can't be negative, and have to add up to within 1e-9 of 1. Each is then divided by their total. Bad probabilities are refused, and so is an outcome that leads to a state that you didn't list. A refusal reads like `in state worn, action repair: the probabilities add up to 0.75, and not to 1`. It always holds the state and the action, but only prints them if both can be printed, so declare a record with `data` or give it a line for `Shown`.

### The answer
`model.solve(discount, tolerance, max_sweeps)` goes over the model again and again, and each pass is called a *sweep*.
- **The discount** is at least 0 and below 1. An action's own reward counts in full, the next is multiplied by the discount, and so on. The total is called the *return*.
- **The tolerance** is how far below the best expected return you'll accept, in the units of the rewards. A tolerance of 0 runs until sweeps or precision run out.
- **The budget,** `max_sweeps`, is 100,000 if you leave it out.

The answer is `:solved`, `:out_of_sweeps` or `:out_of_precision`. Each holds a plan, and `answer.best_effort()` takes it out of any of them.

| Call | What it gives |
|-|-|
| `plan.action(state)`, `plan.policy()` | The action in one state, or a Map of them all. A terminal state has none. |
| `plan.value(state)` | An estimate of the state's expected return. |
| `plan.bound` | The most by which the policy's expected return is below the best possible, from any state. Each value is within this of both. |
| `plan.sweeps` | The number of sweeps that were done. |

The bound is true however the run ended. It's infinite if there has been no sweep, or if the numbers overflowed.

### Resuming, and judging your own policy
To solve in several runs, such as a few sweeps in each frame of a game, make a `Solver.new(model, discount)`. Each `solver.run(tolerance, max_sweeps)` goes on from the last.

`model.evaluate(policy, discount, tolerance, max_sweeps)` estimates what your own function from a state to an action earns. It answers with an `Evaluation`, which has `value`, `bound` and `sweeps`. Its bound is only about its values.

## Seasons
A *season* ends after a fixed number of steps, so its plan depends on how many are left. To try one, replace the `main` above with this:

```stet
// What a machine fetches if it's still unsold when the steps run out.
fn scrap_value(machine: Machine) -> F64 { if machine == :working { 2.0 } else { 0.0 } }

fn main() {
  model = Model.new(Machine.all, jobs, outcomes)
  answer = model.plan_season(steps: 4, discount: 1.0, tolerance: 1e-9, closing_value: scrap_value)
  var season = answer.best_effort()
  Console.print("{season.policy(4)}")
  Console.print("{season.policy(1)}")

  // This takes three more sweeps.
  if season.lengthen_to(7) != :solved { Console.print("only within {season.bound}") }
}
```
```text
Map { working: run, worn: repair }
Map { working: sell, worn: sell }
```

A season may have 0 steps, and its discount may be 1. A closing value has to be finite, and is 0 if you leave it out. With n steps left, it counts for discount^n of itself. You're asked for it once in each state that isn't terminal, since a terminal state is always worth 0.

The bound covers every state with any number of steps left, and the best possible includes policies that change as the end nears. The answer is `:solved` if the bound is within your tolerance, and otherwise `:out_of_precision`. Either holds the whole season.

| Call | What it does |
|-|-|
| `season.action(state, steps_left)`, `season.policy(steps_left)` | These say what to do. There's no action with 0 left, or outside the season. |
| `season.value(state, steps_left)`, `season.steps()`, `season.bound` | These give the estimate, the length and the bound. |
| `season.lengthen_to(steps)` | This turns it, in place, into the season that you'd have planned at that length with the same settings, and says whether that's solved. A shorter length is refused. |
| `model.evaluate_season(policy, steps, discount, tolerance, closing_value)` | This judges your own function from a state and the steps left to an action. Its `SeasonEvaluation` has `value`, `steps` and `bound`. |

A season's refusals are a `BadSeasonSetting`, a `BadClosingValue` or a `BadSeasonPolicy`.

## Ties
Of actions whose returns come out exactly equal, the one that you listed first wins. So rounding can decide a tie, though in the same way each time. The order of outcomes changes nothing in a listed world. In an explored one, it can change the order of the states, and so the last digits and the winner of a tie.

To keep your first choice when it's nearly as good, pass a *tie margin* to `solve`, `Solver.new` or `plan_season`, as in `model.solve(0.9, 0.001, tie_margin: 1e-9)`. It's in the units of the rewards, has to be finite and at least 0, and is 0 if you leave it out. Each state then takes the first listed action whose return is at most the margin below the best there. That return counts where the action leads at its best worth, as the sweep worked it out. So near ties don't chain, and the margin changes no sweep's values.

**A solved endless plan also keeps true ties.** It never passes over an earlier action whose true return is within half your margin of the true best, though one that's further below may go either way. To be sure of that, the run sweeps on past your tolerance while an action is too near the best to tell. If your budget ends first, it's `:out_of_sweeps` even with a bound within your tolerance. It takes no more sweeps if each action that would be passed over without a margin is truly below the best by more than about the margin plus twice the tolerance.

Choose the margin with these limits in mind:
- **Keep it well under tolerance × (1 - discount),** or in a season, the tolerance divided by the steps. The bound counts the most that any state's action gives up, as if that happened at every step. If that's too much, you still get the margin's actions, but the answer isn't solved, and an endless run first sweeps on until precision or sweeps run out. A margin that changes no action costs no precision.
- **Keep it at least three times the least bound,** which is the one that `solve` reaches with a tolerance of 0 and no margin. Where a state can earn 1 forever or end, this least safe margin is about 3e-12 at a discount of 0.9, and 3e-8 at 0.999. With a finer one, precision may run out before the run can tell a tie. The bound alone then decides whether it's `:solved`, so it may pass over an action that's as good.
- **Give a little more than the difference that you mean to ignore,** since rounding decides one that equals the margin. If two actions pay 9.99 and 10, a margin of 0.01 ties them with some numbers of steps left, and not with others.

## Speed and precision
### Endless plans
A sweep is one pass over the transitions, on one core, and with a margin it looks again at the actions before each state's best. At worst, each further digit of accuracy takes about 2.3 / (1 - discount) sweeps. A world that soon ends, or soon forgets where it started, needs far fewer. The grid in bench/main.stet, with a million states and 12 million transitions, took 1 second to build, 9 seconds to solve and 370 MB. That was 328 sweeps, and its many near ties take 476 with a margin of 1e-9. bench/shapes.stet times worlds with very many actions or outcomes.

The least bound that can be reached is roughly 1e-14 / (1 - discount), times the gap between the values of the best and worst states plus the size of the rewards that the policy earns. These raise it:
- **A state that's worth a huge penalty** does, even if the policy avoids it. One that's worth -1e9 keeps the bound near 1e-4 at a discount of 0.9. Put the penalty on the actions that lead there, since an action that isn't picked costs no precision, here or in a season.
- **An action with over about a hundred outcomes** raises it in step with their number.
- **Fixed cycles** let rounding keep the values swinging. Two states that take turns to pay 1 and -1 stall near 2e-10 at a discount of 0.999, and near 2e-6 at 0.99999.

### Seasons
Each step takes one sweep. Beyond the model, a season or its evaluation takes 16 bytes for each state in each step, and up to about 100 more for each step. In bench/seasons.stet, 365 steps of 100,000 states and 1.2 million transitions took 1.1 seconds and 590 MB, whether they were planned at once or added one at a time. A copy takes as much memory again, so keep a season in one `var` or field, and lengthen it there. A season whose values fade to nearly 0, as they do after thousands of discounted steps with no reward, can take about twenty times as long.

Rounding puts at most about 1e-14 in a season's bound, times the size of the largest value, times the number of steps or 1 / (1 - discount), whichever is less. The demo's warehouse reaches 4e-11 over a week and 3e-8 over a year, and 100,000 steps that each pay 0.1 reach 3e-6. Past about ten outcomes, the bound grows in step with the most that any action has. A huge closing value raises it for every state, even if the policy avoids that one.

## What's proved
The proofs are about the real code. Those of generic code are for the types that this project uses, which are Ints and pairs of Ints, and those about your functions cover ones that have no effects. None says that a call can't panic, since indexes into the model's lists are checked at run time.

### Given two conditions
guarantees.stet and season_guarantees.stet state these, and proofs/ has the arguments.
- **Every finite bound is true, rounding included,** for plans, seasons and both kinds of evaluation, with any margin and however the run ended. So a `:solved` plan is within your tolerance of the best.
- **A solved endless plan with a margin above 0 keeps true ties,** unless precision ran out.

The two conditions are only tested:
1. **Floats follow IEEE 754.** Adding, subtracting, multiplying or dividing is off by at most one rounding, and comparing floats or converting a count is exact. proofs/floats.stet says just what's assumed.
2. **The model stores your world.** Each action's stored targets are yours, and its stored probabilities and expected reward are within four roundings of the exact ones. The reward may be off by a further 2^-1025, for products that underflow. That covers merging outcomes, dividing by their total, and std's exact sums.

In the proofs, a policy has one fixed action for each state, or in a season for each state and number of steps left. Its return is the solution of Bellman's equations. It's a standard result, and not proved here, that this is its expected return and that no other kind of policy does better.

### With neither condition
- **Building.** A model has exactly the states that you listed, or that can be reached from your starts within `max_states`. Each has just the actions that you listed, in your order. Their probabilities are valid, and no outcome that can happen has a reward that isn't finite or leads outside the model. The sums are those of std's `ExactSum`, which is trusted to add.
- **Refusing a world.** A refusal names a state and an action that have the fault, or else the world has more states than `max_states` or 2^32.
- **Actions.** The action of a plan or a season is one that you listed for the state, and is missing only in an unknown state and where this page says so. Once there has been a sweep, it's the first whose computed return is within your margin of the best computed return. `policy` agrees with `action`, and a Solver keeps its margin.
- **Endings.** An endless run is `:solved` exactly when its bound is within the tolerance, and either no tie is left to settle or precision has run out. It never takes more sweeps than its budget, and is `:out_of_sweeps` only if it took them all. A season has the length that you asked for, and is `:solved` exactly when its bound is within the tolerance.
- **Running out of precision.** After a sweep, precision has run out if the part of the bound that more sweeps would shrink is at most half of the part that's rounding, or if rounding's part has overflowed. It has also run out if the run has stalled, which means that the first part hasn't halved for 1.4 / (1 - discount) sweeps. A run that isn't solved says `:out_of_precision` exactly then, unless it hasn't stalled, and its bound is finite and would meet your tolerance without that first part.
- **Rounding.** After an endless run's sweep whose values, returns and margin are at most 1e20 in size, the bound is finite. In each step it allows for only a few roundings of the largest value or return, for each transition of the action that has the most.
- **Lengthening.** A lengthened season has exactly the actions, values and bound of one that was planned at that length, and takes one sweep for each step that's added. Only a shorter length is refused, and that changes nothing.
- **Ending and failing.** Planning and evaluating always end, if your functions do. They fail exactly when a setting is out of range, one of your functions fails, or a state that isn't terminal has a closing value that isn't finite or gets no offered action from your policy. When `evaluate` refuses your policy, it names a state that has the fault.

## What's only tested
- **Runs get somewhere.** Ordinary worlds and seasons reach ordinary tolerances. In those, with no margin, sweeping on after precision has run out takes at most a third off the bound. That isn't so of every run that stalls in a world with fixed cycles.
- **The bounds are true from end to end,** with neither condition assumed. They're held to exact fractions in generated worlds, with near ties and with rewards from subnormal to overflowing. Those have up to hundreds of states for endless plans, and a few for seasons.
- **Answers repeat.** Resuming changes no answer, and nor does the order of outcomes in a listed world. An explored world answers exactly as one that's listed in its order.
- **A margin costs no more than this page says.** That covers its sweeps, that it changes no value, and that the bound counts only what the actions gave up. It's also only tested that a safe margin keeps true ties once precision has run out.
- **Refusals are worded as they should be,** and your functions are asked no more often than they have to be.
- **Time is linear.** Under time limits, scripts try a grid of 250,000 states, worlds with a million states, actions or outcomes, and seasons of a million steps or 250,000 states. That catches work that grows with the square of any of those, but not a small slowdown. Memory was measured by hand.

To work on the package itself, start with NOTES.md and engine/GLOSSARY.md.
