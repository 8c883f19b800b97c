# planning
Works out what to do in each state of a finite world whose actions have uncertain results (a Markov decision process), by value iteration. It returns a policy, an estimate of each state's value, and a bound on how far the policy's expected return can fall short of the best, with rounding allowed for.

Add it to your program with `stet add PATH/TO/THIS/FOLDER local/planning`.

```stet
import local/planning { Model, Outcome }

type Machine = working | worn | sold
type Job = run | repair | sell

// A state with no actions is terminal, and is worth 0.
fn jobs(machine: Machine) -> List<Job> {
  match machine {
    :working => [:run, :sell]
    :worn => [:repair, :sell]
    :sold => []
  }
}

fn outcomes(_machine: Machine, job: Job) -> List<Outcome<Machine>> {
  match job {
    :run => [
      Outcome { probability: 0.75, next: :working, reward: 10.0 },
      Outcome { probability: 0.25, next: :worn, reward: 10.0 },
    ]
    :repair => [Outcome { probability: 1.0, next: :working, reward: -5.0 }]
    :sell => [Outcome { probability: 1.0, next: :sold, reward: 12.0 }]
  }
}

fn main() {
  model = Model.new(Machine.all, jobs, outcomes)
  match model.solve(discount: 0.9, tolerance: 1e-6) {
    // This prints Map { working: run, worn: repair }.
    :solved(plan) => Console.print("{plan.policy()}")
    :out_of_sweeps(plan) | :out_of_precision(plan) => Console.print("only within {plan.bound}")
  }
}
```

demo/main.stet plans a warehouse's restocking, and compares the plan with a rule of thumb.

## The calls
A state is any type that can be a Map's key, such as a number, a text, a variant, or a tuple or record of those. An action is any type that has `==`.

| Call | What it does |
|-|-|
| `Model.new(states, actions, outcomes)` | Checks a world and stores it. An outcome that leads outside `states` is refused. |
| `Model.explore(starts, actions, outcomes, max_states)` | The same, for the states that can be reached from `starts`. `model.states()` lists them. |
| `model.solve(discount, tolerance, max_sweeps)` | Looks for the best policy, and answers with a `Plan`. `max_sweeps` is 100,000 if you leave it out. |
| `model.evaluate(policy, discount, tolerance, max_sweeps)` | Answers with an `Evaluation` of your own function from a state to an action. |
| `Solver.new(model, discount)`, `solver.run(tolerance, max_sweeps)` | Solves in several runs, such as a few sweeps in each frame of a game. Each run goes on from the last. |
| `plan.action(state)`, `plan.policy()` | What to do in one state, or a Map for all of them. A terminal state has no action. |
| `plan.value(state)`, `plan.bound`, `plan.sweeps` | The estimate, the bound and the work done. An `Evaluation` has these three too. |

An answer is `:solved`, `:out_of_sweeps` or `:out_of_precision`. Each holds what was found, and `answer.best_effort()` takes it out of any of them.

- **The bound** is true in all three cases. From every state, the policy's expected return is at most `bound` below the best possible, and the state's value is within `bound` of both. An evaluation's bound is only about its values. An infinite bound means that nothing is known, because there has been no sweep or the numbers overflowed.
- **The discount** is at least 0 and below 1. An action's own reward counts in full, the next is multiplied by the discount, and so on.
- **The tolerance** is in the units of the rewards. A tolerance of 0 runs until sweeps or precision run out.
- **Probabilities** can't be negative, and an action's have to add up to within 1e-9 of 1. Each is then divided by their total. A refusal reads like `in state worn, action repair: the probabilities add up to 0.75, and not to 1`.
- **Ties** go to the action that you listed first. That's for returns that come out exactly equal, so rounding can decide a tie, but it does so in the same way each time.

## Speed and precision
A sweep is one pass over the transitions, on one core. At worst, each further digit of accuracy takes about 2.3 / (1 - discount) sweeps. A world that soon ends, or soon forgets where it started, needs far fewer.

bench/main.stet times a slippery grid. With a million states and 12 million transitions, it took 1 second to build, 9 seconds to solve (328 sweeps) and 370 MB.

The least bound that can be reached is roughly 1e-14 / (1 - discount), times the gap between the values of the best and worst states plus the size of the rewards that the policy earns. It's higher if an action has hundreds of outcomes, or if the world runs in fixed cycles.

## What's proved, and what's tested
These are proved. A generic function's proof is for the types and functions that this project's demo and benchmark give it.
- An answer is `:solved` exactly when its bound is within the tolerance. A run never takes more sweeps than its budget, and is `:out_of_sweeps` only if it took them all.
- `solve` always ends, and fails exactly when the discount or the tolerance is out of range.
- The check of an action refuses a probability that's negative, NaN or over 1 + 1e-9, and names the state and action that it was given. It accepts only a total within 1e-9 of 1, and a finite expected reward. Adding up that total, and checking every action of a world, are only tested.
- A plan's action is one of those that the model stores for the state. That the model stores them under the right state is only tested.
- In each state, a sweep picks an action whose computed return no other beats, and no earlier one equals.

**That the bound is true isn't proved by the compiler.** engine/bounds.stet has the argument. The tests hold policies, values and evaluations to it against returns worked out in exact fractions, on generated worlds of up to four states with near ties, and rewards from subnormal to overflowing.

Also only tested: when precision is said to have run out, that resuming and the order of outcomes change no answer, and exploring. That a sweep takes linear time is only measured, and a script solves 250,000 states under a time limit. Indexes into the model's lists are checked at run time.
