# Notes

## Open questions
None.

## Rules that must always hold
1. When I'm told that it's solved, following the policy from any state earns within my tolerance of the best possible, rounding included.
2. The bound that I'm given is true however the run ended, rounding included, both of the policy and of the values. So is the bound on a policy of my own. In a season it holds with any number of steps left, and the best possible includes policies that change with them.
3. An endless run stops within my sweep budget, and if it isn't solved it says whether sweeps or precision ran out. A season is solved exactly when its bound is within my tolerance. Otherwise it's out of precision, and I still get all of it.
4. Invalid probabilities never get into a model, and I'm told the state and the action that had them.
5. A plan or a season only ever picks an action that the state offers.
6. The same world and settings always give exactly the same answer, even if I stop and resume, or reach a season's length by lengthening it. An explored world answers as it does when it's listed in the order that exploring reports.
7. A sweep takes time in proportion to the number of transitions. Each step of a season takes one sweep, even when it's added later. Beyond the model, a season's memory grows only with states times steps.
8. No action is picked over one that I listed before it and whose computed return is within my tie margin of the best. Unless precision ran out, a solved endless plan with a margin above 0 also picks nothing over an earlier action that's truly within half my margin of the best.

## Other rules
### Models
- States and actions needn't be `Ordered`, and take their order from the lists that I give.
- An outcome whose probability is 0 is ignored, even if its state is unknown or its reward isn't finite. Any other reward that isn't finite is refused, naming the state and the action.
- A probability below 0 is refused however small it is, as `1.0 - 0.9 - 0.1` is.
- A state that's listed twice counts once. Outcomes of one action that lead to the same state are one transition.
- A world with no states is accepted, and its policy is empty.

### Refusals
- The first fault is the one that's refused: the discount, the tolerance, the tie margin, the closing values, and then the policy from 1 step left up. States go in the model's order.
- A bad margin is refused as `:bad_tie_margin`, giving the value and the right range. A bad closing value is refused naming its state. Both are checked even for a season of 0 steps.
- A policy that's evaluated needs an offered action in every state that isn't terminal, even one that it never reaches. It's asked once for each, and in a season once for each number of steps left. A refusal names the state, any steps left and any action.

### Endless runs
- An answer is the last sweep's, though an earlier one may have had a lower bound. Near the limit of precision, with no tie margin, the last has been seen to be 1.6 times the least.
- There's one bound for all states, and a run stops once that can't improve. With a state that's worth -1e30, it says `:out_of_precision` after two sweeps, and its policy may be poor in states that never go there.
- In about one in a thousand random worlds with fixed cycles, sweeping on after a stall would have taken over a third off the bound, and at most five sixths in those that were tried.
- A Solver that ran out of precision can go on to a looser tolerance that rounding and its tie margin leave room for. One that has stalled does no more sweeps.
- If precision and sweeps run out together, the answer is `:out_of_precision`.
- A sweep over values near 1e307 counts as an overflow. After an overflow, an answer's values may be infinite or NaN.
- With a budget of 0, a new run's policy is each state's first action.
- While a run sweeps on to settle a tie, its bound may rise over my tolerance again, since the earlier action that it then picks may give something up.
- Precision has run out for ties at the sweep where a run with a tolerance of 0 would stop. A solved answer doesn't say whether that happened.
- An evaluation can't be resumed.

### Seasons
- With 0 steps left, the value is exactly the closing value. So a season of 0 steps has a bound of 0.
- An unknown state has no value, and nor do steps left outside the season.
- Lengthening never asks for a closing value again, and never lowers the bound. Lengthening a season to its own length changes nothing. An evaluation can't be lengthened.
