# Notes

## Open questions
None.

## Rules that must always hold
1. When I'm told that it's solved, following the policy from any state earns within my tolerance of the best possible, rounding included.
2. The bound that I'm given is true however the run ended, both of the policy and of the values. So is the bound on a policy of my own.
3. An endless run stops within my sweep budget, and if it isn't solved it says whether sweeps or precision ran out.
4. Invalid probabilities never get into a model, and I'm told the state and the action that had them.
5. The policy only ever picks an action that the state offers.
6. The same world and settings always give the same answer, even if I stop and resume.
7. A sweep takes time in proportion to the number of transitions.
8. A season's bound is true from every state with any number of steps left, rounding included, for its plan and for my own policy. The best possible includes policies that change with the steps left.
9. A lengthened season has exactly the actions, values and bound of one that was planned at that length.
10. A season's plan only picks actions that the state offers.
11. A season is solved exactly when its bound is within my tolerance. Otherwise it's out of precision, and I still get all of it.
12. Each step of a season takes one sweep, even when it's added later. Beyond the model, its memory grows only with states times steps.
13. No action is picked over one that I listed before it and whose computed return is within my tie margin of the best.
14. With no tie margin, or one of 0, every answer is exactly what it was before there were margins.
15. Unless precision ran out, a solved endless plan with a margin above 0 picks nothing over an earlier action that's truly within half my margin of the best.
16. An explored world answers exactly as the same world does when it's listed in the order that exploring reports.

## Other rules
- States and actions needn't be `Ordered`, and take their order from the lists that I give. A state has to be able to be a Map's key, so it can't hold a float. An action needs `==`. Neither can hold a borrow, such as a Str.
- An action's probabilities may add up to within 1e-9 of 1, and each is then divided by their total. Every bound is about that world.
- An outcome whose probability is 0 is ignored, even if its state is unknown or its reward isn't finite. Any other reward that isn't finite is refused, naming the state and the action.
- A probability below 0 is refused however small it is, as `1.0 - 0.9 - 0.1` is.
- A state that's listed twice counts once. Outcomes of one action that lead to the same state are one transition.
- A world with no states is accepted, and its policy is empty. A world can have at most 2^32 states.
- An endless run's answer is its last sweep's, though an earlier one may have had a lower bound. Near the limit of precision, with no tie margin, the last has been seen to be 1.6 times the least.
- There's one bound for all states, and an endless run stops once that can't improve. With a state that's worth -1e30, it says `:out_of_precision` after two sweeps, and its policy may be poor in states that never go there.
- An endless run stalls, and stops, once rounding has kept it from halving its error in the time that should have quartered it. In about one in a thousand random worlds with fixed cycles, sweeping on would have taken over a third off the bound, and at most five sixths in those that were tried.
- A Solver that ran out of precision can go on to a looser tolerance that rounding and its tie margin leave room for. One that has stalled does no more sweeps.
- If precision and sweeps run out together, the answer is `:out_of_precision`.
- A sweep over values near 1e307 counts as an overflow, and gives an infinite bound. After an overflow, an answer's values may be infinite or NaN. With a budget of 0, a new run's policy is each state's first action.
- A policy that's evaluated needs an offered action in every state that isn't terminal, even one that it never reaches. An evaluation can't be resumed.

### Seasons
- A season's discount is from 0 to 1, both included. Endless planning refuses 1.
- A closing value is 0 unless I give one, and with n steps left it counts for discount^n of itself. I'm asked once for each state that isn't terminal, even for 0 steps, and never on lengthening. One that isn't finite is refused, naming the state. A terminal state is always worth 0.
- With 0 steps left there's no action, and the value is exactly the closing value. So a season of 0 steps has a bound of 0.
- An unknown state, or steps left outside the season, has no action and no value. The whole policy is empty with 0 steps left, and outside the season.
- A season keeps its discount and tolerance when it's lengthened, and its bound never falls. Lengthening it to its own length changes nothing. A shorter length is refused, and changes nothing either.
- My own policy is asked once for each state that isn't terminal and each number of steps left, from 1 up. An action that's missing or isn't offered is refused, naming the state, the steps left and any action. An evaluation can't be lengthened.
- A season has one bound too, so one huge value, such as a closing value of -1e30, raises it for every state, even if the policy avoids that one.
- The first fault is the one that's refused: the discount, the tolerance, the tie margin, the closing values, and then the policy from 1 step left up. States go in the model's order.

### Tie margins
- In each state, and with each number of steps left, the plan picks the first listed action whose return is at most the margin below the best there. That's the best return minus the action's, as floats work it out in the sweep.
- A return counts where the action leads at its best worth, and not at the worth of what the margin picks there. So near ties don't chain from step to step either, and a margin changes no sweep's values.
- The bound counts the most that any state's pick gave up in a sweep, as if I met that state at every step. After the same sweeps, a margin that changes no pick changes no bound.
- If that keeps the bound over my tolerance, I still get the margin's picks, and the answer isn't solved. That has no ending of its own. An endless run first sweeps on until precision or sweeps run out, since its picks may still change.
- While an endless run sweeps on to settle a tie, its bound may rise over my tolerance again, since the earlier action that it then picks may give something up.
- Precision has run out for ties at the sweep where a run with a tolerance of 0 would stop. A solved answer doesn't say whether that happened.
- A margin that's negative or isn't finite is refused with a case of its own, `:bad_tie_margin`, even for a season of 0 steps, giving the value and the right range. A bad discount or tolerance in the same call is reported first.
- A Solver keeps its margin in every run, and a season keeps its own when it's lengthened. An evaluation takes none.
