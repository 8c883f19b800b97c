# Notes

## Open questions
- **"Ordered" types.** A Stet variant, such as `type Move = left | right`, can't be `Ordered`, and it's the natural type for an action. So the package asks only that states can be a Map's keys and that actions can be compared with `==`, and takes their order from the lists that the user gives. That leaves out some ordered types: a state that holds a float, and a state or action that holds a borrow, such as a Str. Is that acceptable? The alternative is a second kind of Model that finds its states by `<`.
- **Which probabilities are invalid.** The spec doesn't say, and floats such as 0.1 seldom add up to exactly 1. An action's total may be within 1e-9 of 1, and each probability is then divided by the total. The guarantee is about that world.
- **Which bound a run "did reach".** The answer is the last sweep's, though an earlier one may have had a lower bound. Near the limit of precision the last has been seen to be 1.6 times the least, and once values near 1e307 it's infinite. The alternative is to keep a copy of the best sweep. Is that wanted?
- **A huge penalty in one state.** There's one bound for all states, and a run stops once that can't improve. With a state that's worth -1e30, it says `:out_of_precision` after two sweeps, and its policy may be poor in states that never go there. The alternatives are to sweep on with no better bound to show for it, or to give each state its own bound. Is either wanted?
- **When to give up on cycles.** A run stalls once rounding has kept it from halving its error in the time that should have quartered it. In about one in a thousand random worlds with fixed cycles, sweeping on would have taken over a third off the bound, and at most five sixths in those that were tried. The alternative is to use up the whole budget. Is stopping acceptable?

## Rules that must always hold
1. When I'm told that it's solved, following the policy from any state earns within my tolerance of the best possible, rounding included.
2. The bound that I'm given is true however the run ended, both of the policy and of the values. So is the bound on a policy of my own.
3. A run stops within my sweep budget, and if it didn't reach my tolerance it says whether sweeps or precision ran out.
4. Invalid probabilities never get into a model, and I'm told the state and the action that had them.
5. The policy only ever picks an action that the state offers.
6. The same world and settings always give the same answer, even if I stop and resume.
7. A sweep takes time in proportion to the number of transitions.

## Other rules
- An outcome whose probability is 0 is ignored, even if its state is unknown or its reward isn't finite. Any other reward that isn't finite is refused, naming the state and the action.
- A probability below 0 is refused however small it is, as `1.0 - 0.9 - 0.1` is.
- A state that's listed twice counts once. Outcomes of one action that lead to the same state are one transition.
- A world with no states is accepted, and its policy is empty. A world can have at most 2^32 states.
- A Solver that ran out of precision can go on to a looser tolerance that rounding leaves room for. One that has stalled does no more sweeps.
- If precision and sweeps run out together, the answer is `:out_of_precision`.
- After an overflow, an answer's values may be infinite or NaN. With a budget of 0, a new run's policy is each state's first action.
- A policy that's evaluated needs an offered action in every state that isn't terminal, even one that it never reaches. An evaluation can't be resumed.
