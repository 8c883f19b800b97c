# Notes

## Open questions
- **"Ordered" types.** A Stet variant, such as `type Move = left | right`, can't be `Ordered`, and it's the natural type for an action. So the package asks only that states can be a Map's keys and that actions can be compared with `==`, and takes their order from the lists that the user gives. That admits every ordered type except a state that holds a float. Is that exception acceptable?
- **Which probabilities are invalid.** The spec doesn't say, and floats such as 0.1 seldom add up to exactly 1. An action's total may be within 1e-9 of 1, and each probability is then divided by the total. The guarantee is about that world.

## Rules that must always hold
1. When I'm told that it's solved, following the policy from any state earns within my tolerance of the best possible, rounding included.
2. The bound that I'm given is true however the run ended, both of the policy and of the values. So is the bound on a policy of my own.
3. A run stops within my sweep budget, and if it didn't reach my tolerance it says whether sweeps or precision ran out.
4. Invalid probabilities never get into a model, and I'm told the state and the action that had them.
5. The policy only ever picks an action that the state offers.
6. The same world and settings always give the same answer, even if I stop and resume.
7. A sweep takes time in proportion to the number of transitions.
