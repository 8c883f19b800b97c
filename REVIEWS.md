# Reviews

## 2027-01-07, of cdd3f35 (with tie margins)
**No bug was found.**

### What was tried
All of it was from separate programs that added the package with `stet add`.
- 20,000 generated worlds of up to 6 states, against exact fractions worked out in Python. They had many ties, rewards from 1e-310 to the greatest float, discounts from 0 to 1 - 2^-53 (and 1 in a season), margins from 0 to the greatest float, and budgets from 0 up. Every finite bound was true, of plans, seasons and both kinds of evaluation. Resuming and lengthening changed no answer.
- The README's examples, an empty world, bad settings, steps left far outside a season, and a closing value that fails. States that are records, lists or a float's bits, and actions that are optionals, floats or texts.
- A million explored states, a million runs of one sweep each, and a grid of 90,000 states with and without margins. None took over 3 seconds.

### For the owner to decide
README.md or NOTES.md allows each of these, but they could hurt a user. The worst is first. Unless it says otherwise, the discount is 0.9 and the tolerance is 0.001.

1. **A solved endless plan can pass over an earlier action that's truly as good, or better.** A state offers keep, which pays 1 and leads to a state that pays 1 forever, and then sell, which pays 10 and ends. Both are worth 10. With a margin of 1e-9, 1e-6 or 1e-4, the answer is `:solved` after 88 sweeps, and picks sell. If sell pays only 9.9995, it's still picked at a margin of 1e-6, though keep is listed first and is better by 500 margins. The margin is applied to the last sweep's returns, which may be off by about the tolerance, and the README advises a margin far below that. In the tied world, keep was only picked once the margin was as large as the tolerance. Is the ticket's first "must hold" meant of those estimates, or of the true returns?
2. **When a gain equals the margin, a season's action can flip back and forth.** One state offers keep, which pays 9.99, and change, which pays 10. Both stay there. Plan 60 steps at a discount of 1, a tolerance of 1 and a margin of 0.01. The answer is `:solved`, and picks change with 7 to 12 steps left, and keep with any other number. The exact gap between those two floats is within the margin at every step, but rounding in the returns decides. A margin of a cent is the natural way to ask for the ticket's "gain of a cent". Should the margin allow for rounding, or is it enough to tell users to give a little more?
3. **A margin can make a good plan `:out_of_precision`.** In the ticket's case 2 with a margin of 2e-6, the plan gives up 2e-6 once, and then the world ends. The bound counts that at every step, so it's 0.002 at a discount of 0.999, and 0.0012 in a season of 600 steps at a discount of 1. Neither is solved. This bears on the first open question in NOTES.md.
4. **One huge penalty spoils the policy in states that never meet it.** A state offers 1 now, or 100 two steps later, which is worth 81. Add a state that nothing leads to, whose only action pays -1e30. The run ends as `:out_of_precision` after 2 sweeps, and the first state takes the 1. With -1e12 it takes the 100.
5. **A terminal state that the best policy never reaches can cost thousands of times the sweeps.** At a discount of 0.9999, the README's machine is `:out_of_sweeps` after 100,000, with a bound of 3.2. Without sell and sold, the same policy is solved in 15.

### What README.md called proved
- It said that what the bound counts as given up by a margin is proved to be what some action really gave up. That's claimed of one sweep, but not of the code that uses its answer. In a copy whose `Iteration.sweep` counted the whole margin instead, all 244 claims were still proved, and only tests failed.
- The rule for ties is proved of computed returns. It didn't say how far those can be from the true ones (1 and 2 above).

## 2027-01-07, of 718a3f2 (a second review of the same code)
**One bug was found.** It's small, since it only changes which of two equally good actions is picked, and the last digits of values.

### Bug: in an explored model, the order of an action's outcomes changes the policy
**Input.** Build this world with `Model.explore(["start"], …)`, and solve it at a discount of 0.9 and a tolerance of 0.001, with no tie margin.
- Start offers gamble, and then sell.
- Gamble pays 0, and leads to x, y or z with the probabilities 0.1, 0.2 and 0.7.
- Sell pays 0.9, and leads to end, which is terminal.
- Each of x, y and z offers only collect, which pays 1 and leads to end.

Then do the same with gamble's three outcomes listed as z, y, x.

**The right answer** is the same action both times. README.md says that "the order of an action's outcomes" changes no answer, and rule 6 in NOTES.md says that the same world and settings always give the same one. The README lets rounding decide a tie, but only "in the same way each time". With `Model.new` and the states start, x, y, z and end, both orders pick gamble.

**What it did.** Both answers are `:solved`, but start picks gamble with the first order, and sell with the second. A season of 2 steps does the same with 2 left. A margin of 1e-9 picks gamble with both.

It also happens on a slippery grid of 20 by 20 that's explored from (0, 0), with the same settings. The moves are right, down, left and up, each pays -1, and the far corner is terminal. A move goes ahead with a probability of 0.8, and to each side with 0.1. Reversing each move's outcomes changed the action in 6 states, including the start, and the value in 146. With `Model.new`, it changed nothing.

### What else was tried
All of it was from a separate program that added the package with `stet add`.
- 2,000 worlds of 20 to 319 states, built from known values, with many exact ties. They were scattered, chains, separate islands, rings and one-way, at discounts from 0.5 to 0.999. Plans, evaluations and seasons of 200 steps had their values within the bound. Plans picked a best action, and seasons with a margin picked the first of them. The README's estimates of sweeps and precision held, and so did its advice on an endless plan's margin.
- Policies and closing values that call the package themselves, and failures of the caller's own whose cases have the same names as the package's. That caller also passed `stet release` and `stet prove deps`.
- One plan and one season built natively, for JavaScript and for WebAssembly. The numbers that were compared agreed to the last digit.
- Half a million states that are hard to hash, copies of a Solver and of a season, `best_effort()` called once for each state, `max_states` at its edge, and probabilities that are empty, NaN, -0, subnormal or at the edge of the slack.

### For the owner to decide
- **A season slows down once its values have faded to nearly 0.** Take 2,000 states and 20,000 transitions with no rewards, closing values from 0 to 1,999, and 20,000 steps. That took 0.9 seconds at a discount of 1, and 20 seconds at 0.9, where the values end near 1e-322. It isn't counted as a bug, since it took thousands of steps with no reward, and the time is still linear.
