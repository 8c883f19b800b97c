# Reviews

## 2027-01-07, of cdd3f35 (with tie margins)
**No bug was found.**

### What was tried
All of it was from separate programs that added the package with `stet add`.
- 20,000 generated worlds of up to 6 states, against exact fractions worked out in Python. They had many ties, rewards from 1e-310 to the greatest float, discounts from 0 to 1 - 2^-53 (and 1 in a season), margins from 0 to the greatest float, and budgets from 0 up. Every finite bound was true, of plans, seasons and both kinds of evaluation. Resuming and lengthening changed no answer.
- The README's examples, an empty world, bad settings, steps left far outside a season, and a closing value that fails. States that are records, lists or a float's bits, and actions that are optionals, floats or texts.
- A million explored states, a million runs of one sweep each, and a grid of 90,000 states with and without margins. None took over 3 seconds.

### For the owner to decide
README.md or NOTES.md allows each of these, but they could hurt a user. The worst is first. Unless it says otherwise, the discount is 0.9 and the tolerance is 0.001.

1. **A solved endless plan can pass over an earlier action that's truly as good, or better.** A state offers keep, which pays 1 and leads to a state that pays 1 forever, and then sell, which pays 10 and ends. Both are worth 10. With a margin of 1e-9, 1e-6 or 1e-4, the answer is `:solved` after 88 sweeps, and picks sell. If sell pays only 9.9995, it's still picked at a margin of 1e-6, though keep is listed first and is better by 500 margins. The margin is applied to the last sweep's returns, which may be off by about the tolerance, and the README advises a margin far below that. In the tied world, keep was only picked once the margin was as large as the tolerance. Is the ticket's first "must hold" meant of those estimates, or of the true returns?
2. **When a gain equals the margin, a season's action can flip back and forth.** One state offers keep, which pays 9.99, and change, which pays 10. Both stay there. Plan 60 steps at a discount of 1, a tolerance of 1 and a margin of 0.01. The answer is `:solved`, and picks change with 7 to 12 steps left, and keep with any other number. The exact gap between those two floats is within the margin at every step, but rounding in the returns decides. A margin of a cent is the natural way to ask for the ticket's "gain of a cent". Should the margin allow for rounding, or is it enough to tell users to give a little more?
3. **A margin can make a good plan `:out_of_precision`.** In the ticket's case 2 with a margin of 2e-6, the plan gives up 2e-6 once, and then the world ends. The bound counts that at every step, so it's 0.002 at a discount of 0.999, and 0.0012 in a season of 600 steps at a discount of 1. Neither is solved. This bears on the first open question in NOTES.md.
4. **One huge penalty spoils the policy in states that never meet it.** A state offers 1 now, or 100 two steps later, which is worth 81. Add a state that nothing leads to, whose only action pays -1e30. The run ends as `:out_of_precision` after 2 sweeps, and the first state takes the 1. With -1e12 it takes the 100.
5. **A terminal state that the best policy never reaches can cost thousands of times the sweeps.** At a discount of 0.9999, the README's machine is `:out_of_sweeps` after 100,000, with a bound of 3.2. Without sell and sold, the same policy is solved in 15.

### What README.md called proved
- It said that what the bound counts as given up by a margin is proved to be what some action really gave up. That's claimed of one sweep, but not of the code that uses its answer. In a copy whose `Iteration.sweep` counted the whole margin instead, all 244 claims were still proved, and only tests failed.
- The rule for ties is proved of computed returns. It didn't say how far those can be from the true ones (1 and 2 above).
