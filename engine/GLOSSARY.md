# The engine's words
The code in engine/ and the proofs in proofs/ use each of these for one thing.

## A sweep
| Word | What it is |
|-|-|
| choice | One action of one state. Its *position* is its place among that state's choices. |
| transition | One state that a choice may lead to, with its probability. |
| sweep | One look ahead from every state, supposing that the states are then worth the given *values*. |
| return | A choice's reward, plus the discounted values of where it leads. A state's return is its best choice's. Claims call a list of those `bests`, since `returns` is a keyword there. |
| change | A state's return, less its value. |
| winner | The first choice that has the best return. |
| shortfall | How far a choice's return is below its state's best. The shortfall of a whole sweep is the greatest of its picks'. |
| margin | The user's tie margin. A choice *ties* if its shortfall is at most this. |
| pick | The position of the choice that a policy takes. In a plan, that's the first one that ties, and those before it are *passed over*. |

## A bound
| Word | What it is |
|-|-|
| noise | The most by which rounding can have moved a return or a change in one sweep. |
| allowance | The noise, plus half of the sweep's shortfall. A bound counts it twice in each step. |
| spread | The discounted range of the changes. It's the part of an endless run's bound that more sweeps would shrink. |
| floor | What that bound would be with no spread. |
| correction | What's added to a state's return to give its *estimate*, which the user sees as its value. |
| doubt | The most by which a choice's shortfall can differ from its true one. |
| open tie | A choice that was passed over, and that the doubt leaves within half the margin of the best. |
| stalled | Said of a run whose spread hasn't halved in the time that should have quartered it. |
| stage | A season with some number of steps left. Its *own bound* covers just that number, and its *bound* covers all fewer steps too. |

## Only in the proofs
| Word | What it is |
|-|-|
| worth | A choice's return in exact arithmetic. |
| change noise, return noise | The two parts of the noise, which cover the rounding in a change and in a return. |
| share | What a sweep's shortfall adds to a bound in one step: twice what the allowance has over the noise. |
| reach | How far a choice's worth can be from its state's computed return, on one side. That's the noise, and below a pick the share as well. |
| clearance | The margin plus twice the doubt. Twice a shortfall has to exceed it to rule out a tie. |
| lead | How far true returns can be from the values, on one side. |
