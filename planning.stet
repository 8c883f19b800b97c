// Works out what to do in each state of a finite world whose actions have uncertain results (a
// Markov decision process), by value iteration.
//
// Build a Model from your own states and actions, and then solve it or evaluate a policy in it,
// either forever or over a season with a fixed number of steps. Each answer comes with a bound that
// allows for rounding.
//
// engine/GLOSSARY.md explains the words that the engine and its proofs use.

pub module

part model, building, answers, settings, policies
part solving, evaluating, guarantees
part seasons, evaluating_seasons, season_guarantees

import ./engine/iteration { Iteration }
import ./engine/outcomes
import ./engine/progress
import ./engine/stages { SeasonDiscount, Stage }
import ./engine/table { Table, TieMargin, Transition }
import ./proofs/exact_worlds { World }
import ./proofs/floats { Scale }
import ./proofs/integers
import ./proofs/season_bound
import ./proofs/true_bound

pub type Outcome<S> = outcomes.Outcome<S>
pub type Flaw = outcomes.Flaw

// An Answer's three cases, with nothing in them.
pub type Ending = progress.Ending

// How far from 1 an action's probabilities may add up.
pub const probability_slack = outcomes.probability_slack
