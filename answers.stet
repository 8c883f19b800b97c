// What each call that plans or evaluates returns.
part of planning

// How a run ended, with what it had found by then. The bound in that is true in all three cases.
pub type Answer<T> =
  | solved(T)            // The bound is within the tolerance.
  | out_of_sweeps(T)     // More sweeps may lower the bound, or settle a tie.
  | out_of_precision(T)  // Rounding, overflow or the tie margin is holding the bound up.

// Returns what was found, whether or not it's within the tolerance.
pub fn Answer.best_effort(take self) -> T {
  claim identical(result, @found())

  match take self {
    :solved(found) | :out_of_sweeps(found) | :out_of_precision(found) => found
  }
}

spec fn Answer.found(self) -> T {
  match self {
    :solved(found) | :out_of_sweeps(found) | :out_of_precision(found) => found
  }
}

// A run that isn't solved blames precision exactly when that has run out.
spec fn Answer.is_explained_by(self, run: Iteration, tolerance: F64) -> Bool {
  self is :solved(_) or (self is :out_of_precision(_)) == run.is_out_of_precision(tolerance)
}

// A season is solved exactly when its bound is within the tolerance, and is never out of sweeps.
spec fn Answer.is_decided_by(self, bound: F64, tolerance: F64) -> Bool {
  if bound <= tolerance { self is :solved(_) } else { self is :out_of_precision(_) }
}

fn answer<T>(ending: Ending, take found: T) -> Answer<T> {
  match ending {
    :solved => :solved(found)
    :out_of_sweeps => :out_of_sweeps(found)
    :out_of_precision => :out_of_precision(found)
  }
}
