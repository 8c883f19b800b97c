// Decides when an endless run stops, and which of its three endings it has.
import ./bounds { Accuracy, Discount }

pub type Ending = solved | out_of_sweeps | out_of_precision

// What a run's sweeps have shown so far.
pub type Progress {
  pub readonly latest: Accuracy,

  // There's a margin, and a choice that was passed over may truly be within half of it of the best.
  pub readonly has_open_tie: Bool = false,
  pub readonly sweeps: Int = 0,
  milestone: F64 = F64.infinity(),  // The spread when it had last halved.
  pub readonly sweeps_since: Int = 0,
  spreads: ProofOnly<List<F64>> = proof_only([]),  // One for each sweep.
}
  claim 0 <= @sweeps_since <= @sweeps and @sweeps == @spreads.size
  claim identical(@milestone, @spreads.get(@sweeps - @sweeps_since - 1) else F64.infinity())
  claim every spread in @spreads[@sweeps - @sweeps_since..] { not spread <= 0.5 * @milestone }
  claim if @sweeps == 0 {
    @latest.bound == F64.infinity() and @latest.spread > @latest.noise and not @has_open_tie
  } else {
    identical(@spreads[@sweeps - 1], @latest.spread)
  }

// Before the first sweep nothing is known, and rounding isn't to blame.
pub fn Progress.new() -> Progress {
  claim result.sweeps == 0

  unknown = F64.infinity()
  Progress {
    latest: Accuracy { bound: unknown, floor: 0.0, correction: 0.0, spread: unknown, noise: 0.0 },
  }
}

// How the run ends if it does no more sweeps. Only one that's out of sweeps has reason to go on.
pub fn Progress.ending(self, tolerance: F64, discount: Discount) -> Ending {
  // No number of sweeps could take more than a third off the bound. It's written with `not` so as
  // to be true of the NaN that an overflow leaves.
  is_mostly_noise = not @latest.spread > @latest.noise

  // In a world with cycles, rounding can keep the values swinging forever. Exact sweeps shrink the
  // spread by the discount, so this many would have quartered it, since 1.4 is more than ln 4.
  has_stalled = F64(@sweeps_since) * (1.0 - discount) >= 1.4

  // Once rounding keeps sweeps from settling a tie, the bound alone decides.
  can_settle_a_tie = @has_open_tie and not is_mostly_noise and not has_stalled

  if @latest.bound <= tolerance and not can_settle_a_tie {
    :solved
  } else if has_stalled or (is_mostly_noise and not @latest.floor <= tolerance) {
    :out_of_precision
  } else {
    :out_of_sweeps
  }
}

// Counts one more sweep.
pub fn Progress.record(edit self, accuracy: Accuracy, has_open_tie: Bool) {
  claim identical(@latest, accuracy) and @has_open_tie == has_open_tie
  claim identical(@spreads, old @spreads + [accuracy.spread]) and @sweeps == old @sweeps + 1
  claim (@sweeps_since == 0) == (accuracy.spread <= 0.5 * old @milestone)
  claim @sweeps_since == 0 or @sweeps_since == old @sweeps_since + 1

  @latest = accuracy
  @has_open_tie = has_open_tie
  @sweeps += 1
  @spreads = proof_only(@spreads + [accuracy.spread])
  if accuracy.spread <= 0.5 * @milestone {
    @milestone = accuracy.spread
    @sweeps_since = 0
  } else {
    @sweeps_since += 1
  }
}

// The claims judge `ending` by this, so `ending` doesn't share it.
pub spec fn Progress.is_stalled(self, discount: F64) -> Bool {
  F64(@sweeps_since) * (1.0 - discount) >= 1.4
}
