// Repeats sweeps until the bound is small enough, or sweeps or precision run out.
import ./bounds { Accuracy, Discount }
import ./table { Table }

pub type Ending = solved | out_of_sweeps | out_of_precision

// The state of a run. `returns`, `picks` and `bound` all come from the latest sweep.
pub type Iteration {
  table: Frozen<Table>,
  discount: Discount,
  anchor: Size,  // The state that `values` are measured from.
  values: List<F64>,
  returns: List<F64>,
  pub readonly picks: List<Size>,
  correction: F64 = 0.0,
  pub readonly bound: F64 = F64.infinity(),
  pub readonly sweeps: Int = 0,
  progress: Progress = Progress {},
}

pub fn Iteration.new(take table: Frozen<Table>, discount: Discount) -> Iteration {
  count = table.state_count()
  Iteration {
    anchor: first_terminal(table) else 0,
    table,
    discount,
    values: List.filled(count, 0.0),
    returns: List.filled(count, 0.0),
    picks: List<Size>.filled(count, 0),
  }
}

fn first_terminal(table: Table) -> Size? {
  for state in 0..table.state_count() {
    if table.choice_count(state) == 0 { return state }
  }

  none
}

pub fn Iteration.run(edit self, tolerance: F64, max_sweeps: Size) -> Ending {
  claim (result == :solved) == (@bound <= tolerance)
  claim 0 <= @sweeps - old @sweeps <= max_sweeps
  claim if result == :out_of_sweeps { @sweeps - old @sweeps == max_sweeps }
  claim terminates

  for done in 0..max_sweeps {
    invariant @sweeps == old @sweeps + done

    if @bound <= tolerance or @progress.has_ended { break }
    @sweep()
  }

  if @bound <= tolerance { return :solved }
  if @progress.has_ended { :out_of_precision } else { :out_of_sweeps }
}

fn Iteration.sweep(edit self) {
  // The bounds hold for any values, and shifting them all alike doesn't slow the run. So they're
  // kept near zero, where they round least. A terminal anchor is worth 0, and shifts nothing.
  for state, edit value in @values { value = @returns[state] - @returns[@anchor] }

  @table.sweep(@discount, @values, edit @returns, edit @picks)
  accuracy =
    bounds.accuracy_of(bounds.extremes_of(@values, @returns), @discount, @table.widest_choice)
  @bound = accuracy.bound
  @correction = accuracy.correction
  @sweeps += 1
  @progress.record(accuracy, @discount)
}

// Each state's expected return, to within `bound`.
pub fn Iteration.estimates(self) -> List<F64> {
  List.filled_by(@returns.size, state => {
    if @table.choice_count(state) == 0 { 0.0 } else { @returns[state] + @correction }
  })
}

// Watches for the point where rounding keeps more sweeps from helping.
type Progress {
  milestone: F64 = F64.infinity(),  // The spread when it had last halved.
  sweeps_since: Int = 0,
  has_ended: Bool = false,
}

fn Progress.record(edit self, accuracy: Accuracy, discount: Discount) {
  if accuracy.spread <= 0.5 * @milestone {
    @milestone = accuracy.spread
    @sweeps_since = 0
  } else {
    @sweeps_since += 1
  }

  // No number of sweeps could take more than a third off the bound. It's written with `not` so as
  // to be true of the NaN that an overflow leaves.
  is_mostly_noise = not accuracy.spread > accuracy.noise

  // In a world with cycles, rounding can keep the values swinging forever. Exact sweeps shrink the
  // spread by the discount, so this many would have quartered it, since 1.4 is more than ln 4.
  has_stalled = F64(@sweeps_since) * (1.0 - discount) >= 1.4
  @has_ended = is_mostly_noise or has_stalled
}
