// Repeats sweeps until progress.stet says to stop, or the budget is used up.
part iteration_terms

import ../proofs/exact_worlds { World }
import ../proofs/floats { Scale }
import ../proofs/true_bound { Sweep }
import ./bounds { Accuracy, Discount }
import ./progress { Ending, Progress }
import ./table { PassedOver, Shortfalls, Table, TieMargin }

// The state of a run. `returns` and `picks` come from the latest sweep.
pub type Iteration {
  pub readonly table: Frozen<Table>,
  pub readonly discount: Discount,
  pub readonly margin: TieMargin,
  anchor: Size,  // The state that `values` are measured from.
  values: List<F64>,
  returns: List<F64>,
  pub readonly picks: List<Size>,
  shortfalls: ProofOnly<Shortfalls> = proof_only(Shortfalls { picked: 0.0, passed_over: :nothing }),
  pub readonly progress: Progress = Progress.new(),
}
  claim @table.offers(@picks) and @values.size == @picks.size and @returns.size == @picks.size
  claim if @progress.sweeps > 0 {
    @table.is_swept(@discount, @margin, @values, @returns, @picks)
      and @table.is_followed(@discount, @values, @returns, @picks, @shortfalls.picked)
      and 0.0 <= @shortfalls.picked <= @margin
      and identical(
        @progress.latest,
        latest_accuracy(@table, @discount, @values, @returns, @shortfalls.picked),
      )
  }

  claim if @progress.sweeps > 0 {
    spec doubt =
      bounds.doubt_of(bounds.extremes_of(@values, @returns), @discount, @table.widest_choice)
    spec passed_over = @shortfalls.passed_over

    @progress.has_open_tie == has_open_tie(passed_over, doubt, @margin)
      and if @margin > 0.0 {
        @table.passes_over(@discount, @values, @returns, @picks, passed_over)
      } else {
        passed_over is :not_measured
      }
  }

pub fn Iteration.new(
  take table: Frozen<Table>,
  discount: Discount,
  margin: TieMargin = 0.0,
) -> Iteration {
  claim identical(result.table, table)
    and identical(result.discount, discount)
    and identical(result.margin, margin)
    and result.sweeps() == 0

  count = table.state_count()
  Iteration {
    anchor: first_terminal(table) else 0,
    table,
    discount,
    margin,
    values: List.filled(count, 0.0),
    returns: List.filled(count, 0.0),
    picks: List<Size>.filled(count, 0),
  }
}

fn first_terminal(table: Table) -> Size? {
  for state in 0..table.state_count() {
    if table.choice_count(state) == 0 { return state }
  }

  none
}

pub fn Iteration.sweeps(self) -> Int { @progress.sweeps }

pub fn Iteration.bound(self) -> F64 { @progress.latest.bound }

pub fn Iteration.run(edit self, tolerance: F64, max_sweeps: Size) -> Ending {
  claim (result == :solved) == (@bound() <= tolerance and not @is_settling_a_tie())
  claim 0 <= @sweeps() - (old self).sweeps() <= max_sweeps
  claim if result == :out_of_sweeps { @sweeps() - (old self).sweeps() == max_sweeps }
  claim result == :solved or (result == :out_of_precision) == @is_out_of_precision(tolerance)
  claim if result == :out_of_precision { not @bound() <= tolerance }
  claim if ((old self).bound() <= tolerance and not (old self).is_settling_a_tie())
      or (old self).is_out_of_precision(tolerance) {
    identical(self, old self)
  }

  claim identical(@table, old @table) and identical(@discount, old @discount)
  claim identical(@margin, old @margin)
  claim terminates

  for done in 0..max_sweeps {
    invariant @sweeps() == (old self).sweeps() + done

    if @progress.ending(tolerance, @discount) != :out_of_sweeps { break }
    @sweep()
  }

  @progress.ending(tolerance, @discount)
}

fn Iteration.sweep(edit self) {
  claim @sweeps() == (old self).sweeps() + 1

  // The bounds hold for any values, and shifting them all alike doesn't slow the run. So they're
  // kept near zero, where they round least. A terminal anchor is worth 0, and shifts nothing.
  for state, edit value in @values { value = @returns[state] - @returns[@anchor] }

  shortfalls = @table.sweep(@discount, @margin, @values, edit @returns, edit @picks)
  extremes = bounds.extremes_of(@values, @returns)
  accuracy = bounds.accuracy_of(extremes, @discount, @table.widest_choice, shortfalls.picked)
  doubt = bounds.doubt_of(extremes, @discount, @table.widest_choice)
  @shortfalls = proof_only(shortfalls)
  @progress.record(accuracy, has_open_tie(shortfalls.passed_over, doubt, @margin))
}

// Whether a choice that was passed over may truly be within half the margin of the best.
fn has_open_tie(passed_over: PassedOver, doubt: F64, margin: TieMargin) -> Bool {
  passed_over is :least(shortfall) and not bounds.rules_out_a_tie(shortfall, doubt, margin)
}

// Each state's expected return, to within `bound`.
pub fn Iteration.estimates(self) -> List<F64> {
  claim @has_estimates(result)

  List.filled_by(@returns.size, state => {
    if @table.choice_count(state) == 0 {
      0.0
    } else {
      @returns[state] + @progress.latest.correction
    }
  })
}
