// Works a season out backward from its end, with one sweep for each step.
//
// In exact arithmetic that would give the true returns, so the bound is all rounding. A sweep adds
// at most `noise` to the error in its values, and passes on `discount` of the error that it's
// given. The policy may earn that much less than a value, and the best policy that much more, so
//
//     gap = discount * the last gap + 2 * noise
//
// is the most by which it can fall short. The season's bound is the greatest of those gaps.
import ./bounds
import ./table { Table }

pub type SeasonDiscount = F64 where 0.0 <= it <= 1.0

// A season with some number of steps left.
pub data Stage {
  values: List<F64>,
  picks: List<Size>,  // This is empty with no steps left.
  gap: F64,           // The bound for this stage alone.
  bound: F64,         // The bound for this stage, and all of those with fewer steps left.
}

// The stage with no steps left. Its values are given, so they have no error.
pub fn Stage.closing(take values: List<F64>) -> Stage {
  Stage { values, picks: [], gap: 0.0, bound: 0.0 }
}

// The stage with one more step left, in which each state takes its best choice.
pub fn Stage.planned_back(self, table: Table, discount: SeasonDiscount) -> Stage {
  var values = List.filled(@values.size, 0.0), picks = List<Size>.filled(@values.size, 0)
  table.sweep(discount, @values, edit values, edit picks)
  @back_to(values, picks, table, discount)
}

// The stage with one more step left, in which each state takes the choice that it's given.
pub fn Stage.followed_back(
  self,
  table: Table,
  discount: SeasonDiscount,
  take picks: List<Size>,
) -> Stage {
  values = table.follow(discount, @values, picks)
  @back_to(values, picks, table, discount)
}

fn Stage.back_to(
  self,
  take values: List<F64>,
  take picks: List<Size>,
  table: Table,
  discount: SeasonDiscount,
) -> Stage {
  noise = bounds.rounding_allowance(bounds.extremes_of(@values, values), table.widest_choice)
  gap = widened(@gap, discount, noise)
  Stage { values, picks, gap, bound: max(@bound, gap) }
}

// The last factor makes up for the roundings here. An overflow can leave a NaN, which is no bound.
fn widened(gap: F64, discount: SeasonDiscount, noise: F64) -> F64 {
  wider = (discount * gap + 2.0 * noise) * (1.0 + 4.0 * F64.epsilon())
  if wider.is_finite() { wider } else { F64.infinity() }
}
