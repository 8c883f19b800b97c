// Checks the discount, the tolerance and the tie margin, in that order. A call leaves out those
// that it doesn't take, and the 0 that stands in for them is always accepted.
part of planning

pub type BadSetting = bad_discount(F64) | bad_tolerance(F64) | bad_tie_margin(F64)

BadSetting is Shown {
  fn text(self) -> Text {
    match self {
      :bad_discount(discount) => "the discount is {discount}, but must be at least 0 and below 1"
      :bad_tolerance(tolerance) => "the tolerance is {tolerance}, but must be finite and at least 0"
      :bad_tie_margin(margin) => "the tie margin is {margin}, but must be finite and at least 0"
    }
  }
}

fn check_settings(discount: F64 = 0.0, tolerance: F64 = 0.0, tie_margin: F64 = 0.0)
    fails BadSetting {
  if not 0.0 <= discount < 1.0 { fail :bad_discount(discount) }
  if not is_distance(tolerance) { fail :bad_tolerance(tolerance) }
  if not is_distance(tie_margin) { fail :bad_tie_margin(tie_margin) }
}

pub type BadSeasonSetting =
  | bad_discount(F64)
  | bad_tolerance(F64)
  | too_few_steps(Size, Size)  // The steps that were asked for, and those that the season has.
  | bad_tie_margin(F64)

BadSeasonSetting is Shown {
  fn text(self) -> Text {
    match self {
      :bad_discount(discount) => "the discount is {discount}, but must be at least 0 and at most 1"
      :bad_tolerance(tolerance) => "{BadSetting.bad_tolerance(tolerance)}"
      :too_few_steps(asked, planned) =>
        "the season's length is already {planned}, so it can't be lengthened to {asked}"
      :bad_tie_margin(margin) => "{BadSetting.bad_tie_margin(margin)}"
    }
  }
}

fn check_season_settings(discount: F64, tolerance: F64, tie_margin: F64 = 0.0)
    fails BadSeasonSetting {
  if not 0.0 <= discount <= 1.0 { fail :bad_discount(discount) }
  if not is_distance(tolerance) { fail :bad_tolerance(tolerance) }
  if not is_distance(tie_margin) { fail :bad_tie_margin(tie_margin) }
}

// An infinite tolerance would be met by the infinite bound that means "nothing is known".
fn is_distance(setting: F64) -> Bool { 0.0 <= setting < F64.infinity() }
