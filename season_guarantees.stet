// The package's main promises about seasons, in terms of its public calls.
part of planning

// A lengthened season is, in every part, the one that would have been planned at that length. A
// claim can't make a call that edits, so this is a function. Nothing calls it.
internal fn lengthening_is_planning<S: Key + Copy + Owned, A: Equal + Copy + Owned>(
  model: Model<S, A>,
  short: Size,
  long: Size,
  discount: F64,
  tolerance: F64,
  closing_value: pure fn(S) -> F64,
) -> ProofOnly<Bool> fails BadSeasonSetting | BadClosingValue<S> {
  claim if succeeds { result }

  var season = model.plan_season(short, discount, tolerance, closing_value).best_effort()
  _ = season.lengthen_to(long)
  at_once = model.plan_season(long, discount, tolerance, closing_value).best_effort()
  proof seasons_agree(model, discount, closing_value, season, at_once)
  proof_only(identical(season, at_once))
}

// This covers any number of lengthenings, since none changes what a season is for.
internal proof fn seasons_agree<S: Key + Copy + Owned, A: Equal + Copy + Owned>(
  model: Model<S, A>,
  discount: F64,
  closing_value: fn(S) -> F64,
  a: Season<S, A>,
  b: Season<S, A>,
) {
  require a.is_for(model, discount, closing_value), b.is_for(model, discount, closing_value)
  require a.steps() == b.steps()

  claim identical(a.stages, b.stages) and identical(a.bound, b.bound)

  prove every number, entry in model.numbers.entry_list() {
    entry.value == number and identical(a.stages[0].values[number], b.stages[0].values[number])
  }

  prove every left in 0..a.stages.size { identical(a.stages[left], b.stages[left]) } by {
    stages.plans_agree(a.stages, b.stages, model.table, a.discount, left)
  }
}
