// The package's main promises about seasons, in terms of its public calls.
//
// As in guarantees.stet, they judge an answer by an exact `world` that the model stores. There the
// answer's policy earns earned[n] with n steps left. The rival takes rival_picks[n] and earns
// rival[n]. It may be any policy that goes by the state and the steps left, so it may be the best.
part of planning

// This covers each season that `plan_season` gives, however it's been lengthened.
internal proof fn season_bound_is_true<S: Key + Copy + Owned, A: Equal + Copy + Owned>(
  model: Model<S, A>,
  discount: F64,
  closing_value: fn(S) -> F64,
  season: Season<S, A>,
  scale: Scale,
  world: World,
  earned: [List<Int>],
  rival_picks: [List<Size>],
  rival: [List<Int>],
  state: S,
  left: Size,
) {
  spec closing = season.stages[0].values

  require season.is_for(model, discount, closing_value), season.bound != F64.infinity()
  require model.stands_for(scale, world, discount), left <= season.steps()
  require season_bound.earns(scale, world, closing, season_bound.picks_of(season.stages), earned)
  require season_bound.earns(scale, world, closing, rival_picks, rival), left < rival.size

  claim if model.numbers.get(state) is some(number) {
    season.value(state, left) is some(value)
      and true_bound.is_true(scale, season.bound, value, earned[left][number], rival[left][number])
  }

  if model.numbers.get(state) is some(number) {
    run = season_bound.Run {
      scale,
      world,
      table: model.table.value,
      discount,
      stages: season.stages,
    }

    season_bound.plan_is_true(run, season.margin, earned, rival_picks, rival, left, number)
  }
}

// This covers each answer of `evaluate_season`.
internal proof fn season_evaluation_is_true<S: Key + Copy + Owned, A: Equal + Copy + Owned>(
  model: Model<S, A>,
  policy: fn(S, Int) -> A?,
  discount: F64,
  closing_value: fn(S) -> F64,
  found: SeasonEvaluation<S>,
  scale: Scale,
  world: World,
  earned: [List<Int>],
  state: S,
  left: Size,
) {
  spec closing = found.stages[0].values

  require found.is_for(model, policy, discount, closing_value), found.bound != F64.infinity()
  require model.stands_for(scale, world, discount), left <= found.steps()
  require season_bound.earns(scale, world, closing, season_bound.picks_of(found.stages), earned)

  claim if model.numbers.get(state) is some(number) {
    found.value(state, left) is some(value)
      and value.is_finite()
      and integers.size(scale.exact(value) - earned[left][number]) <= scale.exact(found.bound)
  }

  if model.numbers.get(state) is some(number) {
    run = season_bound.Run {
      scale,
      world,
      table: model.table.value,
      discount,
      stages: found.stages,
    }

    season_bound.value_is_true(run, earned, left, number)
  }
}

// With any number of steps left, a season never passes over an earlier action that's within its tie
// margin of the best, and never picks one that isn't.
internal proof fn season_picks_the_first_tie<S: Key + Copy + Owned, A: Equal + Copy + Owned>(
  season: Season<S, A>,
  left: Size,
) {
  require 1 <= left <= season.steps()

  spec stage = season.stages[left]
  spec later = season.stages[left - 1].values

  claim season.model.table.is_swept(
    season.discount, season.margin, later, stage.values, stage.picks,
  )
}

// A lengthened season is, in every part, the one that would have been planned at that length. A
// claim can't make a call that edits, so this is a function. Nothing calls it.
internal fn lengthening_is_planning<S: Key + Copy + Owned, A: Equal + Copy + Owned>(
  model: Model<S, A>,
  short: Size,
  long: Size,
  discount: F64,
  tolerance: F64,
  closing_value: pure fn(S) -> F64,
  tie_margin: F64,
) -> ProofOnly<Bool> fails BadSeasonSetting | BadClosingValue<S> {
  claim if succeeds { result }

  var season =
    model.plan_season(short, discount, tolerance, closing_value, tie_margin).best_effort()
  _ = season.lengthen_to(long)
  at_once = model.plan_season(long, discount, tolerance, closing_value, tie_margin).best_effort()
  proof seasons_agree(model, discount, closing_value, season, at_once)
  proof_only(identical(season, at_once))
}

// This covers any number of lengthenings, since none changes what a season is for.
internal proof fn seasons_agree<S: Key + Copy + Owned, A: Equal + Copy + Owned>(
  model: Model<S, A>,
  discount: F64,
  closing_value: fn(S) -> F64,
  a: Season<S, A>,
  b: Season<S, A>,
) {
  require a.is_for(model, discount, closing_value), b.is_for(model, discount, closing_value)
  require a.steps() == b.steps(), identical(a.margin, b.margin)

  claim identical(a.stages, b.stages) and identical(a.bound, b.bound)

  // They start from the same closing values, and each stage depends only on the one below it.
  prove every left in 0..a.stages.size { identical(a.stages[left], b.stages[left]) } by {
    stages.plans_agree(a.stages, b.stages, model.table, a.discount, a.margin, left)
  }
}
