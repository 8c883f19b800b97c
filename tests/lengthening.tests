// A lengthened season is the one that was planned at that length, to the last bit.
import planning
import random
import ./answers { described_season }
import ./random_worlds { Rewards, random_margin, random_season }
import ./worlds { Machine, machine_with, readme_machine, slot_machine }

type Growth = List<u8> where it.size <= 8

test "lengthening a season changes nothing" (seed: u32, rewards: Rewards, growth: Growth) {
  var rng = random.new(seed)
  (world, closing) = random_season(edit rng, rewards)
  model = world.model()
  margin = [0.0, random_margin(edit rng, rewards)][each(0, 1)]
  var season = model
    .plan_season(rng.below(3), world.discount, 1e-12, state => closing[state], margin)
    .best_effort()
  for more in growth {
    steps = season.steps() + more % 16
    ending = season.lengthen_to(steps)
    at_once = model.plan_season(steps, world.discount, 1e-12, state => closing[state], margin)
    expect (ending == :solved) == (at_once is :solved(_))
    expect described_season(season, model) == described_season(at_once.best_effort(), model)
  }
}

test "the machine's season can grow from nothing, with or without a huge penalty on offer" {
  at_once = readme_machine().plan_season(4, 1.0, 1e-9).best_effort()
  model = if each(false, true) { machine_with(:working, :repair, -1e30) } else { readme_machine() }
  var season = model.plan_season(0, 1.0, 1e-9).best_effort()
  expect season.lengthen_to(1) == :solved
  expect season.lengthen_to(4) == :solved
  expect described_season(season, model) == described_season(at_once, model)
  expect season.value(:working, 4) == 36.375
}

test "lengthening asks for no closing value again, and leaves a copy as it was" {
  var asked = List<Machine>()
  month = readme_machine().plan_season(30, 1.0, 1e-9, machine => {
    asked.push(machine)
    1.0
  })

  var season = month.best_effort()
  expect season.lengthen_to(45) == :solved
  expect season.steps() == 45 and asked == [:working, :worn]
  expect month.best_effort().steps() == 30
}

test "a season that's lengthened past its precision says so, and still has every step" {
  var season = slot_machine([0.1]).plan_season(10, 1.0, 1e-12).best_effort()
  expect season.lengthen_to(10) == :solved
  expect season.lengthen_to(1000) == :out_of_precision
  expect season.action(0, 1000) == 0
}

test "a season can't be shortened" {
  var season = readme_machine().plan_season(4, 1.0, 1e-9).best_effort()
  expect season.lengthen_to(3) fails :too_few_steps(3, 4)
  expect season.steps() == 4
  expect "{planning.BadSeasonSetting.too_few_steps(3, 4)}"
    == "the season's length is already 4, so it can't be lengthened to 3"
}
