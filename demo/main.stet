// Plans a warehouse's restocking, and compares the plan with a rule of thumb. Then it plans the
// last week before the warehouse closes.
//
// A state is the number of pallets in stock in the morning, and an action is the number to order.
// They arrive before the day's customers do.
import planning { Model, Outcome, Plan }

const capacity = 12
const price = 100.0
const pallet_cost = 60.0
const delivery_cost = 50.0
const nightly_storage_cost = 4.0
const demand_chances = [0.1, 0.2, 0.3, 0.25, 0.15]  // That 0, 1, 2, 3 or 4 pallets are wanted.

const discount = 0.99
const tolerance = 0.001

const season_days = 7
const leftover_price = 20.0

fn orders(stock: Int) -> List<Int> { List.filled_by(capacity - stock + 1, order => order) }

fn days(stock: Int, order: Int) -> List<Outcome<Int>> {
  order_cost = if order == 0 { 0.0 } else { delivery_cost + pallet_cost * F64(order) }
  List.filled_by(demand_chances.size, demand => {
    sold = min(demand, stock + order)
    left = stock + order - sold
    Outcome {
      probability: demand_chances[demand],
      next: left,
      reward: price * F64(sold) - order_cost - nightly_storage_cost * F64(left),
    }
  })
}

fn fill_up_when_empty(stock: Int) -> Int {
  if stock == 0 { capacity } else { 0 }
}

fn leftovers(stock: Int) -> F64 { leftover_price * F64(stock) }

fn money(amount: F64?) -> Text {
  (amount else panic("a stock level has no value")).to_fixed(2)
}

fn warehouse() -> Model<Int, Int> {
  Model.new(List.filled_by(capacity + 1, stock => stock), orders, days)
}

fn main() -> u8 {
  model = warehouse()

  :solved(plan) = model.solve(discount, tolerance) else {
    Log.line("couldn't plan to within {tolerance}")
    return 1
  }

  :solved(habit) = model.evaluate(stock => fill_up_when_empty(stock), discount, tolerance) else {
    Log.line("couldn't evaluate the rule of thumb to within {tolerance}")
    return 1
  }

  Console.print("stock  order  expected profit  if we only fill up when empty")
  for stock, order in plan.policy() {
    Console.print(
      "{stock}".pad_start(5)
        + "{order}".pad_start(7)
        + money(plan.value(stock)).pad_start(17)
        + money(habit.value(stock)).pad_start(31)
    )
  }

  Console.print(
    "After {plan.sweeps} sweeps, no policy can do better by more than {plan.bound.to_fixed(5)}."
  )
  show_season(model, plan)
}

// Compares a plan for the last days with keeping to the endless one, and returns the exit code.
fn show_season(model: Model<Int, Int>, endless: Plan<Int, Int>) -> u8 {
  :solved(season) = model.plan_season(season_days, discount: 1.0, tolerance, leftovers) else {
    Log.line("couldn't plan the season to within {tolerance}")
    return 1
  }

  answer = model.evaluate_season(
    (stock, _) => endless.action(stock),
    season_days,
    discount: 1.0,
    tolerance,
    leftovers,
  )
  :solved(unchanged) = answer else {
    Log.line("couldn't evaluate the endless plan's season to within {tolerance}")
    return 1
  }

  Console.print("\nThe last {season_days} days, if a leftover pallet fetches {leftover_price}:")
  Console.print("stock  order on each day      expected profit  by the endless plan")
  for stock in model.states() {
    by_day = List.filled_by(season_days, day => {
      order = season.action(stock, season_days - day) else panic("a stock level has no order")
      "{order}".pad_start(3)
    })

    Console.print(
      "{stock}".pad_start(5)
        + by_day.join("")
        + money(season.value(stock, season_days)).pad_start(19)
        + money(unchanged.value(stock, season_days)).pad_start(21)
    )
  }

  0
}
