// Plans a warehouse's restocking, and compares the plan with a rule of thumb.
//
// A state is the number of pallets in stock in the morning, and an action is the number to order.
// They arrive before the day's customers do.
import planning { Model, Outcome }

const capacity = 12
const price = 100.0
const pallet_cost = 60.0
const delivery_cost = 50.0
const nightly_storage_cost = 4.0
const demand_chances = [0.1, 0.2, 0.3, 0.25, 0.15]  // That 0, 1, 2, 3 or 4 pallets are wanted.

const discount = 0.99
const tolerance = 0.001

fn orders(stock: Int) -> List<Int> { List.filled_by(capacity - stock + 1, order => order) }

fn days(stock: Int, order: Int) -> List<Outcome<Int>> {
  order_cost = if order == 0 { 0.0 } else { delivery_cost + pallet_cost * F64(order) }
  List.filled_by(demand_chances.size, demand => {
    sold = min(demand, stock + order)
    left = stock + order - sold
    Outcome {
      probability: demand_chances[demand],
      next: left,
      reward: price * F64(sold) - order_cost - nightly_storage_cost * F64(left),
    }
  })
}

fn fill_up_when_empty(stock: Int) -> Int {
  if stock == 0 { capacity } else { 0 }
}

fn money(amount: F64?) -> Text {
  (amount else panic("a stock level has no value")).to_fixed(2)
}

fn main() -> u8 {
  levels = List.filled_by(capacity + 1, stock => stock)
  model = Model.new(levels, orders, days)

  :solved(plan) = model.solve(discount, tolerance) else {
    Log.line("couldn't plan to within {tolerance}")
    return 1
  }

  :solved(habit) = model.evaluate(stock => fill_up_when_empty(stock), discount, tolerance) else {
    Log.line("couldn't evaluate the rule of thumb to within {tolerance}")
    return 1
  }

  Console.print("stock  order  expected profit  if we only fill up when empty")
  for stock, order in plan.policy() {
    Console.print(
      "{stock}".pad_start(5)
        + "{order}".pad_start(7)
        + money(plan.value(stock)).pad_start(17)
        + money(habit.value(stock)).pad_start(31)
    )
  }

  Console.print(
    "After {plan.sweeps} sweeps, no policy can do better by more than {plan.bound.to_fixed(5)}."
  )
  0
}
