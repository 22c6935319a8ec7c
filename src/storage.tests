const tank = Store { capacity: 100 }

test "what doesn't fit is spilled" {
  expect tank.flow(90, 30, 5)
    == Flow { before: 90, income: 30, used: 5, lost: 0, spill: 15, after: 100, shortage: 0 }
}

test "demand that can't be met is a shortage, and not use" {
  expect tank.flow(3, 2, 9)
    == Flow { before: 3, income: 2, used: 5, lost: 0, spill: 0, after: 0, shortage: 4 }
}

test "income that's used at once pays no charging loss" {
  battery = Store { capacity: 100, losses: Losses { charging_ppm: 250_000 } }
  expect battery.flow(0, 50, 50).lost == 0
  expect battery.flow(0, 50, 10).lost == 10
}

test "a leak is rounded up, and a store can't lose more than it has" {
  leaky = Store { capacity: 1000, losses: Losses { leak_ppm: 10_000, drain: 5 } }
  expect leaky.flow(100, 0, 0).lost == 6
  expect leaky.flow(101, 0, 0).lost == 7
  expect leaky.flow(2, 50, 0).lost == 2
}

test "the losses are the ones that were given" (
  losses: Losses,
  before: Amount,
  income: Amount,
  demand: Amount,
) {
  standing = min((before * losses.leak_ppm).ceil_div(1_000_000) + losses.drain, before)
  charging = (max(income - demand, 0) * losses.charging_ppm).ceil_div(1_000_000)
  store = Store { capacity: before, losses }
  expect store.flow(before, income, demand).lost == standing + charging
}

test "least_before is the smallest start that reaches the goal" (losses: Losses) {
  store = Store { capacity: 20, losses }
  starts = List.filled_by(21, before => before)
  for income in 0..8 {
    for goal in -5..=20 {
      expect store.least_before(income, 4, goal)
        == starts.find_where(before => store.balance(before, income, 4) >= goal)
    }
  }
}
