import harvest { Amount, CarryOver, Device, Horizon, Losses, Planner, Store }
import random
import ./helpers { day_with_sun, follow, leaky_planner, taught }

const saving_nothing = Horizon { carry_over: CarryOver {} }

test "a leaky sensor runs the higher levels that it plans, and never idles" {
  day = day_with_sun(40)
  var planner = leaky_planner(day, saving_nothing)
  levels = follow(edit planner, day, times: 365)
  expect levels.count(level => level > 1) >= 2500
  expect not levels.has(0)
}

// Each hour brings one unit less than level 2 costs.
fn hours_at_level_2_in_a_year(capacity: Amount) -> Int {
  store = Store { capacity, losses: Losses { leak_ppm: 20_000 } }
  day = List.filled(24, Amount(41))
  var planner = Planner.new(Device.new(store, [2, 22, 42]), taught(day), 0, saving_nothing)
  follow(edit planner, day, times: 365).count(level => level == 2)
}

test "a large leaky store does as much work as a small one" {
  small = hours_at_level_2_in_a_year(capacity: 200)
  expect small >= 6000
  expect hours_at_level_2_in_a_year(capacity: 1000) >= small
}

// Whatever piles up is there for the leak to take.
test "a store that leaks fast never piles up supply that a higher level could use" (seed: u64) {
  var rng = random.new(seed)
  costs = List.filled_by(3 + rng.below(4), _ => Amount(1 + rng.below(10_000))).sorted()
  top_cost = costs[costs.size - 1]
  losses = Losses { charging_ppm: rng.below(300_000), leak_ppm: 12_000 + rng.below(100_000) }
  device = Device.new(Store { capacity: 1_000_000, losses }, costs)

  income: Amount = rng.below(top_cost + 1)
  forecaster = taught(List.filled(4, income))
  var planner = Planner.new(device, forecaster, 0, saving_nothing, hold: 1 + rng.below(4))
  for _ in 0..60 {
    _ = follow(edit planner, [income])
    expect planner.stored <= top_cost
  }
}

// Level 1 is free, and there's enough for one slot at level 2.
fn rising_slots(losses: Losses, slots: Size) -> List<Size> {
  device = Device.new(Store { capacity: 1_000_000, losses }, [0, 0, 600_000])
  levels = harvest.plan(device, 1_000_000, List.filled(slots, Amount(0))).levels()
  List.filled_by(slots, at => Size(at)).filter(at => levels[at] == 2)
}

test "the higher levels go early only once a quarter would leak away over the plan" {
  expect rising_slots(Losses { leak_ppm: 10_000 }, slots: 28) == [27]
  expect rising_slots(Losses { leak_ppm: 10_000 }, slots: 29) == [0]
  expect rising_slots(Losses { leak_ppm: 133_974 }, slots: 2) == [1]
  expect rising_slots(Losses { leak_ppm: 133_975 }, slots: 2) == [0]
  expect rising_slots(Losses { charging_ppm: 900_000, drain: 10_000 }, slots: 29) == [28]
}

test "a planner's higher levels go late again once its plan is too short to leak a quarter" {
  device = Device.new(Store { capacity: 1000, losses: Losses { leak_ppm: 40_000 } }, [0, 0, 600])
  horizon = Horizon { cycles_ahead: 1, carry_over: CarryOver {} }
  var planner = Planner.new(device, taught([0, 0, 0, 0]), 1000, horizon)
  expect planner.plan.levels() == [2, 1, 1, 1, 1, 1, 1, 1]

  planner.resume(missed_slots: 1, stored: 1000)
  expect planner.plan.levels() == [1, 1, 1, 1, 1, 1, 2]
}
