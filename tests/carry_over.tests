import harvest { Amount, Autonomy, CarryOver, Device, Horizon, Losses, Planner, Store }
import ./helpers { day_with_sun, follow, leaky_planner, small_device, taught, trained }

test "level 1 may spend a single plan's carry-over, unless it's told not to" {
  (carry_over, levels) = each(
    (CarryOver { amount: 30 }, [1, 1, 1, 1]),
    (CarryOver { amount: 30, spend_up_to_level: 0 }, [0, 0, 0, 0]),
  )
  expect harvest.plan(small_device(), 30, [0, 0, 0, 0], carry_over).levels() == levels
}

test "level 1 goes to the earliest slots, but borrows the carry-over only in the latest" {
  device = Device.new(Store { capacity: 100 }, [0, 10])
  expect harvest.plan(device, 20, [0, 0, 0, 0, 15]).levels() == [1, 1, 0, 0, 1]
  expect harvest.plan(device, 60, [0, 0, 0, 0, 20], CarryOver { amount: 50, spend_up_to_level: 0 })
      .levels()
    == [1, 0, 0, 1, 1]
}

test "the carry-over can be borrowed from, as long as it's back by the end" {
  device = Device.new(Store { capacity: 100 }, [0, 10, 20])
  planned = harvest.plan(device, 50, [0, 0, 0, 40], CarryOver { amount: 50, spend_up_to_level: 0 })
  expect planned.slots.map(slot => slot.flow.after) == [40, 30, 20, 50]
  expect harvest.plan(device, 50, [0, 0, 0, 40], CarryOver { amount: 100, spend_up_to_level: 0 })
      .levels()
    == [0, 0, 0, 0]
}

test "the levels that may spend the carry-over still leave the reserve" {
  device = Device.new(Store { capacity: 100, reserve: 10 }, [0, 10, 20])
  carry_over = CarryOver { amount: 50, spend_up_to_level: 1 }
  expect harvest.plan(device, 100, [0, 0, 0, 0], carry_over).levels() == [1, 1, 1, 2]
  expect harvest.plan(device, 70, [0, 0, 0, 0], carry_over).levels() == [1, 1, 1, 1]
  expect harvest.plan(device, 40, [0, 0, 0, 0], carry_over).levels() == [1, 1, 1, 0]
}

test "a cushion and a carry-over aren't added together" {
  // Level 1's cushion is 50.
  autonomy = Autonomy.new(small_device(levels: 3), [20, 6])
  (carry_over, levels) = each(
    (CarryOver { amount: 40, spend_up_to_level: 1 }, [1, 1, 2, 2]),
    (CarryOver { amount: 54, spend_up_to_level: 1 }, [1, 1, 1, 2]),
  )
  expect autonomy.plan(78, [0, 0, 0, 0], carry_over).levels() == levels
}

test "by default a planner saves toward halfway, whatever is stored" {
  expect trained(each(0, 110, 210)).carry_over == CarryOver { amount: 110, spend_up_to_level: 1 }
}

test "a carry-over that's given decides which levels may spend it" {
  (spend_up_to_level, weakest) = each((Size(0), 0), (Size(1), 1), (Size(2), 2))
  carry_over = CarryOver { amount: 200, spend_up_to_level }
  planner = trained(110, Horizon { cycles_ahead: 1, carry_over })
  expect planner.carry_over == carry_over
  expect planner.plan.weakest_level() == weakest
}

test "a leaky sensor that's asked to save less still works in every hour of a year" {
  day = day_with_sun(30)
  var planner = leaky_planner(day, Horizon { carry_over: CarryOver { amount: each(3000, 2000) } })
  expect follow(edit planner, day, times: 365).count(level => level == 0) == 0
}

test "a leaky store keeps a carry-over that the higher levels mayn't spend" {
  store = Store { capacity: 1000, losses: Losses { leak_ppm: 20_000 } }
  day = List.filled(24, Amount(41))
  var planner = Planner.new(Device.new(store, [2, 22, 42]), taught(day), 500)
  for _ in 0..30 {
    expect follow(edit planner, day).count(level => level == 2) >= 9
    expect 500 <= planner.stored < 520
  }
}
