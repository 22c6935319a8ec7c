import harvest { Amount, CarryOver, Device, Horizon, Losses, Planner, Store }
import ./runs { day_with_sun, follow, leaky_sensor, taught }

const saving_nothing = Horizon { carry_over: CarryOver {} }

test "a leaky sensor runs the higher levels that it plans, and never idles" {
  day = day_with_sun(40)
  var planner = leaky_sensor(day, saving_nothing)
  levels = follow(edit planner, day, days: 365)
  expect levels.count(level => level > 1) >= 2500
  expect not levels.has(0)
}

test "a large leaky store does as much work as a small one" {
  store = Store { capacity: each(200, 1000), losses: Losses { leak_ppm: 20_000 } }
  day = List.filled(24, Amount(41))
  var planner = Planner.new(Device.new(store, [2, 22, 42]), taught(day), 0, saving_nothing)
  expect follow(edit planner, day, days: 365).count(level => level == 2) >= 6000
}
