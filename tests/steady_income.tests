import harvest { Amount, Device, Losses, Planner, Store }
import ./runs { follow, taught }

test "a device whose work costs just its income carries on, once one odd slot has faded" {
  set_time_limit(120s)

  (device, level) = each(
    (Device.new(Store { capacity: 0 }, [0, 100]), 1),
    (Device.new(Store { capacity: 1000, losses: Losses { drain: 5 } }, [100, 150]), 0),
  )
  odd: Amount = each(101, 99)
  var planner = Planner.new(device, taught([odd] + List.filled(23, Amount(100))), 0)
  _ = follow(edit planner, [100], days: 4800)
  for _ in 0..=4800 {
    expect planner.plan.slots.all(slot => slot.flow.income == 100)
    expect planner.level() == level and planner.plan.shortages() == []
    _ = follow(edit planner, [100])
  }
}
