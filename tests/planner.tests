import bytes
import harvest {
  Amount, CarryOver, Device, Forecaster, Horizon, Learning, Losses, OverCapacity, Plan, Planner,
  Prediction, Store,
}
import ./helpers { follow, short_day, small_device, small_sensor, taught, trained }

test "usual days run at one level, day and night" {
  var planner = trained(110)
  expect follow(edit planner, short_day, times: 30).all(level => level == 2)
  expect planner.stored == 110
}

test "a device that starts empty and knows nothing works up to the level that it can keep" {
  var planner = Planner.new(small_sensor(), Forecaster.new(4), 0)
  expect planner.level() == 0
  _ = follow(edit planner, short_day, times: 20)
  expect follow(edit planner, short_day) == [2, 2, 2, 2]
}

test "a long first cycle begins idle beside a full store, unless typical income was recorded" {
  device = Device.new(Store { capacity: 5000, reserve: 200 }, [20, 100, 200, 400])
  year = List.filled(365, Amount(300))
  (forecaster, idle_slots) = each((Forecaster.new(365), 129), (taught(year), 0))
  var planner = Planner.new(device, forecaster, 5000)
  levels = follow(edit planner, year)
  expect levels.map(level => level == 0) == List.filled_by(365, at => at < idle_slots)
}

test "the level is the coming slot's, even if the slot after it can afford more" {
  planner = trained(10)
  expect planner.plan.levels()[..2] == [0, 1]
  expect planner.level() == 0
}

test "optional work carries on through a lean stretch that nobody forecast" {
  var planner = trained(110)
  _ = follow(edit planner, short_day, times: 10)
  expect follow(edit planner, [0, 4, 4, 0], times: 5).min() == 1
}

test "a device that can't afford to work in every slot still works every day" {
  // Each day brings enough for two slots of work. Saved up, all of it would leak.
  leaky = Store { capacity: 1000, losses: Losses { leak_ppm: 50_000 } }
  lean_day: List<Amount> = [6, 6, 6, 6]
  horizon = each(Horizon {}, Horizon { carry_over: CarryOver {} })
  var planner = Planner.new(Device.new(leaky, [0, 12]), taught(lean_day), 120, horizon)
  for _ in 0..100 { expect follow(edit planner, lean_day).has(1) }
}

test "a store that can't bridge a whole drought is still put to work, down to its reserve" {
  device = Device.new(Store { capacity: 60, reserve: 10 }, [0, 10])
  var planner = Planner.new(device, Forecaster.new(4), 60)
  expect follow(edit planner, [0, 0, 0, 0], times: 100).sum() == 5
  expect planner.stored == 10
}

test "a plan covers the rest of this cycle and the cycles ahead" {
  var planner = trained(110, Horizon { cycles_ahead: 2 })
  for size in [12, 11, 10, 9, 12] {
    expect planner.plan.slots.size == size
    planner.report(0, 0)
  }
}

test "by default a plan looks six cycles ahead, whatever is stored" {
  expect trained(each(0, 110, 210)).plan.slots.size == (1 + 6) * short_day.size
}

test "a planner that starts with more never has a lower weakest slot" {
  forecaster = taught([0, 15, 15, 0])

  // This income can't keep up level 2, so that takes a store above the carry-over.
  weakest = List.filled_by(211, stored => {
    planner = Planner.new(small_sensor(), forecaster, stored) catch _ { panic("it fits") }
    planner.plan.weakest_level() else panic("a planner's plan has slots")
  })

  expect weakest.is_sorted()
  expect [weakest[0], weakest[179], weakest[180]] == [0, 1, 2]
}

test "the store follows what was really used, and the plan is cut to match" {
  var planner = trained(110)
  expect planner.report(income: 0, used: 90).after == 20
  expect planner.stored == 20 and planner.plan.slots[0].flow.before == 20
  expect planner.level() == 1
}

test "use that the store can't explain empties it, and comes back as a shortage" {
  var planner = trained(5)
  expect planner.report(income: 0, used: 8).shortage == 3
  expect planner.stored == 0
}

test "income that spills is still learned" {
  var planner = trained(210)
  planner.report(income: 0, used: 0)
  expect planner.report(income: 40, used: 0).spill == 40
  expect planner.forecaster.usual_incomes() == [0.0, 30.0, 20.0, 0.0]
}

test "a gauge's reading leaves the forecaster as it was" {
  var forecaster = Forecaster.new(short_day.size, Learning { recent_slots: each(1, 3) })
  for income in short_day + [0, 7] { forecaster.record(income) }
  var planner = Planner.new(small_sensor(), forecaster, 110)
  planner.set_stored(50)
  expect bytes.encode(planner.forecaster) == bytes.encode(forecaster)
}

test "a gauge's reading replaces the store's level, and may bring a warning" {
  var planner = trained(110)
  expect planner.plan.shortages() == []
  planner.set_stored(0)
  expect planner.plan.shortages() == [Prediction { slots_ahead: 0, amount: 1 }]
}

test "a gauge's reading that's given just before a report counts that slot twice" {
  (is_read_first, stored) = each((false, 25), (true, 40))
  var planner = Planner.new(small_device(), taught([20, 0, 0, 0]), 10)
  if is_read_first { planner.set_stored(25) }
  planner.report(income: 20, used: 5)
  expect planner.stored == stored
}

test "a device that was off resumes at the right slot" {
  var planner = trained(110)
  planner.resume(missed_slots: 6, stored: 30)
  expect planner.stored == 30
  expect planner.plan.slots[..4].map(slot => slot.flow.income) == [20, 0, 0, 20]
}

test "a planner that's rebuilt from a saved forecaster carries on as before" {
  var planner = trained(110)
  _ = follow(edit planner, [0, 7])

  saved = bytes.encode(planner.forecaster)
  forecaster = bytes.try_decode<Forecaster>(saved) else panic("it was just saved")
  var restored = Planner.new(small_sensor(), forecaster, planner.stored)
  expect restored.plan == planner.plan
  expect follow(edit restored, short_day, times: 3) == follow(edit planner, short_day, times: 3)
  expect bytes.try_decode<Forecaster>(saved[..saved.size - 1]) is none
}

test "more than the store holds is refused, and changes nothing" {
  carry_over = CarryOver { amount: 211 }
  expect trained(211) fails OverCapacity { amount: 211, capacity: 210 }
  expect trained(0, Horizon { carry_over }) fails OverCapacity { amount: 211, capacity: 210 }
  expect harvest.plan(small_sensor(), 211, [0]) fails OverCapacity { amount: 211, capacity: 210 }
  expect harvest.plan(small_sensor(), 0, [0], carry_over) fails OverCapacity {
    amount: 211,
    capacity: 210,
  }

  var planner = trained(210)
  expect planner.resume(1, 211) fails OverCapacity { amount: 211, capacity: 210 }
  expect planner.stored == 210 and planner.forecaster.slot == 0
}

// This would stop compiling if these calls gained a failure, or a Plan or a Horizon a field.
test "a caller can name every field of a plan or a horizon, and catch just OverCapacity" {
  Horizon { cycles_ahead, carry_over } = Horizon {}
  Plan { slots } = trained(110, Horizon { cycles_ahead, carry_over }).plan
  expect slots.size == 28

  device = small_sensor()
  expect (Planner.new(device, Forecaster.new(4), 211).stored catch e { e.capacity }) == 210
  expect (harvest.plan(device, 211, [0]).slots.size catch e { e.capacity }) == 210
}
