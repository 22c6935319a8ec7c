import harvest {
  Amount, Autonomy, CarryOver, Device, Forecaster, Hold, Horizon, OverCapacity, Planner,
  RunningHold, Store,
}
import random
import ./helpers { day_with_sun, demo_sensor, follow, small_device, steps, taught }

const horizon = Horizon { cycles_ahead: 1, carry_over: CarryOver {} }

// The small device's level 1 costs what a slot brings, and each level above it takes 4 more from
// the store.
fn forecaster() -> Forecaster { taught([5, 5, 5, 5]) }

fn started(stored: Amount, hold: Hold = 3) -> Planner {
  Planner.new(small_device(), forecaster(), stored, horizon, hold)
}

fn run_slot(edit planner: Planner, level: Size) {
  expect planner.level() == level
  planner.report(income: 5, used: planner.device.costs[level])
}

// It has run a slot at level 1, and then one at level 2.
fn risen(hold: Hold = 3) -> Planner {
  var planner = started(10, hold)
  run_slot(edit planner, level: 1)
  planner.set_stored(38)
  run_slot(edit planner, level: 2)
  planner
}

fn held(level: Size, slots_left: Hold) -> RunningHold { RunningHold { level, slots_left } }

test "a rise begins a hold, and counts as its first slot" {
  expect risen().running_hold == held(level: 2, slots_left: 2)
  expect risen(hold: 1_000_000).running_hold == held(level: 2, slots_left: 999_999)
  expect risen(hold: 1).running_hold is none
}

test "a hold is from 1 to 1,000,000 slots, and by default 1" {
  expect Hold.of(0) is none and Hold.of(1_000_001) is none
  expect Planner.new(small_device(), forecaster(), 10).hold == 1
  expect Planner.with_autonomy(Autonomy.new(small_device(), [0, 4]), forecaster(), 10).hold == 1
}

test "a drop ends a hold, and a rise after that begins a new one" {
  var planner = risen(hold: 5)
  planner.set_stored(0)
  run_slot(edit planner, level: 0)
  expect planner.running_hold is none

  planner.set_stored(10)
  run_slot(edit planner, level: 1)
  expect planner.running_hold == held(level: 1, slots_left: 4)
}

test "a hold outlasts a drop that's only planned, and ends when the drop is reported" {
  var planner = risen()
  planner.set_stored(10)
  expect planner.plan.levels() == [1, 1, 1, 1, 1, 1]
  expect planner.running_hold == held(level: 2, slots_left: 2)

  run_slot(edit planner, level: 1)
  expect planner.running_hold is none
  expect plan_after_reading(planner, 18) == [1, 1, 1, 2, 2]
}

test "a hold that can't be kept doesn't make the level flicker" {
  var planner = Planner.new(small_device(), taught([15, 2]), 100, Horizon { cycles_ahead: 1 }, 6)
  expect steps(follow(edit planner, [15, 2], times: 5000)).count(step => step > 0) == 1250
}

test "a long hold lets a device settle at the level that it can keep" {
  day: List<Amount> = [12, 12, 7, 7]
  var planner = Planner.new(small_device(), taught(day), 100, hold: 24)
  levels = follow(edit planner, day, times: 2500)
  expect steps(levels).count(step => step > 0) == 1
  expect levels.last_items(9000).all(level => level == 2)
}

test "a reading, a resume that missed nothing and a refused call all leave a hold running" {
  var planner = risen()
  planner.set_stored(100)
  planner.resume(missed_slots: 0, stored: 0)
  expect planner.resume(missed_slots: 1, stored: 101) fails OverCapacity { .. }
  expect planner.running_hold == held(level: 2, slots_left: 2)
}

test "missed slots end a hold" {
  var planner = risen()
  planner.set_stored(22)
  planner.resume(missed_slots: 1, stored: 18)
  expect planner.running_hold is none and planner.plan.levels() == [1, 1, 1, 2, 2]
}

test "a new planner's first slot begins no hold" {
  var planner = started(42)
  run_slot(edit planner, level: 2)
  expect planner.running_hold is none
  planner.set_stored(22)
  expect planner.plan.levels() == [1, 1, 1, 1, 2, 2, 2]
}

test "the first slot after missed ones begins no hold" {
  var planner = started(10)
  run_slot(edit planner, level: 1)
  planner.resume(missed_slots: 1, stored: 34)
  run_slot(edit planner, level: 2)
  expect planner.running_hold is none
  planner.set_stored(18)
  expect planner.plan.levels() == [1, 1, 1, 2, 2]
}

fn plan_after_reading(take planner: Planner, reading: Amount) -> List<Size> {
  planner.set_stored(reading) catch _ { panic("it fits") }
  planner.plan.levels()
}

test "a hold moves supply from later slots to its own" {
  expect plan_after_reading(risen(), 22) == [2, 2, 1, 1, 1, 2]
  expect plan_after_reading(risen(hold: 1), 22) == [1, 1, 1, 2, 2, 2]
}

test "a hold runs out" {
  var planner = risen()
  planner.set_stored(22)
  run_slot(edit planner, level: 2)
  expect planner.running_hold == held(level: 2, slots_left: 1)
  expect planner.plan.levels() == [2, 1, 1, 1, 2]

  run_slot(edit planner, level: 2)
  expect planner.running_hold is none and planner.stored == 14
  expect planner.plan.levels() == [1, 1, 1, 1, 1, 1, 1, 2]
}

test "a rise of two levels is held" {
  (hold, running, levels) = each<(Hold, RunningHold?, List<Size>)>(
    (3, held(level: 3, slots_left: 2), [3, 3, 1, 1, 1, 2]),
    (1, none, [1, 2, 2, 2, 2, 2]),
  )
  var planner = started(10, hold)
  run_slot(edit planner, level: 1)
  planner.set_stored(66)
  run_slot(edit planner, level: 3)
  planner.set_stored(30)
  expect planner.running_hold == running and planner.plan.levels() == levels
}

test "a held slot may go higher, which begins a new hold" {
  var planner = risen()
  planner.set_stored(58)
  run_slot(edit planner, level: 3)
  expect planner.running_hold == held(level: 3, slots_left: 2)
  expect plan_after_reading(planner, 26) == [3, 3, 1, 1, 1]
}

test "a slot's level is the one that was given, whatever was used" {
  var planner = started(10)
  run_slot(edit planner, level: 1)
  planner.set_stored(38)
  planner.report(income: 5, used: 5)
  expect planner.running_hold == held(level: 2, slots_left: 2)
  expect plan_after_reading(planner, 22) == [2, 2, 1, 1, 1, 2]
}

test "a hold works with stretches, and leaves their cushions" {
  autonomy = Autonomy.new(small_device(), stretches: [0, 4])
  var planner = Planner.with_autonomy(autonomy, forecaster(), 30, horizon, hold: 3)
  run_slot(edit planner, level: 1)
  planner.set_stored(58)
  run_slot(edit planner, level: 2)

  (reading, levels) =
    each((42, [2, 2, 1, 1, 1, 2]), (34, [2, 1, 1, 1, 1, 1]), (33, [1, 1, 1, 1, 1, 1]))
  planner.set_stored(reading)
  expect planner.plan.levels() == levels and planner.warnings(level: 1) == []
}

test "a hold never lowers the weakest slot, or takes the reserve" {
  expect plan_after_reading(risen(), 14) == [2, 1, 1, 1, 1, 1]
  expect plan_after_reading(risen(), 10) == [1, 1, 1, 1, 1, 1]
  expect plan_after_reading(risen(), 6) == [0, 1, 1, 1, 1, 1]
}

test "a hold above level 1 takes no work from later slots, even if some are idle anyway" {
  var planner = Planner.new(small_device(), taught([1, 1, 1, 1]), 30, horizon, hold: 3)
  expect follow(edit planner, [1]) == [1]
  planner.set_stored(66)
  expect follow(edit planner, [1]) == [2]
  planner.set_stored(26)
  expect planner.running_hold?.level == 2 and planner.plan.levels() == [1, 1, 1, 1, 0, 0]
}

test "a small store idles no more with a hold than without" {
  device = Device.new(Store { capacity: 600, reserve: 300 }, [2, 22, 42, 82])
  day = List.filled_by(24, hour => Amount(if 8 <= hour < 16 { 90 } else { 0 }))
  var planner = Planner.new(device, taught(day), 300, hold: each(1, 6))
  last_day = follow(edit planner, day, times: 100).last_items(24).map(level => "{level}")
  expect last_day.join("") == "111110002222223311111111"
}

test "a hold may outlast the plan" {
  expect plan_after_reading(risen(hold: 1_000_000), 22) == [2, 2, 2, 1, 1, 1]
}

test "a hold cuts a cushioned sensor's changes of level, and costs it no work" {
  autonomy = Autonomy.new(demo_sensor(), [0, 240], day_with_sun(5))
  var rng = random.new(1), weather = List<Amount>()
  for _ in 0..200 { weather += day_with_sun(5 + rng.below(96)) }

  var plain = Planner.with_autonomy(autonomy, Forecaster.new(24), 1500)
  var held = Planner.with_autonomy(autonomy, Forecaster.new(24), 1500, hold: 24)
  usual = follow(edit plain, weather)
  steadier = follow(edit held, weather)
  expect steps(steadier).count(step => step != 0) * 3 < steps(usual).count(step => step != 0) * 2
  expect steadier.sum() >= usual.sum() and not steadier.has(0)
}
