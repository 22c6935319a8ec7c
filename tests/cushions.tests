import harvest {
  Amount, Autonomy, AutonomyError, CarryOver, CycleMismatch, Device, Forecaster, Horizon, Losses,
  OverCapacity, Plan, Planner, Prediction, Store, Stretch,
}
import random
import ./cushion_model { Lean }
import ./drawing { add_random_lean, outcome_of, random_lean, random_world, real_autonomy }
import ./helpers { clear_day, day_with_sun, demo_sensor, follow, small_device, taught }
import ./plan_model { World }

// The small device's cushion for each level, with no lean income.
fn small_cushions(stretches: [Stretch]) -> List<Amount> {
  autonomy = Autonomy.new(small_device(levels: 3), stretches)
  List.filled_by(3, level => autonomy.cushion(level, place: 0))
}

test "a cushion sits on the largest of the reserve and the lower levels' cushions" {
  expect small_cushions([4, 6]) == [4, 40, 0]
  expect small_cushions([20, 6]) == [20, 50, 0]
  expect small_cushions([20, 0, 3]) == [20, 0, 47]
  expect small_cushions([]) == [0, 0, 0]
}

test "a cushion allows for the store's losses, and for its place in the lean incomes" {
  losses = Losses { charging_ppm: 500_000, leak_ppm: 100_000, drain: 2 }
  device = Device.new(Store { capacity: 1000, reserve: 100, losses }, [1, 20, 40])
  autonomy = Autonomy.new(device, [0, 3], lean_incomes: [0, 60])
  expect List.filled_by(4, place => autonomy.cushion(1, place)) == [172, 132, 172, 132]
}

test "a stretch that a full store couldn't outlast is refused, with the longest that it could" {
  expect small_cushions([20, 16]) == [20, 100, 0]
  expect small_cushions([20, 17]) fails AutonomyError.stretch_too_long(level: 1, longest: 16)
  expect small_cushions([101, 50]) fails AutonomyError.stretch_too_long(level: 0, longest: 100)
}

test "README.md's sensor has the cushion and the limit that it says" {
  losses = Losses { charging_ppm: 100_000, leak_ppm: 200 }
  sensor = Device.new(Store { capacity: 6000, reserve: 300, losses }, [2, 22, 42, 82])
  expect Autonomy.new(sensor, stretches: [0, 5 * 24]).cushion(level: 1, place: 0) == 3060
  expect Autonomy.new(sensor, [0, 247]) fails :stretch_too_long(level: 1, longest: 246)
}

test "lean income that would spill doesn't lengthen a stretch" {
  night = List.filled(19, Amount(0))
  expect Autonomy.new(small_device(levels: 3), [0, 19], [1000] + night) fails :stretch_too_long(
    level: 1,
    longest: 18,
  )
}

test "too many stretches, or no lean incomes, are refused" {
  device = small_device(levels: 3)
  expect Autonomy.new(device, [0, 0, 0, 0]) fails :too_many_stretches(stretches: 4, levels: 3)
  expect Autonomy.new(device, [1], lean_incomes: []) fails :no_lean_incomes
  expect Autonomy.new(device, [], lean_incomes: []) fails :no_lean_incomes
}

test "each refusal says what's wrong" {
  expect "{AutonomyError.no_lean_incomes}"
    == "the list of lean incomes needs at least one, even if that's 0"
  expect "{AutonomyError.too_many_stretches(stretches: 4, levels: 3)}"
    == "there are 4 stretches, but the device has only 3 levels"
  expect "{AutonomyError.stretch_too_long(level: 1, longest: 16)}"
    == "even a full store can't outlast level 1's stretch, which can be 16 slots at most"
}

// The cushions are 20 and 50.
fn small_autonomy() -> Autonomy { Autonomy.new(small_device(levels: 3), [20, 6]) }

fn dark_plan(stored: Amount, carry_over: CarryOver = CarryOver {}) -> Plan {
  small_autonomy().plan(stored, [0, 0, 0, 0], carry_over)
}

fn ends(plan: Plan) -> List<Amount> { plan.slots.map(slot => slot.flow.after) }

test "activity above a level leaves that level's cushion" {
  expect dark_plan(78).levels() == [1, 1, 2, 2] and ends(dark_plan(78)).last() == 50

  no_stretches = Autonomy.new(small_device(levels: 3), []).plan(78, [0, 0, 0, 0])
  expect no_stretches.levels() == [2, 2, 2, 2]
  expect no_stretches == harvest.plan(small_device(levels: 3), 78, [0, 0, 0, 0])
}

test "a level may spend its own cushion, and higher levels don't bring that about earlier" {
  plan = small_autonomy().plan(60, [0, 0, 0, 30, 30])
  expect plan.levels() == [1, 1, 1, 2, 2] and ends(plan) == [55, 50, 45, 66, 87]
}

test "a plan may start short of a cushion" {
  expect dark_plan(31).levels() == [1, 0, 0, 0]
  expect dark_plan(0).levels() == [0, 0, 0, 0]
}

test "a level stops short of its stretch if level 0 is expected to need the rest" {
  autonomy = Autonomy.new(small_device(levels: 3), [0, 6])
  expect autonomy.cushion(1, place: 0) == 40
  expect autonomy.plan(40, List.filled(6, Amount(0))).levels() == [1, 1, 1, 1, 1, 1]
  expect autonomy.plan(40, List.filled(10, Amount(0))).levels() == [1, 1, 1, 1, 1, 0, 0, 0, 0, 0]
}

test "a plan warns of each slot that will end short of a cushion" {
  autonomy = small_autonomy()
  dip = autonomy.plan(60, [0, 0, 0, 30, 30])
  expect autonomy.warnings(dip, level: 1, start: 0) == [Prediction { slots_ahead: 2, amount: 5 }]
  expect autonomy.warnings(dip, level: each(0, 2, 99), start: 0) == []

  expect autonomy.warnings(dark_plan(31), level: 0, start: 0) == []
  expect autonomy.warnings(dark_plan(31), level: 1, start: 0)
    == List.filled_by(4, slots_ahead => Prediction { slots_ahead, amount: 24 + slots_ahead })
}

test "a shortage isn't added to a warning" {
  warnings = small_autonomy().warnings(dark_plan(1), level: 0, start: 0)
  expect warnings.map(warning => warning.amount) == [20, 20, 20, 20]
}

test "work isn't put off for a cushion that's only due at the end of the plan" {
  // Level 0's cushion is 0 as the first slot ends, and 1 as the second does.
  device = Device.new(Store { capacity: 100 }, [1, 5])
  autonomy = Autonomy.new(device, [1], lean_incomes: [0, 1])
  expect autonomy.plan(5, [0, 2]).levels() == [1, 0]
}

test "a plan with cushions refuses more than the store holds" {
  expect dark_plan(101) fails OverCapacity { amount: 101, capacity: 100 }
  expect dark_plan(0, CarryOver { amount: 101 }) fails OverCapacity { amount: 101, capacity: 100 }
}

// Level 1 must outlast five slots.
fn cushioned(lean_incomes: [Amount], stored: Amount) -> Planner {
  autonomy = Autonomy.new(small_device(levels: 3), [0, 5], lean_incomes)
  horizon = Horizon { cycles_ahead: 1, carry_over: CarryOver {} }
  Planner.with_autonomy(autonomy, taught([0, 0, 20, 20]), stored, horizon)
}

test "a planner's lean incomes keep their place in the cycle" {
  var planner = cushioned([0, 0, 8, 8], 30)
  expect List.filled_by(4, place => planner.autonomy.cushion(1, place)) == [20, 19, 14, 17]
  expect planner.plan.levels() == [1, 2, 2, 2, 2, 2, 2, 2]

  planner.resume(missed_slots: 1, stored: 23)
  expect planner.level() == 2
  planner.set_stored(22)
  expect planner.level() == 1 and planner.warnings(level: 1) == []
  planner.set_stored(16)
  expect planner.warnings(level: 1) == [Prediction { slots_ahead: 0, amount: 3 }]
}

test "lean incomes that don't divide the cycle are refused" {
  expect cushioned([0, 0, 8], 30) fails CycleMismatch { lean_slots: 3, slots_per_cycle: 4 }
  expect cushioned(List.filled(8, Amount(0)), 30) fails CycleMismatch { lean_slots: 8, .. }
  expect cushioned([0, 8], 101) fails OverCapacity { amount: 101, capacity: 100 }
  expect "{CycleMismatch { lean_slots: 3, slots_per_cycle: 4 }}"
    == "a list of 3 lean incomes doesn't divide a cycle of 4 slots"
}

test "lean incomes must divide the cycle even if there are no stretches" {
  autonomy = Autonomy.new(small_device(), [], lean_incomes: [0, 0, 8])
  expect Planner.with_autonomy(autonomy, Forecaster.new(4), 30) fails CycleMismatch(refusal)
    and "{refusal}" == "a list of 3 lean incomes doesn't divide a cycle of 4 slots"
}

test "one slot whose forecast income fails can take its whole cost out of a cushion" {
  device = Device.new(Store { capacity: 5000, reserve: 200 }, [10, 100, 200, 400, 800])
  var planner = Planner.with_autonomy(Autonomy.new(device, [0, 8]), taught([6000, 0, 0, 0]), 1000)
  expect planner.autonomy.cushion(1, place: 0) == 1000
  expect planner.level() == 4 and planner.warnings(level: 1) == []

  planner.report(income: 0, used: 800)
  expect planner.stored == 200
}

test "ten days of autonomy keep the demo's sensor working through ten dark days" {
  dark_day = day_with_sun(5)
  autonomy = Autonomy.new(demo_sensor(), [0, 240], dark_day)
  for hour in 0..24 { expect autonomy.cushion(1, hour) == 4620 }

  var (planner, idle_hours) = each(
    (Planner.with_autonomy(autonomy, Forecaster.new(24), 1500), 0),
    (Planner.new(demo_sensor(), Forecaster.new(24), 1500), 107),
  )
  levels = follow(edit planner, clear_day, times: 20) + follow(edit planner, dark_day, times: 10)
  expect levels.count(level => level == 0) == idle_hours
}

fn real_plan(world: World, lean: Lean) -> Plan {
  real_autonomy(world, lean).plan(world.stored, world.incomes, world.carry_over)
}

test "cushions and refusals are the model's" {
  scale = each(12, 60, 1_000_000_000_000)
  var rng = random.new(5), refused = 0
  for _ in 0..2000 {
    world = random_world(edit rng, scale, 1)
    lean = random_lean(edit rng, world, scale, places: 1 + rng.below(5))
    rows = lean.cushions(world) catch refusal {
      expect real_autonomy(world, lean) fails AutonomyError(real) and real == refusal
      refused += 1
      continue
    }

    autonomy = real_autonomy(world, lean)
    for level, row in rows {
      for place, cushion in row { expect autonomy.cushion(level, place) == cushion }
    }
  }

  expect 200 < refused < 1800
}

test "plans with cushions have the model's levels, accounts and warnings" {
  scale = each(12, 60, 1_000_000_000_000)
  var rng = random.new(6)
  for _ in 0..2000 {
    var world = random_world(edit rng, scale, 12)
    lean = add_random_lean(edit rng, edit world, scale, places: 1 + rng.below(5))
    plan = real_plan(world, lean)
    expect plan.levels() == world.slow_levels()
    expect plan.slots.map(slot => outcome_of(slot.flow)) == world.outcomes(plan.levels())

    autonomy = real_autonomy(world, lean)
    for level in 0..world.costs.size {
      expect autonomy.warnings(plan, level, start: 0) == world.warnings(plan.levels(), level)
    }
  }
}

test "no schedule that leaves the cushions is better than the plan" {
  var rng = random.new(7)
  for _ in 0..1000 {
    var world = random_world(edit rng, 30, 5)
    lean = add_random_lean(edit rng, edit world, 30, places: 1 + rng.below(3))
    world.expect_no_better_schedule(real_plan(world, lean).levels())
  }
}

test "after each planned slot, every lower level can outlast its stretch" {
  var rng = random.new(8)
  for _ in 0..2000 {
    var world = random_world(edit rng, 60, 8)
    lean = add_random_lean(edit rng, edit world, 60, places: 1 + rng.below(5))
    for at, slot in real_plan(world, lean).slots {
      for level, stretch in lean.stretches.first_items(slot.level) {
        lower = world.cushions[..level]
        expect lean.slots_outlasted(world, lower, at + 1, slot.flow.after, stretch) == stretch
      }
    }
  }
}
