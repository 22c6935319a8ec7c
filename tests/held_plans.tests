// Tests how a running hold reshapes one plan. holds.tests has when a planner's holds begin and end.

import harvest { Amount, CarryOver, Device, Losses, RunningHold, Store }
import random
import ../src/cushions { Cushions }
import ../src/planning
import ./drawing { add_random_lean, often_zero, outcome_of, random_world }
import ./hold_model { levels_around, slow_held_levels }
import ./plan_model { World }

fn held_levels(
  device: Device,
  stored: Amount,
  incomes: [Amount],
  level: Size,
  carry_over: CarryOver = CarryOver {},
) -> List<Size> {
  running_hold = RunningHold { level, slots_left: 2 }
  planning.plan(device, stored, incomes, carry_over, running_hold: running_hold).levels()
}

test "a hold leaves level 1 to later slots, even if one of them would be idle anyway" {
  device = Device.new(Store { capacity: 100 }, [0, 10, 20])
  expect held_levels(device, 50, [0, 0, 0, 0, 0, 0], level: 2) == [1, 1, 1, 1, 1, 0]
  expect held_levels(device, 50, [0, 0, 0, 0, 0], level: 2) == [1, 1, 1, 1, 1]
}

test "a hold takes what's spent above level 1, even in a plan with an idle slot" {
  device = Device.new(Store { capacity: 50 }, [0, 10, 20])
  incomes: List<Amount> = [0, 0, 40, 40, 0, 0, 0, 0, 0, 0]
  expect planning.plan(device, 40, incomes).levels() == [1, 2, 2, 2, 1, 1, 1, 1, 1, 0]
  expect held_levels(device, 40, incomes, level: 2) == [2, 2, 1, 2, 1, 1, 1, 1, 1, 0]
}

test "a hold of level 1 moves work from later slots to its own" {
  device = Device.new(Store { capacity: 100 }, [0, 10])
  carry_over = CarryOver { amount: 50, spend_up_to_level: 0 }
  expect planning.plan(device, 60, [0, 0, 0, 0, 20], carry_over).levels() == [1, 0, 0, 1, 1]
  expect held_levels(device, 60, [0, 0, 0, 0, 20], level: 1, carry_over) == [1, 1, 0, 0, 1]
}

test "a hold that can't be kept in the coming slot changes nothing" {
  device = Device.new(Store { capacity: 100 }, [0, 10, 20])
  expect held_levels(device, 10, [0, 10, 0, 0], level: 2) == [1, 1, 0, 0]
}

test "a held slot leaves a carry-over that its level mayn't spend" {
  device = Device.new(Store { capacity: 100 }, [0, 10, 20])
  carry_over = CarryOver { amount: 50, spend_up_to_level: 1 }
  expect held_levels(device, 100, [0, 0, 0, 0], level: 2, carry_over) == [2, 1, 1, 1]
  expect held_levels(device, 90, [0, 0, 0, 0], level: 2, carry_over) == [1, 1, 1, 1]
}

test "a hold is kept only as far as it leaves level 1 the carry-over that it would spend" {
  device = Device.new(Store { capacity: 50 }, [0, 20, 30])
  carry_over = CarryOver { amount: 25, spend_up_to_level: 1 }
  expect held_levels(device, 25, [30, 30, 40, 0, 0, 0], 2, carry_over) == [2, 1, 1, 1, 1, 0]
  expect held_levels(device, 25, [30, 30, 45, 0, 0, 0], 2, carry_over) == [2, 2, 1, 1, 1, 0]
}

test "a lower level spends the carry-over only once the store has recovered from the hold" {
  device = Device.new(Store { capacity: 50 }, [0, 0, 20, 30])
  carry_over = CarryOver { amount: 25, spend_up_to_level: 2 }
  expect held_levels(device, 25, [30, 30, 40, 0, 0, 0], 3, carry_over) == [3, 3, 1, 1, 2, 2]
  expect held_levels(device, 25, [30, 30, 45, 0, 0, 0], 3, carry_over) == [3, 3, 2, 1, 2, 2]
}

// Incomes are near the costs, so that there's often enough for a hold and not for everything.
fn random_case(edit rng: random.Rng, scale: Int) -> (World, RunningHold) {
  var world = random_world(edit rng, scale, 12)
  world.costs = List.filled_by(3 + rng.below(2), _ => Amount(rng.below(scale / 3))).sorted()
  for edit income in world.incomes { income = often_zero(edit rng, scale / 2) }
  if rng.below(2) == 0 { world.store.losses = Losses { charging_ppm: 100_000 } }
  world.start = rng.below(3)
  _ = add_random_lean(edit rng, edit world, scale / 2, places: 1 + rng.below(3))

  level = 1 + rng.below(world.costs.size - 1)
  (world, RunningHold { level, slots_left: [1, 2, 3, 1_000_000][rng.below(4)] })
}

// A drawn run of a planner seldom has a hold that matters, so this goes straight to the plan.
fn real_levels(world: World, running: RunningHold) -> List<Size> {
  var cushions = Cushions.new(world.cushions[0].size)
  for row in world.cushions { cushions.add_level(row.map(amount => Amount(amount))) }

  World { store, costs, stored, incomes, carry_over, start, .. } = world
  plan =
    planning.plan(Device.new(store, costs), stored, incomes, carry_over, cushions, start, running)
  expect plan.slots.map(slot => outcome_of(slot.flow)) == world.outcomes(plan.levels())
  plan.levels()
}

test "plans with a hold have the model's levels" {
  scale = each(12, 60, 1_000_000_000_000)
  var rng = random.new(9), changed = 0
  for _ in 0..12_000 {
    (world, running) = random_case(edit rng, scale)
    levels = real_levels(world, running)
    expect levels == slow_held_levels(world, running)
    if levels != world.slow_levels() { changed += 1 }
  }

  expect changed > 300
}

// `random_case` seldom leaves anything for a level between the weakest and the held one.
test "plans with a hold of the top level have the model's levels, on a store that leaks fast" {
  scale = each(60, 1_000_000_000)
  var rng = random.new(13), changed = 0
  for _ in 0..2000 {
    var world = random_world(edit rng, scale, 1)
    world.store.losses = Losses { leak_ppm: 40_000 + rng.below(40_000) }
    world.costs = [0, 1, 2 + rng.below(4), 6 + rng.below(10)].map(n => Amount(n * scale / 60))
    world.incomes = List.filled_by(8, _ => often_zero(edit rng, scale / 4))
    _ = add_random_lean(edit rng, edit world, scale / 8, places: 1 + rng.below(3))

    running = RunningHold { level: 3, slots_left: 1 + rng.below(2) }
    levels = real_levels(world, running)
    expect levels == slow_held_levels(world, running)
    if levels != world.slow_levels() and levels.has(2) { changed += 1 }
  }

  expect changed > 100
}

test "a hold breaks no rule, keeps the weakest slot, and never leaves its level sooner" {
  scale = each(12, 60, 1_000_000_000_000)
  var rng = random.new(10)
  for _ in 0..10_000 {
    (world, running) = random_case(edit rng, scale)
    levels = real_levels(world, running)
    usual = world.slow_levels()
    expect world.is_affordable(levels) and levels.min() == usual.min()
    expect levels[0] >= min(usual[0], running.level)
    for count in 0..=min(running.slots_left, usual.size) {
      if usual[..count].all(level => level >= running.level) {
        expect levels[..count].all(level => level >= running.level)
      }
    }
  }
}

test "neither a hold above level 1 nor a carry-over that level 1 may spend idles a slot" {
  scale = each(12, 60, 1_000_000_000_000)
  var rng = random.new(12)
  for _ in 0..5000 {
    var (world, running) = random_case(edit rng, scale)
    idle = real_levels(world, running).map(level => level == 0)
    if world.carry_over.spend_up_to_level >= 1 {
      world.carry_over.amount = 0
    } else if running.level == 1 {
      continue
    }

    expect idle == world.slow_levels().map(level => level == 0)
  }
}

// A leak, a drain or equal costs can happen to hide what a hold took, which a plan doesn't count
// on.
test "only the rules limit a hold and what follows it, if a unit spent is a unit less" {
  scale = each(12, 60, 1_000_000_000_000)
  var rng = random.new(11)
  for _ in 0..10_000 {
    (world, running) = random_case(edit rng, scale)
    if world.store.losses != (Losses { charging_ppm: 100_000 }) { continue }
    if Set.of(world.costs).size < world.costs.size { continue }

    expect real_levels(world, running)
      == levels_around(world, running, (levels, _, _) => world.is_affordable(levels))
  }
}
