// Tests how a running hold reshapes one plan. holds.tests has when a planner's holds begin and end.

import harvest { Amount, Device, Losses, RunningHold }
import random
import ../src/cushions { Cushions }
import ../src/planning
import ./drawing { add_random_lean, often_zero, outcome_of, random_world }
import ./hold_model { levels_around, slow_held_levels }
import ./plan_model { World }

// Incomes are near the costs, so that there's often enough for a hold and not for everything.
fn random_case(edit rng: random.Rng, scale: Int) -> (World, RunningHold) {
  var world = random_world(edit rng, scale, 12)
  world.costs = List.filled_by(3 + rng.below(2), _ => Amount(rng.below(scale / 3))).sorted()
  for edit income in world.incomes { income = often_zero(edit rng, scale / 2) }
  if rng.below(2) == 0 { world.store.losses = Losses { charging_ppm: 100_000 } }
  world.start = rng.below(3)
  _ = add_random_lean(edit rng, edit world, scale / 2, places: 1 + rng.below(3))

  level = 1 + rng.below(world.costs.size - 1)
  (world, RunningHold { level, slots_left: [1, 2, 3, 1_000_000][rng.below(4)] })
}

// A drawn run of a planner seldom has a hold that matters, so this goes straight to the plan.
fn real_levels(world: World, running: RunningHold) -> List<Size> {
  var cushions = Cushions.new(world.cushions[0].size)
  for row in world.cushions { cushions.add_level(row.map(amount => Amount(amount))) }

  World { store, costs, stored, incomes, carry_over, start, .. } = world
  plan =
    planning.plan(Device.new(store, costs), stored, incomes, carry_over, cushions, start, running)
  expect plan.slots.map(slot => outcome_of(slot.flow)) == world.outcomes(plan.levels())
  plan.levels()
}

test "plans with a hold have the model's levels" {
  scale = each(12, 60, 1_000_000_000_000)
  var rng = random.new(9), changed = 0
  for _ in 0..12_000 {
    (world, running) = random_case(edit rng, scale)
    levels = real_levels(world, running)
    expect levels == slow_held_levels(world, running)
    if levels != world.slow_levels() { changed += 1 }
  }

  expect changed > 300
}

// Those cases seldom leave anything for a level between the weakest and the held one.
test "so do plans with a hold of the top level, on a store that leaks fast" {
  scale = each(60, 1_000_000_000)
  var rng = random.new(13), changed = 0
  for _ in 0..2000 {
    var world = random_world(edit rng, scale, 1)
    world.store.losses = Losses { leak_ppm: 40_000 + rng.below(40_000) }
    world.costs = [0, 1, 2 + rng.below(4), 6 + rng.below(10)].map(n => Amount(n * scale / 60))
    world.incomes = List.filled_by(8, _ => often_zero(edit rng, scale / 4))
    _ = add_random_lean(edit rng, edit world, scale / 8, places: 1 + rng.below(3))

    running = RunningHold { level: 3, slots_left: 1 + rng.below(2) }
    levels = real_levels(world, running)
    expect levels == slow_held_levels(world, running)
    if levels != world.slow_levels() and levels.has(2) { changed += 1 }
  }

  expect changed > 100
}

test "a hold breaks no rule, keeps the weakest slot, and never leaves its level sooner" {
  scale = each(12, 60, 1_000_000_000_000)
  var rng = random.new(10)
  for _ in 0..10_000 {
    (world, running) = random_case(edit rng, scale)
    levels = real_levels(world, running)
    usual = world.slow_levels()
    expect world.is_affordable(levels) and levels.min() == usual.min()
    expect levels[0] >= min(usual[0], running.level)
    for count in 0..=min(running.slots_left, usual.size) {
      if usual[..count].all(level => level >= running.level) {
        expect levels[..count].all(level => level >= running.level)
      }
    }
  }
}

test "neither a hold above level 1 nor a carry-over that level 1 may spend idles a slot" {
  scale = each(12, 60, 1_000_000_000_000)
  var rng = random.new(12)
  for _ in 0..5000 {
    var (world, running) = random_case(edit rng, scale)
    idle = real_levels(world, running).map(level => level == 0)
    if world.carry_over.spend_up_to_level >= 1 {
      world.carry_over.amount = 0
    } else if running.level == 1 {
      continue
    }

    expect idle == world.slow_levels().map(level => level == 0)
  }
}

// A leak, a drain or equal costs can happen to hide what a hold took, which a plan doesn't count
// on.
test "only the rules limit a hold and what follows it, if a unit spent is a unit less" {
  scale = each(12, 60, 1_000_000_000_000)
  var rng = random.new(11)
  for _ in 0..10_000 {
    (world, running) = random_case(edit rng, scale)
    if world.store.losses != (Losses { charging_ppm: 100_000 }) { continue }
    if Set.of(world.costs).size < world.costs.size { continue }

    expect real_levels(world, running)
      == levels_around(world, running, (levels, _, _) => world.is_affordable(levels))
  }
}
