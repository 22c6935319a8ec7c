// Compares drawn single plans with the slow model. src/planning.tests has examples of plans.

import harvest { Device, Plan, Prediction }
import random
import ./drawing { outcome_of, random_world }
import ./plan_model { World }

fn real_plan(world: World) -> Plan {
  harvest.plan(Device.new(world.store, world.costs), world.stored, world.incomes, world.carry_over)
}

fn predicted(predictions: [Prediction], slots_ahead: Int) -> Int {
  predictions.first_where(prediction => prediction.slots_ahead == slots_ahead)?.amount else 0
}

test "plans have the model's levels and accounts" {
  scale = each(12, 60, 1_000_000_000_000)
  var rng = random.new(1)
  for _ in 0..3000 {
    world = random_world(edit rng, scale, 12)
    plan = real_plan(world)
    expect plan.levels() == world.slow_levels()
    for at, outcome in world.outcomes(plan.levels()) {
      expect predicted(plan.spills(), at) == outcome.spill
      expect predicted(plan.shortages(), at) == outcome.shortage
      expect outcome_of(plan.slots[at].flow) == outcome
    }
  }
}

test "no affordable schedule has a better weakest slot, or lifts a slot at no cost to weaker ones" {
  var rng = random.new(2)
  for _ in 0..2000 {
    world = random_world(edit rng, 30, 5)
    world.expect_no_better_schedule(real_plan(world).levels())
  }
}

// Each slot is planned afresh over a forecast of the same length, as a device that's running would.
test "a device that keeps planning never idles in a slot whose work it could afford" {
  scale = each(12, 60, 1_000_000_000_000)
  var rng = random.new(4)
  for _ in 0..1000 {
    var world = random_world(edit rng, scale, 8)
    if world.costs.size == 1 { continue }

    eager = List.filled_by(world.incomes.size, at => Size(if at == 0 { 1 } else { 0 }))
    for _ in 0..12 {
      level = real_plan(world).slots[0].level
      if world.is_affordable(eager) and not world.borrows_carry_over(eager, 0) { expect level > 0 }

      income = world.incomes.remove(0)
      world.stored = world.outcome(world.stored, income, world.costs[level]).after
      world.incomes.push(income)
    }
  }
}

test "a fuller store never lowers the weakest slot" {
  var rng = random.new(3)
  for _ in 0..1000 {
    world = random_world(edit rng, 60, 8)
    weakest = List.filled_by(world.store.capacity + 1, stored => {
      real_plan(World { ..world, stored }).weakest_level() else panic("a world has slots")
    })

    expect weakest.is_sorted()
  }
}
