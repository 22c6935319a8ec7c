// A slow model of holds, which calls nothing of the package. It tries each raise by running the
// whole plan again.

import harvest { Amount, Device, Losses, RunningHold }
import random
import ../src/cushions { Cushions }
import ../src/planning
import ./lean_model { add_random_lean }
import ./model { World, often_zero, outcome_of, random_world }

// The hold that's running after these slots, which were reported in a row.
pub fn running_after(levels: [Size], hold: Int) -> RunningHold? {
  for at in reverse 1..levels.size {
    if levels[at] > levels[at - 1] {
      slots_left = hold - (levels.size - at)
      has_ended = slots_left <= 0 or levels[at..].any(level => level < levels[at])
      return if has_ended { none } else { RunningHold { level: levels[at], slots_left } }
    }
  }

  none
}

pub fn slow_held_levels(world: World, hold: RunningHold) -> List<Size> {
  levels_around(world, hold, (levels, at, previous) => {
    world.is_affordable(levels) and spares_held_floors(world, hold, levels, at, previous)
  })
}

fn levels_around(
  world: World,
  hold: RunningHold,
  allows: fn([Size], Size, Size) -> Bool,
) -> List<Size> {
  usual = world.slow_levels()
  weakest = usual.sorted()[0]
  if weakest >= hold.level { return usual }

  // A hold above level 1 takes only what's spent above both level 1 and the weakest level.
  var levels: List<Size> =
    usual.map(level => if hold.level > 1 and level > 0 { max(weakest, 1) } else { weakest })
  var is_better = false
  for at in 0..min(hold.slots_left, usual.size) {
    previous = replace(edit levels[at], hold.level)
    if not allows(levels, at, previous) {
      levels[at] = previous
      break
    }

    if usual[at] < hold.level { is_better = true }
  }

  if is_better { world.share_out(levels, allows) } else { usual }
}

// A raise to the held level mayn't leave any slot further short of what that level must leave. Nor
// may a lower raise, while the hold still has the store lower than it would be.
fn spares_held_floors(
  world: World,
  hold: RunningHold,
  levels: [Size],
  at: Size,
  previous: Size,
) -> Bool {
  outcomes = world.outcomes(levels)
  capped = world.outcomes(levels.map(level => Size(min(level, levels[at]))))
  is_lower = at > 0 and outcomes[at - 1].after < capped[at - 1].after
  if levels[at] != hold.level and not is_lower { return true }

  unraised = world.outcomes(levels[..at] + [previous] + levels[at + 1..])
  for later in at..levels.size {
    is_exempt = later > at and outcomes[later].after == unraised[later].after
    if outcomes[later].after < floor(world, hold.level, later) and not is_exempt { return false }
  }

  true
}

// The reserve is the same for every level, so `is_affordable` covers that.
fn floor(world: World, level: Size, at: Int) -> Int {
  is_saving = at == world.incomes.size - 1 and level > world.carry_over.spend_up_to_level
  var largest: Int = if is_saving { world.carry_over.amount } else { 0 }
  for lower in 0..min(level, world.cushions.size) {
    largest = max(largest, world.cushion_after(lower, at))
  }

  largest
}

// Incomes are near the costs, so that there's often enough for a hold and not for everything.
fn random_case(edit rng: random.Rng, scale: Int) -> (World, RunningHold) {
  var world = random_world(edit rng, scale, 12)
  world.costs = List.filled_by(3 + rng.below(2), _ => Amount(rng.below(scale / 3))).sorted()
  for edit income in world.incomes { income = often_zero(edit rng, scale / 2) }
  if rng.below(2) == 0 { world.store.losses = Losses { charging_ppm: 100_000 } }
  world.start = rng.below(3)
  _ = add_random_lean(edit rng, edit world, scale / 2, places: 1 + rng.below(3))

  level = 1 + rng.below(world.costs.size - 1)
  (world, RunningHold { level, slots_left: [1, 2, 3, 1_000_000][rng.below(4)] })
}

// A drawn run of a planner seldom has a hold that matters, so this goes straight to the plan.
fn real_levels(world: World, hold: RunningHold) -> List<Size> {
  var cushions = Cushions.new(world.cushions[0].size)
  for row in world.cushions { cushions.add_level(row.map(amount => Amount(amount))) }

  World { store, costs, stored, incomes, carry_over, start, .. } = world
  plan = planning.plan(Device.new(store, costs), stored, incomes, carry_over, cushions, start, hold)
  expect plan.slots.map(slot => outcome_of(slot.flow)) == world.outcomes(plan.levels())
  plan.levels()
}

test "plans with a hold have the model's levels" {
  scale = each(12, 60, 1_000_000_000_000)
  var rng = random.new(9), changed = 0
  for _ in 0..12_000 {
    (world, hold) = random_case(edit rng, scale)
    levels = real_levels(world, hold)
    expect levels == slow_held_levels(world, hold)
    if levels != world.slow_levels() { changed += 1 }
  }

  expect changed > 300
}

// Those cases seldom leave anything for a level between the weakest and the held one.
test "so do plans with a hold of the top level, on a store that leaks fast" {
  scale = each(60, 1_000_000_000)
  var rng = random.new(13), changed = 0
  for _ in 0..2000 {
    var world = random_world(edit rng, scale, 1)
    world.store.losses = Losses { leak_ppm: 40_000 + rng.below(40_000) }
    world.costs = [0, 1, 2 + rng.below(4), 6 + rng.below(10)].map(n => Amount(n * scale / 60))
    world.incomes = List.filled_by(8, _ => often_zero(edit rng, scale / 4))
    _ = add_random_lean(edit rng, edit world, scale / 8, places: 1 + rng.below(3))

    hold = RunningHold { level: 3, slots_left: 1 + rng.below(2) }
    levels = real_levels(world, hold)
    expect levels == slow_held_levels(world, hold)
    if levels != world.slow_levels() and levels.has(2) { changed += 1 }
  }

  expect changed > 100
}

test "a hold breaks no rule, keeps the weakest slot, and never leaves its level sooner" {
  scale = each(12, 60, 1_000_000_000_000)
  var rng = random.new(10)
  for _ in 0..10_000 {
    (world, hold) = random_case(edit rng, scale)
    levels = real_levels(world, hold)
    usual = world.slow_levels()
    expect world.is_affordable(levels) and levels.min() == usual.min()
    expect levels[0] >= min(usual[0], hold.level)
    for count in 0..=min(hold.slots_left, usual.size) {
      if usual[..count].all(level => level >= hold.level) {
        expect levels[..count].all(level => level >= hold.level)
      }
    }
  }
}

test "neither a hold above level 1 nor a carry-over that level 1 may spend idles a slot" {
  scale = each(12, 60, 1_000_000_000_000)
  var rng = random.new(12)
  for _ in 0..5000 {
    var (world, hold) = random_case(edit rng, scale)
    idle = real_levels(world, hold).map(level => level == 0)
    if world.carry_over.spend_up_to_level >= 1 {
      world.carry_over.amount = 0
    } else if hold.level == 1 {
      continue
    }

    expect idle == world.slow_levels().map(level => level == 0)
  }
}

// A leak, a drain or equal costs can happen to hide what a hold took, which a plan doesn't count
// on.
test "only the rules limit a hold and what follows it, if a unit spent is a unit less" {
  scale = each(12, 60, 1_000_000_000_000)
  var rng = random.new(11)
  for _ in 0..10_000 {
    (world, hold) = random_case(edit rng, scale)
    if world.store.losses != (Losses { charging_ppm: 100_000 }) { continue }
    if Set.of(world.costs).size < world.costs.size { continue }

    expect real_levels(world, hold)
      == levels_around(world, hold, (levels, _, _) => world.is_affordable(levels))
  }
}
