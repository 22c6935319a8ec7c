// A slow model of cushions, which calls nothing of the package. It searches for each one, by
// running the whole stretch from every amount that it tries.

import harvest { Amount, Autonomy, AutonomyError, Device, Plan, Stretch }
import random
import ./model { World, often_zero, outcome_of, random_world }

pub data Lean { incomes: List<Amount>, stretches: List<Stretch> }

fn random_lean(edit rng: random.Rng, world: World, scale: Int, places: Int) -> Lean {
  Lean {
    incomes: List.filled_by(places, _ => often_zero(edit rng, scale / 2)),
    stretches: List.filled_by(rng.below(world.costs.size + 1), _ => {
      Stretch([0, 1, 2, rng.below(12)][rng.below(4)])
    }),
  }
}

// Draws stretches, and shortens any that would be refused. Gives the world their cushions.
pub fn add_random_lean(edit rng: random.Rng, edit world: World, scale: Int, places: Int) -> Lean {
  var lean = random_lean(edit rng, world, scale, places)
  loop {
    world.cushions = lean.cushions(world) catch :stretch_too_long(level, longest) {
      lean.stretches[level] = longest
      continue
    }

    return lean
  }
}

// A row for each of the world's levels, with a cushion for each place.
pub fn Lean.cushions(self, world: World) -> List<List<Int>> fails AutonomyError {
  var rows = List<List<Int>>()
  for level in 0..world.costs.size {
    stretch = @stretches.get(level) else 0
    longest = List
      .filled_by(@incomes.size, place => {
        @slots_outlasted(world, rows, place, world.store.capacity, stretch)
      })
      .sorted()[0]
    if longest < stretch { fail :stretch_too_long(level, longest) }

    rows.push(List.filled_by(@incomes.size, place => @search(world, rows, place, stretch)))
  }

  rows
}

fn Lean.search(self, world: World, lower: [List<Int>], place: Int, stretch: Int) -> Int {
  var too_little = -1, enough: Int = world.store.capacity
  while too_little + 1 < enough {
    middle = (too_little + enough) / 2
    is_enough = @slots_outlasted(world, lower, place, middle, stretch) == stretch
    if is_enough { enough = middle } else { too_little = middle }
  }

  enough
}

// How much of a stretch the level above the `lower` cushions gets through.
pub fn Lean.slots_outlasted(
  self,
  world: World,
  lower: [List<Int>],
  place: Int,
  stored: Int,
  stretch: Int,
) -> Int {
  level = lower.size
  var left = stored
  for done in 0..stretch {
    outcome = world.outcome(left, @incomes[(place + done) % @incomes.size], world.costs[level])
    left = outcome.after
    if outcome.shortage > 0 or (level > 0 and left < world.store.reserve) { return done }
    if lower.any(row => left < row[(place + done + 1) % row.size]) { return done }
  }

  stretch
}

pub fn Lean.real_autonomy(self, world: World) -> Autonomy {
  Autonomy.new(Device.new(world.store, world.costs), @stretches, @incomes)
}

fn Lean.real_plan(self, world: World) -> Plan {
  @real_autonomy(world).plan(world.stored, world.incomes, world.carry_over)
}

test "cushions and refusals are the model's" {
  scale = each(12, 60, 1_000_000_000_000)
  var rng = random.new(5), refused = 0
  for _ in 0..2000 {
    world = random_world(edit rng, scale, 1)
    lean = random_lean(edit rng, world, scale, places: 1 + rng.below(5))
    rows = lean.cushions(world) catch refusal {
      expect lean.real_autonomy(world) fails AutonomyError(real) and real == refusal
      refused += 1
      continue
    }

    autonomy = lean.real_autonomy(world)
    for level, row in rows {
      for place, cushion in row { expect autonomy.cushion(level, place) == cushion }
    }
  }

  expect 200 < refused < 1800
}

test "plans with cushions have the model's levels, accounts and warnings" {
  scale = each(12, 60, 1_000_000_000_000)
  var rng = random.new(6)
  for _ in 0..2000 {
    var world = random_world(edit rng, scale, 12)
    lean = add_random_lean(edit rng, edit world, scale, places: 1 + rng.below(5))
    plan = lean.real_plan(world)
    expect plan.levels() == world.slow_levels()
    expect plan.slots.map(slot => outcome_of(slot.flow)) == world.outcomes(plan.levels())

    autonomy = lean.real_autonomy(world)
    for level in 0..world.costs.size {
      expect autonomy.warnings(plan, level, start: 0) == world.warnings(plan.levels(), level)
    }
  }
}

test "no schedule that leaves the cushions is better than the plan" {
  var rng = random.new(7)
  for _ in 0..1000 {
    var world = random_world(edit rng, 30, 5)
    lean = add_random_lean(edit rng, edit world, 30, places: 1 + rng.below(3))
    world.expect_no_better_schedule(lean.real_plan(world).levels())
  }
}

test "after each planned slot, every lower level can outlast its stretch" {
  var rng = random.new(8)
  for _ in 0..2000 {
    var world = random_world(edit rng, 60, 8)
    lean = add_random_lean(edit rng, edit world, 60, places: 1 + rng.below(5))
    for at, slot in lean.real_plan(world).slots {
      for level, stretch in lean.stretches.first_items(slot.level) {
        lower = world.cushions[..level]
        expect lean.slots_outlasted(world, lower, at + 1, slot.flow.after, stretch) == stretch
      }
    }
  }
}
