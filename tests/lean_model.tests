// A slow model of cushions, which calls nothing of the package. It searches for each one, by
// running the whole stretch from every amount that it tries.

import harvest { Amount, Autonomy, AutonomyError, Device, Stretch }
import random
import ./model { World, often_zero, random_world }

pub data Lean { incomes: List<Amount>, stretches: List<Stretch> }

pub fn random_lean(edit rng: random.Rng, world: World, scale: Int, places: Int) -> Lean {
  Lean {
    incomes: List.filled_by(places, _ => often_zero(edit rng, scale / 2)),
    stretches: List.filled_by(rng.below(world.costs.size + 1), _ => {
      Stretch([0, 1, 2, rng.below(12)][rng.below(4)])
    }),
  }
}

// A row for each of the world's levels, with a cushion for each place.
pub fn Lean.cushions(self, world: World) -> List<List<Int>> fails AutonomyError {
  var rows = List<List<Int>>()
  for level in 0..world.costs.size {
    stretch = @stretches.get(level) else 0
    longest = List
      .filled_by(@incomes.size, place => {
        @slots_outlasted(world, rows, place, world.store.capacity, stretch)
      })
      .sorted()[0]
    if longest < stretch { fail :stretch_too_long(level, longest) }

    rows.push(List.filled_by(@incomes.size, place => @search(world, rows, place, stretch)))
  }

  rows
}

fn Lean.search(self, world: World, lower: [List<Int>], place: Int, stretch: Int) -> Int {
  var too_little = -1, enough: Int = world.store.capacity
  while too_little + 1 < enough {
    middle = (too_little + enough) / 2
    is_enough = @slots_outlasted(world, lower, place, middle, stretch) == stretch
    if is_enough { enough = middle } else { too_little = middle }
  }

  enough
}

// How much of a stretch the level above the `lower` cushions gets through.
pub fn Lean.slots_outlasted(
  self,
  world: World,
  lower: [List<Int>],
  place: Int,
  stored: Int,
  stretch: Int,
) -> Int {
  level = lower.size
  var left = stored
  for done in 0..stretch {
    outcome = world.outcome(left, @incomes[(place + done) % @incomes.size], world.costs[level])
    left = outcome.after
    if outcome.shortage > 0 or (level > 0 and left < world.store.reserve) { return done }
    if lower.any(row => left < row[(place + done + 1) % row.size]) { return done }
  }

  stretch
}

pub fn Lean.real_autonomy(self, world: World) -> Autonomy {
  Autonomy.new(Device.new(world.store, world.costs), @stretches, @incomes)
}

test "cushions and refusals are the model's" {
  scale = each(12, 60, 1_000_000_000_000)
  var rng = random.new(5), refused = 0
  for _ in 0..2000 {
    world = random_world(edit rng, scale, 1)
    lean = random_lean(edit rng, world, scale, places: 1 + rng.below(5))
    rows = lean.cushions(world) catch refusal {
      expect lean.real_autonomy(world) fails AutonomyError(real) and real == refusal
      refused += 1
      continue
    }

    autonomy = lean.real_autonomy(world)
    for level, row in rows {
      for place, cushion in row { expect autonomy.cushion(level, place) == cushion }
    }
  }

  expect 200 < refused < 1800
}
