// A slow model of cushions, which calls nothing of the package. It searches for each one, by
// running the whole stretch from every amount that it tries.

import harvest { Amount, AutonomyError, Stretch }
import ./plan_model { World }

pub data Lean { incomes: List<Amount>, stretches: List<Stretch> }

// A row for each of the world's levels, with a cushion for each place.
pub fn Lean.cushions(self, world: World) -> List<List<Int>> fails AutonomyError {
  var rows = List<List<Int>>()
  for level in 0..world.costs.size {
    stretch = @stretches.get(level) else 0
    longest = List
      .filled_by(@incomes.size, place => {
        @slots_outlasted(world, rows, place, world.store.capacity, stretch)
      })
      .sorted()[0]
    if longest < stretch { fail :stretch_too_long(level, longest) }

    rows.push(List.filled_by(@incomes.size, place => @search(world, rows, place, stretch)))
  }

  rows
}

fn Lean.search(self, world: World, lower: [List<Int>], place: Int, stretch: Int) -> Int {
  var too_little = -1, enough: Int = world.store.capacity
  while too_little + 1 < enough {
    middle = (too_little + enough) / 2
    is_enough = @slots_outlasted(world, lower, place, middle, stretch) == stretch
    if is_enough { enough = middle } else { too_little = middle }
  }

  enough
}

// How much of a stretch the level above the `lower` cushions gets through.
pub fn Lean.slots_outlasted(
  self,
  world: World,
  lower: [List<Int>],
  place: Int,
  stored: Int,
  stretch: Int,
) -> Int {
  level = lower.size
  var left = stored
  for done in 0..stretch {
    outcome = world.outcome(left, @incomes[(place + done) % @incomes.size], world.costs[level])
    left = outcome.after
    if outcome.shortage > 0 or (level > 0 and left < world.store.reserve) { return done }
    if lower.any(row => left < row[(place + done + 1) % row.size]) { return done }
  }

  stretch
}
